// Saved games and shared addresses hold only a recipe, so they rely on the maker not changing. If
// one of these tests fails, the change has put another room at an address that's already in use.
import codec
import sha256 { Sha256 }
import ./addresses { address_of }
import ./making/maker { TurnCount }
import ./rules/samples { turn_at }
import ./rules/turntable { Turn }

// Stands for the color of every cell in both plans of these rooms, and so for their furnishing.
fn fingerprint(recipes: [Recipe]) -> Text {
  var hash = Sha256()
  for recipe in recipes {
    puzzle = maker.make(recipe).puzzle
    for color in puzzle.day.cells + puzzle.night.cells {
      hash.add([color.red, color.green, color.blue])
    }
  }

  codec.hex(hash.digest()[..6])
}

fn answer_in(numeral: Str) -> List<Turn> { maker.make(recipe_of(numeral)).puzzle.answer }

fn look_of(numeral: Str) -> Text { fingerprint([recipe_of(numeral)]) }

fn recipe_of(numeral: Str) -> Recipe {
  chambers.first_where(it => it.numeral == numeral)?.recipe else panic("there's no such room")
}

fn commissioned(turn_count: TurnCount, seed: u32) -> Text {
  fingerprint([Recipe { turn_count, seed }])
}

test "the house's rooms keep their order and their addresses" {
  expect chambers.map(it => "{it.numeral} {address_of(it.recipe)}") == [
    "I ?turns=1&seed=0", "II ?turns=1&seed=3", "III ?turns=2&seed=5", "IV ?turns=2&seed=1",
    "V ?turns=3&seed=6", "VI ?turns=3&seed=4", "VII ?turns=3&seed=1", "VIII ?turns=4&seed=1",
    "IX ?turns=5&seed=2",
  ]
}

test answer_in {
  "I"    => [turn_at(7, 3, 3, 6)]
  "II"   => [turn_at(10, 3, 3, 8)]
  "III"  => [turn_at(5, 3, 3, 4), turn_at(9, 3, 3, 10)]
  "IV"   => [turn_at(3, 7, 3, 8), turn_at(8, 4, 4, 7)]
  "V"    => [turn_at(13, 6, 3, 4), turn_at(10, 3, 3, 3), turn_at(7, 3, 2, 8)]
  "VI"   => [turn_at(9, 7, 3, 8), turn_at(7, 3, 3, 6), turn_at(13, 7, 3, 5)]
  "VII"  => [turn_at(6, 3, 3, 8), turn_at(4, 7, 4, 3), turn_at(10, 3, 3, 7)]
  "VIII" => [turn_at(3, 6, 3, 10), turn_at(3, 3, 2, 5), turn_at(6, 4, 3, 9), turn_at(11, 4, 4, 7)]
  "IX"   => [
    turn_at(7, 3, 3, 4), turn_at(3, 3, 3, 10), turn_at(7, 6, 3, 9), turn_at(11, 4, 4, 8),
    turn_at(3, 8, 3, 6),
  ]
}

test look_of {
  "I"    => "a8c5a68e57ad"
  "II"   => "780727d7e6b6"
  "III"  => "5e72f714c99d"
  "IV"   => "8b969aa1ca66"
  "V"    => "d6239a6a4569"
  "VI"   => "ac8cf8019f59"
  "VII"  => "478d4e6c454a"
  "VIII" => "debcb92a5236"
  "IX"   => "cb991d950259"
}

// For the first two, the maker discards a room that has too few machines, or whose circles crowd.
test commissioned {
  1, 1025          => "4e494c0650bb"
  6, 1001          => "0011cac551a6"
  3, 999_999       => "6a33c1409614"
  6, 4_294_967_295 => "3bcaa0899033"
}

// A change that alters only a few rooms in a hundred is likely to alter one of these.
test "sixty commissioned rooms are as they were" {
  set_time_limit(2m)
  recipes =
    List.filled_by(60, index => Recipe { turn_count: index % 6 + 1, seed: u32(2000 + index) })
  expect fingerprint(recipes) == "d676f025bbdb"
}

test "a room that isn't in the house has a heading too" {
  sharing = "Send a friend this page's address, and they shall have the same room."
  expect heading_of(Recipe { turn_count: 2, seed: 1524 })
    == Heading { name: "Commission No. 1524", note: "Fresh from the maker. {sharing}" }
  expect heading_of(Recipe { ..recipe_of("III"), cards: [turn_at(6, 7, 3, 3)] })
    == Heading { name: "The Guest Room", note: "Set by a guest. {sharing}" }
}
