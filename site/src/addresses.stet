// Writes a room's recipe as an address, and reads it back.
import codec
import ./making/maker { Recipe, TurnCount }
import ./rules/attempts { largest_radius }
import ./rules/geometry { Steps }
import ./rules/turntable { Circle, Turn }

pub fn address_of(recipe: Recipe) -> Href {
  if not recipe.is_guest_room() { return "?turns={recipe.turn_count}&seed={recipe.seed}" }
  "?turns={recipe.turn_count}&seed={recipe.seed}&cards={code_of(recipe.cards)}"
}

// Each card is four hexadecimal digits: its column, row, radius and steps.
pub fn code_of(cards: [Turn]) -> Text { codec.hex(bytes_of(cards)) }

fn bytes_of(cards: [Turn]) -> List<u8> {
  claim result.size == 2 * cards.size
  claim every place, card in cards {
    result[2 * place] == card.circle.column * 16 + card.circle.row
      and result[2 * place + 1] == card.circle.radius * 16 + card.steps
  }

  var bytes = List<u8>()
  for card in cards {
    bytes.push(u8(card.circle.column * 16 + card.circle.row))
    bytes.push(u8(card.circle.radius * 16 + card.steps))
  }

  bytes
}

fn card_from(peg: u8, swing: u8) -> Turn? {
  claim every card: Turn {
    (result == card)
      == (peg == card.circle.column * 16 + card.circle.row
        and swing == card.circle.radius * 16 + card.steps)
  }

  (column, row, radius) = (Int(peg) / 16, Int(peg) % 16, Int(swing) / 16)
  if not 1 <= radius <= largest_radius(column, row) { return none }
  Turn { circle: Circle { column, row, radius }, steps: try Steps.of(Int(swing) % 16) }
}

fn cards_in(bytes: [u8]) -> List<Turn>? {
  claim (result is none)
    == any place in 0..bytes.size / 2 { card_from(bytes[2 * place], bytes[2 * place + 1]) is none }

  claim if result is some(cards) {
    cards.size == bytes.size / 2
      and every place, card in cards { card_from(bytes[2 * place], bytes[2 * place + 1]) == card }
  }

  var cards = List<Turn>()
  for place in 0..bytes.size / 2 {
    cards.push(try card_from(bytes[2 * place], bytes[2 * place + 1]))
  }

  cards
}

// Writing the cards out again rules out capitals, and digits that are left over.
fn cards_from(code: Str) -> List<Turn>? {
  claim if result is some(cards) { not cards.is_empty() and code_of(cards) == code }

  cards = try cards_in(try codec.from_hex(code))
  if cards.is_empty() or code_of(cards) != code { return none }
  cards
}

// Reads the parts of an address. Only a Guest Room's has the third.
pub fn recipe_from(turns: Str?, seed: Str?, cards: Str? = none) -> Recipe? {
  Recipe {
    turn_count: try TurnCount.of(try turns?.to_int()),
    seed: try u32.of(try seed?.to_int()),
    cards: if cards is some(code) { try cards_from(code) } else { [] },
  }
}

pub proof fn reads_cards_back(cards: [Turn]) {
  require not cards.is_empty()
  claim cards_from(code_of(cards)) == cards
}

pub proof fn reads_every_recipe_back(recipe: Recipe) {
  spec cards = if recipe.is_guest_room() { some(code_of(recipe.cards)) } else { none }
  claim recipe_from("{recipe.turn_count}", "{recipe.seed}", cards) == recipe

  if recipe.is_guest_room() { reads_cards_back(recipe.cards) }
}

expect recipe_from("3", "41") == Recipe { turn_count: 3, seed: 41 }
expect recipe_from("7", "1") is none and recipe_from("1", "-1") is none
