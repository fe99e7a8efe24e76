import ./rules/samples { turn_at }

test "a Guest Room's address has four digits for each card" {
  recipe = Recipe { turn_count: 2, seed: 5, cards: [turn_at(6, 7, 3, 3), turn_at(15, 10, 1, 11)] }
  expect "{address_of(recipe)}" == "?turns=2&seed=5&cards=6733fa1b"
  expect recipe_from("2", "5", cards: "6733fa1b") == recipe
}

test "only whole cards in lowercase digits are read, and their circles have to fit" {
  code = each(
    "",
    "673",
    "67",
    "673367",
    "673c",
    "67zz",
    "A64a",
    "a64A",
    "+733",
    " 6733",
    "67é",
    "1133",
    "6703",
    "8663",
    "0713",
    "6b13",
    "67331133",
  )
  expect recipe_from("2", "5", cards: code) is none
}
