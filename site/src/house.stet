// The rooms of the house, from the easiest to the hardest, and their addresses.
import ./making/maker { Recipe, TurnCount }

pub data Chamber { numeral: Text, name: Text, recipe: Recipe, note: Text }

fn chamber(numeral: Str, name: Str, turn_count: TurnCount, seed: u32, note: Str) -> Chamber {
  Chamber { numeral, name, recipe: Recipe { turn_count, seed }, note }
}

pub const chambers: List<Chamber> = [
  chamber(
    "I",
    "The Front Parlor",
    1,
    0,
    "Cut a turntable, and turn the first plan into the second. Do not wake the cat.",
  ),
  chamber(
    "II",
    "The Morning Room",
    1,
    3,
    "The vicar must never see my orrery. Half a turn will not do this time.",
  ),
  chamber(
    "III",
    "The Library",
    2,
    5,
    "Two circles, and they overlap. The one that is still whole was turned last.",
  ),
  chamber(
    "IV",
    "The Music Room",
    2,
    1,
    "By all means cut through the piano. Nobody here can play it.",
  ),
  chamber(
    "V",
    "The Card Room",
    3,
    6,
    "An early circle shows only as scraps of arc. Each scrap still knows its center.",
  ),
  chamber(
    "VI",
    "The Drawing Room",
    3,
    4,
    "My aunt comes on Thursdays, and she does not get on with the automaton.",
  ),
  chamber(
    "VII",
    "The Blue Saloon",
    3,
    1,
    "Pick one chair, and ask yourself how it could have got there.",
  ),
  chamber(
    "VIII",
    "The Long Gallery",
    4,
    1,
    "The last carpenter left in tears. I have every confidence in you.",
  ),
  chamber(
    "IX",
    "The Master's Study",
    5,
    2,
    "An inspector is expected at nine. I should like to be found reading.",
  ),
]

// A recipe that isn't one of the house's own is a room that the player has commissioned.
pub fn chamber_of(recipe: Recipe) -> Chamber {
  chambers.first_where(it => it.recipe == recipe) else Chamber {
    numeral: "",
    name: "Commission No. {recipe.seed}",
    recipe,
    note: "Fresh from the maker. Send a friend this page's address, and they shall have the same room.",
  }
}

pub fn after(recipe: Recipe) -> Recipe? {
  chambers.get(try chambers.find_where(it => it.recipe == recipe) + 1)?.recipe
}

pub fn address_of(recipe: Recipe) -> Href { "?turns={recipe.turn_count}&seed={recipe.seed}" }

// Reads the two parts of an address.
pub fn recipe_from(turns: Str?, seed: Str?) -> Recipe? {
  Recipe { turn_count: try TurnCount.of(try turns?.to_int()), seed: try u32.of(try seed?.to_int()) }
}

expect after(chambers[0].recipe) == chambers[1].recipe and after(chambers[8].recipe) is none
expect recipe_from("3", "41") == Recipe { turn_count: 3, seed: 41 }
expect recipe_from("7", "1") is none and recipe_from("1", "-1") is none
