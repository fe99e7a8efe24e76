// The rooms of the house, from the easiest to the hardest.
import ./making/maker { Recipe }

// One of the house's own nine rooms.
pub data Chamber { numeral: Text, name: Text, recipe: Recipe, note: Text }

pub const chambers: List<Chamber> = [
  Chamber {
    numeral: "I",
    name: "The Front Parlor",
    recipe: Recipe { turn_count: 1, seed: 0 },
    note: "One turntable should make the two plans match. Try not to wake the cat.",
  },
  Chamber {
    numeral: "II",
    name: "The Morning Room",
    recipe: Recipe { turn_count: 1, seed: 3 },
    note: "The vicar must never see my orrery. Half a turn will not do this time.",
  },
  Chamber {
    numeral: "III",
    name: "The Library",
    recipe: Recipe { turn_count: 2, seed: 5 },
    note: "Two circles, and they overlap. The one that is still whole was turned last.",
  },
  Chamber {
    numeral: "IV",
    name: "The Music Room",
    recipe: Recipe { turn_count: 2, seed: 1 },
    note: "By all means cut through the piano. Nobody here can play it.",
  },
  Chamber {
    numeral: "V",
    name: "The Card Room",
    recipe: Recipe { turn_count: 3, seed: 6 },
    note: "An early circle shows only as scraps of arc. Each scrap still knows its center.",
  },
  Chamber {
    numeral: "VI",
    name: "The Drawing Room",
    recipe: Recipe { turn_count: 3, seed: 4 },
    note: "My aunt comes on Thursdays, and she does not get on with the automaton.",
  },
  Chamber {
    numeral: "VII",
    name: "The Blue Saloon",
    recipe: Recipe { turn_count: 3, seed: 1 },
    note: "Pick one chair, and ask yourself how it could have got there.",
  },
  Chamber {
    numeral: "VIII",
    name: "The Long Gallery",
    recipe: Recipe { turn_count: 4, seed: 1 },
    note: "The last carpenter left in tears. I have every confidence in you.",
  },
  Chamber {
    numeral: "IX",
    name: "The Master's Study",
    recipe: Recipe { turn_count: 5, seed: 2 },
    note: "An inspector is expected at nine. I should like to be found reading.",
  },
]

// What the page says above any room's plans.
pub data Heading { name: Text, note: Text }

// A room that isn't one of the house's own is a Guest Room, or one that the player has
// commissioned.
pub fn heading_of(recipe: Recipe) -> Heading {
  if chambers.first_where(it => it.recipe == recipe) is some(chamber) {
    return Heading { name: chamber.name, note: chamber.note }
  }

  sharing = "Send a friend this page's address, and they shall have the same room."
  if recipe.is_guest_room() {
    Heading { name: "The Guest Room", note: "Set by a guest. {sharing}" }
  } else {
    Heading { name: "Commission No. {recipe.seed}", note: "Fresh from the maker. {sharing}" }
  }
}

pub fn after(recipe: Recipe) -> Chamber? {
  chambers.get(try chambers.find_where(it => it.recipe == recipe) + 1)
}

expect after(chambers[0].recipe) == chambers[1] and after(chambers[8].recipe) is none
