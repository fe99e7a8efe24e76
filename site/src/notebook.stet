// What the browser remembers of each room.
import json { Json }
import storage
import ./addresses
import ./house
import ./making/maker { Recipe }
import ./rules/attempts { Attempt, most_cuts }
import ./rules/turntable { Turn }

// `turned_back` counts the turns past the marker, so an entry without it has the marker at the end.
data Entry { turns: List<Turn> = [], was_solved: Bool = false, turned_back: Int = 0 }
  where 0 <= turned_back <= turns.size <= most_cuts

Entry is Json

data Notebook { entries: Map<Text, Entry> = Map() }
Notebook is Json

live saved = storage.slot("notebook", Notebook {}, from_text: read)

// Reading a sound notebook as a Notebook keeps that type under the checks of saved/.
fn read(text: Str) -> Notebook? {
  if json.try_decode<Notebook>(text) is some(sound) { sound } else { salvage(text) }
}

// An entry that can't be read is left out, so that only its own room starts afresh. Returns none if
// the rooms can't be told apart.
fn salvage(text: Str) -> Notebook? {
  leniency = json.Options { allow_duplicates: true, keep_deeper_raw: true }
  whole = json.parse_with(text, leniency) catch _ { return none }
  var notebook = Notebook {}
  for room in try whole.at("entries").as_object() {
    notebook.entries[room.name] = json.try_decode<Entry>(room.value.json()) else continue
  }

  notebook
}

fn key_of(recipe: Recipe) -> Text {
  if not recipe.is_guest_room() { return "{recipe.turn_count}-{recipe.seed}" }
  "{recipe.turn_count}-{recipe.seed}-{addresses.code_of(recipe.cards)}"
}

// No two rooms share an entry.
pub proof fn keys_differ(recipe: Recipe, other: Recipe) {
  claim (key_of(recipe) == key_of(other)) == (recipe == other)
}

pub fn attempt_in(recipe: Recipe) -> Attempt {
  entry = @saved.value.entries.get(key_of(recipe)) else return Attempt {}
  Attempt.of(entry.turns, turned_back: entry.turned_back)
}

pub fn was_solved(recipe: Recipe) -> Bool {
  @saved.value.entries.get(key_of(recipe))?.was_solved else false
}

pub fn first_unsolved() -> Recipe? {
  house.chambers.first_where(chamber => not was_solved(chamber.recipe))?.recipe
}

// A room that has been solved stays marked, even if the player starts it over.
pub fn write(recipe: Recipe, attempt: Attempt, is_solved: Bool) {
  @saved.change(it => {
    edit entry = it.entries.get_or_insert(key_of(recipe), Entry {})
    entry = Entry {
      turns: attempt.turns(),
      was_solved: entry.was_solved or is_solved,
      turned_back: attempt.turned_back,
    }
  })
}
