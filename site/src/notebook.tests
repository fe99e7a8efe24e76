import random
import test_tabs { BrowserTab, css, open_blank_tab, open_tab }
import ./helpers { drag, library, likeness, lineup, listed, make_turn, night_plan, your_room }
import ./rules/samples { turn_at }

with test_tabs

// The notebooks are written out, as an earlier visit would have left them.
const first_room =
  `"1-0":{"turns":[{"circle":{"column":7,"row":3,"radius":3},"steps":6}],"was_solved":true}`

const third_room =
  `"2-5":{"turns":[{"circle":{"column":5,"row":3,"radius":3},"steps":4}],"was_solved":false}`

const fitting = `{"circle":{"column":8,"row":6,"radius":3},"steps":3}`
const outside = `{"circle":{"column":1,"row":1,"radius":5},"steps":3}`

fn notebook_of(entries: [Text]) -> Text { `{"entries":{` + entries.join(",") + "}}" }

fn solved_entry(turns: [Text]) -> Text { `{"turns":[` + turns.join(",") + `],"was_solved":true}` }

fn open_with_notebook(notebook: Str) -> BrowserTab {
  tab = open_blank_tab()
  tab.set_frame_rate(10)
  tab.store(:local, "notebook", notebook)
  tab.visit("/")
  tab
}

fn marked(tab: BrowserTab) -> List<Text> { tab.texts(css(".rooms .solved")) }

fn expect_first_and_third_rooms_as_saved(tab: BrowserTab) {
  expect marked(tab) == ["I"]
  tab.click("I, The Front Parlor, solved")
  expect listed(tab) == ["1 G3, radius 3 half a turn"] and likeness(tab) == "100% alike"
  tab.click("III, The Library")
  expect listed(tab) == ["1 E3, radius 3 120° clockwise"]
}

test "a damaged room starts afresh, and the others keep their turns and marks through a save" {
  damaged = each(solved_entry([outside]), "7", solved_entry(List.filled(9, Text(fitting))))
  tab = open_with_notebook(notebook_of([first_room, `"1-3":` + damaged, third_room]))
  expect tab.address() == "/?turns=1&seed=3" and listed(tab) == [] and marked(tab) == ["I"]
  tab.click("New circle")
  tab.reload()
  expect listed(tab) == ["1 H6, radius 3 not turned"]
  expect_first_and_third_rooms_as_saved(tab)
}

test "if the rooms can't be told apart, they all start afresh" {
  tab = open_with_notebook("not a notebook")
  expect tab.address() == "/?turns=1&seed=0" and listed(tab) == [] and marked(tab) == []
}

test "a sound notebook opens as it was, and two tabs keep in step with it" {
  tab = open_with_notebook(notebook_of([first_room, third_room]))
  expect_first_and_third_rooms_as_saved(tab)
  other = open_tab(library)
  make_turn(other, turn_at(9, 3, 3, 10))
  for it in [tab, other] {
    expect listed(it) == ["1 E3, radius 3 120° clockwise", "2 I3, radius 3 60° counterclockwise"]
    expect likeness(it) == "100% alike"
  }
}

test "a game that was saved before there was a marker opens with it at the end" {
  turns = `[{"circle":{"column":9,"row":3,"radius":3},"steps":10}]`
  tab = open_with_notebook(`{"entries":{"2-5":{"turns":` + turns + `,"was_solved":false}}}`)
  tab.click("III, The Library")
  expect listed(tab) == ["1 I3, radius 3 60° counterclockwise"]
  expect lineup(tab) == "I3 |" and likeness(tab) == "84% alike"
  drag(tab, night_plan(), (5.0, 3.0), (8.0, 3.0))
  drag(tab, your_room(), (5.0, 0.0), (7.6, 4.5))
  expect listed(tab)[1] == "2 E3, radius 3 120° clockwise"
  expect lineup(tab) == "I3 E3 |" and likeness(tab) == "90% alike"
}

test "a solved room has its marker at the end, wherever the notebook says that it is" {
  notebook = notebook_of([first_room.replace(`"was_solved"`, `"turned_back":1,"was_solved"`)])
  tab = open_with_notebook(notebook)
  tab.click("I, The Front Parlor, solved")
  expect lineup(tab) == "G3 |"
  tab.reload()
  expect lineup(tab) == "G3 |"
  tab.click("Start over")
  tab.store(:local, "notebook", notebook)
  expect lineup(tab) == "G3 |"
}

// Each is JSON, and none is an entry. Most have one part of a sound entry replaced.
fn damaged_entries() -> List<Text> {
  sound = solved_entry([fitting])
  parts: List<Text> = [
    sound,
    "[{fitting}]",
    fitting,
    `{"column":8,"row":6,"radius":3}`,
    "8",
    "6",
    "3",
    "true",
  ]
  deep = "[".repeat(200) + "]".repeat(200)
  junk: List<Text> = [`"x"`, `"\ud800"`, "-1", "99", "1.5", "1e999", "[7]", `{"turns":7}`, deep]
  parts.flat_map(part => junk.map(it => sound.replace(part, it))) + [
    "null",
    sound.replace(`,"steps":3`, ""),
    sound.replace(`"steps":3`, `"steps":3,"steps":4`),
    sound.replace(`"was_solved"`, `"turned_back":2,"was_solved"`),
    sound.replace(`"was_solved"`, `"turned_back":-1,"was_solved"`),
    solved_entry([fitting, outside]),
    solved_entry(List.filled(most_cuts + 1, Text(fitting))),
    // This one is followed by two more, which share a name.
    `7,"9-9":7,"9-9":7`,
  ]
}

// The model is each room's cards and the marks, worked out from the sound entries alone.
test "whichever rooms are damaged, and however, each of the others is as it was saved" {
  set_time_limit(12m)
  var rng = random.new(1), damage = damaged_entries()
  rng.shuffle(edit damage)
  tab = open_with_notebook("")
  while not damage.is_empty() {
    var entries = List<Text>(), marks = List<Text>(), cards = List<List<Text>>()
    for chamber in house.chambers {
      key = json.quote(key_of(chamber.recipe))
      if rng.chance(0.6) and damage.pop() is some(entry) {
        entries.push("{key}:{entry}")
        cards.push([])
        continue
      }

      turns = List.filled_by(rng.between(1, most_cuts), _ => turn_at(rng.between(1, 15), 10, 1, 0))
      was_solved = rng.chance(0.5)
      entries.push("{key}:" + json.fill(`{"turns":?,"was_solved":?}`, turns, was_solved))
      if was_solved { marks.push(chamber.numeral) }
      cards.push(
        List.filled_by(
          turns.size,
          at => "{at + 1} {turns[at].circle.peg_name()}, radius 1 not turned",
        )
      )
    }

    rng.shuffle(edit entries)
    tab.store(:local, "notebook", notebook_of(entries), is_heard: false)
    tab.visit("/?turns=1&seed=1000")
    expect marked(tab) == marks
    tab.click("New circle")
    tab.reload()
    expect marked(tab) == marks
    for place, chamber in house.chambers {
      tab.click(css(".rooms a", text: chamber.numeral))
      expect listed(tab) == cards[place]
    }
  }
}

test "a room that's damaged while the page is open costs no other room anything" {
  tab = open_with_notebook(notebook_of([first_room, third_room]))
  other = open_tab(library)
  tab.store(:local, "notebook", notebook_of([first_room, `"1-3":7`, third_room]))
  expect listed(other) == ["1 E3, radius 3 120° clockwise"]
  tab.click("New circle")
  expect_first_and_third_rooms_as_saved(tab)
}
