// Guest Rooms, as their addresses open them and as "From my cards" makes them.
import test_tabs { BrowserTab, css, open_tab, role, wait }
import ./helpers {
  advice, click_times, cut_circle, expect_hint, guest_room, library, likeness, lineup, listed,
  make_turn, make_turns, night_plan, open_still, press_all, room_name, solve_first_room, survey,
  survey_at_rest, your_room,
}
import ./rules/colors { Color }
import ./rules/samples { turn_at }
import ./rules/turntable { Turn }

with test_tabs

const library_turns: List<Turn> = [turn_at(5, 3, 3, 4), turn_at(9, 3, 3, 10)]
const two_cards: List<Turn> = [turn_at(6, 7, 3, 3), turn_at(10, 6, 4, 10)]

const six_cards: List<Turn> = [
  turn_at(4, 4, 3, 3), turn_at(8, 4, 3, 6), turn_at(12, 4, 3, 9), turn_at(12, 7, 3, 2),
  turn_at(8, 7, 4, 5), turn_at(4, 7, 3, 11),
]

test "a friend solves a Guest Room, which keeps its own game and leaves room III alone" {
  tab = open_still(guest_room)
  expect room_name(tab) == "The Guest Room" and listed(tab) == [] and likeness(tab) == "63% alike"
  expect tab.has_text(css(".room-heading p"), "Send a friend this page's address")
  expect tab.count(css(".rooms [aria-current]")) == 0
  make_turn(tab, two_cards[0])
  expect likeness(tab) == "73% alike"
  tab.reload()
  expect tab.address() == guest_room and likeness(tab) == "73% alike"
  make_turn(tab, two_cards[1])
  expect likeness(tab) == "100% alike"

  tab.click("III, The Library")
  expect listed(tab) == [] and likeness(tab) == "72% alike"
  expect tab.count(css(".rooms .solved")) == 0 and tab.count(css(".rooms [aria-current]")) == 1
  tab.back()
  expect likeness(tab) == "100% alike"
  tab.click("Start over")
  for card in reverse two_cards { make_turn(tab, card) }
  expect likeness(tab) == "85% alike"
}

// The machines aren't asked to stand still here. Room III's own turns leave them whole.
test "a solved Guest Room stays unlit and still, and the candlestick swivels it there and back" {
  set_time_limit(2m)
  (code, cards) = each(("6733a64a", two_cards), ("5334933a", library_turns))
  tab = open_tab(library)
  tab.set_frame_rate(10)
  parlor = survey(tab, your_room())
  tab.visit("{library}&cards={code}")
  make_turns(tab, cards)
  wait(3s)
  after_dark = survey(tab, night_plan())
  expect survey(tab, your_room()) == after_dark and after_dark != parlor

  tab.click("Pull the candlestick")
  wait(4s)
  expect survey(tab, your_room()) == parlor and advice(tab).starts_with("Just an innocent parlor")
  tab.click("Pull the candlestick")
  wait(4s)
  expect survey(tab, your_room()) == after_dark
}

test "room III's machines are still lit after dark, on coming from a Guest Room with its turns" {
  lit = survey(open_still(library), night_plan())
  tab = open_still("{library}&cards=5334933a")
  expect survey(tab, night_plan()) != lit
  tab.click("III, The Library")
  expect survey(tab, night_plan()) == lit
}

test "working backward, four hints solve a Guest Room" {
  tab = open_still(guest_room)
  tab.click("Work backward")
  for (back, circle, angle, score) in [
    (turn_at(10, 6, 4, 2), "J6, radius 4", "60° clockwise", 84),
    (turn_at(6, 7, 3, 9), "F7, radius 3", "90° counterclockwise", 100),
  ] {
    expect_hint(tab, "I have chalked a circle for you, at {circle}.")
    cut_circle(tab, night_plan(), back.circle)
    expect_hint(tab, "The circle at {circle}, should be turned back {angle}.")
    click_times(tab, "Turn clockwise", back.steps)
    expect likeness(tab) == "{score}% alike"
  }
}

test "a Guest Room of six turns on room I's plan leads on to a commission of six" {
  set_time_limit(2m)
  tab = open_still("/?turns=1&seed=0&cards=44338436c439c7328745473b")
  expect tab.is_visible("The owner does it in 6 turns") and likeness(tab) == "38% alike"
  for place, score in [44, 48, 55, 64, 86, 100] {
    make_turn(tab, six_cards[place])
    expect likeness(tab) == "{score}% alike"
  }

  tab.click("Commission another like it")
  expect room_name(tab).starts_with("Commission No.") and not tab.address().contains("cards")
  expect tab.is_visible("The owner does it in 6 turns")
}

// The last five can be read. They have a card that isn't turned, one that doesn't show, a circle
// twice, circles apart, and an order that doesn't matter.
test "an address whose cards can't be used leads to room I" {
  cards = each(
    "",
    "673",
    "673c",
    "67zz",
    "1133",
    "44338436c439c7328745473b8551",
    "6733A64A",
    "6730",
    "67338630",
    "6733a64a6735",
    "6733b733",
    "67336724",
  )
  tab = open_tab("{library}&cards={cards}")
  expect tab.address() == "/?turns=1&seed=0" and room_name(tab) == "The Front Parlor"
}

test "an address whose cards are refused leads to the first unsolved room" {
  tab = open_still()
  solve_first_room(tab)
  tab.visit("{library}&cards=6730")
  expect tab.address() == "/?turns=1&seed=3" and room_name(tab) == "The Morning Room"
}

test "tabs in one Guest Room keep in step, and leave those in others on the same plan alone" {
  set_time_limit(2m)
  (first, second) = (open_tab(guest_room), open_tab(guest_room))
  (shorter, maker) = (open_tab("{library}&cards=6733"), open_tab(library))
  first.click("New circle")
  shorter.click("New circle")
  second.click("Earlier")
  shorter.click("Move left")
  for _ in 0..2 {
    expect [first, second, shorter, maker].map(lineup) == ["| H6", "| H6", "G6 |", ""]
    for tab in [first, second, shorter, maker] { tab.reload() }
  }
}

fn set_own_cards(tab: BrowserTab) {
  tab.click("New room")
  tab.click("From my cards")
}

fn both_plans(tab: BrowserTab) -> List<Color> {
  survey_at_rest(tab, your_room()) + survey(tab, night_plan())
}

test "my cards make the room that my friend sees, wherever the marker stood, and Back keeps them" {
  set_time_limit(2m)
  (earlier, left_as) = each((0, "F7 J6 |"), (1, "F7 | J6"), (2, "| F7 J6"))
  tab = open_still(library)
  make_turns(tab, two_cards)
  click_times(tab, "Earlier", earlier)
  expect likeness(tab) == "47% alike"
  tab.click("New room")
  expect tab.texts(role(:menuitem)).last() == "From my cards"
  tab.click("From my cards")
  expect tab.address() == guest_room and room_name(tab) == "The Guest Room"
  expect listed(tab) == [] and likeness(tab) == "63% alike" and tab.is_disabled("Undo")
  expect tab.is_visible("The owner does it in 2 turns")
  expect both_plans(tab) == both_plans(open_tab(guest_room, browser: "friend"))

  tab.back()
  expect room_name(tab) == "The Library" and lineup(tab) == left_as and likeness(tab) == "47% alike"
  tab.forward()
  expect room_name(tab) == "The Guest Room" and listed(tab) == []
}

test "in a Guest Room, only the cards in my list make the next one" {
  tab = open_still(guest_room)
  tab.click("New circle")
  tab.click("Turn clockwise")
  set_own_cards(tab)
  expect tab.address() == "{library}&cards=8631" and listed(tab) == []
  expect likeness(tab) == "87% alike" and tab.is_visible("The owner does it in 1 turn")
  press_all(tab, "n e")
  tab.click("Commission another like it")
  expect room_name(tab).starts_with("Commission No.")
  expect tab.is_visible("The owner does it in 1 turn")
  tab.visit(guest_room)
  expect listed(tab) == ["1 H6, radius 3 30° clockwise"]
}

test "a solved room stays solved and marked when its cards are set as a Guest Room" {
  tab = open_still()
  solve_first_room(tab)
  set_own_cards(tab)
  expect tab.address() == "/?turns=1&seed=0&cards=7336" and listed(tab) == []
  tab.click("I, The Front Parlor, solved")
  expect listed(tab) == ["1 G3, radius 3 half a turn"] and likeness(tab) == "100% alike"
}

test "a Guest Room that's made again opens with no cards, and Undo brings its game back" {
  tab = open_still(library)
  press_all(tab, "n e")
  set_own_cards(tab)
  press_all(tab, "n q")
  tab.back()
  set_own_cards(tab)
  expect tab.address() == "{library}&cards=8631" and listed(tab) == []
  tab.click("Undo")
  expect listed(tab) == ["1 H6, radius 3 30° counterclockwise"]

  // The cards that solve it make the same room once more, which is no new step for Back.
  press_all(tab, "e e")
  expect likeness(tab) == "100% alike"
  set_own_cards(tab)
  expect tab.address() == "{library}&cards=8631" and listed(tab) == []
  tab.back()
  expect tab.address() == library and listed(tab) == ["1 H6, radius 3 30° clockwise"]
}

fn standing(tab: BrowserTab) -> List<Text> {
  [tab.address(), lineup(tab), likeness(tab), advice(tab), tab.stored(:local, "notebook") else ""]
}

fn expect_refusal(tab: BrowserTab, words: Str, width: Int, height: Int) {
  before = standing(tab)
  set_own_cards(tab)
  wait(1s)
  expect tab.count(css(".toast")) == 1 and tab.is_visible(words) and standing(tab) == before
  box = tab.bounding_box(css(".toast"))
  expect 0.0 <= box.x and box.x + box.width <= F64(width)
  expect 0.0 <= box.y and box.y + box.height <= F64(height)
}

test "a phone shows why seven cards or none make no room" {
  set_time_limit(2m)
  tab = open_still()
  make_turns(tab, six_cards + [turn_at(8, 5, 5, 1)])
  tab.resize(390, 844)
  expect_refusal(tab, "A Guest Room takes six cards at most.", 390, 844)
  expect listed(tab).size == 7
  tab.press("x")
  set_own_cards(tab)
  expect tab.address() == "/?turns=1&seed=0&cards=44338436c439c7328745473b"
  expect_refusal(tab, "A Guest Room needs at least one card. Cut a circle, and turn it.", 390, 844)
}

test "cards that break a rule of every room are refused, with the reason in view in a tiny window" {
  (keys, words) = each(
    ("n", "A Guest Room needs two different plans, and your cards make no visible difference."),
    (
      "n e n left",
      "Every card of a Guest Room has to show, and card 2 makes no visible difference.",
    ),
    (
      "n e n e left n e",
      "A Guest Room can't use a circle twice, and card 3 repeats an earlier one.",
    ),
    (
      "n e e left left n e e right right right",
      "A Guest Room's circles have to overlap. Card 2 must reach more than a foot into an earlier one.",
    ),
    (
      "n e e e n s e e e e e e",
      "Order has to matter in a Guest Room, and your cards look much the same in the opposite order.",
    ),
  )
  tab = open_still(library)
  tab.resize(320, 320)
  press_all(tab, keys)
  expect_refusal(tab, words, 320, 320)
}

test "a reason shows once, and goes in time, or when the cards or the room change" {
  tab = open_still(library)
  for _ in 0..2 { set_own_cards(tab) }
  wait(1s)
  expect tab.count(css(".toast")) == 1
  match each("wait", "cut", "leave") {
    "wait" => wait(10s)
    "cut" => tab.click("New circle")
    else => tab.click("I, The Front Parlor")
  }

  wait(1s)
  expect tab.count(css(".toast")) == 0
}

test "the help tells of setting a room" {
  tab = open_tab("/")
  tab.click("How to play")
  expect tab.has_text(css(".help"), "choose “From my cards” in the New room menu")
}
