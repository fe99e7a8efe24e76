// Steps and questions that the page tests share.
import json
import test_tabs { BrowserTab, css, open_blank_tab, role, wait }
import ./house
import ./making/maker { Recipe }
import ./rules/colors { Color }
import ./rules/turntable { Circle, Turn }

// Room III, and a Guest Room on its first plan.
pub const library = "/?turns=2&seed=5"
pub const guest_room = "{library}&cards=6733a64a"

pub fn your_room() -> Text { role(:img, "Your room") }

pub fn night_plan() -> Text { role(:img, "The plan for after dark") }

// A plan is 16 feet wide, and its canvas has a frame of half a foot all round.
fn pixels_per_foot(tab: BrowserTab, plan: Str) -> F64 { tab.bounding_box(plan).width / 17.0 }

fn scaled(x: F64, y: F64, scale: F64) -> (F64, F64) { ((x + 0.5) * scale, (y + 0.5) * scale) }

// Converts a place on the plan, in feet, to pixels on its canvas.
pub fn pixels(tab: BrowserTab, plan: Str, x: F64, y: F64) -> (F64, F64) {
  scaled(x, y, pixels_per_foot(tab, plan))
}

// It measures the canvas just once, since each question to the browser takes time.
fn colors_at(tab: BrowserTab, plan: Str, spots: [(F64, F64)]) -> List<Color> {
  scale = pixels_per_foot(tab, plan)
  spots.map(((x, y)) => {
    (across, down) = scaled(x, y, scale)
    color = tab.color_at(plan, across, down)
    Color { red: u8(color.r), green: u8(color.g), blue: u8(color.b) }
  })
}

pub fn color_at(tab: BrowserTab, plan: Str, x: F64, y: F64) -> Color {
  colors_at(tab, plan, [(x, y)])[0]
}

pub fn room_name(tab: BrowserTab) -> Text { tab.texts(css("h2")).join("") }

pub fn listed(tab: BrowserTab) -> List<Text> { tab.texts(css(".turn")) }

// The list's rows, as in "M6 | G3", with a bar for the marker.
pub fn lineup(tab: BrowserTab) -> Text {
  rows = tab.texts(css(".turn span, .marker"))
  rows.map(row => if row == "Marker" { "|" } else { Text(row.cut(',').0) }).join(" ")
}

pub fn tallies(tab: BrowserTab) -> List<Text> { tab.texts(css(".tally")) }

pub fn likeness(tab: BrowserTab) -> Text { tab.texts(css(".likeness")).join("") }

pub fn click_times(tab: BrowserTab, button: Str, times: Int) {
  for _ in 0..times { tab.click(button) }
}

pub fn press_all(tab: BrowserTab, keys: Str) {
  for key in keys.split(' ') { tab.press(key) }
}

pub fn point_at(tab: BrowserTab, plan: Str, spot: (F64, F64)) {
  (across, down) = pixels(tab, plan, spot.0, spot.1)
  tab.point_at(plan, across, down)
}

// Drags the mouse, and leaves its button down.
pub fn hold(tab: BrowserTab, plan: Str, from: (F64, F64), to: (F64, F64)) {
  point_at(tab, plan, from)
  tab.pointer_down()
  point_at(tab, plan, to)
}

pub fn drag(tab: BrowserTab, plan: Str, from: (F64, F64), to: (F64, F64)) {
  hold(tab, plan, from, to)
  tab.pointer_up()
}

pub fn advice(tab: BrowserTab) -> Text { tab.texts(css(".guidance")).join("") }

pub fn expect_hint(tab: BrowserTab, words: Str) {
  expect not advice(tab).starts_with("The butler")
  tab.click("Ring for a hint")
  expect advice(tab) == "The butler coughs. “{words}”"
}

// The colors at 176 places, one in each square foot of a plan.
pub fn survey(tab: BrowserTab, plan: Str) -> List<Color> {
  spots = List.filled_by(16 * 11, square => (F64(square % 16) + 0.6, F64(square / 16) + 0.4))
  colors_at(tab, plan, spots)
}

// Leaves no turntable chosen or moving, and nothing under the pointer.
pub fn put_tools_down(tab: BrowserTab) {
  tab.press("escape")
  tab.hover("Undo")
  wait(1s)
}

pub fn survey_at_rest(tab: BrowserTab, plan: Str) -> List<Color> {
  put_tools_down(tab)
  survey(tab, plan)
}

// The first room is half a turn about G3. These are the drags of README.md's example.
pub fn solve_first_room(tab: BrowserTab) {
  drag(tab, your_room(), (7.0, 3.0), (10.0, 3.0))
  drag(tab, your_room(), (7.0, 0.0), (7.0, 6.0))
}

// Traces a circle, from its peg to the east of its rim.
pub fn cut_circle(tab: BrowserTab, plan: Str, circle: Circle) {
  (x, y) = (F64(circle.column), F64(circle.row))
  drag(tab, plan, (x, y), (x + F64(circle.radius), y))
}

// Drags the handle of a circle that's not turned yet round by the turn's angle.
fn drag_handle(tab: BrowserTab, plan: Str, turn: Turn) {
  (x, y, radius) = (F64(turn.circle.column), F64(turn.circle.row), F64(turn.circle.radius))
  angle = F64(turn.steps * 30).to_radians()
  drag(tab, plan, (x, y - radius), (x + radius * angle.sin(), y - radius * angle.cos()))
}

// It cuts on the owner's plan, where a chosen card that's before the marker can't be in the way.
pub fn make_turn(tab: BrowserTab, turn: Turn) {
  cut_circle(tab, night_plan(), turn.circle)
  drag_handle(tab, your_room(), turn)
}

pub fn make_turns(tab: BrowserTab, turns: [Turn]) {
  for turn in turns { make_turn(tab, turn) }
}

// With "Work backward" on, cuts a circle on the owner's plan, and turns it back there by the turn's
// angle.
pub fn turn_back(tab: BrowserTab, turn: Turn) {
  // This lets go of the chosen card, whose handle or number might lie on the new circle's peg.
  tab.press("escape")
  cut_circle(tab, night_plan(), turn.circle)
  drag_handle(tab, night_plan(), turn)
}

pub type Pointer = mouse | finger

// The machines stand still for those who ask for less motion, so the pictures can be compared.
pub fn open_still(address: Str = "/", pointer: Pointer = :mouse) -> BrowserTab {
  tab = open_blank_tab()
  if pointer == :finger { tab.add_touch_screen() }
  tab.set_reduced_motion(true)
  tab.visit(address)
  tab.set_frame_rate(10)
  tab
}

// Replaces the notebook, as another tab would. One of the house's rooms gets these turns, with the
// last of them chosen, and the others get none.
pub fn store_turns(
  tab: BrowserTab,
  recipe: Recipe,
  turns: [Turn],
  turned_back: Int = 0,
  is_house_solved: Bool = false,
) {
  entries = Map.of(
    house.chambers,
    it => (
      "{it.recipe.turn_count}-{it.recipe.seed}",
      json.fill_raw(
        `{"turns":?,"turned_back":?,"was_solved":?}`,
        if it.recipe == recipe { turns } else { [] },
        if it.recipe == recipe { turned_back } else { 0 },
        is_house_solved,
      ),
    ),
  )

  tab.store(:local, "notebook", json.fill(`{"entries":?}`, entries))
}

// Whether a place on the plan, in feet, is clear of the pegs, and of these turns' numbers and rims.
pub fn is_unmarked(x: F64, y: F64, turns: [Turn]) -> Bool {
  is_off_peg = (x - x.round()).hypot(y - y.round()) > 0.2
  is_off_peg and turns.all(turn => {
    distance = (x - F64(turn.circle.column)).hypot(y - F64(turn.circle.row))
    distance > 0.4 and (distance - F64(turn.circle.radius)).abs() > 0.1
  })
}
