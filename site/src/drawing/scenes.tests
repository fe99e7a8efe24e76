// Compares all of each canvas with the plan that the rules judge. The light is worked out afresh
// here, so that the colors can be held closely enough to tell one flagstone from the next.
import test_tabs { BrowserTab, TestColor, wait }
import ../addresses
import ../art/layers { Layer }
import ../art/shapes { Thing, around, radians }
import ../helpers {
  is_unmarked, make_turn, make_turns, night_plan, open_still, pixels, press_all, put_tools_down,
  turn_back, your_room,
}
import ../house
import ../making/maker { Recipe }
import ../making/parlor
import ../rules/colors { Color }
import ../rules/geometry { Point }
import ../rules/plans { cell_count, middle_of }
import ../rules/samples { turn_at }
import ../rules/turntable { Turn, carry }

with test_tabs

type Hour = day | night

// How far a red, green or blue may be out, from rounding and from the blur of turned pictures.
const tolerance = 3.0

fn channels(color: Color) -> List<F64> { [F64(color.red), F64(color.green), F64(color.blue)] }

// Where one of a thing's marks is, in inches.
fn place_of(thing: Thing, x: F64, y: F64) -> (F64, F64) {
  angle = radians(F64(thing.steps))
  (thing.x + x * angle.cos() - y * angle.sin(), thing.y + x * angle.sin() + y * angle.cos())
}

// The rules know nothing of outlines, and take a gear for a disc.
fn is_drawn_plain(layer: Layer, x: F64, y: F64) -> Bool {
  is_on_gear = layer.things.any(thing => {
    thing.figure.marks.any(mark => {
      :gear(radius) = mark.shape else return false
      (gear_x, gear_y) = place_of(thing, mark.x, mark.y)
      (x - gear_x).hypot(y - gear_y) < radius + 1.0
    })
  })

  not is_on_gear
    and around(8, 0.45).all(((dx, dy)) => layer.color_at(x + dx, y + dy) == layer.color_at(x, y))
}

fn is_beside_thing(layer: Layer, x: F64, y: F64) -> Bool {
  layer.things.any(thing => {
    not thing.figure.is_flat
      and thing.color_at(x, y) is none
      and around(12, 1.6).any(((dx, dy)) => thing.color_at(x + dx, y + dy) is not none)
  })
}

// The passage is in shadow, and the night is blue. Whatever is running is lit, wherever it is.
fn lit(color: Color, at: Point, hour: Hour, running: [Thing]) -> List<F64> {
  if running.any(it => it.color_at(at.x(), at.y()) is not none) { return channels(color) }
  shadow = if parlor.has(at) { 0.0 } else if hour == :day { 0.42 } else { 0.18 }
  tint = channels(Color(if hour == :day { 0xffffff } else { 0xacbaf0 }))
  List.filled_by(3, it => {
    (channels(color)[it] * (1.0 - shadow) + channels(Color(0x0c0a1a))[it] * shadow) * tint[it]
      / 255.0
  })
}

data Lamp { x: F64, y: F64, color: Color }

fn lamps_of(thing: Thing) -> List<Lamp> {
  thing.figure.marks.filter(mark => mark.life == :glows).map(mark => {
    (x, y) = place_of(thing, mark.x, mark.y)
    Lamp { x, y, color: mark.color }
  })
}

// The most that the lamps can add. Each has a wide glow and a narrow one.
fn glow(at: Point, lamps: [Lamp]) -> List<F64> {
  var added: List<F64> = [0.0, 0.0, 0.0]
  (x, y) = (at.x(), at.y())
  for lamp in lamps {
    distance = (x - lamp.x).hypot(y - lamp.y)
    if distance > 17.5 { continue }
    strength = 0.3 * (1.0 - distance / 17.5 + max(1.0 - distance / 6.0, 0.0))
    for it, channel in channels(lamp.color) { added[it] += channel * strength }
  }

  added
}

fn is_between(pixel: TestColor, low: [F64], high: [F64]) -> Bool {
  seen = [F64(pixel.r), F64(pixel.g), F64(pixel.b)]
  [0, 1, 2].all(it => low[it] - tolerance <= seen[it] <= high[it] + tolerance)
}

// Follows the middle of each cell of the first plan through the turns, and looks for its color
// there. The layers only say where an outline or a thing's shadow may be. `past` has the cards past
// the marker, which are marked on the plan for after dark, and put its machines out. `slivers` has
// the spots that are known to be too thin to read.
fn expect_to_show(
  tab: BrowserTab,
  room: Room,
  turns: [Turn],
  hour: Hour,
  past: [Turn] = [],
  slivers: [Text] = [],
) {
  canvas = if hour == :day { your_room() } else { night_plan() }
  (left, top) = pixels(tab, canvas, 0, 0)
  scale = pixels(tab, canvas, 1, 0).0 - left
  is_unlit = hour == :day or not past.is_empty() or room.recipe.is_guest_room()
  running = if is_unlit { [] } else { room.workshop.moving_or_glowing() }
  lamps = running.flat_map(lamps_of)
  var in_parlor = 0, in_passage = 0, wrong = List<Text>()
  for cell in 0..cell_count {
    middle = middle_of(cell)
    at = carry(turns, middle)
    (x, y) = (at.x() / 12.0, at.y() / 12.0)
    if not is_unmarked(x, y, if hour == :day { turns } else { past }) { continue }

    (across, down) = (left + x * scale, top + y * scale)
    (color, added) = (lit(room.puzzle.day.cells[cell], at, hour, running), glow(at, lamps))
    brightest = List.filled_by(3, it => color[it] + added[it])
    if not is_between(tab.color_at(canvas, across, down), color, brightest) {
      layer = if parlor.has(middle) { room.parlor } else { room.workshop }
      laid = if parlor.has(middle) { middle } else { carry(room.makers_turns, middle) }
      if not is_drawn_plain(layer, laid.x(), laid.y()) { continue }
      shading = if is_beside_thing(layer, laid.x(), laid.y()) { 0.7 } else { 1.0 }
      dimmest = color.map(it => it * shading)

      // Joints, and the seams of circles, can't cover both the spot and six points round it.
      near = [(0.0, 0.0)] + around(6, 0.04 * scale)
      if not near.any(
        ((dx, dy)) => is_between(tab.color_at(canvas, across + dx, down + dy), dimmest, brightest)
      ) {
        wrong.push("{x.to_fixed(2)}, {y.to_fixed(2)}")
      }
    }

    if parlor.has(at) { in_parlor += 1 } else { in_passage += 1 }
  }

  expect wrong == slivers

  // The parlor has 3,038 cells and the passage 3,298, and most of each must have been compared.
  expect in_parlor > 2000 and in_passage > 2200
}

fn open_room(recipe: Recipe) -> (BrowserTab, Room) {
  (open_still("/{addresses.address_of(recipe)}"), maker.make(recipe))
}

test "both plans show what the rules judge, in the passage as in the parlor" {
  set_time_limit(2m)
  (tab, room) = open_room(house.chambers[each(0, 5, 8)].recipe)
  expect_to_show(tab, room, [], :day)
  expect_to_show(tab, room, room.puzzle.answer, :night)
}

// Between them, these cut each of the parlor's walls.
test "what the player turns into the passage, or out of it, shows as the rules judge it" {
  set_time_limit(2m)
  (tab, room) = open_room(house.chambers[5].recipe)
  turns = [turn_at(3, 7, 3, 5), turn_at(11, 5, 4, 2), turn_at(7, 3, 3, 9)]
  make_turns(tab, turns)
  put_tools_down(tab)
  expect_to_show(tab, room, turns, :day)
}

test "turning back the owner's last turn shows the room that the first one makes, unlit" {
  set_time_limit(2m)
  (tab, room) = open_room(house.chambers[2].recipe)
  tab.press("b")
  turn_back(tab, turn_at(9, 3, 3, 2))
  put_tools_down(tab)
  expect_to_show(tab, room, [turn_at(5, 3, 3, 4)], :night, past: [turn_at(9, 3, 3, 2)])
}

// A stray turn before the marker keeps the room unsolved.
test "turning back all five of the owner's turns shows the first plan" {
  set_time_limit(2m)
  (tab, room) = open_room(house.chambers[8].recipe)
  make_turn(tab, turn_at(14, 9, 1, 3))
  tab.press("b")
  for turn in reverse room.puzzle.answer { turn_back(tab, turn.reversed()) }
  put_tools_down(tab)
  expect_to_show(tab, room, [], :night, past: room.puzzle.answer)
}

test "with turns that aren't the owner's, both plans show what the rules have on their side" {
  set_time_limit(3m)
  (tab, room) = open_room(house.chambers[5].recipe)
  turns = [turn_at(3, 7, 3, 5), turn_at(11, 5, 4, 2), turn_at(7, 3, 3, 9)]
  make_turns(tab, turns)
  press_all(tab, ", ,")
  put_tools_down(tab)
  expect_to_show(tab, room, turns[..1], :day)
  back = room.puzzle.answer + [turn_at(7, 3, 3, 3), turn_at(11, 5, 4, 10)]
  expect_to_show(tab, room, back, :night, past: turns[1..])
}

// The second is on room I's plan, and the third has the turns that make room III's machines whole.
test "a Guest Room shows its room's first plan, and what the cards make of that, unlit" {
  set_time_limit(2m)
  (turns, seed, cards) =
    each(("2", "5", "6733a64a"), ("1", "0", "44338436c439c7328745473b"), ("2", "5", "5334933a"))
  recipe = addresses.recipe_from(turns, seed, cards: cards) else panic("that isn't an address")
  room = maker.make(Recipe { ..recipe, cards: [] }).guest_room(recipe.cards)
  tab = open_still("/{addresses.address_of(recipe)}")
  expect_to_show(tab, room, [], :day)

  // One middle lands a tenth of an inch inside J6's rim, with an armchair's outlines on its other
  // side.
  slivers: List<Text> = if cards == "6733a64a" { ["8.69, 9.77"] } else { [] }
  expect_to_show(tab, room, recipe.cards, :night, slivers: slivers)
}

// How tall the ink is, in the page's pixels, in the half foot of the frame round this spot.
fn ink_height(tab: BrowserTab, plan: Str, x: F64, y: F64) -> F64 {
  (left, top) = pixels(tab, plan, x - 0.23, y - 0.24)
  (right, bottom) = pixels(tab, plan, x + 0.2, y + 0.21)
  inked = List.filled_by(40, line => {
    down = top + (bottom - top) * F64(line) / 40.0
    List
      .filled_by(20, it => tab.color_at(plan, left + (right - left) * F64(it) / 20.0, down).g)
      .any(green => green > 120)
  })

  F64(inked.count(it => it)) * (bottom - top) / 40.0
}

// A capital or an 8 is about two thirds as tall as its type.
test "on a phone, the pegs' letters and numbers are in type of at least 10 pixels" {
  set_time_limit(2m)
  (width, height) = each((390, 844), (390, 664), (320, 568), (844, 390))
  tab = open_still()
  tab.resize(width, height)
  wait(1s)
  for plan in [your_room(), night_plan()] {
    shown_width = tab.bounding_box(plan).width
    expect type_size(shown_width) * shown_width / 204.0 >= 10.0
    expect ink_height(tab, plan, 8, -0.25) >= 6.4 and ink_height(tab, plan, -0.25, 8) >= 6.4
  }
}
