// Keeps the pictures of the floor, and brings them back when the browser resets its graphics.
// They're on sheets, which are canvases that aren't on the page. Those are large, so every room
// uses the same five.
import browser
import ../making/maker { Recipe, Room }
import ../rules/attempts { Side }
import ../rules/turntable { columns, rows }
import ./brush { Pen }
import ./floors { Swing, paint_day, paint_turned, pixels_per_foot }

// The first plan is painted once for each room, and off the GPU. A GPU that has just been reset can
// take seconds over its many shadows.
var day = new_sheet(is_off_gpu: true)

// Each side's floor is the first plan after some turns.
var yours = new_sheet()
var owners = new_sheet()

// A spare holds a copy of a circle while it's being turned. Copying to or from the GPU is slow, so
// the first plan has a spare that's off it too, and the two sides share one that's on it.
var day_spare = new_sheet(is_off_gpu: true)
var spare = new_sheet()

// What the sheets show now, so that they're only painted again when that changes.
var recipe: Recipe? = none
var turned_by = Map<Side, List<Swing>>()

// Whenever this goes up, the canvases on the page have to be drawn again.
pub var times_restored = 0

fn new_sheet(is_off_gpu: Bool = false) -> Pen {
  canvas =
    document.create_element("canvas").as<HTMLCanvasElement>() else panic("that isn't a canvas")
  canvas.width = columns * pixels_per_foot
  canvas.height = rows * pixels_per_foot
  canvas.get_context("2d", will_read_frequently: is_off_gpu)
    else panic("this browser can't draw on a canvas")
}

fn sheets() -> List<Pen> { [@day, @yours, @owners, @day_spare, @spare] }

// The picture of a room's first plan after these turns. It lasts until the next call for that side.
pub fn picture(room: Room, side: Side, turns: [Swing]) -> HTMLCanvasElement {
  if @recipe != room.recipe {
    paint_day(@day, room, @day_spare)
    @recipe = room.recipe
    @turned_by.clear()
  }

  sheet = if side == :yours { @yours } else { @owners }
  if @turned_by.get(side) != turns {
    paint_turned(sheet, @day, turns, @spare)
    @turned_by[side] = turns
  }

  sheet.canvas
}

// After a reset, the browser gives each canvas back blank, one at a time. The floor is slow to
// paint, so nothing is done until all of the sheets are back, and it's kept if only the page's
// canvas was wiped.
pub fn watch_for_reset(canvas: HTMLCanvasElement, is_sheet: Bool = false) {
  canvas.on_contextrestored(_ => if not sheets().any(sheet => sheet.is_context_lost()) {
    if is_sheet { @recipe = none }
    @times_restored += 1
  })
}

task watch_sheets {
  for sheet in sheets() { watch_for_reset(sheet.canvas, is_sheet: true) }
}
