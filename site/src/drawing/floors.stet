// Paints a room's floor, and turns circles of the picture.
import browser
import ../art/shapes { radians }
import ../making/maker { Recipe, Room }
import ../making/parlor
import ../rules/attempts { Side }
import ../rules/geometry { steps_around }
import ../rules/turntable { Circle, Turn, columns, foot, reversed, rows }
import ./brush { Pen, draw_layer, trace_circle }

// Pictures are about twice the size that they're shown at, since each turn blurs them a little.
pub const pixels_per_foot = 84
pub const pixels_per_inch = F64(pixels_per_foot) / F64(foot)

// A turn as it's drawn, which may be partway between two steps.
pub data Swing { circle: Circle, steps: F64 }

pub fn swings(turns: [Turn]) -> List<Swing> {
  turns.map(turn => Swing { circle: turn.circle, steps: F64(turn.steps) })
}

// Adds up the turns of a circle that no other disturbs in between, and leaves out those that come
// to nothing. So a circle that has been turned back leaves no blur or seam to mislead the player.
fn summed(turns: [Swing]) -> List<Swing> {
  var sums = List<Swing>()
  for swing in turns {
    var place = sums.size, steps = swing.steps
    if sums.find_last_where(it => share_floor(it.circle, swing.circle)) is some(last)
        and sums[last].circle == swing.circle {
      place = last
      steps += sums.remove(last).steps
    }

    if steps.floor_mod(F64(steps_around)) != 0.0 { sums.insert(place, Swing { ..swing, steps }) }
  }

  sums
}

fn share_floor(a: Circle, b: Circle) -> Bool {
  (a.column - b.column).pow(2) + (a.row - b.row).pow(2) < (a.radius + b.radius).pow(2)
}

// Canvases that aren't on the page. They're large, so one easel serves for every room.
pub type Easel {
  day: Pen,
  day_spare: Pen,
  yours: Pen,
  owners: Pen,
  spare: Pen,

  // What they show now, so that they're only painted again when that changes.
  recipe: Recipe? = none,
  turned_by: Map<Side, List<Swing>> = Map(),
}

// The first plan is painted once for each room, and off the GPU. A GPU that has just been reset can
// take seconds over its many shadows.
pub fn Easel.new() -> Easel {
  Easel {
    day: new_sheet(is_off_gpu: true),
    day_spare: new_sheet(is_off_gpu: true),
    yours: new_sheet(),
    owners: new_sheet(),
    spare: new_sheet(),
  }
}

fn Easel.sheets(self) -> List<Pen> { [@day, @day_spare, @yours, @owners, @spare] }

pub fn Easel.canvases(self) -> List<HTMLCanvasElement> { @sheets().map(sheet => sheet.canvas) }

pub fn Easel.is_lost(self) -> Bool { @sheets().any(sheet => sheet.is_context_lost()) }

// Has every picture painted afresh when it's next asked for.
pub fn Easel.forget(edit self) { @recipe = none }

fn new_sheet(is_off_gpu: Bool = false) -> Pen {
  canvas =
    document.create_element("canvas").as<HTMLCanvasElement>() else panic("that isn't a canvas")
  canvas.width = columns * pixels_per_foot
  canvas.height = rows * pixels_per_foot
  canvas.get_context("2d", will_read_frequently: is_off_gpu)
    else panic("this browser can't draw on a canvas")
}

// The first plan is the workshop turned backward, with the parlor laid over it.
fn Easel.paint_day(self, room: Room) {
  @day.save()
  @day.scale(pixels_per_inch, pixels_per_inch)
  draw_layer(@day, room.workshop)
  @day.restore()
  for swing in swings(reversed(room.makers_turns)) { turn(@day, swing, @day_spare) }

  @day.save()
  @day.scale(pixels_per_inch, pixels_per_inch)
  @day.begin_path()
  @day.rect(parlor.west, parlor.north, parlor.east - parlor.west, parlor.south - parlor.north)
  @day.clip()
  draw_layer(@day, room.parlor)
  @day.restore()
}

// The picture of a room's first plan after these turns. It lasts until the next call for that side.
pub fn Easel.picture(edit self, room: Room, side: Side, turns: [Swing]) -> HTMLCanvasElement {
  if @recipe != room.recipe {
    @paint_day(room)
    @recipe = room.recipe
    @turned_by.clear()
  }

  sheet = if side == :yours { @yours } else { @owners }
  if @turned_by.get(side) != turns {
    @paint_turned(sheet, turns)
    @turned_by[side] = turns
  }

  sheet.canvas
}

fn Easel.paint_turned(self, sheet: Pen, turns: [Swing]) {
  sheet.draw_image(@day.canvas, 0, 0)
  for swing in summed(turns) { turn(sheet, swing, @spare) }
}

fn turn(sheet: Pen, swing: Swing, spare: Pen) {
  (x, y) = (swing.circle.column * pixels_per_foot, swing.circle.row * pixels_per_foot)
  radius = swing.circle.radius * pixels_per_foot
  (left, top, size) = (x - radius, y - radius, 2 * radius)
  spare.draw_image(sheet.canvas, left, top, size, size, left, top, size, size)

  sheet.save()
  trace_circle(sheet, F64(x), F64(y), F64(radius))
  sheet.clip()
  sheet.translate(x, y)
  sheet.rotate(radians(swing.steps))
  sheet.draw_image(spare.canvas, left, top, size, size, -radius, -radius, size, size)
  sheet.restore()
}
