// Paints a room's floor, and turns circles of the picture.
import browser
import ../art/shapes { radians }
import ../making/maker { Room }
import ../making/parlor
import ../rules/geometry { steps_around }
import ../rules/turntable { Circle, Turn, foot, reversed }
import ./brush { Pen, draw_layer, trace_circle }

// Pictures are about twice the size that they're shown at, since each turn blurs them a little.
pub const pixels_per_foot = 84
pub const pixels_per_inch = F64(pixels_per_foot) / F64(foot)

// A turn as it's drawn, which may be partway between two steps.
pub data Swing { circle: Circle, steps: F64 }

pub fn swings(turns: [Turn]) -> List<Swing> {
  turns.map(turn => Swing { circle: turn.circle, steps: F64(turn.steps) })
}

// Adds up the turns of a circle that no other disturbs in between, and leaves out those that come
// to nothing. So a circle that has been turned back leaves no blur or seam to mislead the player.
fn summed(turns: [Swing]) -> List<Swing> {
  var sums = List<Swing>()
  for swing in turns {
    var place = sums.size, steps = swing.steps
    if sums.find_last_where(it => share_floor(it.circle, swing.circle)) is some(last)
        and sums[last].circle == swing.circle {
      place = last
      steps += sums.remove(last).steps
    }

    if steps.floor_mod(F64(steps_around)) != 0.0 { sums.insert(place, Swing { ..swing, steps }) }
  }

  sums
}

fn share_floor(a: Circle, b: Circle) -> Bool {
  (a.column - b.column).pow(2) + (a.row - b.row).pow(2) < (a.radius + b.radius).pow(2)
}

// The first plan is the workshop turned backward, with the parlor laid over it.
pub fn paint_day(sheet: Pen, room: Room, spare: Pen) {
  sheet.save()
  sheet.scale(pixels_per_inch, pixels_per_inch)
  draw_layer(sheet, room.workshop)
  sheet.restore()
  for swing in swings(reversed(room.makers_turns)) { turn(sheet, swing, spare) }

  sheet.save()
  sheet.scale(pixels_per_inch, pixels_per_inch)
  sheet.begin_path()
  sheet.rect(parlor.west, parlor.north, parlor.east - parlor.west, parlor.south - parlor.north)
  sheet.clip()
  draw_layer(sheet, room.parlor)
  sheet.restore()
}

pub fn paint_turned(sheet: Pen, day: Pen, turns: [Swing], spare: Pen) {
  sheet.draw_image(day.canvas, 0, 0)
  for swing in summed(turns) { turn(sheet, swing, spare) }
}

// Copies the circle out to the spare sheet, and then draws it back, turned.
fn turn(sheet: Pen, swing: Swing, spare: Pen) {
  (x, y) = (swing.circle.column * pixels_per_foot, swing.circle.row * pixels_per_foot)
  radius = swing.circle.radius * pixels_per_foot
  (left, top, size) = (x - radius, y - radius, 2 * radius)
  spare.draw_image(sheet.canvas, left, top, size, size, left, top, size, size)

  sheet.save()
  trace_circle(sheet, F64(x), F64(y), F64(radius))
  sheet.clip()
  sheet.translate(x, y)
  sheet.rotate(radians(swing.steps))
  sheet.draw_image(spare.canvas, left, top, size, size, -radius, -radius, size, size)
  sheet.restore()
}
