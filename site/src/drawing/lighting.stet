// Light and shadow, which stay where they are while the floor turns beneath them.
import browser
import ../art/shapes { Thing, radians }
import ../making/parlor
import ./brush { Pen, css, draw_thing, plan_height, plan_width, trace_circle }

// `darkness` goes from 0 by day to 1 after dark.
pub fn draw_shadows(pen: Pen, darkness: F64) {
  pen.fill_style = "rgb(12 10 26 / {0.42 - 0.24 * darkness})"
  pen.begin_path()
  pen.rect(0, 0, plan_width, plan_height)
  pen.rect(parlor.west, parlor.north, parlor.east - parlor.west, parlor.south - parlor.north)
  pen.fill(:evenodd)

  // Multiplying keeps the contrast, which the player needs in order to read the plan.
  pen.global_composite_operation = :multiply
  pen.fill_style = "rgb(172 186 240 / {darkness})"
  pen.fill_rect(0, 0, plan_width, plan_height)
  pen.global_composite_operation = :source_over
}

// Draws machines and lanterns again, lit and moving, over their own pictures. `power` goes from 0
// to 1.
pub fn draw_running(pen: Pen, things: [Thing], power: F64, seconds: F64) {
  pen.save()
  pen.global_alpha = power
  pen.global_composite_operation = :lighter
  for thing in things { draw_glows(pen, thing, 15, seconds) }
  pen.global_composite_operation = :source_over
  for thing in things { draw_thing(pen, thing, seconds: seconds) }
  pen.global_composite_operation = :lighter
  for thing in things { draw_glows(pen, thing, 5, seconds) }
  pen.restore()
}

fn draw_glows(pen: Pen, thing: Thing, reach: F64, seconds: F64) {
  pen.save()
  pen.translate(thing.x, thing.y)
  pen.rotate(radians(F64(thing.steps)))
  for index, mark in thing.figure.marks {
    if mark.life != :glows { continue }
    radius = reach * (1.0 + 0.14 * (seconds * 4.0 + F64(index) + thing.x).sin())
    glow = pen.create_radial_gradient(mark.x, mark.y, 0, mark.x, mark.y, radius)
    glow.add_color_stop(0, css(mark.color, opacity: 0.3))
    glow.add_color_stop(1, css(mark.color, opacity: 0))
    pen.fill_style = glow
    trace_circle(pen, mark.x, mark.y, radius)
    pen.fill()
  }

  pen.restore()
}
