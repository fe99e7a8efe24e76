// Draws one of the two plans on its canvas.
import browser
import ../making/maker { Room }
import ../rules/attempts { Side }
import ../rules/gestures { Spot }
import ../rules/turntable { column_name, columns, foot, rows }
import ./brush { Pen, plan_height, plan_width, stroke, trace_circle }
import ./easel
import ./floors { Swing, pixels_per_foot, pixels_per_inch }
import ./lighting
import ./markings { Marking }

// The house's outer wall frames the plan, and is this many inches thick.
const frame = 6.0
pub const canvas_width = (columns + 1) * pixels_per_foot
pub const canvas_height = (rows + 1) * pixels_per_foot

// Takes a place on the canvas, as shares of its width and height.
pub fn spot_at(across: F64, down: F64) -> Spot {
  margin = frame / F64(foot)
  Spot { x: across * F64(columns + 1) - margin, y: down * F64(rows + 1) - margin }
}

// All that a canvas shows of a room. It's drawn again whenever this changes.
pub data Scene {
  side: Side,
  swings: List<Swing>,
  darkness: F64 = 0.0,
  power: F64 = 0.0,
  seconds: F64 = 0.0,
  has_pegs: Bool = true,
  markings: List<Marking> = [],
}

// `shown_width` is the canvas's width on the page, in the page's pixels.
pub fn draw(pen: Pen, room: Room, scene: Scene, shown_width: F64) {
  pen.reset_transform()
  pen.scale(pixels_per_inch, pixels_per_inch)
  pen.translate(frame, frame)
  draw_frame(pen, type_size(shown_width))
  pen.draw_image(easel.picture(room, scene.side, scene.swings), 0, 0, plan_width, plan_height)
  lighting.draw_shadows(pen, scene.darkness)
  if scene.power > 0.0 {
    lighting.draw_running(pen, room.workshop.moving_or_glowing(), scene.power, scene.seconds)
  }

  if scene.has_pegs { draw_pegs(pen) }
  for marking in scene.markings { markings.draw(pen, marking) }
}

// The size in inches of the pegs' letters and numbers. On a small plan they grow, so as to stay
// above 10 pixels, for as long as they fit in the frame.
fn type_size(shown_width: F64) -> F64 {
  (10.5 * (plan_width + 2.0 * frame) / shown_width).clamp(4.0, 7.5)
}

fn draw_frame(pen: Pen, type_size: F64) {
  pen.fill_style = "#1b1219"
  pen.fill_rect(-frame, -frame, plan_width + 2.0 * frame, plan_height + 2.0 * frame)
  pen.begin_path()
  pen.rect(0, 0, plan_width, plan_height)
  stroke(pen, "#8a6a33", 0.7)

  pen.fill_style = "#cdb283"
  pen.font = "{type_size}px Georgia, serif"
  pen.text_align = :center
  pen.text_baseline = :middle
  for column in 1..columns {
    pen.fill_text(column_name(column), column * foot, -frame / 2.0)
  }

  for row in 1..rows {
    pen.fill_text("{row}", -frame / 2.0, row * foot, frame - 0.8)
  }
}

fn draw_pegs(pen: Pen) {
  pen.fill_style = "rgb(255 244 214 / 0.85)"
  for row in 1..rows {
    for column in 1..columns {
      trace_circle(pen, F64(column * foot), F64(row * foot), 0.5)
      stroke(pen, "rgb(20 10 10 / 0.6)", 0.5)
      pen.fill()
    }
  }
}
