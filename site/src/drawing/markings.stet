// What's drawn over a plan to help the player work on it.
import browser
import ../art/shapes { around, radians }
import ../rules/geometry { steps_around }
import ../rules/gestures { handle_of }
import ../rules/plans { Cell, cell_size, middle_of }
import ../rules/turntable { Circle, foot }
import ./brush { Pen, stroke, trace_circle }
import ./floors { Swing }

const brass = "#ffd166"
const ink = "#1b1219"
const halo = "rgb(20 10 10 / 0.65)"

pub type Marking =
  | peg(column: Int, row: Int)
  | outline(Circle, opacity: F64)
  | number(Circle, place: Int)
  | dial(Swing)
  | chalk(Circle)
  | wrong(List<Cell>)

pub fn draw(pen: Pen, marking: Marking) {
  pen.save()
  match marking {
    :peg(column, row) => {
      trace_circle(pen, inches(column), inches(row), 2.2)
      stroke_with_halo(pen, "white", 0.5)
    }
    :outline(circle, opacity) => {
      pen.global_alpha = opacity
      move_to_center(pen, circle)
      pen.set_line_dash([2.0, 1.6])
      trace_circle(pen, 0, 0, inches(circle.radius))
      stroke_with_halo(pen, brass, 0.45)
    }
    :number(circle, place) => draw_number(pen, circle, place)
    :dial(swing) => draw_dial(pen, swing)
    :chalk(circle) => draw_chalk(pen, circle)
    :wrong(cells) => tint(pen, cells)
  }

  pen.restore()
}

fn inches(feet: Int) -> F64 { F64(feet * foot) }

fn move_to_center(pen: Pen, circle: Circle) {
  pen.translate(inches(circle.column), inches(circle.row))
}

fn stroke_with_halo(pen: Pen, color: Str, width: F64) {
  stroke(pen, halo, width + 0.7)
  stroke(pen, color, width)
}

fn draw_number(pen: Pen, circle: Circle, place: Int) {
  move_to_center(pen, circle)
  draw_stud(pen, 3)
  pen.fill_style = ink
  pen.font = "bold 4.6px Palatino, 'Times New Roman', serif"
  pen.text_align = :center
  pen.text_baseline = :middle
  pen.fill_text("{place}", 0, 0.3)
}

fn draw_stud(pen: Pen, radius: F64) {
  trace_circle(pen, 0, 0, radius)
  pen.fill_style = brass
  pen.fill()
  stroke(pen, ink, 0.5)
}

fn draw_dial(pen: Pen, swing: Swing) {
  radius = inches(swing.circle.radius)
  pen.save()
  move_to_center(pen, swing.circle)
  trace_circle(pen, 0, 0, radius)
  for (x, y) in around(steps_around, 1) {
    pen.move_to(x * radius, y * radius)
    pen.line_to(x * (radius + 2.0), y * (radius + 2.0))
  }

  stroke_with_halo(pen, brass, 0.7)
  pen.restore()

  handle = handle_of(swing.circle, swing.steps)
  pen.translate(handle.x * F64(foot), handle.y * F64(foot))
  pen.rotate(radians(swing.steps))
  draw_stud(pen, 4.2)

  // Two arrows show which ways the handle goes.
  pen.fill_style = ink
  pen.begin_path()
  for side in [-1.0, 1.0] {
    pen.move_to(side * 3.2, 0)
    pen.line_to(side * 0.8, -1.7)
    pen.line_to(side * 0.8, 1.7)
  }

  pen.fill()
}

fn draw_chalk(pen: Pen, circle: Circle) {
  move_to_center(pen, circle)
  trace_circle(pen, 0, 0, inches(circle.radius))
  for side in [-2.2, 2.2] {
    pen.move_to(side, -2.2)
    pen.line_to(-side, 2.2)
  }

  stroke_with_halo(pen, "#c9f3ff", 0.9)
}

fn tint(pen: Pen, cells: [Cell]) {
  pen.fill_style = "rgb(255 30 110 / 0.5)"
  for cell in cells {
    middle = middle_of(cell)
    pen.fill_rect(middle.x() - 1.0, middle.y() - 1.0, cell_size, cell_size)
  }
}
