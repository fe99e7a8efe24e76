// Everything on a plan is made of a few plain shapes. The canvas draws them and the rules look up
// their colors, so the puzzle is judged by the same picture that the player sees.
import math { tau }
import ../rules/colors { Color }
import ../rules/geometry { Steps, steps_around }

// Each shape is measured in inches, about its own middle.
pub type Shape =
  | box(width: F64, height: F64, corner: F64)
  | disc(radius: F64)
  | ring(radius: F64, width: F64)
  | bar(half_x: F64, half_y: F64, width: F64)
  | gear(radius: F64)

// What a mark does once the workshop is running. Speeds are in radians a second.
pub type Life = still | glows | spins(speed: F64) | orbits(speed: F64)

pub data Mark { x: F64, y: F64, shape: Shape, color: Color, life: Life = :still }

pub fn box(x: F64, y: F64, width: F64, height: F64, color: Color, corner: F64 = 0.3) -> Mark {
  Mark { x, y, shape: :box(width, height, corner), color }
}

pub fn disc(x: F64, y: F64, radius: F64, color: Color) -> Mark {
  Mark { x, y, shape: :disc(radius), color }
}

pub fn ring(x: F64, y: F64, radius: F64, width: F64, color: Color) -> Mark {
  Mark { x, y, shape: :ring(radius, width), color }
}

// A line with round ends, from one point to another.
pub fn bar(x: F64, y: F64, to_x: F64, to_y: F64, width: F64, color: Color) -> Mark {
  (half_x, half_y) = ((to_x - x) / 2.0, (to_y - y) / 2.0)
  Mark { x: x + half_x, y: y + half_y, shape: :bar(half_x, half_y, width), color }
}

pub fn gear(x: F64, y: F64, radius: F64, color: Color, speed: F64) -> Mark {
  Mark { x, y, shape: :gear(radius), color, life: :spins(speed) }
}

pub fn Mark.glowing(self) -> Mark { Mark { ..self, life: :glows } }

pub fn Mark.orbiting(self, speed: F64) -> Mark { Mark { ..self, life: :orbits(speed) } }

// Places evenly spaced round a circle, starting this many radians from east.
pub fn around(count: Size, radius: F64, start: F64 = 0.0) -> List<(F64, F64)> {
  List.filled_by(count, index => {
    angle = start + tau * F64(index) / F64(count)
    (radius * angle.cos(), radius * angle.sin())
  })
}

// Evenly spaced numbers, with 0 in the middle.
pub fn spaced(count: Size, gap: F64) -> List<F64> {
  List.filled_by(count, index => (F64(index) - F64(count - 1) / 2.0) * gap)
}

fn Shape.covers(self, x: F64, y: F64) -> Bool {
  match self {
    :box(width, height, corner) => {
      past_x = max(x.abs() - width / 2.0 + corner, 0.0)
      past_y = max(y.abs() - height / 2.0 + corner, 0.0)
      length(past_x, past_y) <= corner
    }
    :disc(radius) | :gear(radius) => length(x, y) <= radius
    :ring(radius, width) => (length(x, y) - radius).abs() <= width / 2.0
    :bar(half_x, half_y, width) => {
      along = ((x * half_x + y * half_y) / (half_x * half_x + half_y * half_y)).clamp(-1.0, 1.0)
      length(x - along * half_x, y - along * half_y) <= width / 2.0
    }
  }
}

fn length(x: F64, y: F64) -> F64 { (x * x + y * y).sqrt() }

// A piece of furniture, seen from above with its back to the north. Later marks lie on top, and
// none reaches outside its width and depth.
pub data Figure { width: F64, depth: F64, marks: List<Mark>, is_flat: Bool = false }

// A figure in its place on the plan.
pub data Thing { figure: Figure, x: F64, y: F64, steps: Steps = 0 }

pub fn radians(steps: F64) -> F64 { steps * tau / F64(steps_around) }

pub fn Thing.color_at(self, x: F64, y: F64) -> Color? {
  (dx, dy) = (x - @x, y - @y)
  reach = (@figure.width + @figure.depth) / 2.0
  if dx.abs() > reach or dy.abs() > reach { return none }

  angle = radians(F64(@steps))
  (cos, sin) = (angle.cos(), angle.sin())
  (own_x, own_y) = (dx * cos + dy * sin, dy * cos - dx * sin)
  if own_x.abs() > @figure.width / 2.0 or own_y.abs() > @figure.depth / 2.0 { return none }
  @figure.marks.last_where(mark => mark.shape.covers(own_x - mark.x, own_y - mark.y))?.color
}
