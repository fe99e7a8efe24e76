// A floor, and the things that stand on it.
import ../rules/colors { Color }
import ./shapes { Thing }

// Boards or flagstones, in staggered rows. Their shades vary, so even bare floor shows a turn.
pub data Paving { slab_length: F64, row_height: F64, shades: List<Color>, joints: Color }

// How far west of the plan's edge a row's first slab begins.
pub fn Paving.stagger(self, row: Int) -> F64 { F64(row * 3 % 7) / 7.0 * @slab_length }

pub fn Paving.shade(self, row: Int, slab: Int) -> Color {
  @shades[(row * row * 7 + row * slab * 3 + slab * slab * 5 + row + slab * 2) % 31 % @shades.size]
}

fn Paving.color_at(self, x: F64, y: F64) -> Color {
  row = (y / @row_height).floor().to_int_clamped(0)
  @shade(row, ((x + @stagger(row)) / @slab_length).floor().to_int_clamped(0))
}

// Later things lie on top.
pub data Layer { paving: Paving, things: List<Thing> }

pub fn Layer.color_at(self, x: F64, y: F64) -> Color {
  for thing in reverse @things {
    if thing.color_at(x, y) is some(color) { return color }
  }

  @paving.color_at(x, y)
}

// In a workshop, these are its machines and its lanterns.
pub fn Layer.moving_or_glowing(self) -> List<Thing> {
  @things.filter(thing => thing.figure.marks.any(mark => mark.life != :still))
}
