// Plans and turns for the tests of the rules.
import ./colors { Color }
import ./geometry { Steps }
import ./plans { Plan }
import ./turntable { Circle, Turn }

pub const white = Color(0xffffff)
pub const black = Color(0x000000)

pub fn circle_at(column: Int, row: Int, radius: Int) -> Circle { Circle { column, row, radius } }

pub fn turn_at(column: Int, row: Int, radius: Int, steps: Steps) -> Turn {
  Turn { circle: circle_at(column, row, radius), steps }
}

// A white floor with one rug, which is measured in inches.
pub fn floor_with_rug(left: Int, top: Int, width: Int, height: Int, color: Color = black) -> Plan {
  Plan.painted_by(point => {
    is_on_rug = left <= point.at_0 < left + width and top <= point.at_90 < top + height
    if is_on_rug { color } else { white }
  })
}
