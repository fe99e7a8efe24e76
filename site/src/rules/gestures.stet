// What a tap and a drag on a plan mean. A drag never changes the attempt that it's given. It only
// says what the attempt would become, so one that's interrupted leaves nothing to clean up.
import math { tau }
import ./attempts { Attempt, Cut, Side, largest_radius }
import ./geometry { steps_around }
import ./turntable { Circle, Turn, columns, rows }

// All of these are in feet. A press that never strays further than this is a tap.
const tap_reach = 0.25

// How near to their middles a press has to be.
const number_reach = 0.5
const handle_reach = 0.8

// A drag cuts once it's this far from its peg.
const least_cut_reach = 0.75

// A rim has two widths, each measured to either side of it. A tap is aimed at the rim, so it gets
// room for a miss. A drag from the rim is aimed at a peg, so it needs only enough that rounding
// doesn't decide whether a peg that's on the rim is inside.
const rim_for_taps = 0.28
const rim_for_drags = 0.5 / 12.0

// A place on the plan, in feet.
pub data Spot { x: F64, y: F64 }

fn Spot.distance_to(self, other: Spot) -> F64 { (@x - other.x).hypot(@y - other.y) }

// The direction from a center to this spot, in steps clockwise from north.
fn Spot.bearing_from(self, center: Spot) -> F64 {
  (@x - center.x).atan2(center.y - @y) / tau * F64(steps_around)
}

// The nearest peg that's at least `margin` feet from the edges.
pub fn Spot.nearest_peg(self, margin: Int = 1) -> (Int, Int) {
  (
    @x.round().to_int_clamped(margin, columns - margin),
    @y.round().to_int_clamped(margin, rows - margin),
  )
}

fn center_of(circle: Circle) -> Spot { Spot { x: F64(circle.column), y: F64(circle.row) } }

// It's negative inside the circle.
fn Spot.past_rim_of(self, circle: Circle) -> F64 {
  @distance_to(center_of(circle)) - F64(circle.radius)
}

// A turntable's handle starts at the top of its rim, and goes round with it.
pub fn handle_of(circle: Circle, steps: F64) -> Spot {
  angle = steps * tau / F64(steps_around)
  reach = F64(circle.radius)
  Spot { x: F64(circle.column) + reach * angle.sin(), y: F64(circle.row) - reach * angle.cos() }
}

fn Spot.is_on_handle(self, turn: Turn) -> Bool {
  @distance_to(handle_of(turn.circle, F64(turn.steps))) < handle_reach
}

// A grip holds a turn as it goes on the plan that was pressed.
pub type Grip = cutting | turning(Turn) | moving(Turn)

// Only the chosen turntable can be gripped, so that new circles can start inside the others. It has
// no handle on the other plan.
pub fn grip_at(side: Side, spot: Spot, attempt: Attempt, chalked: Circle?) -> Grip {
  claim if result is :turning(held) {
    attempt.chosen_cut() is some(cut) and held == side.facing(cut.turn)
  }

  // Only its handle can spoil the angle of a card that has been turned.
  claim if result is :turning(held) and held.steps != 0 { spot.is_on_handle(held) }

  // Tracing the chalk turns nothing, unless the handle is in the way.
  claim if result is :turning(held) and chalked is some(circle) {
    spot.nearest_peg() != (circle.column, circle.row) or spot.is_on_handle(held)
  }

  chosen = attempt.chosen_cut() else return :cutting
  if attempt.side_of(chosen) != side { return :cutting }
  turn = side.facing(chosen.turn)
  if spot.distance_to(center_of(turn.circle)) < number_reach { return :moving(turn) }
  if spot.is_on_handle(turn) { return :turning(turn) }
  if chalked is some(circle) and spot.nearest_peg() == (circle.column, circle.row) {
    return :cutting
  }

  // A circle that has just been cut is waiting to be turned, so anywhere inside it will do.
  if turn.steps == 0 and spot.past_rim_of(turn.circle) < -rim_for_drags { return :turning(turn) }
  :cutting
}

// The id of the turntable that's chosen after a tap. The chosen one stays so if the tap is on its
// rim, or wherever it could be gripped. Chalk only matters to a drag.
pub fn chosen_by_tap(side: Side, spot: Spot, attempt: Attempt) -> Int? {
  is_on_chosen_rim = attempt.cuts_on(side)
    .any(cut => cut.id == attempt.chosen and spot.past_rim_of(cut.turn.circle).abs() < rim_for_taps)
  if is_on_chosen_rim or grip_at(side, spot, attempt, none) != :cutting { return attempt.chosen }

  // Of the turntables at the spot, this plan's come first, and then the nearest center wins.
  under = attempt.cuts.filter(cut => spot.past_rim_of(cut.turn.circle) < rim_for_taps)
  best = under.min_by(cut => {
    (attempt.side_of(cut) != side, spot.distance_to(center_of(cut.turn.circle)).ordered_bits())
  })

  best?.id
}

pub data Drag { side: Side, grip: Grip, from: Spot, to: Spot, is_tap: Bool = true }

pub fn Drag.follow(edit self, spot: Spot) {
  @to = spot
  if spot.distance_to(@from) > tap_reach { @is_tap = false }
}

// What a drag that's more than a tap makes of the attempt, if the pointer is lifted now. A new
// circle goes on `working_side`, whichever plan it's traced on.
pub fn Drag.outcome(self, take attempt: Attempt, working_side: Side) -> Attempt {
  // No card changes but the chosen one, and that only if it's gripped.
  claim every cut in old attempt.cuts {
    result.cuts.has(cut) or (@grip != :cutting and cut.id == old attempt.chosen)
  }

  match @grip {
    :cutting => if @new_circle() is some(circle) {
      attempt.add(Turn { circle, steps: 0 }, side: working_side)
    }
    :turning(turn) => {
      steps = (turn.steps + @sweep(turn).round().to_int_clamped()).floor_mod(steps_around)
      attempt.set_chosen_turn(@side.facing(Turn { ..turn, steps }))
    }
    :moving(turn) => {
      (column, row) = @to.nearest_peg(margin: turn.circle.radius)
      circle = Circle { ..turn.circle, column, row }
      attempt.set_chosen_turn(@side.facing(Turn { ..turn, circle }))
    }
  }

  attempt
}

// How far past its nearest step the turn is being held, going by the way that it's made.
pub fn Drag.slack(self) -> F64 {
  if @is_tap { return 0.0 }
  :turning(turn) = @grip else return 0.0
  past = @sweep(turn) - @sweep(turn).round()
  if @side == :yours { past } else { -past }
}

fn Drag.sweep(self, turn: Turn) -> F64 {
  @to.bearing_from(center_of(turn.circle)) - @from.bearing_from(center_of(turn.circle))
}

// There's no circle while the pointer is back at its peg, which is a way to think better of it.
fn Drag.new_circle(self) -> Circle? {
  (column, row) = @from.nearest_peg()
  reach = @to.distance_to(Spot { x: F64(column), y: F64(row) })
  if reach < least_cut_reach { return none }
  Circle { column, row, radius: reach.round().to_int_clamped(1, largest_radius(column, row)) }
}
