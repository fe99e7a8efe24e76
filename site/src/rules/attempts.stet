// The player's turntables, in the order that they turn.
import ./geometry { Steps, half_turn, steps_around }
import ./turntable { Circle, Turn, columns, max_radius, rows }

pub const most_cuts = 8

pub data Cut { key id: Int, turn: Turn }

// The two plans. The cuts before the marker are made on yours, and those past it are turned back on
// the owner's.
pub type Side = yours | owners

// Converts a turn in the list to the way that it goes on this side's plan, or back again.
pub fn Side.facing(self, turn: Turn) -> Turn {
  if self == :yours { turn } else { turn.reversed() }
}

// `chosen` is the id of the cut that the controls work on, and `turned_back` is how many cuts are
// past the marker. A cut holds its turn as it's made, whichever side it's on.
pub data Attempt { cuts: List<Cut> = [], chosen: Int? = none, turned_back: Int = 0 }
  where 0 <= turned_back <= cuts.size <= most_cuts

pub fn Attempt.of(turns: [Turn], turned_back: Int = 0) -> Attempt {
  require 0 <= turned_back <= turns.size <= most_cuts
  claim result.turns() == turns and result.turned_back == turned_back

  var attempt = Attempt {}
  for turn in turns { attempt.add(turn) }
  attempt.turned_back = turned_back
  attempt
}

pub fn Attempt.turns(self) -> List<Turn> {
  claim result.size == @cuts.size and result.size <= most_cuts
  claim every place, cut in @cuts { result[place] == cut.turn }

  @cuts.map(cut => cut.turn)
}

// How many cuts come before the marker.
pub fn Attempt.marker(self) -> Int { @cuts.size - @turned_back }

pub fn Attempt.cuts_on(self, side: Side) -> [Cut] {
  if side == :yours { @cuts[..@marker()] } else { @cuts[@marker()..] }
}

pub fn Attempt.side_of(self, cut: Cut) -> Side {
  if @cuts_on(:owners).any(other => other.id == cut.id) { :owners } else { :yours }
}

// The side of the cut that has this circle. Of several, it's the chosen one's, or else the first's.
pub fn Attempt.side_with(self, circle: Circle) -> Side? {
  alike = @cuts.filter(cut => cut.turn.circle == circle)
  @side_of(alike.first_where(cut => cut.id == @chosen) else try alike.first())
}

pub fn Attempt.is_full(self) -> Bool { @cuts.size == most_cuts }

pub fn Attempt.chosen_cut(self) -> Cut? { @cuts.first_where(cut => cut.id == @chosen) }

// Adds a turn on one side of the marker, right beside it, and chooses it, unless the floor can take
// no more.
pub fn Attempt.add(edit self, turn: Turn, side: Side = :yours) {
  spec before = (old self).cuts_on(:yours)
  spec past = (old self).cuts_on(:owners)
  claim if old @cuts.size == 8 {
    self == old self
  } else {
    @chosen is some(id)
      and @cuts == before + [Cut { id, turn }] + past
      and @marker() == before.size + (if side == :yours { 1 } else { 0 })
      and every cut in old @cuts { cut.id != id }
  }

  if @is_full() { return }
  id = (@cuts.map(cut => cut.id).max() else 0) + 1
  @cuts.insert(@marker(), Cut { id, turn })
  if side == :owners { @turned_back += 1 }
  @chosen = id
}

pub fn Attempt.set_chosen_turn(edit self, turn: Turn) {
  place = @cuts.find_where(cut => cut.id == @chosen) else return
  @cuts[place].turn = turn
}

pub fn Attempt.remove_chosen(edit self) {
  claim every side: Side {
    @cuts_on(side) == (old self).cuts_on(side).filter(cut => cut.id != old @chosen)
  }

  before = @cuts_on(:yours).filter(cut => cut.id != @chosen)
  past = @cuts_on(:owners).filter(cut => cut.id != @chosen)
  self = Attempt { cuts: before + past, turned_back: past.size }
}

// The ways that the marker can move.
pub table Shift | cuts: Int {
  earlier       | -1
  later         | 1
}

pub fn Attempt.can_shift(self, shift: Shift) -> Bool { 0 <= @marker() + shift.cuts <= @cuts.size }

pub fn Attempt.shift_marker(edit self, shift: Shift) {
  claim @cuts == old @cuts and @chosen == old @chosen
  claim if shift == :earlier { @marker() == max((old self).marker() - 1, 0) }
  claim if shift == :later { @marker() == min((old self).marker() + 1, @cuts.size) }

  if @can_shift(shift) { @turned_back -= shift.cuts }
}

// The list as the player sees it. The marker is a row like any other, so moving one row leaves the
// rest on their sides of it.
pub type Row = card(Cut) | marker

// The marker has no id.
pub fn Row.id(self) -> Int? { @cut()?.id }

pub fn Row.cut(self) -> Cut? {
  if self is :card(cut) { some(cut) } else { none }
}

pub fn Attempt.rows(self) -> List<Row> {
  var all = @cuts.map(cut => Row.card(cut))
  all.insert(@marker(), :marker)
  all
}

// Takes this attempt's rows, in another order.
pub fn Attempt.arrange(edit self, order: [Row]) {
  claim @cuts == order.filter_map(row => row.cut()) and order[@marker()] == :marker

  marker = order.find(:marker) else panic("the marker has gone")
  cuts = order.filter_map(row => row.cut())
  self = Attempt { cuts, chosen: @chosen, turned_back: cuts.size - marker }
}

// The smallest changes that can be made to a turn.
pub table Nudge    | steps: Int | radius: Int | columns: Int | rows: Int {
  counterclockwise | -1         | 0           | 0            | 0
  clockwise        | 1          | 0           | 0            | 0
  smaller          | 0          | -1          | 0            | 0
  larger           | 0          | 1           | 0            | 0
  left             | 0          | 0           | -1           | 0
  up               | 0          | 0           | 0            | -1
  down             | 0          | 0           | 0            | 1
  right            | 0          | 0           | 1            | 0
}

// Returns none if the circle would vanish, or would no longer fit in the house.
pub fn nudged(turn: Turn, nudge: Nudge) -> Turn? {
  (column, row) = (turn.circle.column + nudge.columns, turn.circle.row + nudge.rows)
  radius = turn.circle.radius + nudge.radius
  if not 1 <= radius <= largest_radius(column, row) { return none }
  Turn {
    circle: Circle { column, row, radius },
    steps: (turn.steps + nudge.steps).floor_mod(steps_around),
  }
}

// The chosen turn, once it's nudged on the plan that shows it.
pub fn Attempt.chosen_nudged(self, nudge: Nudge) -> Turn? {
  claim if nudge.steps != 0 { (result is none) == (@chosen_cut() is none) }

  // Past the marker, turning the floor clockwise takes a step off the turn as it's made.
  claim if result is some(turn) and @chosen_cut() is some(was) {
    way = if @side_of(was) == :yours { 1 } else { -1 }
    turn.steps == (was.turn.steps + way * nudge.steps).floor_mod(12)
  }

  cut = try @chosen_cut()
  side = @side_of(cut)
  side.facing(try nudged(side.facing(cut.turn), nudge))
}

// The largest circle that fits about a peg.
pub fn largest_radius(column: Int, row: Int) -> Int {
  min(min(min(column, columns - column), min(row, rows - row)), max_radius)
}

// The same angle by the shorter way round, which is negative if that's counterclockwise.
pub fn shorter_way(steps: Steps) -> Int {
  claim -6 < result <= 6 and result.floor_mod(12) == steps

  if steps > half_turn { steps - steps_around } else { steps }
}
