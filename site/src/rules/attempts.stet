// The player's turntables, in the order that they turn.
import ./geometry { Steps, half_turn, steps_around }
import ./turntable { Circle, Turn, columns, max_radius, rows }

pub const most_cuts = 8

pub data Cut { key id: Int, turn: Turn }

// `chosen` is the id of the cut that the controls work on.
pub data Attempt { cuts: List<Cut> = [], chosen: Int? = none } where cuts.size <= most_cuts

pub fn Attempt.of(turns: [Turn]) -> Attempt {
  claim if turns.size <= most_cuts { result.turns() == turns }

  var attempt = Attempt {}
  for turn in turns { attempt.add(turn) }
  attempt
}

pub fn Attempt.turns(self) -> List<Turn> {
  claim result.size == @cuts.size and result.size <= most_cuts
  claim every place, cut in @cuts { result[place] == cut.turn }

  @cuts.map(cut => cut.turn)
}

pub fn Attempt.is_full(self) -> Bool { @cuts.size == most_cuts }

pub fn Attempt.chosen_cut(self) -> Cut? { @cuts.first_where(cut => cut.id == @chosen) }

// Adds a turn after the others and chooses it, unless the floor can take no more.
pub fn Attempt.add(edit self, turn: Turn) {
  claim if old @cuts.size == 8 {
    self == old self
  } else {
    @chosen is some(id)
      and @cuts == old @cuts + [Cut { id, turn }]
      and every cut in old @cuts { cut.id != id }
  }

  if @is_full() { return }
  id = (@cuts.map(cut => cut.id).max() else 0) + 1
  @cuts.push(Cut { id, turn })
  @chosen = id
}

pub fn Attempt.set_chosen_turn(edit self, turn: Turn) {
  place = @cuts.find_where(cut => cut.id == @chosen) else return
  @cuts[place].turn = turn
}

pub fn Attempt.remove_chosen(edit self) {
  removed = @chosen.take()
  @cuts.retain(cut => cut.id != removed)
}

// The smallest changes that can be made to a turn.
pub table Nudge    | steps: Int | radius: Int | columns: Int | rows: Int {
  counterclockwise | -1         | 0           | 0            | 0
  clockwise        | 1          | 0           | 0            | 0
  smaller          | 0          | -1          | 0            | 0
  larger           | 0          | 1           | 0            | 0
  left             | 0          | 0           | -1           | 0
  up               | 0          | 0           | 0            | -1
  down             | 0          | 0           | 0            | 1
  right            | 0          | 0           | 1            | 0
}

// Returns none if the circle would vanish, or would no longer fit in the house.
pub fn nudged(turn: Turn, nudge: Nudge) -> Turn? {
  (column, row) = (turn.circle.column + nudge.columns, turn.circle.row + nudge.rows)
  radius = turn.circle.radius + nudge.radius
  if not 1 <= radius <= largest_radius(column, row) { return none }
  Turn {
    circle: Circle { column, row, radius },
    steps: (turn.steps + nudge.steps).floor_mod(steps_around),
  }
}

// The largest circle that fits about a peg.
pub fn largest_radius(column: Int, row: Int) -> Int {
  min(min(min(column, columns - column), min(row, rows - row)), max_radius)
}

// The same angle by the shorter way round, which is negative if that's counterclockwise.
pub fn shorter_way(steps: Steps) -> Int {
  claim -6 < result <= 6 and result.floor_mod(12) == steps

  if steps > half_turn { steps - steps_around } else { steps }
}
