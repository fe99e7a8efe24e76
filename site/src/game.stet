// The room that's being played, and the player's attempt at it.
import router
import extra/sortable
import extra/undo
import ./house
import ./making/maker { Recipe, Room }
import ./notebook
import ./rules/attempts { Attempt, Nudge, Shift, Side }
import ./rules/turntable { Circle, Turn }
import ./sound

live addressed =
  house.recipe_from(router.query("turns"), router.query("seed"), cards: router.query("cards"))

pub var room = addressed_room() else maker.make(default_recipe())
pub var attempt = settled(notebook.attempt_in(@room.recipe))
pub var history = undo.History<Attempt>.new()

// The side of the marker that new circles go on. "Work backward" makes it the owner's.
pub var working_side = Side.yours

pub live turns = @attempt.turns()
pub live verdict = @room.puzzle.judge(@attempt.turns())
pub live is_solved = @verdict.is_solved()

// Running machines are drawn whole, where the maker stood them, and a Guest Room's may be in
// pieces.
pub live can_run_machines = not @room.recipe.is_guest_room()

live saved = notebook.attempt_in(@room.recipe)

fn addressed_room() -> Room? { maker.room_for(try @addressed) }

// An address that names no room leads to the first one that's still to be solved.
fn default_recipe() -> Recipe { notebook.first_unsolved() else house.chambers[0].recipe }

fn enter(take next: Room) {
  @room = next
  @attempt = settled(notebook.attempt_in(@room.recipe))
  @history.clear()
}

task follow_address {
  restart on @addressed

  if @addressed == @room.recipe { return }
  if addressed_room() is some(next) {
    enter(next)
  } else {
    recipe = default_recipe()
    if recipe != @room.recipe { enter(maker.make(recipe)) }
    router.replace(house.address_of(recipe))
  }
}

// What another tab does to this room's turns is a step for Undo here too. Clearing the history
// instead would leave no way back to the turns that this tab was showing.
task follow_other_tabs {
  restart on @saved

  if @saved.turns() != @turns {
    theirs = settled(@saved)
    @history.record(replace(edit @attempt, theirs))
  } else if @saved.turned_back != @attempt.turned_back {
    @attempt = settled(Attempt { ..@attempt, turned_back: @saved.turned_back })
  }
}

fn save() { notebook.write(@room.recipe, @attempt, @is_solved) }

fn settled(take next: Attempt) -> Attempt {
  @room.puzzle.settle_marker(edit next)
  next
}

// Every change that the player makes to the turntables comes through here, and is one step for
// Undo.
pub fn commit(next: Attempt) {
  before = replace(edit @attempt, settled(next))
  if @attempt.rows() == before.rows() { return }
  @history.record(before)
  save()
  if @is_solved { sound.chime() } else { sound.click() }
}

fn change(make_change: fn(edit Attempt)) {
  var next = copy @attempt
  make_change(edit next)
  commit(next)
}

// Moving the marker isn't a step for Undo.
fn move_marker(make_move: fn(edit Attempt)) {
  var next = copy @attempt
  make_move(edit next)
  before = replace(edit @attempt, settled(next))
  if @attempt == before { return }
  save()
  sound.click()
}

pub fn shift_marker(shift: Shift) { move_marker(it => it.shift_marker(shift)) }

pub fn choose(id: Int?) { @attempt.chosen = id }

pub fn choose_next() {
  place = @attempt.cuts.find_where(cut => cut.id == @attempt.chosen) else -1
  choose(@attempt.cuts.get(place + 1)?.id else @attempt.cuts.first()?.id)
}

pub fn toggle_backward() {
  @working_side = if @working_side == :yours { :owners } else { :yours }
}

pub fn cut_in_middle() {
  circle = Circle { column: 8, row: 6, radius: 3 }
  change(it => it.add(Turn { circle, steps: 0 }, side: @working_side))
}

pub fn can_nudge(nudge: Nudge) -> Bool { @attempt.chosen_nudged(nudge) is not none }

pub fn nudge_chosen(nudge: Nudge) {
  turn = @attempt.chosen_nudged(nudge) else return
  change(it => it.set_chosen_turn(turn))
}

pub fn remove_chosen() { change(it => it.remove_chosen()) }

pub fn reorder(move: sortable.Move<Int?>) {
  var rows = @attempt.rows()
  move.apply(edit rows, row => row.id())
  if move.id is none { move_marker(it => it.arrange(rows)) } else { change(it => it.arrange(rows)) }
}

pub fn start_over() { commit(Attempt {}) }

// Goes to the Guest Room that the cards make, or fails with the reason and changes nothing. If that
// very room has been played before, Undo brings its cards back.
pub fn open_guest_room() {
  guest = @room.guest_room(@turns)
  if guest.recipe != @room.recipe {
    enter(guest)
    router.push(house.address_of(@room.recipe))
  }

  start_over()
}

pub fn go_back() {
  if @history.undo(edit @attempt) { save() }
}

pub fn go_forward() {
  if @history.redo(edit @attempt) { save() }
}
