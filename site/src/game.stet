// The room that's being played, and the player's attempt at it.
import router
import extra/sortable
import extra/undo { History }
import ./addresses
import ./house
import ./making/maker { Recipe, Room }
import ./notebook
import ./rules/attempts { Attempt, Nudge, Row, Shift, Side }
import ./rules/turntable { Circle, Turn }
import ./sound

live addressed =
  addresses.recipe_from(router.query("turns"), router.query("seed"), cards: router.query("cards"))

pub var room = addressed_room() else maker.make(default_recipe())
pub var attempt = settled(notebook.attempt_in(@room.recipe))
pub var history = History<Attempt>.new()

// The side of the marker that new circles go on. "Work backward" makes it the owner's.
pub var working_side = Side.yours

pub live turns = @attempt.turns()
pub live verdict = @room.puzzle.judge(@attempt.turns())
pub live is_solved = @verdict.is_solved()

// Running machines are drawn whole, where the maker stood them, and a Guest Room's may be in
// pieces.
pub live can_run_machines = not @room.recipe.is_guest_room()

live saved = notebook.attempt_in(@room.recipe)

// Why the attempt is being replaced, and what else that calls for.
// - Settling sends the marker to the end if the room is solved. Undo's steps are settled already.
// - Another tab's cards are a step for Undo, or there would be no way back to this tab's.
// - What comes from the notebook isn't saved again.
// - Only a fresh change by the player makes a sound, so Redo can solve a room in silence.
table Cause         | settles: Bool | is_step: Bool | saves: Bool | sounds: Bool {
  card_change       | true          | true          | true        | true
  marker_move       | true          | false         | true        | true
  undo_or_redo      | false         | false         | true        | false
  other_tabs_cards  | true          | true          | false       | false
  other_tabs_marker | true          | false         | false       | false
  new_room          | true          | false         | false       | false
}

// Every change to the cards or the marker comes through here.
fn replace_attempt(take next: Attempt, cause: Cause) {
  before = replace(edit @attempt, if cause.settles { settled(next) } else { next })

  // A drag can end where it began, and a solved room puts the marker straight back.
  if cause is :card_change | :marker_move and @attempt.rows() == before.rows() { return }

  if cause.is_step { @history.record(before) }
  if cause.saves { notebook.write(@room.recipe, @attempt, @is_solved) }
  if cause.sounds {
    if @is_solved { sound.chime() } else { sound.click() }
  }
}

fn settled(take next: Attempt) -> Attempt {
  @room.puzzle.settle_marker(edit next)
  next
}

fn addressed_room() -> Room? { maker.room_for(try @addressed) }

// An address that names no room leads to the first one that's still to be solved.
fn default_recipe() -> Recipe { notebook.first_unsolved() else house.chambers[0].recipe }

fn enter(take next: Room) {
  @room = next
  replace_attempt(notebook.attempt_in(@room.recipe), :new_room)
  @history.clear()
}

task follow_address {
  restart on @addressed

  if @addressed == @room.recipe { return }
  if addressed_room() is some(next) {
    enter(next)
  } else {
    recipe = default_recipe()
    if recipe != @room.recipe { enter(maker.make(recipe)) }
    router.replace(addresses.address_of(recipe))
  }
}

task follow_other_tabs {
  restart on @saved

  if @saved.turns() != @turns {
    replace_attempt(@saved, :other_tabs_cards)
  } else if @saved.turned_back != @attempt.turned_back {
    replace_attempt(Attempt { ..@attempt, turned_back: @saved.turned_back }, :other_tabs_marker)
  }
}

// Takes the attempt that a drag on a plan has made.
pub fn commit(next: Attempt) { replace_attempt(next, :card_change) }

fn change(cause: Cause, make_change: fn(edit Attempt)) {
  var next = copy @attempt
  make_change(edit next)
  replace_attempt(next, cause)
}

pub fn shift_marker(shift: Shift) { change(:marker_move, it => it.shift_marker(shift)) }

pub fn choose(id: Int?) { @attempt.chosen = id }

pub fn choose_next() {
  place = @attempt.cuts.find_where(cut => cut.id == @attempt.chosen) else -1
  choose(@attempt.cuts.get(place + 1)?.id else @attempt.cuts.first()?.id)
}

pub fn toggle_backward() {
  @working_side = if @working_side == :yours { :owners } else { :yours }
}

pub fn cut_in_middle() {
  circle = Circle { column: 8, row: 6, radius: 3 }
  change(:card_change, it => it.add(Turn { circle, steps: 0 }, side: @working_side))
}

pub fn can_nudge(nudge: Nudge) -> Bool { @attempt.chosen_nudged(nudge) is not none }

pub fn nudge_chosen(nudge: Nudge) {
  turn = @attempt.chosen_nudged(nudge) else return
  change(:card_change, it => it.set_chosen_turn(turn))
}

pub fn remove_chosen() { change(:card_change, it => it.remove_chosen()) }

pub fn reorder(move: sortable.Move<Int?>) {
  var rows = @attempt.rows()
  move.apply(edit rows, row => row.id())
  is_marker = move.id == Row.marker.id()
  change(if is_marker { :marker_move } else { :card_change }, it => it.arrange(rows))
}

pub fn start_over() { replace_attempt(Attempt {}, :card_change) }

// Goes to the Guest Room that the cards make, or fails with the reason and changes nothing. If that
// very room has been played before, Undo brings its cards back.
pub fn open_guest_room() {
  guest = @room.guest_room(@turns)
  if guest.recipe != @room.recipe {
    enter(guest)
    router.push(addresses.address_of(@room.recipe))
  }

  start_over()
}

pub fn undo() {
  var earlier = copy @attempt
  if @history.undo(edit earlier) { replace_attempt(earlier, :undo_or_redo) }
}

pub fn redo() {
  var later = copy @attempt
  if @history.redo(edit later) { replace_attempt(later, :undo_or_redo) }
}
