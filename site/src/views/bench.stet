// The list of turns, and the buttons that change them.
import icons { Icon }
import extra/sortable { Sortable }
import ../aids
import ../game
import ../keys
import ../pointing
import ../rules/attempts { Cut, Nudge, Row, Shift }
import ../words
import ./rooms { WayOnward }

pub view TurnList() {
  if pointing.preview.cuts.is_empty() {
    <p class="no-turns">"Your turntables will be listed here, in the order that they turn."</p>
  } else {
    <Sortable
      class="turns"
      items={pointing.preview.rows()}
      id={row => row.id()}
      name={name_of}
      label="Your turns, in order"
      flow={:across}
      on.move={game.reorder(value)}
    >
      view row(row) {
        if row is :card(cut) { <TurnCard cut={cut}/> } else { <span class="marker">"Marker"</span> }
      }
    </Sortable>
  }
}

fn name_of(row: Row) -> Text {
  if row is :card(cut) { words.circle(cut.turn.circle) } else { "the marker" }
}

view TurnCard(cut: Cut) {
  live place = pointing.preview.cuts.find_where(other => other.id == cut.id) else 0
  live side = pointing.preview.side_of(cut)

  <button
    class="plain turn"
    class.back={@side == :owners}
    aria-pressed={pointing.preview.chosen == cut.id}
    on.click={game.choose(cut.id)}
  >
    <b>"{@place + 1}"</b>
    <span>" {words.circle(cut.turn.circle)} "</span>
    <small>{words.turning(cut.turn, @side)}</small>
  </button>
}

// In a solved room, a control stays where it is and does nothing. It isn't `disabled` then, since
// it would lose the focus, and a phone would give its taps to the nearest button that works.
view Control(is_possible: Bool, on.press, children: view(), ...button) {
  <button
    ...
    disabled={not is_possible and not game.is_solved}
    aria-disabled={game.is_solved}
    tabindex={if game.is_solved { -1 }}
    on.click={if not game.is_solved { on.press() }}
  >
    children()
  </button>
}

view NudgeButton(nudge: Nudge, children: view()) {
  <Control
    class="icon"
    aria-label={words.nudge(nudge)}
    data-tip={words.nudge(nudge)}
    data-tip-keys={keys.key_of(nudge).upper_ascii()}
    is_possible={game.can_nudge(nudge)}
    on.press={game.nudge_chosen(nudge)}
  >
    children()
  </Control>
}

pub view Controls() {
  <div class="controls">
    <Control is_possible={not game.attempt.is_full()} on.press={game.cut_in_middle()}>
      <Icon name={icons.circle_dashed}/>"New circle"
    </Control>
    <div role="group" aria-label="Turn">
      <span aria-hidden="true">"Turn"</span>
      <NudgeButton nudge={:counterclockwise}><Icon name={icons.rotate_ccw}/></NudgeButton>
      <NudgeButton nudge={:clockwise}><Icon name={icons.rotate_cw}/></NudgeButton>
    </div>
    <div role="group" aria-label="Size">
      <span aria-hidden="true">"Size"</span>
      <NudgeButton nudge={:smaller}><Icon name={icons.minus}/></NudgeButton>
      <NudgeButton nudge={:larger}><Icon name={icons.plus}/></NudgeButton>
    </div>
    <div role="group" aria-label="Move">
      <span aria-hidden="true">"Move"</span>
      <NudgeButton nudge={:left}><Icon name={icons.arrow_left}/></NudgeButton>
      <NudgeButton nudge={:up}><Icon name={icons.arrow_up}/></NudgeButton>
      <NudgeButton nudge={:down}><Icon name={icons.arrow_down}/></NudgeButton>
      <NudgeButton nudge={:right}><Icon name={icons.arrow_right}/></NudgeButton>
    </div>
    <Control is_possible={game.attempt.chosen is not none} on.press={game.remove_chosen()}>
      <Icon name={icons.trash_2}/>"Remove"
    </Control>
    if game.is_solved { <WayOnward/> }
  </div>
}

view ShiftButton(shift: Shift, children: view()) {
  <Control
    class="small"
    data-tip="Move the marker"
    data-tip-keys={keys.key_for(shift)}
    is_possible={game.attempt.can_shift(shift)}
    on.press={game.shift_marker(shift)}
  >
    children()
  </Control>
}

// These go right under the plans, so that a phone can show them and both plans at once.
pub view MarkerControls() {
  <div class="marker-controls" role="group" aria-label="The marker">
    <ShiftButton shift={:earlier}>
      <Icon name={icons.chevron_left}/>{words.shift(:earlier)}
    </ShiftButton>
    <ShiftButton shift={:later}>
      {words.shift(:later)}<Icon name={icons.chevron_right}/>
    </ShiftButton>
    <label data-tip="Cut new circles past the marker" data-tip-keys="B">
      <input
        type="checkbox"
        role="switch"
        checked={game.working_side == :owners}
        on.change={game.toggle_backward()}
      />
      "Work backward"
    </label>
  </div>
}

pub view AidButtons() {
  <button class="ghost small" disabled={game.is_solved} on.click={aids.ask_for_hint()}>
    <Icon name={icons.concierge_bell}/>"Ring for a hint"
  </button>
  <button
    class="ghost small"
    aria-pressed={aids.shows_differences}
    on.click={aids.toggle_differences()}
  >
    <Icon name={icons.search}/>"Show differences"
  </button>
}

pub view HistoryButtons() {
  <button class="ghost small" disabled={not game.history.can_undo()} on.click={game.undo()}>
    <Icon name={icons.undo_2}/>"Undo"
  </button>
  <button class="ghost small" disabled={not game.history.can_redo()} on.click={game.redo()}>
    <Icon name={icons.redo_2}/>"Redo"
  </button>
  <button class="ghost small" disabled={game.attempt.cuts.is_empty()} on.click={game.start_over()}>
    "Start over"
  </button>
}
