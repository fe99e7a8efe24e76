// The keyboard's shortcuts.
import widgets/shortcuts { Command, Listener }
import ./aids
import ./animation
import ./game
import ./pointing
import ./rules/attempts { Nudge, Shift }
import ./words

pub type Action =
  | cut
  | nudge(Nudge)
  | shift(Shift)
  | backward
  | choose_next
  | remove
  | let_go
  | undo
  | redo
  | hint
  | differences
  | pull

pub table key_of(nudge: Nudge) -> Str {
  :counterclockwise => "q"
  :clockwise        => "e"
  :smaller          => "s"
  :larger           => "w"
  :left             => "left"
  :up               => "up"
  :down             => "down"
  :right            => "right"
}

pub table key_for(shift: Shift) -> Str {
  :earlier => ","
  :later   => "."
}

pub const commands = all_commands()

fn all_commands() -> List<Command<Action>> {
  var all: List<Command<Action>> = [Command { id: :cut, label: "New circle", keys: "n" }]
  all += Nudge.all.map(nudge => Command {
    id: Action.nudge(nudge),
    label: words.nudge(nudge),
    keys: key_of(nudge),
  })

  all += Shift.all.map(shift => Command {
    id: Action.shift(shift),
    label: words.shift(shift),
    keys: key_for(shift),
  })

  all + [
    Command { id: :backward, label: "Work backward", keys: "b" },
    Command { id: :choose_next, label: "Choose the next turntable", keys: "c" },
    Command { id: :remove, label: "Remove", keys: "x" },
    Command { id: :let_go, label: "Let go", keys: "escape" },
    Command { id: :undo, label: "Undo", keys: "mod+z" },
    Command { id: :redo, label: "Redo", keys: "mod+shift+z" },
    Command { id: :hint, label: "Ring for a hint", keys: "h" },
    Command { id: :differences, label: "Show differences", keys: "d" },
    Command { id: :pull, label: "Pull the candlestick", keys: "p" },
  ]
}

var listener = Listener()

pub fn press(event: KeyEvent) {
  if @listener.press(event, commands.filter(command => applies(command.id))) is some(action) {
    run(action)
  }
}

// A key that doesn't apply is left to the browser, so the arrows can still scroll the page.
fn applies(action: Action) -> Bool {
  match action {
    :backward | :undo | :redo | :differences => true
    :pull => game.is_solved
    :nudge(_) | :remove => not game.is_solved and game.attempt.chosen is not none
    :cut | :shift(_) | :choose_next | :let_go | :hint => not game.is_solved
  }
}

fn run(action: Action) {
  match action {
    :cut => game.cut_in_middle()
    :nudge(nudge) => game.nudge_chosen(nudge)
    :shift(shift) => game.shift_marker(shift)
    :backward => game.toggle_backward()
    :choose_next => game.choose_next()
    :remove => game.remove_chosen()
    :let_go => if pointing.drag is none { game.choose(none) } else { pointing.drop_drag() }
    :undo => game.undo()
    :redo => game.redo()
    :hint => aids.ask_for_hint()
    :differences => aids.toggle_differences()
    :pull => animation.pull_candlestick()
  }
}
