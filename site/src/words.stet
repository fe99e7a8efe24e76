// How the page words turns and hints.
import ./making/maker { Refusal }
import ./rules/attempts { Attempt, Nudge, Shift, Side, shorter_way }
import ./rules/geometry { Steps, half_turn }
import ./rules/hints { Hint }
import ./rules/turntable { Circle, Turn }

pub fn circle(it: Circle) -> Text { "{it.peg_name()}, radius {it.radius}" }

pub fn angle(steps: Steps) -> Text {
  if steps == 0 { return "not turned" }
  if steps == half_turn { return "half a turn" }
  "{shorter_way(steps).abs() * 30}° {if steps < half_turn { "clockwise" } else { "counterclockwise" }}"
}

// How a turn goes on the plan that its card is on.
pub fn turning(turn: Turn, side: Side) -> Text {
  said = angle(side.facing(turn).steps)
  if side == :owners and turn.steps != 0 { "turned back {said}" } else { said }
}

pub table plan(side: Side) -> Str {
  :yours  => "the plan for visitors"
  :owners => "the plan for after dark"
}

pub table shift(it: Shift) -> Str {
  :earlier => "Earlier"
  :later   => "Later"
}

pub table nudge(it: Nudge) -> Str {
  :counterclockwise => "Turn counterclockwise"
  :clockwise        => "Turn clockwise"
  :smaller          => "Make smaller"
  :larger           => "Make larger"
  :left             => "Move left"
  :up               => "Move up"
  :down             => "Move down"
  :right            => "Move right"
}

pub fn hint(it: Hint, attempt: Attempt) -> Text {
  match it {
    :cut(wanted) => "I have chalked a circle for you, at {circle(wanted)}."
    :turn(wanted) if attempt.side_with(wanted.circle) == :owners =>
      "The circle at {circle(wanted.circle)}, should be {turning(wanted, :owners)}."
    :turn(wanted) => "The circle at {circle(wanted.circle)}, should go {angle(wanted.steps)}."
    :remove(place) => "The owner has no need of your number {place + 1}."
    :reorder(from, to) => "Your number {from + 1} ought to be number {to + 1}."
  }
}

pub fn refusal(it: Refusal) -> Text {
  match it {
    :no_cards => "A Guest Room needs at least one card. Cut a circle, and turn it."
    :too_many_cards => "A Guest Room takes six cards at most."
    :repeated_circle(place) =>
      "A Guest Room can't use a circle twice, and card {place + 1} repeats an earlier one."
    :flawed(:plans_alike) =>
      "A Guest Room needs two different plans, and your cards make no visible difference."
    :flawed(:unseen_turn(place)) =>
      "Every card of a Guest Room has to show, and card {place + 1} makes no visible difference."
    :circle_apart(place) => "A Guest Room's circles have to overlap. Card {place + 1} must reach more than a foot into an earlier one."
    :any_order => "Order has to matter in a Guest Room, and your cards look much the same in the opposite order."
  }
}

expect angle(1) == "30° clockwise" and angle(7) == "150° counterclockwise"
expect circle(Circle { column: 15, row: 10, radius: 1 }) == "O10, radius 1"
