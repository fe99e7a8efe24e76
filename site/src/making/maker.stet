// The maker, who builds a room from a seed. The same recipe always gives the same room.
import random
import ../art/layers { Layer }
import ../art/machines
import ../rules/attempts { Attempt }
import ../rules/colors { Color }
import ../rules/geometry { Point }
import ../rules/overlaps { overlap, reaches_into }
import ../rules/plans { Plan }
import ../rules/puzzles { Flaw, Puzzle, turn_shows }
import ../rules/turntable { Turn, carry }
import ./parlor
import ./sketching
import ./workshop

pub const most_turns = 6

pub type TurnCount = Int where 1 <= it <= most_turns

// A recipe with cards is a Guest Room's. It has the first plan of the maker's room with that turn
// count and seed, and the cards as the owner's turns.
pub data Recipe { turn_count: TurnCount, seed: u32, cards: List<Turn> = [] }

pub fn Recipe.is_guest_room(self) -> Bool { not @cards.is_empty() }

// The parlor is whole by day, and the workshop is whole after the maker's turns.
pub type Room {
  pub readonly recipe: Recipe,
  pub readonly puzzle: Puzzle,
  pub readonly parlor: Layer,
  pub readonly workshop: Layer,
  pub readonly makers_turns: List<Turn>,
}
  claim @makers_turns.size == @recipe.turn_count
  claim @puzzle.answer == if @recipe.cards.is_empty() { @makers_turns } else { @recipe.cards }
  claim 1 <= @puzzle.answer.size <= 6
  // Each circle after the first overlaps an earlier one.
  claim every later in 1..@puzzle.answer.size {
    any earlier in 0..later {
      overlap(@puzzle.answer[earlier].circle, @puzzle.answer[later].circle)
    }
  }
  // No circle is used twice, which the hints rely on.
  claim every later in 1..@puzzle.answer.size {
    every earlier in 0..later {
      @puzzle.answer[earlier].circle != @puzzle.answer[later].circle
    }
  }
  // The workshop has a machine in it, and not only lanterns and stores.
  claim any thing in @workshop.things { machines.is_machine(thing.figure) }
  // Order matters, since the same turns made last first give a visibly different plan.
  claim if @puzzle.answer.size > 1 {
    @puzzle.night.is_visibly_unlike(@puzzle.day.after(@puzzle.answer.reversed()))
  }

// Returns none for a Guest Room whose cards are refused.
pub fn room_for(recipe: Recipe) -> Room? {
  claim if result is some(room) { room.recipe == recipe }
  claim if not recipe.is_guest_room() { identical(result, some(make(recipe))) }

  if not recipe.is_guest_room() { return make(recipe) }
  make(Recipe { ..recipe, cards: [] }).guest_room(recipe.cards) catch _ { return none }
}

// Keeps building rooms until one passes its checks.
pub fn make(recipe: Recipe) -> Room {
  require not recipe.is_guest_room()
  claim result.recipe == recipe

  var rng = random.stream(recipe.seed, recipe.turn_count)
  loop {
    turns = sketching.sketch(edit rng, recipe.turn_count)
    if sketching.faults(turns) > 0 { continue }
    (by_day, by_night) = (parlor.furnish(edit rng), workshop.fit_out(edit rng, turns))
    day = Plan.painted_by(point => color_by_day(by_day, by_night, turns, point))
    puzzle = Puzzle.checked(day, turns) catch _ { continue }

    // Two things have to move or glow, and they can't both be lanterns.
    if by_night.moving_or_glowing().size < 2 { continue }
    if not by_night.things.any(thing => machines.is_machine(thing.figure)) { continue }
    if turns.size > 1 and not order_matters(puzzle) { continue }
    return Room { recipe, puzzle, parlor: by_day, workshop: by_night, makers_turns: turns }
  }
}

fn color_by_day(by_day: Layer, by_night: Layer, turns: [Turn], point: Point) -> Color {
  if parlor.has(point) { return by_day.color_at(point.x(), point.y()) }
  after_dark = carry(turns, point)
  by_night.color_at(after_dark.x(), after_dark.y())
}

fn order_matters(puzzle: Puzzle) -> Bool {
  puzzle.night.is_visibly_unlike(puzzle.day.after(puzzle.answer.reversed()))
}

// Why some cards can't make a Guest Room. Places in the list count from 0.
pub type Refusal =
  | no_cards
  | too_many_cards
  | repeated_circle(place: Int)
  | flawed(Flaw)
  | circle_apart(place: Int)
  | any_order

spec fn is_repeated(cards: [Turn], place: Int) -> Bool {
  require 0 <= place < cards.size

  any earlier in 0..place { cards[earlier].circle == cards[place].circle }
}

spec fn is_apart(cards: [Turn], place: Int) -> Bool {
  require 0 <= place < cards.size

  place > 0
    and every earlier in 0..place { not overlap(cards[earlier].circle, cards[place].circle) }
}

// Whether a refusal is true of these cards, on this first plan.
spec fn Refusal.applies(self, day: Plan, cards: [Turn]) -> Bool {
  is_short = cards.size <= 6
  match self {
    :no_cards => cards.size == 0
    :too_many_cards => cards.size > 6
    :repeated_circle(place) => 0 <= place < cards.size and is_repeated(cards, place)
    :flawed(:plans_alike) => is_short and not day.is_visibly_unlike(day.after(cards))
    :flawed(:unseen_turn(place)) =>
      is_short and 0 <= place < cards.size and not turn_shows(day, cards, place)
    :circle_apart(place) => 0 <= place < cards.size and is_apart(cards, place)
    :any_order =>
      1 < cards.size <= 6 and not day.after(cards).is_visibly_unlike(day.after(cards.reversed()))
  }
}

// Sets these cards as the owner's turns, on this room's first plan. They have to keep the rules of
// any room.
pub fn Room.guest_room(self, cards: [Turn]) -> Room {
  claim if succeeds {
    result.recipe == Recipe { ..@recipe, cards }
      and result.puzzle.day == @puzzle.day
      and result.puzzle.answer == cards
      and result.puzzle.night == @puzzle.day.after(cards)
  }

  // The picture of the first plan is painted from these.
  claim if succeeds {
    identical((result.parlor, result.workshop), (@parlor, @workshop))
      and result.makers_turns == @makers_turns
  }

  claim if fails refusal { refusal.applies(@puzzle.day, cards) }

  if cards.is_empty() { fail Refusal.no_cards }
  if cards.size > most_turns { fail Refusal.too_many_cards }
  for place, card in cards {
    if cards[..place].any(it => it.circle == card.circle) { fail Refusal.repeated_circle(place) }
  }

  puzzle = Puzzle.checked(@puzzle.day, cards) catch flaw { fail Refusal.flawed(flaw) }
  for place in 1..cards.size {
    if not cards[..place].any(it => reaches_into(cards[place].circle, it.circle)) {
      fail Refusal.circle_apart(place)
    }
  }

  if cards.size > 1 and not order_matters(puzzle) { fail Refusal.any_order }
  Room { ..self, recipe: Recipe { ..@recipe, cards }, puzzle }
}

// A Guest Room's recipe gives a friend the very room that was set, wherever that was done.
pub proof fn a_friend_gets_the_same_room(recipe: Recipe, cards: [Turn]) {
  claim if room_for(recipe) returns some(room) and room.guest_room(cards) returns guest {
    identical(room_for(guest.recipe), some(guest))
  }
}

// Any room is unsolved at first, and has a list that solves it and that the floor can take.
pub proof fn can_be_solved(room: Room) {
  claim not room.puzzle.judge([]).is_solved()
  claim room.puzzle.judge(Attempt.of(room.puzzle.answer).turns()).is_solved()

  plans.no_turns_change_nothing(room.puzzle.day)
}

// The player can't solve a room of several turns by making them in the opposite order.
pub proof fn needs_its_order(room: Room) {
  require room.puzzle.answer.size > 1
  claim if room.puzzle.judge(room.puzzle.answer.reversed()) returns verdict {
    not verdict.is_solved()
  }
}
