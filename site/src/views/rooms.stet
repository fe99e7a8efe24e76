// The ways from one room to another.
import icons { Icon }
import router
import widgets/menus
import widgets/toasts
import ../addresses
import ../game
import ../house
import ../making/maker { Recipe, TurnCount, most_turns }
import ../notebook
import ../words

fn commission(turn_count: TurnCount) {
  router.push(addresses.address_of(Recipe { turn_count, seed: u32(1000 + Random.below(999_000)) }))
}

// A toast that has a button goes when its action is stopped, so only the latest reason shows.
action set_own_cards() {
  restart if running

  game.open_guest_room() catch refusal {
    _ = await toasts.show_with_button(words.refusal(refusal), "OK", kind: :warning)
  }
}

// The reason was about the cards as they were.
task drop_refusal {
  restart on game.room.recipe, game.turns

  set_own_cards.stop()
}

pub view RoomLinks() {
  <nav class="rooms" aria-label="Rooms">
    for chamber in house.chambers key chamber.numeral {
      is_solved = notebook.was_solved(chamber.recipe)
      <a
        href={addresses.address_of(chamber.recipe)}
        class.solved={is_solved}
        aria-label="{chamber.numeral}, {chamber.name}{if is_solved { ", solved" } else { "" }}"
        aria-current={if chamber.recipe == game.room.recipe { "page" }}
      >
        {chamber.numeral}
      </a>
    }
  </nav>
}

pub view CommissionMenu() {
  <menus.Menu class="ghost small" aria-label="New room">
    view label() {
      <Icon name={icons.dices}/><span class="wide-only">"New room"</span>
    }
    for count in 1..=most_turns {
      <menus.MenuItem on.click={commission(count)}>
        {count.with_noun("turn", "turns")}
      </menus.MenuItem>
    }
    <menus.MenuItem on.click={set_own_cards()}>"From my cards"</menus.MenuItem>
  </menus.Menu>
}

pub view RoomHeading() {
  live heading = house.heading_of(game.room.recipe)

  <title>"{@heading.name} · The Swiveling Room"</title>
  <hgroup class="room-heading">
    <h2>{@heading.name}</h2>
    <p>"“{@heading.note}”"</p>
  </hgroup>
}

pub view WayOnward() {
  if house.after(game.room.recipe) is some(next) {
    <a class="button primary" href={addresses.address_of(next.recipe)}>
      "On to {next.name}"<Icon name={icons.arrow_right}/>
    </a>
  } else {
    <button class="primary" on.click={commission(game.room.puzzle.answer.size)}>
      "Commission another like it"<Icon name={icons.arrow_right}/>
    </button>
    if notebook.first_unsolved() is none {
      <span>"Every room in the house is finished. The owner is delighted."</span>
    }
  }
}
