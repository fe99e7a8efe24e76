// Solving a room mustn't move the controls, or a click too many would land on something else. So
// what's above them keeps its height, though the advice may get shorter or a row of cards may go.
import browser
import ../game
import ../making/maker { Recipe }

pub helper held_height() {
  var height = 0.0
  var last_unsolved: (Recipe, F64)? = none

  // How tall the element was when the player solved the room. It's none until then, and in a room
  // that was opened solved.
  pub live held = if game.is_solved and @last_unsolved?.0 == game.room.recipe {
    @last_unsolved?.1
  } else {
    none
  }

  task remember {
    run while not game.is_solved
    restart on @height, game.room.recipe

    @last_unsolved = (game.room.recipe, @height)
  }

  pub fn watch(element: HTMLElement) {
    ResizeObserver(_ => @height = element.get_bounding_client_rect().height).observe(element)
  }
}
