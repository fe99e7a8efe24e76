import browser
import ../drawing/floors { Easel }
import ../drawing/scenes { Scene, canvas_height, canvas_width }
import ../game

var easel = Easel()

pub view PlanCanvas(scene: Scene, label: Str) {
  var pen: CanvasRenderingContext2D? = none

  task paint {
    restart on @pen, scene, game.room.recipe

    if @pen is some(pen) { scenes.draw(pen, edit @easel, game.room, scene) }
  }

  <canvas
    width={canvas_width}
    height={canvas_height}
    role="img"
    aria-label={label}
    on.mount={@pen = element.get_context("2d")}
  ></canvas>
}
