import browser
import ../drawing/easel
import ../drawing/scenes { Scene, canvas_height, canvas_width }
import ../game
import ../pointing
import ../rules/gestures { Spot }

fn spot_of(event: PointerEvent) -> Spot {
  scenes.spot_at(event.x / event.width, event.y / event.height)
}

pub view PlanCanvas(scene: Scene, label: Str) {
  var pen: CanvasRenderingContext2D? = none
  var shown_width = F64(canvas_width)

  task paint {
    restart on @pen, @shown_width, easel.times_restored, scene, game.room.recipe

    if @pen is some(pen) { scenes.draw(pen, game.room, scene, @shown_width) }
  }

  fn mount(canvas: HTMLCanvasElement) {
    @pen = canvas.get_context("2d")
    ResizeObserver(_ => @shown_width = canvas.get_bounding_client_rect().width).observe(canvas)
    easel.watch_for_reset(canvas)
  }

  <canvas
    width={canvas_width}
    height={canvas_height}
    role="img"
    aria-label={label}
    class.finished={game.is_solved}
    class.turning={pointing.grip is some(:turning(_))}
    class.moving={pointing.grip is some(:moving(_))}
    on.pointerdown={if event.button == 0 { pointing.begin(event.id, scene.side, spot_of(event)) }}
    on.pointermove={pointing.follow(event.id, scene.side, spot_of(event))}
    on.pointerup={pointing.lift(event.id)}
    on.pointercancel={pointing.cancel(event.id)}
    on.pointerleave={pointing.leave()}
    on.mount={mount(element)}
  ></canvas>
}
