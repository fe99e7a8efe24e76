import browser
import random
import ./drawing/brush
import ./making/parlor

fn draw(canvas: HTMLCanvasElement) {
  pen = canvas.get_context("2d") else return
  var rng = random.new(1)
  pen.scale(6, 6)
  brush.draw_layer(pen, parlor.furnish(edit rng))
}

view Page() {
  <main>
    <canvas
      width="1152"
      height="792"
      role="img"
      aria-label="The parlor"
      on.mount={draw(element)}
    ></canvas>
  </main>
}
