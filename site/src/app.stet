import browser
import site
import ./engine
import ./physics/shapes { area }
import ./physics/world { ticks_a_second }
import ./picture/sofa { draw_sofa }
import ./picture/strokes { fill_box, ink }

const config = site.Config { base: "./", wasm: ["site/src/engine"] }

fn animate(canvas: HTMLCanvasElement) {
  pen = canvas.get_context("2d") else return
  var last_frame = await Window.next_frame()
  var owed = 0.0, running = engine.start()
  loop {
    now = await Window.next_frame()
    owed += min(now - last_frame, 50.0) / 1000.0 * F64(ticks_a_second)
    last_frame = now
    ticks = owed.to_int_clamped(0, 4)
    owed -= F64(ticks)
    scene = engine.advance(edit running, u8(ticks))
    fill_box(pen, area(0.0, 0.0, 1200.0, 680.0), "#f3e3c7")
    for wall in scene.walls { fill_box(pen, wall.area, ink, wall.rounding) }
    draw_sofa(pen, scene)
  }
}

view Page() {
  <main>
    <h1>"Beanbag Through the Doorway"</h1>
    <canvas
      width="1200"
      height="680"
      role="img"
      aria-label="A beanbag sofa"
      on.mount={await animate(element)}
    ></canvas>
  </main>
}
