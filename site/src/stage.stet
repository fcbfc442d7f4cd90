// The canvas, and the pointer that works the hand on it.
import browser
import ./engine { Scene }
import ./physics/shapes { area }
import ./picture/glove { draw_glove }
import ./picture/sofa { draw_sofa }
import ./picture/strokes { Pen, fill_box, ink }
import ./play
import ./rules/vector { Vector, at }

const width = 1200.0
const height = 680.0

// There's one hand, so other fingers are ignored while this pointer is down.
var holder: Int? = none
var pointer: Vector? = none

fn place_of(event: PointerEvent) -> Vector { at(event.x, event.y) * (width / event.width) }

fn press(event: PointerEvent) {
  if @holder is not none or event.button != 0 { return }
  @holder = event.id
  move(event)
}

fn move(event: PointerEvent) {
  if @holder is some(id) and id != event.id { return }
  @pointer = place_of(event)
  if @holder is not none { play.give(:press(place_of(event))) }
}

fn lift(event: PointerEvent) {
  if @holder == event.id { let_go() }
}

fn let_go() {
  @holder = none
  play.give(:let_go)
}

// A button that's released in another window is never reported.
task let_go_on_blur {
  loop {
    await Window.wait_for(["blur"])
    let_go()
  }
}

fn animate(canvas: HTMLCanvasElement) {
  pen = canvas.get_context("2d") else return
  await play.run(scene => draw(pen, scene))
}

fn draw(pen: Pen, scene: Scene) {
  fill_box(pen, area(0.0, 0.0, width, height), "#f3e3c7")
  for wall in scene.walls { fill_box(pen, wall.area, ink, wall.rounding) }
  draw_sofa(pen, scene)
  if scene.palm is some(palm) { draw_glove(pen, palm, @pointer else palm.position) }
}

pub view Stage() {
  <canvas
    width="1200"
    height="680"
    role="img"
    aria-label="A beanbag sofa"
    on.mount={await animate(element)}
    on.pointerdown={press(event)}
    on.pointermove={move(event)}
    on.pointerup={lift(event)}
    on.pointercancel={lift(event)}
  ></canvas>
}
