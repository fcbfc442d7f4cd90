// The canvas, and the pointer that works the hand on it.
import browser
import ./clipboard { Stamp }
import ./engine { Scene }
import ./game/rooms { height, width }
import ./picture/cargo { draw_thing }
import ./picture/glove { draw_glove }
import ./picture/house { draw_house }
import ./picture/sofa { draw_sofa }
import ./picture/strokes { Pen }
import ./play
import ./rules/vector { Vector, at }
import ./settings

// The canvases have this many pixels for each unit of the room, whatever size they're shown at.
const sharpness = 1.25

// There's one hand, so other fingers are ignored while this pointer is down.
var holder: Int? = none
var pointer: Vector? = none

fn place_of(event: PointerEvent) -> Vector { at(event.x, event.y) * (width / event.width) }

fn press(event: PointerEvent) {
  if @holder is not none or event.button != 0 { return }
  @holder = event.id
  move(event)
}

fn move(event: PointerEvent) {
  if @holder is some(id) and id != event.id { return }
  @pointer = place_of(event)
  if @holder is not none { play.give(:press(place_of(event))) }
}

fn lift(event: PointerEvent) {
  if @holder == event.id { let_go() }
}

fn let_go() {
  @holder = none
  play.give(:let_go)
}

task let_go_on_restart {
  restart on play.attempt_number

  let_go()
}

// A button that's released in another window is never reported.
task let_go_on_blur {
  loop {
    await Window.wait_for(["blur"])
    let_go()
  }
}

fn pen_for(canvas: HTMLCanvasElement) -> Pen? {
  pen = try canvas.get_context("2d")
  pen.set_transform(sharpness, 0, 0, sharpness, 0, 0)
  pen.line_cap = :round
  pen.line_join = :round
  pen
}

fn animate(canvas: HTMLCanvasElement) {
  pen = pen_for(canvas) else return
  await play.run(scene => draw(pen, scene))
}

fn draw(pen: Pen, scene: Scene) {
  pen.clear_rect(0, 0, width, height)
  draw_sofa(pen, scene, settings.is_cut_away, @pointer)
  for placed in scene.placed { draw_thing(pen, placed) }
  if scene.palm is some(palm) { draw_glove(pen, palm, @pointer else palm.position) }
}

pub view Stage() {
  <div class="stage">
    <div
      id="room"
      role="img"
      aria-label="A beanbag sofa in a room"
      on.pointerdown={press(event)}
      on.pointermove={move(event)}
      on.pointerup={lift(event)}
      on.pointercancel={lift(event)}
    >
      <Canvases key={play.attempt_number}/>
    </div>
    <Stamp/>
  </div>
}

// The house is painted once, behind a canvas for all that moves.
view Canvases() {
  (across, down) = ((width * sharpness).to_int_clamped(), (height * sharpness).to_int_clamped())

  <canvas
    class="house"
    width={across}
    height={down}
    on.mount={if pen_for(element) is some(pen) { draw_house(pen, play.job) }}
  ></canvas>
  <canvas class="moving" width={across} height={down} on.mount={await animate(element)}></canvas>
}
