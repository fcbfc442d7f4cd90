// The picture of the room.
import browser
import ./engine { Scene }
import ./game/assignments { Assignment }
import ./game/rooms { height, width }
import ./picture/cargo { draw_thing }
import ./picture/glove { draw_glove, draw_invitation, draw_open_hand }
import ./picture/house { draw_house }
import ./picture/sofa { draw_sofa }
import ./picture/strokes { Pen }
import ./play
import ./pointing
import ./settings
import ./speaker
import ./stamp { Stamp }
import ./viewport { Viewport }

// The canvases have this many pixels for each unit of the room, whatever size they're shown at.
const sharpness = 1.25
pub const canvas_width = (width * sharpness).to_int_clamped()
pub const canvas_height = (height * sharpness).to_int_clamped()

// A browser that resets its graphics wipes each canvas, and resets its pen. So take a new pen for
// each painting, and paint again on `contextrestored` unless every frame does.
pub fn pen_for(canvas: HTMLCanvasElement) -> Pen? {
  pen = try canvas.get_context("2d")
  pen.set_transform(sharpness, 0, 0, sharpness, 0, 0)
  pen.line_cap = :round
  pen.line_join = :round
  pen
}

fn animate(canvas: HTMLCanvasElement) {
  await play.run(
    () => pointing.hand.pointer,
    scene => {
      pointing.follow(scene)
      if pen_for(canvas) is some(pen) { draw(pen, scene) }
      speaker.follow(scene)
    },
  )
}

fn draw(pen: Pen, scene: Scene) {
  pen.clear_rect(0, 0, width, height)
  draw_sofa(pen, scene, settings.is_cut_away, pointing.hand.pointer)
  for placed in scene.placed { draw_thing(pen, placed) }
  if not pointing.has_pressed { draw_invitation(pen, scene.cover, scene.seconds) }
  if scene.palm is some(palm) {
    draw_glove(pen, palm, pointing.hand.pointer else palm.position)
  } else if pointing.hand.pointer is some(pointer) {
    draw_open_hand(pen, pointer, scene.spot_to_grip)
  }
}

pub view Stage(assignment: Assignment) {
  <div class="stage">
    <Viewport
      steered={pointing.hand}
      aria-label="The room. The arrow keys move your hand, and Space closes or opens it."
      on.keydown={pointing.press_key(event)}
    >
      <Canvases assignment={assignment} key={play.attempt_number}/>
    </Viewport>
    <Stamp/>
  </div>
}

fn keep_house_painted(canvas: HTMLCanvasElement, assignment: Assignment) {
  paint_house(canvas, assignment)
  canvas.on_contextrestored(_ => paint_house(canvas, assignment))
}

fn paint_house(canvas: HTMLCanvasElement, assignment: Assignment) {
  draw_house(pen_for(canvas) else return, assignment)
}

// The house stays as it's painted, behind a canvas for all that moves.
view Canvases(assignment: Assignment) {
  <canvas
    class="house"
    width={canvas_width}
    height={canvas_height}
    on.mount={keep_house_painted(element, assignment)}
  ></canvas>
  <canvas
    class="moving"
    width={canvas_width}
    height={canvas_height}
    on.mount={await animate(element)}
  ></canvas>
}
