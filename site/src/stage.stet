// The picture of the room while it's being played.
import ./canvases { Canvases, clear_moving }
import ./engine { Scene }
import ./game/assignments { Assignment }
import ./picture/cargo { draw_thing }
import ./picture/glove { draw_glove, draw_invitation, draw_open_hand }
import ./picture/sofa { draw_sofa }
import ./picture/strokes { Pen }
import ./play
import ./pointing
import ./settings
import ./speaker
import ./stamp { Stamp }
import ./viewport { Viewport }

fn show(scene: Scene) {
  pointing.follow(scene)
  if clear_moving() is some(pen) { draw(pen, scene) }
  speaker.follow(scene)
}

fn draw(pen: Pen, scene: Scene) {
  draw_sofa(pen, scene, settings.is_cut_away, pointing.hand.pointer)
  for placed in scene.placed { draw_thing(pen, placed) }
  if not pointing.has_pressed { draw_invitation(pen, scene.cover, scene.seconds) }
  if scene.palm is some(palm) {
    draw_glove(pen, palm, pointing.hand.pointer else palm.position)
  } else if pointing.hand.pointer is some(pointer) {
    draw_open_hand(pen, pointer, scene.spot_to_grip)
  }
}

pub view Stage(assignment: Assignment) {
  task animate {
    restart on play.attempt_number

    await play.run(() => pointing.hand.pointer, show)
  }

  <div class="stage">
    <Viewport
      steered={pointing.hand}
      aria-label="The room. The arrow keys move your hand, and Space closes or opens it."
      on.keydown={pointing.press_key(event)}
    >
      <Canvases assignment={assignment} key={play.attempt_number}/>
    </Viewport>
    <Stamp/>
  </div>
}
