// Works the hand from a mouse, a finger or the keyboard.
import ./engine { Scene }
import ./game/rooms { whole_room }
import ./play
import ./rules/vector { Vector, at }
import ./steering { steering, take_keystroke }

pub live hand = steering(
  on.press: grab(value),
  on.drag: play.give(:drag(value)),
  on.lift: play.give(:let_go),
  on.interrupt: play.give(:let_go),
)

pub var has_pressed = false

// The keyboard may have the hand closed on something else.
fn grab(place: Vector) {
  @has_pressed = true
  play.give(:let_go)
  play.give(:press(place))
}

// Nobody holds a hand that the room has opened, as it does when a grab is taken back.
pub fn follow(scene: Scene) {
  if scene.palm is none { @hand.release() }
}

// The keyboard's hand starts on the sofa. Unlike in Build, the keys work in the middle of a drag,
// and the hand holds on when the focus leaves, so that the keyboard can reach the buttons.
pub fn press_key(event: KeyEvent) {
  assignment = play.assignment else return
  place = @hand.pointer else assignment.room().sofa_at + at(0.0, 50.0)
  keystroke = take_keystroke(event) else return
  match keystroke {
    :step(stride) => @hand.point_at(whole_room.nearest_to(place + stride))
    :act => {
      @has_pressed = true
      @hand.hand_over(:keyboard, place)
      play.give(:toggle_hand(place))
    }
  }
}
