// Works the hand from a mouse, a finger or the keyboard.
import ./double_clicks
import ./engine { Scene }
import ./game/rooms { whole_room, width }
import ./play
import ./rules/vector { Vector, at }

const key_stride = 30.0

// There's one hand, so other fingers are ignored while one of them has it closed.
pub type Holder = nobody | keyboard | device(id: Int)

var holder = Holder.nobody
pub var pointer: Vector? = none
pub var has_pressed = false

pub fn place_of(event: PointerEvent) -> Vector { at(event.x, event.y) * (width / event.width) }

fn is_ignored(event: PointerEvent) -> Bool { @holder is :device(id) and id != event.id }

fn hand_over(taker: Holder, place: Vector) {
  @holder = taker
  @has_pressed = true
  @pointer = place
}

// Nobody holds a hand that the room has opened, as it does when a grab is taken back.
pub fn follow(scene: Scene) {
  if scene.palm is none { @holder = :nobody }
}

fn point_at(place: Vector) {
  @pointer = place
  if @holder != :nobody { play.give(:drag(place)) }
}

fn let_go() {
  @holder = :nobody
  play.give(:let_go)
}

pub fn press(event: PointerEvent) {
  if event.button != 0 or is_ignored(event) or double_clicks.is_leftover(event) { return }
  let_go()
  hand_over(:device(event.id), place_of(event))
  play.give(:press(place_of(event)))
}

pub fn move(event: PointerEvent) {
  if @holder != :keyboard and not is_ignored(event) { point_at(place_of(event)) }
}

pub fn lift(event: PointerEvent) {
  if @holder == :device(event.id) { let_go() }
}

pub fn leave() {
  if @holder == :nobody { @pointer = none }
}

pub table stride_of(key: Str) -> Vector? {
  "ArrowLeft"  => at(-key_stride, 0.0)
  "ArrowRight" => at(key_stride, 0.0)
  "ArrowUp"    => at(0.0, -key_stride)
  "ArrowDown"  => at(0.0, key_stride)
  else         => none
}

// The keyboard's hand starts on the sofa.
pub fn press_key(event: KeyEvent) {
  if event.alt or event.ctrl or event.meta { return }
  assignment = play.assignment else return
  place = @pointer else assignment.room().sofa_at + at(0.0, 50.0)
  if stride_of(event.key) is some(stride) {
    event.prevent_default()
    point_at(whole_room.nearest_to(place + stride))
  } else if event.key is " " | "Enter" {
    event.prevent_default()
    if event.repeat { return }
    hand_over(:keyboard, place)
    play.give(:toggle_hand(place))
  }
}

task start_afresh {
  restart on play.attempt_number

  let_go()
  @pointer = none
}

// A button that's released in another window is never reported.
task let_go_on_blur {
  loop {
    await Window.wait_for(["blur"])
    let_go()
  }
}
