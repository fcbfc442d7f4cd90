// Follows the mouse, the fingers and the keys on the picture. What's here is the same in play and
// in Build. pointing.stet and drafting.stet each say what it means there.
import ./double_clicks
import ./game/rooms { width }
import ./play
import ./rules/vector { Vector, at }

pub type Holder = nobody | keyboard | device(id: Int)

// Each handler is given a place in the room. A hold that ends without being lifted is interrupted.
pub helper steering(on.press: Vector, on.drag: Vector, on.lift: Vector, on.interrupt) {
  // There's one holder at a time, and other fingers are ignored while it's one of them.
  pub var holder = Holder.nobody
  pub var pointer: Vector? = none

  pub fn hand_over(taker: Holder, place: Vector) {
    @holder = taker
    @pointer = place
  }

  pub fn point_at(place: Vector) {
    @pointer = place
    if @holder != :nobody { on.drag(place) }
  }

  pub fn release() { @holder = :nobody }

  fn interrupt() {
    release()
    on.interrupt()
  }

  fn is_ignored(event: PointerEvent) -> Bool { @holder is :device(id) and id != event.id }

  // A press takes over from the keyboard, though a move doesn't.
  pub fn press(event: PointerEvent) {
    if event.button != 0 or is_ignored(event) or double_clicks.is_leftover(event) { return }
    hand_over(:device(event.id), place_of(event))
    on.press(place_of(event))
  }

  pub fn move(event: PointerEvent) {
    if @holder != :keyboard and not is_ignored(event) { point_at(place_of(event)) }
  }

  pub fn lift(event: PointerEvent) {
    if @holder != :device(event.id) { return }
    on.lift(place_of(event))
    release()
  }

  pub fn cancel(event: PointerEvent) {
    if @holder == :device(event.id) { interrupt() }
  }

  pub fn leave() {
    if @holder == :nobody { @pointer = none }
  }

  task start_afresh {
    restart on play.attempt_number

    interrupt()
    @pointer = none
  }

  // A button that's released in another window is never reported.
  task interrupt_on_blur {
    loop {
      await Window.wait_for(["blur"])
      interrupt()
    }
  }
}

fn place_of(event: PointerEvent) -> Vector { at(event.x, event.y) * (width / event.width) }

// An arrow steps, and Space or Enter acts.
pub type Keystroke = step(Vector) | act

const key_stride = 30.0

table keystroke_of(key: Str) -> Keystroke? {
  "ArrowLeft"    => :step(at(-key_stride, 0.0))
  "ArrowRight"   => :step(at(key_stride, 0.0))
  "ArrowUp"      => :step(at(0.0, -key_stride))
  "ArrowDown"    => :step(at(0.0, key_stride))
  " " or "Enter" => :act
  else           => none
}

// Takes a key that's meant for the picture, so that it doesn't scroll the page as well. Only the
// arrows repeat.
pub fn take_keystroke(event: KeyEvent) -> Keystroke? {
  if event.alt or event.ctrl or event.meta { return none }
  keystroke = try keystroke_of(event.key)
  event.prevent_default()
  if keystroke is :act and event.repeat { none } else { keystroke }
}
