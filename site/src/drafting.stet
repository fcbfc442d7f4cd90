// Works the building tools from a mouse, a finger or the keyboard. Nothing changes until a drag
// ends.
import ./double_clicks
import ./hall/edits { Edit, Refusal, Tool, edit_for, outcome_of }
import ./hall/grid { Spot }
import ./my_hall
import ./play
import ./pointing { Holder, place_of, stride_of }
import ./rules/vector { Vector }

pub var tool = Tool.wall
pub var refusal: Refusal? = none

// Other fingers are ignored while one of them is dragging.
var holder = Holder.nobody
var anchor = Vector {}
var pointer: Vector? = none

pub live cursor = @pointer.map(it => Spot.near(it))

// What letting go would do, or between drags, what a click would.
pub live pending = pending_edit()

fn pending_edit() -> Edit? {
  to = try @pointer
  if @holder != :nobody { return edit_for(my_hall.hall, @tool, @anchor, to) }
  if @tool is :wall | :rug { none } else { edit_for(my_hall.hall, @tool, to, to) }
}

pub fn choose(chosen: Tool) {
  @tool = chosen
  start_over()
}

pub fn cancel() { @holder = :nobody }

fn start_over() {
  cancel()
  @refusal = none
}

fn start_drag(starter: Holder, place: Vector) {
  @refusal = none
  @holder = starter
  @anchor = place
  @pointer = place
}

fn finish_drag() {
  finished = copy @pending
  cancel()
  match outcome_of(my_hall.hall, finished else return) {
    :made(hall) => my_hall.change_to(hall)
    :refused(why) => @refusal = why
  }
}

fn is_ignored(event: PointerEvent) -> Bool { @holder is :device(id) and id != event.id }

pub fn press(event: PointerEvent) {
  if event.button != 0 or is_ignored(event) or double_clicks.is_leftover(event) { return }
  start_drag(:device(event.id), place_of(event))
}

pub fn move(event: PointerEvent) {
  if @holder != :keyboard and not is_ignored(event) { @pointer = place_of(event) }
}

pub fn lift(event: PointerEvent) {
  if @holder != :device(event.id) { return }
  @pointer = place_of(event)
  finish_drag()
}

pub fn interrupt(event: PointerEvent) {
  if @holder == :device(event.id) { cancel() }
}

pub fn leave() {
  if @holder == :nobody { @pointer = none }
}

// The keyboard's cursor starts in the middle of the room.
const first_cursor = Spot { x: 750, y: 390 }

pub fn show_cursor() {
  if @pointer is none { @pointer = first_cursor.point() }
}

pub fn press_key(event: KeyEvent) {
  if event.key == "Escape" { return cancel() }
  if event.alt or event.ctrl or event.meta or @holder is :device(_) { return }
  place = (@cursor else first_cursor).point()
  if stride_of(event.key) is some(stride) {
    event.prevent_default()
    @pointer = Spot.near(place + stride).point()
  } else if event.key is " " | "Enter" {
    event.prevent_default()
    if event.repeat { return }
    if @holder == :keyboard { return finish_drag() }
    start_drag(:keyboard, place)

    // Placing a thing and removing a piece take just one press.
    if @tool is :thing(_) | :remove or @pending is none { finish_drag() }
  }
}

pub fn lose_focus() {
  if @holder == :keyboard { cancel() }
}

// Undo or another browser tab may change the hall in the middle of a drag.
task follow_hall {
  restart on my_hall.hall

  start_over()
}

task start_afresh {
  restart on play.attempt_number

  start_over()
  @pointer = none
}

// A button that's released in another window is never reported.
task cancel_on_blur {
  loop {
    await Window.wait_for(["blur"])
    cancel()
  }
}
