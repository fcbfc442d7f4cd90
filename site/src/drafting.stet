// Works the building tools from a mouse or a finger. Nothing changes until a drag ends.
import ./hall/edits { Edit, Refusal, Tool, edit_for, outcome_of }
import ./hall/grid { Spot }
import ./my_hall
import ./play
import ./pointing { Holder, place_of }
import ./rules/vector { Vector }

pub var tool = Tool.wall
pub var refusal: Refusal? = none

// Other fingers are ignored while one of them is dragging.
var holder = Holder.nobody
var anchor = Vector {}
var pointer: Vector? = none

pub live cursor = @pointer.map(it => Spot.near(it))

// What letting go would do, or between drags, what a click would.
pub live pending = pending_edit()

fn pending_edit() -> Edit? {
  to = try @pointer
  if @holder != :nobody { return edit_for(my_hall.hall, @tool, @anchor, to) }
  if @tool is :wall | :rug { none } else { edit_for(my_hall.hall, @tool, to, to) }
}

pub fn choose(chosen: Tool) {
  @tool = chosen
  start_over()
}

pub fn cancel() { @holder = :nobody }

fn start_over() {
  cancel()
  @refusal = none
}

fn start_drag(starter: Holder, place: Vector) {
  @refusal = none
  @holder = starter
  @anchor = place
  @pointer = place
}

fn finish_drag() {
  finished = copy @pending
  cancel()
  match outcome_of(my_hall.hall, finished else return) {
    :made(hall) => my_hall.change_to(hall)
    :refused(why) => @refusal = why
  }
}

fn is_ignored(event: PointerEvent) -> Bool { @holder is :device(id) and id != event.id }

pub fn press(event: PointerEvent) {
  if event.button == 0 and not is_ignored(event) { start_drag(:device(event.id), place_of(event)) }
}

pub fn move(event: PointerEvent) {
  if not is_ignored(event) { @pointer = place_of(event) }
}

pub fn lift(event: PointerEvent) {
  if @holder != :device(event.id) { return }
  @pointer = place_of(event)
  finish_drag()
}

pub fn interrupt(event: PointerEvent) {
  if @holder == :device(event.id) { cancel() }
}

pub fn leave() {
  if @holder == :nobody { @pointer = none }
}

// Undo or another browser tab may change the hall in the middle of a drag.
task follow_hall {
  restart on my_hall.hall

  start_over()
}

task start_afresh {
  restart on play.attempt_number

  start_over()
  @pointer = none
}

// A button that's released in another window is never reported.
task cancel_on_blur {
  loop {
    await Window.wait_for(["blur"])
    cancel()
  }
}
