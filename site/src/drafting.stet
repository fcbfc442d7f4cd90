// Works the building tools from a mouse, a finger or the keyboard. Nothing changes until a drag
// ends, so one that's interrupted needs no more than to be released.
import ./hall/edits { Edit, Refusal, Tool, edit_for, outcome_of }
import ./hall/grid { Spot }
import ./my_hall
import ./play
import ./rules/vector { Vector }
import ./steering { steering, take_keystroke }

pub live pencil = steering(on.press: start_drag(value), on.lift: finish_drag_at(value))

pub var tool = Tool.wall
pub var refusal: Refusal? = none
var anchor = Vector {}

pub live cursor = @pencil.pointer.map(it => Spot.near(it))

// What letting go would do, or between drags, what a click would.
pub live pending = pending_edit()

fn pending_edit() -> Edit? {
  to = try @pencil.pointer
  if @pencil.holder != :nobody { return edit_for(my_hall.hall, @tool, @anchor, to) }
  if @tool is :wall | :rug { none } else { edit_for(my_hall.hall, @tool, to, to) }
}

pub fn choose(chosen: Tool) {
  @tool = chosen
  start_over()
}

fn start_over() {
  @pencil.release()
  @refusal = none
}

fn start_drag(place: Vector) {
  @refusal = none
  @anchor = place
}

fn finish_drag_at(place: Vector) {
  @pencil.point_at(place)
  finish_drag()
}

fn finish_drag() {
  finished = copy @pending
  @pencil.release()
  match outcome_of(my_hall.hall, finished else return) {
    :made(hall) => my_hall.change_to(hall)
    :refused(why) => @refusal = why
  }
}

// The keyboard's cursor starts in the middle of the room.
const first_cursor = Spot { x: 750, y: 390 }

pub fn show_cursor() {
  if @pencil.pointer is none { @pencil.point_at(first_cursor.point()) }
}

// Unlike in play, no key but Escape acts on a drag that the mouse or a finger has begun.
pub fn press_key(event: KeyEvent) {
  if event.key == "Escape" { return @pencil.release() }
  if @pencil.holder is :device(_) { return }
  place = (@cursor else first_cursor).point()
  keystroke = take_keystroke(event) else return
  match keystroke {
    :step(stride) => @pencil.point_at(Spot.near(place + stride).point())
    :act if @pencil.holder == :keyboard => finish_drag()
    :act => {
      @pencil.hand_over(:keyboard, place)
      start_drag(place)

      // Placing a thing and removing a piece take just one press.
      if @tool is :thing(_) | :remove or @pending is none { finish_drag() }
    }
  }
}

// Unlike in play, the keyboard's drag ends when the focus leaves.
pub fn lose_focus() {
  if @pencil.holder == :keyboard { @pencil.release() }
}

// Undo or another browser tab may change the hall in the middle of a drag, and a refusal's message
// doesn't outlast Build.
task start_afresh {
  restart on my_hall.hall, play.attempt_number

  start_over()
}
