// A click can take away the button or the dialog that it lands on, and bare the picture behind it.
// The rest of a double click or a double tap then lands on the picture, but wasn't meant for it.
import browser
import ./rules/vector { Vector, at }

const longest_gap = 500ms

// In the screen's pixels. It's about the width of a fingertip.
const longest_slip = 48.0

// Where in the window something other than the picture has just been clicked.
var recent_click: Vector? = none

action remember_click(place: Vector) {
  restart if running

  @recent_click = place
  await sleep(longest_gap)
  @recent_click = none
}

// A dialog keeps its clicks from the rest of the page, so they're caught on their way down.
task watch_clicks {
  document.on_pointerup(
    it => if it.target?.as<Element>()?.id != "room" {
      remember_click(at(it.client_x, it.client_y))
    },
    capture: true,
  )
}

// Whether this press on the picture only repeats a click on something that was covering it.
pub fn is_leftover(press: PointerEvent) -> Bool {
  click = @recent_click else return false
  slip = click - at(press.client_x, press.client_y)
  slip.length() <= longest_slip
    and 0.0 <= press.x + slip.x <= press.width
    and 0.0 <= press.y + slip.y <= press.height
}

// Such a press mustn't give the picture the keyboard either, or Space would then act on it.
pub fn keep_focus_away(press: PointerEvent) {
  if is_leftover(press) { press.prevent_default() }
}
