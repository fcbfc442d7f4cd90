// The picture's element, which takes the mouse, the fingers and the focus, in play and in Build.
import ./double_clicks
import ./steering { steering }

pub view Viewport(steered: steering, children: view(), ...div) {
  <div
    id="room"
    role="application"
    tabindex="0"
    ...
    on.pointerdown={steered.press(event)}
    on.pointermove={steered.move(event)}
    on.pointerup={steered.lift(event)}
    on.pointercancel={steered.cancel(event)}
    on.pointerleave={steered.leave()}
    on.mousedown={double_clicks.keep_focus_away(event)}
    on.contextmenu={event.prevent_default()}
  >
    children()
  </div>
}
