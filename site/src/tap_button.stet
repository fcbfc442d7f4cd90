// A button that a finger can tap while another is down. A browser makes no click of such a tap, so
// this follows each finger itself, and ignores the click that ends a lone finger's tap.

pub view TapButton(children: view(), on.press, ...button) {
  // The fingers that came down on the button and haven't left it.
  var fingers = Set<Int>()
  var ignores_click = false

  fn put_down(event: PointerEvent) {
    // A browser also sends touches that just miss, and is left to judge those.
    is_followed = event.touch and is_over(event)
    if is_followed { @fingers.add(event.id) }
    @ignores_click = is_followed
  }

  fn lift(event: PointerEvent) {
    if @fingers.swap_remove(event.id) and is_over(event) { on.press() }

    // Following pointers captures the mouse too, which then clicks wherever it's let go.
    if not event.touch and not is_over(event) { @ignores_click = true }
  }

  <button
    ...
    on.pointerdown={put_down(event)}
    on.pointermove={if not is_over(event) { _ = @fingers.swap_remove(event.id) }}
    on.pointercancel={_ = @fingers.swap_remove(event.id)}
    on.pointerup={lift(event)}
    on.click={if is_from_key(event) or not @ignores_click { on.press() }}
  >
    children()
  </button>
}

fn is_over(event: PointerEvent) -> Bool {
  0.0 <= event.x <= event.width and 0.0 <= event.y <= event.height
}

fn is_from_key(click: PointerEvent) -> Bool { click.click_count == 0 }
