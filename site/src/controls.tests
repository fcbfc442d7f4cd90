import test_tabs { BrowserTab, css, wait }
import ./helpers { counts, is_drawn, is_holding, open_job, open_with_touch, slide, touch }

with test_tabs

const pump_button = css(".pump button")
const zipper_button = css(".beads button")

// The first finger holds the sofa, and these are done with the second.
fn hold_sofa_up(tab: BrowserTab) {
  touch(tab, 1, 320.0, 700.0)
  slide(tab, 1, 320.0, 200.0)
}

fn put_finger_on(tab: BrowserTab, button: Str) { tab.finger_down(button, 60.0, 20.0, finger: 2) }

fn tap(tab: BrowserTab, button: Str) {
  put_finger_on(tab, button)
  tab.finger_up(finger: 2)
}

test "a second finger locks the sofa that the first is holding, and then opens the valve" {
  tab = open_with_touch()
  hold_sofa_up(tab)
  tap(tab, pump_button)
  wait(2.5s)
  expect tab.is_visible("Locked rigid") and is_holding(tab)
  expect is_drawn(tab, 320.0, 260.0) and not is_drawn(tab, 450.0, 100.0)

  slide(tab, 1, 450.0, 100.0)
  wait(1s)
  expect is_drawn(tab, 450.0, 100.0)

  tap(tab, pump_button)
  wait(500ms)
  expect tab.is_visible("Sighing") and is_holding(tab)
}

test "a second finger opens and closes the zipper, and can't pump the bag while it's open" {
  tab = open_with_touch()
  hold_sofa_up(tab)
  tap(tab, zipper_button)
  wait(200ms)
  expect tab.is_visible("Zip it up")

  tap(tab, pump_button)
  wait(500ms)
  expect tab.is_visible("Soft") and tab.is_visible("Zip it up to pump")

  tap(tab, zipper_button)
  wait(1s)
  expect tab.is_visible("Open the zipper") and tab.is_visible("Soft") and is_holding(tab)
}

test "one tap, click, Enter or Space starts the pump, and it stays on" {
  tab = open_with_touch()
  match each("tap", "click", "enter", "space") {
    "tap" => tab.tap(pump_button)
    "click" => tab.click(pump_button)
    key => tab.press_in(pump_button, key)
  }

  wait(2.5s)
  expect tab.is_visible("Locked rigid")
}

test "a touch that slides off the zipper's button, or is canceled, leaves it shut" {
  tab = open_with_touch()
  if each(false, true) { hold_sofa_up(tab) }
  put_finger_on(tab, zipper_button)
  tab.finger_move(zipper_button, 60.0, -40.0, finger: 2)
  tab.finger_up(finger: 2)
  wait(1s)
  expect tab.is_visible("Open the zipper") and counts(tab) == [500, 0, 500]

  put_finger_on(tab, zipper_button)
  tab.cancel_touch()
  wait(1s)
  expect tab.is_visible("Open the zipper") and counts(tab) == [500, 0, 500]
}

test "Enter that's held down on the zipper's button acts once" {
  tab = open_job("Doorway")
  tab.focus(zipper_button)
  tab.key_down("enter")
  tab.key_repeat("enter")
  tab.key_up("enter")
  wait(200ms)
  expect tab.is_visible("Zip it up")
}
