import random
import test_tabs { BrowserTab, becomes_true, css, wait }
import ./helpers {
  counts, hold_along, is_drawn, is_holding, met_items, open_job, open_with_touch, slide, touch,
}

with test_tabs

const pump_button = css(".pump button")
const zipper_button = css(".beads button")

// The first finger holds the sofa, and these are done with the second.
fn hold_sofa_up(tab: BrowserTab) {
  touch(tab, 1, 320.0, 700.0)
  slide(tab, 1, 320.0, 200.0)
}

// A test can't aim at a disabled button, so this aims at the page, from the button's corner.
fn put_finger_on(tab: BrowserTab, button: Str, x: F64 = 60.0, y: F64 = 20.0) {
  (box, page) = (tab.bounding_box(button), tab.bounding_box(css("main")))
  tab.finger_down(css("main"), box.x - page.x + x, box.y - page.y + y, finger: 2)
}

fn move_finger(tab: BrowserTab, button: Str, x: F64, y: F64) {
  (box, page) = (tab.bounding_box(button), tab.bounding_box(css("main")))
  tab.finger_move(css("main"), box.x - page.x + x, box.y - page.y + y, finger: 2)
}

fn tap(tab: BrowserTab, button: Str) {
  put_finger_on(tab, button)
  tab.finger_up(finger: 2)
}

test "a second finger locks the sofa that the first is holding, and then opens the valve" {
  tab = open_with_touch()
  hold_sofa_up(tab)
  tap(tab, pump_button)
  wait(2.5s)
  expect tab.is_visible("Locked rigid") and is_holding(tab)
  expect is_drawn(tab, 320.0, 260.0) and not is_drawn(tab, 450.0, 100.0)

  slide(tab, 1, 450.0, 100.0)
  wait(1s)
  expect is_drawn(tab, 450.0, 100.0)

  tap(tab, pump_button)
  wait(500ms)
  expect tab.is_visible("Sighing") and is_holding(tab)
}

test "a second finger opens and closes the zipper, and can't pump the bag while it's open" {
  tab = open_with_touch()
  hold_sofa_up(tab)
  tap(tab, zipper_button)
  wait(200ms)
  expect tab.is_visible("Zip it up")

  tap(tab, pump_button)
  wait(500ms)
  expect tab.is_visible("Soft") and tab.is_visible("Zip it up to pump")

  tap(tab, zipper_button)
  wait(1s)
  expect tab.is_visible("Open the zipper") and tab.is_visible("Soft") and is_holding(tab)
}

test "one tap, click, Enter or Space starts the pump, and it stays on" {
  tab = open_with_touch()
  match each("tap", "click", "enter", "space") {
    "tap" => tab.tap(pump_button)
    "click" => tab.click(pump_button)
    key => tab.press_in(pump_button, key)
  }

  wait(2.5s)
  expect tab.is_visible("Locked rigid")
}

test "a touch that slides off the zipper's button, or is canceled, leaves it shut" {
  tab = open_with_touch()
  if each(false, true) { hold_sofa_up(tab) }
  put_finger_on(tab, zipper_button)
  move_finger(tab, zipper_button, 60.0, -40.0)
  tab.finger_up(finger: 2)
  wait(1s)
  expect tab.is_visible("Open the zipper") and counts(tab) == [500, 0, 500]

  put_finger_on(tab, zipper_button)
  tab.cancel_touch()
  wait(1s)
  expect tab.is_visible("Open the zipper") and counts(tab) == [500, 0, 500]
}

test "a lone tap that just misses a button still presses it, once" {
  tab = open_with_touch()
  put_finger_on(tab, zipper_button, y: -4.0)
  tab.finger_up(finger: 2)
  wait(200ms)
  expect tab.is_visible("Zip it up")
}

test "fingers that are on the buttons together each act once, as they lift" {
  tab = open_with_touch()
  tab.finger_down(pump_button, 60.0, 20.0, finger: 1)
  tab.finger_down(zipper_button, 60.0, 20.0, finger: 2)
  tab.finger_down(zipper_button, 200.0, 20.0, finger: 3)
  for (finger, label) in [(2, "Zip it up"), (3, "Open the zipper"), (1, "Open the valve")] {
    expect not tab.is_visible(label)
    tab.finger_up(finger: finger)
    wait(200ms)
    expect tab.is_visible(label)
  }
}

test "a mouse that's dragged off a button presses it only if it comes back" {
  tab = open_job(:doorway)
  comes_back = each(false, true)
  tab.hover(zipper_button)
  tab.pointer_down()
  tab.point_at(zipper_button, 60.0, -40.0)
  if comes_back { tab.point_at(zipper_button, 60.0, 20.0) }
  tab.pointer_up()
  wait(200ms)
  expect tab.is_visible("Zip it up") == comes_back
}

test "Enter that's held down on the zipper's button acts once" {
  tab = open_job(:doorway)
  tab.focus(zipper_button)
  tab.key_down("enter")
  tab.key_repeat("enter")
  tab.key_up("enter")
  wait(200ms)
  expect tab.is_visible("Zip it up")
}

table Gesture      | is_press: Bool {
  tap              | true
  shaky_tap        | true
  click            | true
  enter            | true
  space            | true
  slide_away       | false
  slide_just_off   | false
  slide_off_and_on | false
  slide_on         | false
  canceled         | false
}

// A slide leaves by whichever side `way` points to, or comes from there.
fn perform(tab: BrowserTab, gesture: Gesture, button: Str, way: (F64, F64)) {
  box = tab.bounding_box(button)
  path: List<F64> = match gesture {
    :tap => return tap(tab, button)
    :click => return tab.click(button)
    :enter | :space => return tab.press_in(button, gesture.name)
    :shaky_tap => [-12.0, -8.0]
    :slide_away => [-10.0, 20.0]
    :slide_just_off => [-3.0, 3.0]
    :slide_off_and_on => [-10.0, 20.0, -10.0]
    :slide_on => [25.0, -10.0]
    :canceled => [-10.0]
  }

  // The path is in pixels beyond the button's edge.
  for i, beyond in path {
    x = box.width / 2.0 + way.0 * (box.width / 2.0 + beyond)
    y = box.height / 2.0 + way.1 * (box.height / 2.0 + beyond)
    if i == 0 { put_finger_on(tab, button, x, y) } else { move_finger(tab, button, x, y) }
  }

  if gesture == :canceled { tab.cancel_touch() } else { tab.finger_up(finger: 2) }
}

test "each press of either button acts once, and nothing else does, with or without the sofa held" {
  set_time_limit(5m)
  var rng = random.new(each(0..2))
  is_held = each(false, true)
  tab = open_with_touch()
  if is_held { hold_sofa_up(tab) }
  var turns = Gesture.all.flat_map(it => [(it, pump_button), (it, zipper_button)])
  rng.shuffle(edit turns)
  var is_open = false, is_pumping = false
  for (gesture, button) in turns {
    // A disabled button can be touched, but a test can't click it or give it the focus.
    if button == pump_button and is_open and gesture is :click | :enter | :space {
      tab.press("z")
      is_open = false
      wait(100ms)
    }

    perform(tab, gesture, button, [(0.0, -1.0), (0.0, 1.0), (-1.0, 0.0), (1.0, 0.0)][rng.below(4)])
    if gesture.is_press {
      is_pumping = button == pump_button and not is_open and not is_pumping
      if button == zipper_button { is_open = not is_open }
    }

    expect is_holding(tab) == (is_held and gesture != :canceled)
    shown = (gesture, tab.is_visible("Open the zipper"), tab.is_visible("Open the valve"))
    expect shown == (gesture, not is_open, is_pumping)
    if is_held and gesture == :canceled { hold_sofa_up(tab) }
  }
}

test "a finger that scrolls the controls from a button doesn't press it" {
  tab = open_with_touch()
  tab.resize(844, 390)
  button = each(pump_button, zipper_button)
  put_finger_on(tab, button)
  before = tab.bounding_box(button).y
  move_finger(tab, button, 60.0, -40.0)
  tab.finger_up(finger: 2)
  wait(200ms)
  expect tab.bounding_box(button).y < before - 20.0
  expect tab.is_visible("Open the zipper") and tab.is_visible("Soft")
}

test "a closing zipper can be opened or pumped at once, but isn't Zipped up until it's shut" {
  tab = open_job(:pour)
  tab.click("Open the zipper")
  wait(200ms)
  tab.click("Zip it up")
  wait(200ms)
  expect tab.texts(zipper_button) == ["Open the zipper"] and tab.is_enabled("Pump out the air")
  expect not met_items(tab).has("Zipped up")
  wait(800ms)
  expect met_items(tab).has("Zipped up")
}

test "a nearly empty cover is pumped flat, and not locked rigid" {
  set_time_limit(2m)
  tab = open_job(:cargo)
  tab.press("z")
  hold_along(tab, [(520.0, 740.0), (500.0, -40.0)])
  expect becomes_true(10s, () => counts(tab)[0] < 50)
  tab.press("z")
  tab.pointer_up()
  wait(1s)

  tab.click("Pump out the air")
  wait(1s)
  expect tab.texts(css(".pump strong")) == ["Tightening"]
  wait(1.2s)
  expect tab.texts(css(".pump strong")) == ["Pumped flat"] and counts(tab)[0] < 50
  expect tab.texts(css(".pump small")) == ["Vacuum 100%"] and tab.is_visible("Open the valve")
}

expect [0, 49, 50].map(it => feel_of(true, 100, it))
  == ["Pumped flat", "Pumped flat", "Locked rigid"]

expect [0, 49, 50].all(it => feel_of(true, 99, it) == "Tightening")
