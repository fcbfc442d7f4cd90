import test_tabs { BrowserTab, TestColor, css, role, wait }
import ./helpers {
  color, counts, hold_along, is_drawn, is_holding, open_job, open_page, open_with_touch, point,
  press_at, press_times, slide, tab_to, touch,
}

with test_tabs

fn is_glove(tab: BrowserTab, x: F64, y: F64) -> Bool {
  color(tab, x, y) == TestColor { r: 255, g: 216, b: 77, a: 255 }
}

test "a drag that starts in the air is a fist, which dents the sofa" {
  tab = open_job(:cargo)
  expect is_drawn(tab, 750.0, 640.0)
  hold_along(tab, [(750.0, 450.0), (750.0, 730.0)])
  expect is_glove(tab, 750.0, 712.0) and not is_drawn(tab, 750.0, 640.0)
}

test "a drag goes on outside the picture, and ends there" {
  tab = open_job(:doorway)
  hold_along(tab, [(320.0, 700.0), (320.0, -40.0)])
  expect is_holding(tab) and is_drawn(tab, 320.0, 200.0)
  tab.pointer_up()
  expect not is_holding(tab)
}

test "leaving the window lets go" {
  tab = open_job(:doorway)
  hold_along(tab, [(320.0, 700.0), (320.0, 600.0)])
  expect is_holding(tab)
  tab.hide()
  tab.show()
  expect not is_holding(tab)
}

test "the right button doesn't grab" {
  tab = open_job(:doorway)
  tab.right_click(css("#room"))
  expect not is_holding(tab)
}

test "a second finger can't take the hand from the first, and a canceled touch lets go" {
  tab = open_with_touch()
  touch(tab, 1, 320.0, 700.0)
  slide(tab, 1, 320.0, 200.0)
  touch(tab, 2, 1000.0, 700.0)
  slide(tab, 2, 1100.0, 700.0)
  tab.finger_up(finger: 2)
  wait(1.5s)
  expect is_holding(tab) and is_drawn(tab, 320.0, 260.0)

  tab.cancel_touch()
  expect not is_holding(tab)
}

test "the keyboard lifts the sofa, and locks it in the air" {
  tab = open_job(:doorway)
  tab.press_in(css("#room"), "space")
  press_times(tab, "up", 15)
  wait(1.5s)
  expect is_holding(tab) and is_drawn(tab, 320.0, 300.0)

  tab.press("p")
  wait(2.2s)
  expect tab.is_visible("Locked rigid") and is_holding(tab)
  tab.press("space")
  expect not is_holding(tab)
}

test "the keyboard's hand holds on without the focus, until the mouse's button takes it over" {
  set_time_limit(2m)
  tab = open_job(:doorway)
  tab_to(tab, css("#room"), "tab")
  tab.press("space")
  press_times(tab, "up", 15)
  wait(1.5s)
  expect is_holding(tab) and is_drawn(tab, 320.0, 300.0)

  tab.press("tab")
  point(tab, 1200.0, 100.0)
  wait(1s)
  expect not tab.is_focused(css("#room")) and is_holding(tab) and is_drawn(tab, 320.0, 300.0)
  expect not is_glove(tab, 1200.0, 100.0)

  tab.pointer_down()
  wait(2s)
  expect is_holding(tab) and is_glove(tab, 1200.0, 100.0) and not is_drawn(tab, 320.0, 300.0)
  tab.pointer_up()
  expect not is_holding(tab)
}

test "a shortcut that's held down acts once, and the pump's does nothing to an open bag" {
  tab = open_job(:doorway)
  tab.key_down("z")
  wait(200ms)
  tab.key_repeat("z")
  tab.key_up("z")
  tab.press("p")
  wait(1s)
  expect tab.is_visible("Zip it up") and tab.is_visible("Soft") and counts(tab)[1] > 0

  tab.press("r")
  wait(200ms)
  expect tab.is_visible("Open the zipper") and counts(tab) == [500, 0, 500]
}

test "the ring that shows what would be gripped follows the pointer" {
  tab = open_job(:cargo)
  expect not is_drawn(tab, 1245.0 + 39.0, 268.0)
  point(tab, 1230.0, 270.0)
  wait(200ms)
  expect is_drawn(tab, 1245.0 + 39.0, 268.0)
}

// Whether the dark bubble that says "Drag me!" is over Doorway's sofa, once that has settled.
fn is_inviting(tab: BrowserTab) -> Bool {
  wait(2s)
  row = List.filled_by(15, i => color(tab, 450.0 + F64(i) * 10.0, 590.0))
  row.has(TestColor { r: 58, g: 42, b: 38, a: 255 })
}

test "the invitation goes at the first press in play, and only a reload brings it back" {
  set_time_limit(2m)
  tab = open_page()
  expect is_inviting(tab)
  tab.click(role(:tab, "My hall"))
  press_at(tab, 1200.0, 300.0, false)
  tab.click(role(:tab, "Doorway"))
  expect is_inviting(tab)

  press_at(tab, 1200.0, 100.0, false)
  expect not is_inviting(tab)
  tab.click("Restart")
  expect not is_inviting(tab)
  tab.reload()
  expect is_inviting(tab)
}
