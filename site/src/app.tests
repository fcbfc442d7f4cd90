import test_tabs { BrowserTab, TestColor, css, open_tab, wait }

with test_tabs

// The tests name places in the picture's own units, whatever size it's shown at.
fn scale_of(tab: BrowserTab) -> F64 { tab.bounding_box(css("canvas")).width / 1200.0 }

fn point(tab: BrowserTab, x: F64, y: F64) {
  tab.point_at(css("canvas"), x * scale_of(tab), y * scale_of(tab))
}

fn color(tab: BrowserTab, x: F64, y: F64) -> TestColor {
  tab.color_at(css("canvas"), x * scale_of(tab), y * scale_of(tab))
}

test "the sofa drops to the floor, and can be dragged along it" {
  tab = open_tab("/")
  wait(3s)
  wall = color(tab, 20.0, 20.0)
  expect color(tab, 450.0, 590.0) != wall and color(tab, 1050.0, 590.0) == wall

  point(tab, 800.0, 590.0)
  tab.pointer_down()
  point(tab, 1190.0, 590.0)
  wait(2s)
  tab.pointer_up()
  wait(1s)
  expect color(tab, 450.0, 590.0) == wall and color(tab, 1050.0, 590.0) != wall
}

test "the pump draws out the air, and the valve lets it back" {
  tab = open_tab("/")
  wait(1s)
  expect tab.texts(css(".pump .reading")) == ["0%"] and tab.is_visible("Soft")

  tab.click("Pump out the air")
  wait(1s)
  expect tab.is_visible("Tightening")
  wait(1.2s)
  expect tab.texts(css(".pump .reading")) == ["100%"] and tab.is_visible("Locked rigid")

  tab.click("Open the valve")
  wait(500ms)
  expect tab.is_visible("Sighing")
  wait(1s)
  expect tab.texts(css(".pump .reading")) == ["0%"] and tab.is_visible("Soft")
}

// The beads inside, those spilled, and their sum.
fn counts(tab: BrowserTab) -> List<Int> {
  tab.texts(css(".beads dd")).filter_map(text => text.to_int())
}

test "beads spill only once the zipper is open, and all of them are still counted" {
  tab = open_tab("/")
  wait(2s)
  point(tab, 370.0, 590.0)
  tab.pointer_down()
  point(tab, 600.0, 20.0)
  wait(2s)
  expect counts(tab) == [500, 0, 500]

  // The bag is hanging with its zipper low down.
  tab.press_in("Open the zipper", "enter")
  wait(3s)
  expect tab.is_disabled("Zip it up to pump")
  [inside, spilled, total] = counts(tab) else panic("there are three counts")
  expect spilled > 10 and inside == 500 - spilled and total == 500

  tab.pointer_up()
  tab.click("Zip it up")
  wait(100ms)
  expect tab.is_enabled("Pump out the air")
}
