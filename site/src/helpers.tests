// The page tests name places in the room's own units, whatever size it's shown at.
import json
import test_tabs { BrowserTab, TestColor, css, open_blank_tab, role, wait }
import ./game/jobs { Job }
import ./hall/kept { Kept }
import ./hall/plan { Hall, first_hall }

fn scale_of(tab: BrowserTab) -> F64 { tab.bounding_box(css("#room")).width / 1500.0 }

// Every frame has to be drawn, so a low rate keeps the tests quick.
pub fn open_page(address: Str = "/", saved: Kept? = none, has_touch: Bool = false) -> BrowserTab {
  tab = open_blank_tab()
  if has_touch { tab.add_touch_screen() }
  if saved is some(kept) { tab.store(:local, "hall", json.encode(kept)) }
  tab.visit(address)
  tab.set_frame_rate(20)
  tab
}

// Opens the page at a job, and waits for the sofa to settle.
pub fn open_job(job: Job) -> BrowserTab {
  tab = open_page()
  tab.click(role(:tab, job.label))
  wait(2s)
  tab
}

// Opens Doorway on a touch screen, and waits for the sofa to settle.
pub fn open_with_touch() -> BrowserTab {
  tab = open_page(has_touch: true)
  wait(2s)
  tab
}

// Opens Build without saving a hall, and waits long enough to show anything that happens by itself.
pub fn open_build() -> BrowserTab {
  tab = open_page()
  tab.click(role(:tab, "My hall"))
  wait(2s)
  tab
}

// Opens Build in a browser that has saved this hall.
pub fn open_hall(hall: Hall, best_tenths: Size? = none, has_touch: Bool = false) -> BrowserTab {
  tab = open_page(saved: Kept { hall, best_tenths }, has_touch: has_touch)
  tab.click(role(:tab, "My hall"))
  tab
}

pub fn reload_to_build(tab: BrowserTab) {
  tab.reload()
  tab.click(role(:tab, "My hall"))
}

pub fn point(tab: BrowserTab, x: F64, y: F64) {
  tab.point_at(css("#room"), x * scale_of(tab), y * scale_of(tab))
}

pub fn touch(tab: BrowserTab, finger: Int, x: F64, y: F64) {
  tab.finger_down(css("#room"), x * scale_of(tab), y * scale_of(tab), finger: finger)
}

pub fn slide(tab: BrowserTab, finger: Int, x: F64, y: F64) {
  tab.finger_move(css("#room"), x * scale_of(tab), y * scale_of(tab), finger: finger)
}

// A click or a tap at a place in the room, on the picture or on whatever covers it there.
pub fn press_at(tab: BrowserTab, x: F64, y: F64, is_touch: Bool) {
  front = if tab.count(role(:dialog)) > 0 { role(:dialog) } else { css("html") }
  (room, box) = (tab.bounding_box(css("#room")), tab.bounding_box(front))
  (across, down) = (room.x - box.x + x * scale_of(tab), room.y - box.y + y * scale_of(tab))
  if is_touch {
    tab.finger_down(front, across, down)
    tab.finger_up()
  } else {
    tab.point_at(front, across, down)
    tab.pointer_down()
    tab.pointer_up()
  }
}

// Presses at the first point, pauses at each of the others, and holds on.
pub fn hold_along(tab: BrowserTab, path: [(F64, F64)]) {
  point(tab, path[0].0, path[0].1)
  tab.pointer_down()
  for (x, y) in path[1..] {
    point(tab, x, y)
    wait(1.5s)
  }
}

pub fn drag(tab: BrowserTab, path: [(F64, F64)]) {
  hold_along(tab, path)
  tab.pointer_up()
  wait(1s)
}

pub fn pour_through_doorway(tab: BrowserTab) {
  drag(tab, [(560.0, 750.0), (800.0, 730.0), (1450.0, 730.0)])
  drag(tab, [(800.0, 740.0), (1150.0, 740.0)])
  wait(2s)
}

pub fn press_times(tab: BrowserTab, key: Str, times: Int) {
  for _ in 0..times { tab.press(key) }
}

pub fn tab_to(tab: BrowserTab, target: Str, key: Str) {
  for _ in 0..12 {
    if not tab.is_focused(target) { tab.press(key) }
  }

  expect tab.is_focused(target)
}

pub fn color(tab: BrowserTab, x: F64, y: F64) -> TestColor {
  tab.color_at(css(".moving"), x * scale_of(tab), y * scale_of(tab))
}

// The color of the house behind all that moves, as red, green and blue.
pub fn backdrop(tab: BrowserTab, x: F64, y: F64) -> (Int, Int, Int) {
  found = tab.color_at(css(".house"), x * scale_of(tab), y * scale_of(tab))
  (found.r, found.g, found.b)
}

pub fn is_dark(rgb: (Int, Int, Int)) -> Bool { rgb.0 < 120 and rgb.1 < 120 and rgb.2 < 120 }

// A wall is dark, and what's behind the walls is pale. A color that's neither fails the test.
pub fn is_wall(tab: BrowserTab, x: F64, y: F64) -> Bool {
  found = backdrop(tab, x, y)
  expect is_dark(found) or found.0 > 120
  is_dark(found)
}

// Whether the house has the teal of a rug's outline and its words here.
pub fn is_chalk(tab: BrowserTab, x: F64, y: F64) -> Bool { backdrop(tab, x, y) == (27, 112, 137) }

// Whether the sofa, a thing or the hand is drawn here.
pub fn is_drawn(tab: BrowserTab, x: F64, y: F64) -> Bool { color(tab, x, y).a == 255 }

// The beads inside, those spilled, and their sum.
pub fn counts(tab: BrowserTab) -> List<Int> {
  tab.texts(css(".beads dd")).filter_map(text => text.to_int())
}

pub fn met_items(tab: BrowserTab) -> List<Text> { tab.texts(css(".job li.met")) }

pub fn is_holding(tab: BrowserTab) -> Bool {
  wait(200ms)
  not met_items(tab).has("Hands off")
}

// Whether the picture, both buttons and Take back are wholly within a window of 390 by 800.
pub fn fits_phone(tab: BrowserTab) -> Bool {
  boxes =
    tab.bounding_boxes(css("#room, .pump button, .beads button")) + [tab.bounding_box("Take back")]
  boxes.size == 4
    and boxes.all(it => it.y >= 0.0 and it.y + it.height <= 800.0)
    and not tab.overflows_horizontally(css("html"))
}

pub fn saved_hall(tab: BrowserTab) -> Hall {
  json.decode<Kept>(tab.stored(:local, "hall") else return first_hall).hall
}

pub fn best_time(tab: BrowserTab) -> Text { tab.texts(css(".best")).join("") }

// A drag with a building tool, which has nothing to wait for.
pub fn use_tool(tab: BrowserTab, tool: Str, from: (F64, F64), to: (F64, F64)? = none) {
  tab.click(role(:radio, tool))
  point(tab, from.0, from.1)
  tab.pointer_down()
  if to is some((x, y)) { point(tab, x, y) }
  tab.pointer_up()
}

pub fn pieces(tab: BrowserTab) -> List<Text> { tab.texts(css(".pieces li")) }

pub fn message(tab: BrowserTab) -> Text { tab.texts(role(:alert)).join(" ") }
