// Take back, from its button and its key. That it gives the very same room is tested with Attempt.
import test_tabs { BrowserTab, css, role, wait }
import ./hall/link { link_to }
import ./hall/plan { all_rug, first_hall }
import ./helpers {
  best_time, counts, drag, hold_along, is_drawn, is_holding, open_hall, open_job, open_with_touch,
  point, press_times, slide, touch,
}

with test_tabs

fn can_take_back(tab: BrowserTab) -> Bool {
  wait(100ms)
  tab.is_enabled("Take back")
}

// Which of a grid of places over the whole of Doorway's floor have something drawn at them.
fn outline(tab: BrowserTab) -> List<Bool> {
  wait(100ms)
  List.filled_by(30, i => is_drawn(tab, 130.0 + F64(i % 10) * 120.0, 510.0 + F64(i / 10) * 120.0))
}

fn pump_words(tab: BrowserTab) -> List<Text> {
  wait(100ms)
  tab.texts(css(".pump strong, .pump small, .pump button"))
}

test "Take back is disabled until a grab, puts the sofa back, and is then disabled again" {
  set_time_limit(2m)
  tab = open_job(:doorway)
  before = outline(tab)
  tab.press("b")
  expect not can_take_back(tab) and outline(tab) == before

  for way in ["button", "key"] {
    drag(tab, [(400.0, 700.0), (900.0, 700.0)])
    expect can_take_back(tab) and outline(tab) != before
    if way == "key" { tab.press("b") } else { tab.click("Take back") }
    point(tab, 1400.0, 100.0)
    expect outline(tab) == before and counts(tab) == [500, 0, 500] and not can_take_back(tab)
  }
}

test "the keys still work once Take back has disabled itself under the focus" {
  tab = open_job(:doorway)
  drag(tab, [(1100.0, 300.0)])
  tab.press_in("Take back", "enter")
  expect not can_take_back(tab)
  tab.press("p")
  expect pump_words(tab)[0] == "Tightening"
}

test "the pump goes back to how it was before the grab" {
  set_time_limit(2m)
  tab = open_job(:free_play)
  hold_along(tab, [(560.0, 700.0), (560.0, 200.0)])
  tab.press("p")
  wait(2.2s)
  tab.pointer_up()
  expect pump_words(tab)[0] == "Locked rigid"
  tab.click("Take back")
  expect pump_words(tab) == ["Soft", "Vacuum 0%", "Pump out the air"]
  expect is_drawn(tab, 400.0, 750.0) and not is_drawn(tab, 560.0, 500.0)

  tab.press("p")
  wait(2.5s)
  before = outline(tab)
  drag(tab, [(560.0, 700.0), (300.0, 600.0)])
  tab.click("Open the valve")
  wait(2s)
  expect pump_words(tab)[0] == "Soft" and outline(tab) != before
  tab.click("Take back")
  expect pump_words(tab) == ["Locked rigid", "Vacuum 100%", "Open the valve"]
  expect outline(tab) == before
}

test "B ends a drag with the mouse, even one that moves on before the next frame" {
  set_time_limit(2m)
  tab = open_job(:doorway)
  before = outline(tab)
  hold_along(tab, [(400.0, 700.0), (400.0, 200.0)])
  tab.press("b")
  if each(false, true) { expect not is_holding(tab) }
  point(tab, 400.0, 700.0)
  point(tab, 1400.0, 100.0)
  expect not is_holding(tab) and not can_take_back(tab)
  tab.pointer_up()
  expect outline(tab) == before and not can_take_back(tab)

  hold_along(tab, [(400.0, 700.0), (400.0, 200.0)])
  expect is_holding(tab) and is_drawn(tab, 400.0, 260.0) and can_take_back(tab)
}

test "a second finger's tap ends the first finger's drag" {
  set_time_limit(2m)
  tab = open_with_touch()
  before = outline(tab)
  touch(tab, 1, 400.0, 700.0)
  slide(tab, 1, 400.0, 200.0)
  wait(1.5s)
  tab.finger_down("Take back", 40.0, 12.0, finger: 2)
  expect is_holding(tab)
  tab.finger_up(finger: 2)
  slide(tab, 1, 1400.0, 100.0)
  expect not is_holding(tab) and outline(tab) == before and not can_take_back(tab)

  // The next press grabs, and the first finger has no say in it.
  touch(tab, 3, 400.0, 700.0)
  slide(tab, 3, 400.0, 200.0)
  tab.finger_up(finger: 1)
  wait(1.5s)
  expect is_holding(tab) and is_drawn(tab, 400.0, 260.0) and can_take_back(tab)
}

test "B opens a hand that Space closed, and the next Space closes it, however soon it comes" {
  set_time_limit(2m)
  tab = open_job(:doorway)
  tab.press_in(css("#room"), "space")
  press_times(tab, "up", 15)
  wait(1.5s)
  expect is_holding(tab) and is_drawn(tab, 320.0, 300.0)
  tab.press("b")
  tab.press("up")
  if each(false, true) { expect not is_holding(tab) and not can_take_back(tab) }
  tab.press("space")
  expect is_holding(tab) and can_take_back(tab)
  expect is_drawn(tab, 150.0, 750.0) and not is_drawn(tab, 320.0, 400.0)
}

test "a grab is taken back even if no frame has shown it yet" {
  tab = open_job(:doorway)
  hold_along(tab, [(400.0, 700.0)])
  tab.press("b")
  expect not is_holding(tab) and not can_take_back(tab)
}

test "after a spill Take back is disabled, and B leaves the drag alone" {
  set_time_limit(2m)
  tab = open_job(:doorway)
  hold_along(tab, [(320.0, 700.0), (320.0, 600.0)])
  expect can_take_back(tab)
  tab.press("z")
  wait(1s)
  tab.press("z")
  wait(1s)
  spilled = counts(tab)
  expect spilled[1] > 0 and not can_take_back(tab)
  tab.press("b")
  point(tab, 320.0, 200.0)
  wait(1.5s)
  expect is_holding(tab) and is_drawn(tab, 320.0, 260.0) and counts(tab) == spilled

  // A new grab can be taken back, and the spill stays.
  tab.pointer_up()
  drag(tab, [(900.0, 760.0), (500.0, 760.0)])
  tab.click("Take back")
  expect not can_take_back(tab) and counts(tab) == spilled and tab.is_visible("Open the zipper")
}

test "the clock goes on, and a job that's done stays done with its time" {
  set_time_limit(2m)
  tab = open_hall(all_rug)
  tab.click("Try it")
  wait(1s)
  hold_along(tab, [(1100.0, 300.0)])
  wait(2s)
  tab.press("b")
  wait(1s)
  expect tab.texts(role(:timer)) == ["4.0 s"] and not tab.is_visible("Job done!")
  wait(1s)
  expect tab.texts(role(:timer)) == ["4.5 s"] and best_time(tab) == "Best time 4.5 s"

  tab.pointer_up()
  drag(tab, [(300.0, 720.0), (300.0, 300.0)])
  tab.click("Take back")
  expect not can_take_back(tab) and tab.is_visible("Job done!")
  expect tab.texts(role(:timer)) == ["4.5 s"] and best_time(tab) == "Best time 4.5 s"
}

test "a grab isn't kept for another try, and is nothing to Build or its Undo" {
  set_time_limit(3m)
  tab = open_hall(first_hall)
  tab.click("Must be locked")
  for way in ["Restart", "Try it", "Build", "link", "tab"] {
    tab.click("Try it")
    drag(tab, [(1100.0, 300.0)])
    expect can_take_back(tab)
    match way {
      "tab" => tab.click(role(:tab, "Arch"))
      "link" => tab.visit("/#{link_to(all_rug)}")
      else => tab.click(way)
    }

    if way == "Build" {
      tab.press("b")
      expect tab.is_checked("Must be locked") and not tab.is_visible("Take back")
      tab.click("Undo")
      expect not tab.is_checked("Must be locked") and tab.is_disabled("Undo")
      tab.click("Try it")
    }

    expect tab.is_disabled("Take back") and not can_take_back(tab)
  }
}
