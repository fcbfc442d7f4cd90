import math { tau }
import test_tabs { BrowserTab, css, open_tab, role, wait }
import ./game/jobs { Job }
import ./helpers {
  backdrop, color, counts, drag, fits_phone, hold_along, is_dark, is_drawn, is_wall, met_items,
  open_job, point, pour_through_doorway,
}

with test_tabs

test "the first job is ticked off as it's done, and stays done after a reload" {
  set_time_limit(120s)
  tab = open_job(:doorway)
  expect is_drawn(tab, 320.0, 720.0) and not is_drawn(tab, 1200.0, 720.0)
  expect met_items(tab) == ["At least 450 beads inside", "Hands off"]
  expect not tab.is_visible("Job done!") and tab.count(css(".finished")) == 0

  pour_through_doorway(tab)
  expect is_drawn(tab, 1200.0, 720.0) and not is_drawn(tab, 320.0, 720.0)
  expect met_items(tab).size == 3 and tab.is_visible("Job done!")

  tab.click("Next: Round the corner")
  wait(2s)
  expect tab.texts(css("h2")) == ["Round the corner"] and not tab.is_visible("Job done!")
  expect is_drawn(tab, 340.0, 290.0)

  tab.reload()
  expect tab.count(css(".finished")) == 1 and tab.is_visible(role(:tab, "Doorway (done)"))
}

test "Next skips the jobs that are finished, and a job's own tab doesn't restart it" {
  set_time_limit(120s)
  tab = open_job(:doorway)
  tab.store(:local, "progress", `{"finished":["corner","cargo"]}`)
  pour_through_doorway(tab)
  stamp = css(".stamp strong, .stamp button")
  expect tab.texts(stamp) == ["Job done!", "Next: Stand it on end"]

  tab.click(role(:tab, "Doorway (done)"))
  wait(1s)
  expect tab.texts(stamp) == ["Job done!", "Next: Stand it on end"]
  expect is_drawn(tab, 1200.0, 720.0) and not is_drawn(tab, 320.0, 720.0)
}

test "finishing the last job that's left leads to free play" {
  set_time_limit(120s)
  tab = open_job(:doorway)
  tab.store(:local, "progress", `{"finished":["corner","cargo","on_end","arch","bridge","pour"]}`)
  pour_through_doorway(tab)
  expect tab.is_visible("All moved in!")
  tab.click("Next: Home at last")
  expect tab.texts(css("h2")) == ["Home at last"] and tab.count(css(".job li")) == 0
}

test "Cargo, On end and Bridge ask for beads, and stay finished if they already were" {
  tab = open_job(:doorway)
  tab.store(:local, "progress", `{"finished":["cargo","on_end","bridge"]}`)
  tab.reload()
  for (label, own_items) in [("Cargo", 4), ("On end", 3), ("Bridge", 2)] {
    tab.click(role(:tab, "{label} (done)"))
    expect tab.texts(css(".job li"))[own_items..] == ["At least 450 beads inside", "Hands off"]
  }
}

test "the pump draws out the air, and the valve lets it back" {
  tab = open_tab("/")
  wait(1s)
  expect tab.texts(css(".pump .reading")) == ["0%"] and tab.is_visible("Soft")
  expect tab.attribute(css(".needle"), "transform") == "rotate(135)"

  tab.click("Pump out the air")
  wait(1s)
  expect tab.is_visible("Tightening")
  wait(1.2s)
  expect tab.texts(css(".pump .reading")) == ["100%"] and tab.is_visible("Locked rigid")
  expect tab.attribute(css(".needle"), "transform") == "rotate(405)"

  tab.click("Open the valve")
  wait(500ms)
  expect tab.is_visible("Sighing")
  wait(1s)
  expect tab.texts(css(".pump .reading")) == ["0%"] and tab.is_visible("Soft")
}

// How many of a row of pixels across the sofa are the blue of a hard press, and the white of a
// bead.
fn blue_and_white(tab: BrowserTab) -> (Int, Int) {
  row = List.filled_by(40, i => color(tab, 200.0 + F64(i) * 5.0, 745.0))
  (row.count(it => it.b > it.r + 30), row.count(it => it.g > 200))
}

test "lines between the beads show only under pressure, and the cover can hide them all" {
  tab = open_job(:doorway)
  (soft_blue, soft_white) = blue_and_white(tab)
  expect soft_blue == 0 and soft_white > 15

  tab.click("Pump out the air")
  wait(2.5s)
  expect blue_and_white(tab).0 > 5

  tab.click("See inside")
  wait(100ms)
  expect blue_and_white(tab) == (0, 0) and is_drawn(tab, 320.0, 720.0)
}

test "beads spill only once the zipper is open, and the box counts those that land in it" {
  tab = open_job(:pour)
  drag(tab, [(320.0, 470.0), (600.0, 480.0)])
  expect counts(tab) == [500, 0, 500]

  tab.click("Open the zipper")
  wait(3s)
  expect tab.is_disabled("Zip it up to pump")
  tab.click("Zip it up")
  wait(2s)
  expect tab.is_enabled("Pump out the air")

  [inside, spilled, total] = counts(tab) else panic("there are three counts")
  expect spilled > 50 and inside == 500 - spilled and total == 500
  expect tab.texts(css(".job li"))[0] == "200 to 260 beads in the box (now {spilled})"
}

test "a heavy thing is drawn where it's dropped, and is ticked off" {
  tab = open_job(:cargo)
  ball = color(tab, 232.0, 258.0)
  expect ball.b > ball.r + 40
  drag(tab, [(250.0, 264.0), (750.0, 200.0)])
  wait(1s)
  expect not is_drawn(tab, 232.0, 258.0)
  expect met_items(tab) == ["Bowling ball", "At least 450 beads inside", "Hands off"]
}

// In Cargo it rests at (1245, 268), and its radius is 32.
test "the kettlebell fills its circle, and its handle doesn't stick out" {
  tab = open_job(:cargo)
  for step in 0..24 {
    (across, down) = ((F64(step) * tau / 24.0).cos(), (F64(step) * tau / 24.0).sin())
    expect is_drawn(tab, 1245.0 + 28.0 * across, 268.0 + 28.0 * down)
    for reach in [36.0, 44.0] {
      expect color(tab, 1245.0 + reach * across, 268.0 + reach * down).a == 0
    }
  }
}

// In Cargo it rests at (115, 248), and its radius is 52.
test "the pumpkin has a stem, which doesn't stick out of its circle" {
  tab = open_job(:cargo)
  stem = color(tab, 115.0, 216.0)
  expect (stem.r, stem.g, stem.b) == (77, 107, 53)
  for step in 0..48 {
    (across, down) = ((F64(step) * tau / 48.0).cos(), (F64(step) * tau / 48.0).sin())
    expect is_drawn(tab, 115.0 + 48.0 * across, 248.0 + 48.0 * down)
    expect color(tab, 115.0 + 56.0 * across, 248.0 + 56.0 * down).a == 0
  }
}

fn is_teal(rgb: (Int, Int, Int)) -> Bool { rgb.2 > rgb.0 + 50 and rgb.0 < 100 }

test "the walls and the goals are drawn where the jobs have them" {
  tab = open_job(:doorway)
  expect is_wall(tab, 665.0, 630.0) and not is_wall(tab, 665.0, 675.0)
  expect is_teal(backdrop(tab, 889.0, 774.0)) and not is_teal(backdrop(tab, 600.0, 774.0))

  tab.click(role(:tab, "On end"))
  expect not is_wall(tab, 665.0, 630.0) and is_teal(backdrop(tab, 905.0, 200.0))

  tab.click(role(:tab, "Arch"))
  expect is_dark(backdrop(tab, 1155.0, 734.0)) and not is_dark(backdrop(tab, 1155.0, 715.0))
}

// How many pixels of a grid over the sofa's right end are the zipper's dark tape.
fn tape_pixels(tab: BrowserTab) -> Int {
  grid = List.filled_by(120, i => color(tab, 560.0 + F64(i % 20) * 2.0, 690.0 + F64(i / 20) * 8.0))
  grid.count(it => it.a == 255 and is_dark((it.r, it.g, it.b)))
}

test "the zipper is drawn shut until it's opened" {
  tab = open_job(:doorway)
  tab.set_frame_rate(60)
  wait(100ms)
  shut = tape_pixels(tab)

  // It's looked at after one frame, before the beads have moved it.
  tab.click("Open the zipper")
  wait(20ms)
  expect shut > 10 and tape_pixels(tab) < shut / 2
}

test "restarting puts everything back, even in the middle of a drag" {
  tab = open_job(:doorway)
  tab.click("Open the zipper")
  hold_along(tab, [(100.0, 750.0), (400.0, 100.0)])
  expect counts(tab)[1] > 0

  tab.press_in("Restart", "enter")
  point(tab, 320.0, 700.0)
  wait(2s)
  expect counts(tab) == [500, 0, 500] and tab.is_visible("Open the zipper")
  expect met_items(tab).has("Hands off") and is_drawn(tab, 320.0, 720.0)
}

test "an order to unzip that's still on its way doesn't open the next bag" {
  tab = open_job(:doorway)
  tab.press("z")
  if each(false, true) { tab.press("r") } else { tab.click(role(:tab, "Pour")) }
  wait(1s)
  expect counts(tab) == [500, 0, 500] and tab.is_visible("Open the zipper")
}

test "no other control or key opens the zipper" {
  tab = open_job(:doorway)
  for label in ["Pump out the air", "See inside", "Sound", "Open the valve"] {
    tab.click(label)
    wait(200ms)
  }

  for key in ["space", "up", "p", "x", "m", "ctrl+z", "p", "enter", "b"] {
    tab.press_in(css("#room"), key)
    wait(200ms)
  }

  drag(tab, [(100.0, 750.0), (400.0, 100.0)])
  expect counts(tab) == [500, 0, 500] and tab.is_visible("Open the zipper")
}

test "the switches are remembered" {
  tab = open_job(:doorway)
  expect tab.is_checked("Sound") and tab.is_checked("See inside")
  tab.click("Sound")
  tab.reload()
  expect not tab.is_checked("Sound") and tab.is_checked("See inside")
  tab.press("m")
  tab.press("x")
  expect tab.is_checked("Sound") and not tab.is_checked("See inside")
}

test "the picture and the pump fit a phone, either way up" {
  tab = open_job(:cargo)
  (across, down) = each((390, 800), (844, 390), (1280, 720))
  tab.resize(across, down)
  expect not tab.overflows_horizontally(css("html"))
  for target in [css("#room"), "Pump out the air"] {
    box = tab.bounding_box(target)
    expect box.y + box.height <= F64(down)
  }
}

test "an upright phone shows the picture and both buttons without scrolling, in every job" {
  set_time_limit(2m)
  tab = open_job(:doorway)
  tab.resize(390, 800)
  for job in Job.all {
    tab.click(role(:tab, job.label))
    expect fits_phone(tab)
  }
}

test "the list of keys opens and closes" {
  tab = open_tab("/")
  tab.click("Keys")
  expect tab.is_visible("Pump, or open the valve") and tab.is_visible("Take back the last grab")
  tab.press("escape")
  expect not tab.is_visible("Pump, or open the valve")
}

test "random clicks and keys don't break the page" {
  set_time_limit(120s)
  tab = open_job(:free_play)
  tab.run_random_steps(60)
  expect counts(tab)[2] == 500
}
