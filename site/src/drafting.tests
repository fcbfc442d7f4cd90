import random
import test_tabs { BrowserTab, css, role }
import ./hall/plan { Plan, all_rug, block, first_hall }
import ./helpers {
  backdrop, best_time, color, drag, is_chalk, is_drawn, is_wall, message, open_build, open_hall,
  open_page, open_with_touch, pieces, point, press_times, reload_to_build, saved_hall, slide,
  tab_to, touch, use_tool,
}

with test_tabs

const first_pieces: List<Text> = [
  "Wall from (630, 0) to (690, 690)",
  "Sofa's box from (90, 510) to (510, 780)",
  "Rug from (720, 0) to (1500, 780)",
]

test "a wall is drawn on the grid and saved, and one with no width is refused" {
  tab = open_build()
  expect pieces(tab) == first_pieces
  use_tool(tab, "Wall", (914.0, 436.0), to: (1046.0, 404.0))
  use_tool(tab, "Wall", (900.0, 200.0), to: (910.0, 350.0))
  expect message(tab) == "A wall or a rug has to be at least 30 wide and 30 high."

  reload_to_build(tab)
  expect pieces(tab)[1] == "Wall from (900, 390) to (1050, 450)" and pieces(tab).size == 4
  for (x, y, out_x, out_y) in [
    (904.0, 420.0, -8.0, 0.0), (1046.0, 420.0, 8.0, 0.0), (975.0, 394.0, 0.0, -8.0),
    (975.0, 446.0, 0.0, 8.0),
  ] {
    expect is_wall(tab, x, y) and not is_wall(tab, x + out_x, y + out_y)
  }
}

test "a 20th wall is accepted, and a 21st is refused" {
  tab = open_hall(Plan { ..first_hall, walls: List.filled(19, block(630, 0, 690, 690)) })
  use_tool(tab, "Wall", (900.0, 300.0), to: (930.0, 330.0))
  expect message(tab) == "" and tab.has_text(css(".advice"), "20 of 20")
  use_tool(tab, "Wall", (900.0, 400.0), to: (930.0, 430.0))
  expect message(tab) == "A hall can't have more than 20 walls."
    and saved_hall(tab).walls.size == 20
}

test "a wall may touch the box, and a refused or empty edit leaves the best time and nothing to undo" {
  tab = open_hall(all_rug, best_tenths: 15)
  use_tool(tab, "Wall", (480.0, 600.0), to: (540.0, 780.0))
  expect message(tab) == "The sofa's box and a wall can't overlap."
  use_tool(tab, "Move", (300.0, 600.0), to: (210.0, 600.0))
  expect message(tab) == "The sofa's box has to be wholly in the room."
  use_tool(tab, "Move", (300.0, 600.0), to: (310.0, 600.0))
  expect message(tab) == "" and tab.is_disabled("Undo") and best_time(tab) == "Best time 1.5 s"

  use_tool(tab, "Wall", (510.0, 600.0), to: (540.0, 780.0))
  use_tool(tab, "Move", (300.0, 600.0), to: (240.0, 600.0))
  expect pieces(tab)[1..3]
    == ["Wall from (510, 600) to (540, 780)", "Sofa's box from (30, 510) to (450, 780)"]
  expect best_time(tab) == "No best time yet" and is_drawn(tab, 70.0, 645.0)
  for _ in 0..2 { tab.click("Undo") }
  expect saved_hall(tab) == all_rug
    and best_time(tab) == "Best time 1.5 s"
    and not is_drawn(tab, 70.0, 645.0)
}

test "things go only where they fit, join the checklist, and are put back after a try" {
  set_time_limit(2m)
  tab = open_build()
  for (tool, x, y, why) in [
    ("Pumpkin", 900.0, 750.0, "The pumpkin has to be wholly in the room."),
    ("Pumpkin", 900.0, 720.0, ""),
    ("Bowling ball", 960.0, 720.0, "The bowling ball and the pumpkin can't overlap."),
    ("Bowling ball", 990.0, 720.0, ""),
    ("Cat", 720.0, 720.0, "The cat and a wall can't overlap."),
    ("Kettlebell", 720.0, 720.0, ""),
  ] {
    use_tool(tab, tool, (x, y))
    expect message(tab) == why
  }

  tab.click("Must be locked")
  tab.click("Try it")
  expect tab.texts(css(".job li")) == [
    "Locked rigid", "All of the sofa on the rug", "Bowling ball", "Pumpkin", "Kettlebell",
    "At least 450 beads inside", "Hands off",
  ]

  drag(tab, [(900.0, 720.0), (1200.0, 400.0)])
  expect not is_drawn(tab, 900.0, 720.0)
  tab.click("Build")
  expect is_drawn(tab, 900.0, 720.0)
  expect pieces(tab)[3..]
    == ["Bowling ball at (990, 720)", "Pumpkin at (900, 720)", "Kettlebell at (720, 720)"]

  use_tool(tab, "Remove", (900.0, 700.0))
  use_tool(tab, "Remove", (660.0, 300.0))
  use_tool(tab, "Rug", (1.0, 1.0), to: (1700.0, 900.0))
  expect pieces(tab)[1..]
    == ["Rug from (0, 0) to (1500, 780)", "Bowling ball at (990, 720)", "Kettlebell at (720, 720)"]
  expect not is_drawn(tab, 900.0, 720.0) and not is_wall(tab, 660.0, 300.0)
}

test "a finger builds, a second can't take over, and a canceled one adds nothing" {
  tab = open_with_touch()
  tab.tap(role(:tab, "My hall"))
  touch(tab, 1, 900.0, 390.0)
  slide(tab, 1, 1050.0, 450.0)
  tab.cancel_touch()
  expect pieces(tab) == first_pieces and tab.is_disabled("Undo") and message(tab) == ""

  touch(tab, 1, 900.0, 390.0)
  touch(tab, 2, 1200.0, 100.0)
  slide(tab, 1, 1050.0, 450.0)
  slide(tab, 2, 1300.0, 200.0)
  tab.finger_up(finger: 2)
  expect pieces(tab) == first_pieces
  tab.finger_up(finger: 1)
  expect saved_hall(tab).walls[1..] == [block(900, 390, 1050, 450)]
}

test "Escape, leaving the window, or a change to the hall cancels a drag" {
  tab = open_build()
  point(tab, 900.0, 390.0)
  tab.pointer_down()
  point(tab, 1050.0, 450.0)
  expect tab.texts(css(".position")) == ["Wall from (900, 390) to (1050, 450)"]
  match each("escape", "hide", "switch") {
    "escape" => tab.press("escape")
    "hide" => {
      tab.hide()
      tab.show()
    }
    else => tab.press_in("Must be locked", "space")
  }

  tab.pointer_up()
  expect pieces(tab) == first_pieces and message(tab) == ""
}

test "the keys leave the mouse's drag alone, and the right button does nothing" {
  tab = open_build()
  point(tab, 900.0, 390.0)
  tab.pointer_down()
  point(tab, 1050.0, 450.0)
  expect tab.is_focused(css("#room"))
  for key in ["right", "down", "space", "enter"] {
    tab.press(key)
    expect tab.texts(css(".position")) == ["Wall from (900, 390) to (1050, 450)"]
    expect pieces(tab) == first_pieces
  }

  tab.pointer_up()
  expect saved_hall(tab).walls == first_hall.walls + [block(900, 390, 1050, 450)]

  tab.click("Undo")
  tab.click(role(:radio, "Cat"))
  tab.right_click(css("#room"))
  expect pieces(tab) == first_pieces and message(tab) == "" and tab.is_disabled("Undo")
}

// The tools are radio buttons, so the arrow keys go from one to the next.
fn step_tools(tab: BrowserTab, steps: Int) {
  tab_to(tab, css(".tools :checked"), "tab")
  press_times(tab, "right", steps)
  tab_to(tab, css("#room"), "shift+tab")
}

test "a wall is made, moved and removed, and a thing is placed, with the keyboard alone" {
  set_time_limit(2m)
  tab = open_page()
  tab.press_in(role(:tab, "Doorway"), "end")
  tab_to(tab, css("#room"), "tab")
  expect tab.texts(css(".position")) == ["(750, 390)"]
  press_times(tab, "right", 5)
  tab.press("space")
  press_times(tab, "right", 5)
  press_times(tab, "down", 2)
  tab.press("enter")
  expect saved_hall(tab).walls[1..] == [block(900, 390, 1050, 450)]

  step_tools(tab, 2)
  for key in ["space", "up", "left", "left", "space"] { tab.press(key) }
  expect saved_hall(tab).walls[1..] == [block(840, 360, 990, 420)]

  step_tools(tab, 1)
  tab.press("space")
  expect pieces(tab) == first_pieces

  step_tools(tab, 2)
  tab.press("space")
  expect pieces(tab).last() == "Pumpkin at (990, 420)"
}

test "Escape or Tab cancels the keyboard's edit, and its cursor stays on the grid" {
  tab = open_build()
  tab.press_in(css("#room"), "space")
  tab.press("right")
  press_times(tab, "down", 15)
  expect tab.texts(css(".position")) == ["Wall from (750, 390) to (780, 780)"]
  tab.press(each("escape", "tab"))
  tab.press_in(css("#room"), "space")
  expect pieces(tab) == first_pieces
  expect tab.texts(css(".position")) == ["From (780, 780) to (780, 780)"]
}

fn is_red(tab: BrowserTab, x: F64, y: F64) -> Bool {
  found = color(tab, x, y)
  (found.r, found.g, found.b) == (210, 31, 31)
}

test "the picture previews an edit, in red if it would be refused, until it's canceled" {
  tab = open_build()
  point(tab, 600.0, 300.0)
  tab.pointer_down()
  point(tab, 425.0, 485.0)
  expect color(tab, 495.0, 405.0).a > 150 and color(tab, 405.0, 405.0).a < 50
  expect is_drawn(tab, 420.0, 405.0) and not is_red(tab, 420.0, 405.0)
  point(tab, 425.0, 545.0)
  expect is_red(tab, 420.0, 405.0) and not is_wall(tab, 495.0, 405.0)
  tab.press("escape")
  tab.pointer_up()
  expect color(tab, 495.0, 405.0).a < 50

  tab.click(role(:radio, "Cat"))
  point(tab, 900.0, 300.0)
  expect color(tab, 915.0, 285.0).a > 150 and not is_red(tab, 946.0, 300.0)
  point(tab, 720.0, 300.0)
  expect color(tab, 915.0, 285.0).a < 50 and is_red(tab, 766.0, 300.0)

  tab.click(role(:radio, "Remove"))
  point(tab, 660.0, 100.0)
  expect is_red(tab, 660.0, 345.0) and pieces(tab) == first_pieces
}

// A wall's edge is drawn in ink, which is darker than its bricks and their mortar.
test "walls that meet or overlap have no edge between them, and the rug is marked all round" {
  walls = [
    block(840, 300, 930, 390), block(930, 300, 1020, 390), block(990, 330, 1080, 450),
    block(1080, 450, 1110, 480),
  ]
  tab = open_hall(Plan { ..first_hall, walls, rug: block(540, 420, 780, 600) })
  expect backdrop(tab, 930.0, 303.0).0 < 65 and backdrop(tab, 843.0, 345.0).0 < 65
  for x in 852..=1068 by 3 { expect 80 < backdrop(tab, F64(x), 360.0).0 < 120 }
  for along in -12..=12 by 2 {
    expect 80 < backdrop(tab, 1080.0 + F64(along), 450.0 + F64(along)).0 < 120
  }

  tab.click("Try it")
  for (x, y, across, down) in [
    (570, 420, 1, 0), (570, 600, 1, 0), (540, 450, 0, 1), (780, 450, 0, 1),
  ] {
    expect 12.any_below(i => is_chalk(tab, F64(x + 2 * i * across), F64(y + 2 * i * down)))
  }
}

test "random drags with every tool can all be undone, one at a time" {
  set_time_limit(3m)
  var rng = random.new(each(0..2))
  tab = open_build()
  tools = ["Wall", "Wall", "Rug", "Move", "Move", "Remove", "Pumpkin", "Cat"]
  var seen: List<List<Text>> = [first_pieces]
  for _ in 0..30 {
    (x, y) = (10.0 + rng.float() * 1480.0, 10.0 + rng.float() * 820.0)
    slip = if rng.chance(0.3) { 0.0 } else { 600.0 }

    // A drag may leave the picture, but a test can't point outside the window.
    to = (max(x + (rng.float() - 0.5) * slip, -20.0), max(y + (rng.float() - 0.5) * slip, -80.0))
    use_tool(tab, tools[rng.below(tools.size)], (x, y), to: to)
    now = pieces(tab)
    if seen.last() == now { continue }
    expect message(tab) == ""
    seen.push(now)
  }

  expect seen.size > 10
  for earlier in reverse seen[..seen.size - 1] {
    tab.click("Undo")
    expect pieces(tab) == earlier
  }

  expect tab.is_disabled("Undo") and saved_hall(tab) == first_hall
}

test "random clicks and keys don't break Build" {
  set_time_limit(2m)
  tab = open_build()
  tab.run_random_steps(60)
  reload_to_build(tab)
  expect message(tab) == "" and pieces(tab).size >= 2
}
