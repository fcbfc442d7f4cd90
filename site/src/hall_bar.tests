import json
import test_tabs { BrowserTab, css, role, wait }
import ./hall/kept { Kept }
import ./hall/plan { Plan, all_rug, block, first_hall }
import ./helpers { backdrop, counts, is_chalk, is_drawn, is_wall, met_items, open_build, open_hall }

with test_tabs

test "My hall is the last tab, and opens in Build, where nothing falls" {
  tab = open_build()
  expect tab.texts(role(:tab)).last() == "My hall"
  expect tab.attribute("Build", "aria-pressed") == "true" and not tab.is_visible("Restart")
  for key in ["r", "z", "p"] { tab.press(key) }
  wait(1s)
  expect tab.attribute("Build", "aria-pressed") == "true" and is_drawn(tab, 300.0, 540.0)
  expect is_wall(tab, 660.0, 675.0) and backdrop(tab, 660.0, 705.0).0 > 200

  tab.click("Try it")
  wait(2s)
  expect not is_drawn(tab, 300.0, 540.0) and is_drawn(tab, 300.0, 740.0)
  expect tab.is_visible("Open the zipper") and tab.is_visible("Soft")

  tab.click(role(:tab, "Arch"))
  tab.click(role(:tab, "My hall"))
  wait(100ms)
  expect tab.attribute("Build", "aria-pressed") == "true" and is_drawn(tab, 300.0, 540.0)
}

test "the first hall isn't done if it's left alone, and Restart starts its clock again" {
  set_time_limit(2m)
  tab = open_build()
  tab.click("Try it")
  wait(10s)
  expect tab.texts(css(".job li"))
    == ["All of the sofa on the rug", "At least 450 beads inside", "Hands off"]
  expect met_items(tab).size == 2 and counts(tab) == [500, 0, 500]
  expect tab.texts(role(:timer)) == ["10.0 s"] and not tab.is_visible("Job done!")

  tab.click("Restart")
  wait(1s)
  expect tab.texts(role(:timer)) == ["1.0 s"] and tab.texts(css("h2")) == ["My hall"]
}

// Which places along the middle of "Sofa goes here" are the teal of its letters.
fn lettering(tab: BrowserTab) -> List<Bool> {
  wait(100ms)
  List.filled_by(50, i => is_chalk(tab, 600.0 + F64(i) * 6.0, 546.0))
}

test "a wall hides none of the rug's words, in Build or in a try" {
  set_time_limit(2m)
  tab = open_hall(Plan { ..all_rug, walls: [] })
  with_no_wall = lettering(tab)
  expect with_no_wall[5..15].has(true)

  hall = each(all_rug, Plan { ..all_rug, walls: [block(570, 480, 930, 600)] })
  tab.store(:local, "hall", json.encode(Kept { hall }))
  expect lettering(tab) == with_no_wall and is_wall(tab, 660.0, 585.0)
  tab.click("Try it")
  expect lettering(tab) == with_no_wall and is_wall(tab, 660.0, 585.0)
}

test "a rug has its words only if it's wide enough and high enough, in Build and in a try" {
  set_time_limit(2m)
  (right, bottom, has_words) = each((1170, 360, true), (1140, 360, false), (1170, 330, false))
  tab = open_hall(Plan { ..first_hall, rug: block(900, 300, right, bottom) })

  // The words would be just above the rug's middle.
  y = F64(300 + bottom) / 2.0 - 6.0
  for mode in ["Build", "Try it"] {
    tab.click(mode)
    wait(100ms)
    expect 35.any_below(i => is_chalk(tab, 915.0 + F64(i) * 6.0, y)) == has_words
  }
}
