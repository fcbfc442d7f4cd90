import json
import test_tabs { BrowserTab, css, role, wait }
import ./hall/plan { Plan, all_rug, block }
import ./helpers {
  best_time, met_items, open_build, open_hall, open_page, pieces, point, reload_to_build,
  saved_hall,
}

with test_tabs

const no_best = "No best time yet"

fn try_for(tab: BrowserTab, time: Duration) {
  tab.click("Try it")
  wait(time)
}

test "the first hall has the switch off, no best time and nothing to undo, and saves nothing" {
  tab = open_build()
  expect not tab.is_checked("Must be locked") and tab.is_disabled("Undo")
  expect best_time(tab) == no_best and tab.count(role(:alert)) == 0
  expect tab.stored_keys(:local).is_empty()
}

test "only a faster try sets the best time, which outlasts a reload and ticks off nothing" {
  set_time_limit(2m)
  tab = open_hall(all_rug, best_tenths: 123)
  expect best_time(tab) == "Best time 12.3 s"
  tab.store(
    :local,
    "progress",
    `{"finished":["doorway","corner","cargo","on_end","arch","bridge","pour"]}`,
  )
  try_for(tab, 3s)
  expect tab.texts(role(:timer)) == ["1.5 s"] and best_time(tab) == "Best time 1.5 s"
  expect tab.texts(css(".stamp strong")) == ["Job done!"]
  tab.store(:local, "progress", none)

  // A fist in the air holds the job up.
  try_for(tab, 200ms)
  point(tab, 1000.0, 300.0)
  tab.pointer_down()
  wait(1s)
  tab.pointer_up()
  wait(2s)
  expect tab.texts(role(:timer)) == ["2.7 s"] and best_time(tab) == "Best time 1.5 s"
  tab.click("Back to building")
  expect tab.is_disabled("Undo") and tab.count(css(".finished")) == 0

  reload_to_build(tab)
  expect best_time(tab) == "Best time 1.5 s" and tab.stored_keys(:local) == ["hall"]
}

test "the switch clears the best time and asks for a locked sofa, and Undo brings the time back" {
  set_time_limit(2m)
  tab = open_hall(all_rug, best_tenths: 15)
  tab.click("Must be locked")
  expect best_time(tab) == no_best and saved_hall(tab).must_be_locked
  try_for(tab, 3s)
  expect met_items(tab).size == 3 and not tab.is_visible("Job done!")
  tab.press("p")
  wait(4s)

  // That is three seconds of waiting, two of pumping, and one and a half of holding steady.
  expect best_time(tab) == "Best time 6.5 s"

  tab.click("Back to building")
  tab.click("Undo")
  expect not tab.is_checked("Must be locked") and best_time(tab) == "Best time 1.5 s"
  reload_to_build(tab)
  expect not tab.is_checked("Must be locked") and best_time(tab) == "Best time 1.5 s"
}

test "Undo takes back the last 50 changes, until a reload" {
  set_time_limit(2m)
  tab = open_hall(all_rug, best_tenths: 15)
  for _ in 0..51 { tab.click("Must be locked") }
  for undone in 1..=50 {
    tab.click("Undo")
    expect tab.is_checked("Must be locked") == (undone % 2 == 0)
  }

  expect tab.is_disabled("Undo") and best_time(tab) == no_best
  tab.click("Must be locked")
  reload_to_build(tab)
  expect tab.is_disabled("Undo") and saved_hall(tab) == all_rug
}

test "if saving fails the page says so, and building, trying and Undo carry on" {
  tab = open_hall(Plan { ..all_rug, must_be_locked: true }, best_tenths: 40)
  tab.set_storage_full(true)
  tab.click("Must be locked")
  expect tab.texts(role(:alert)) == ["Your hall couldn't be saved, so a reload may lose it."]
  try_for(tab, 2s)
  expect best_time(tab) == "Best time 1.5 s" and saved_hall(tab).must_be_locked
  tab.click("Build")
  expect not tab.is_checked("Must be locked")
  tab.click("Undo")
  expect tab.is_checked("Must be locked") and best_time(tab) == "Best time 4.0 s"

  tab.set_storage_full(false)
  tab.click("Must be locked")
  expect tab.count(role(:alert)) == 0 and saved_hall(tab) == all_rug
}

test "a saved hall that's cut short or against the rules gives way to the first hall" {
  set_time_limit(2m)
  good = json.encode(Kept { hall: Plan { ..all_rug, must_be_locked: true }, best_tenths: 15 })
  wall = json.encode(block(630, 0, 690, 690))
  tab = open_build()
  for bad in [
    good[..good.size - 1],
    "",
    "null",
    good.replace("630", "45"),
    good.replace("690", "3000000"),
    good.replace("630", "480"),
    good.replace(wall, List.filled(21, wall).join(",")),
    good.replace(`"best_tenths":15`, `"best_tenths":-15`),
  ] {
    tab.store(:local, "hall", bad)
    reload_to_build(tab)
    expect tab.texts(role(:alert))
      == ["Your saved hall couldn't be read, so this is the first hall."]
    expect not tab.is_checked("Must be locked") and best_time(tab) == no_best
  }

  tab.click("Must be locked")
  expect tab.count(role(:alert)) == 0
    and saved_hall(tab) == Plan { ..first_hall, must_be_locked: true }
}

test "a hall that's already saved opens with its walls and its time, in whichever order" {
  set_time_limit(2m)
  tall = `{"left":630,"top":0,"right":690,"bottom":690}`
  small = `{"left":900,"top":300,"right":990,"bottom":390}`
  walls = each([tall, small], [small, tall])
  rest = `"rug":{"left":0,"top":0,"right":1500,"bottom":780},"sofa":{"x":90,"y":510},"things":{}`
  tab = open_build()
  tab.store(
    :local,
    "hall",
    `{"hall":{"walls":[`
      + walls.join(",")
      + "],"
      + rest
      + `,"must_be_locked":false},"best_tenths":15}`,
  )

  reload_to_build(tab)
  expect best_time(tab) == "Best time 1.5 s" and tab.count(role(:alert)) == 0
  expect pieces(tab)[..2].sorted()
    == ["Wall from (630, 0) to (690, 690)", "Wall from (900, 300) to (990, 390)"]
}

test "if another browser tab saves my walls in another order, Undo and my try's time still count" {
  set_time_limit(2m)
  walls = all_rug.walls + [block(900, 300, 990, 390)]
  tab = open_hall(Plan { ..all_rug, walls, must_be_locked: true })
  tab.click("Must be locked")
  try_for(tab, 500ms)
  tab.store(:local, "hall", json.encode(Kept { hall: Plan { ..all_rug, walls: walls.reversed() } }))
  wait(2s)
  tab.click("Back to building")
  expect best_time(tab) == "Best time 1.5 s" and tab.is_enabled("Undo")
}

test "two browser tabs share one hall, and neither undoes or times the other's" {
  set_time_limit(2m)
  tab = open_hall(Plan { ..all_rug, must_be_locked: true })
  other = open_page()
  other.click(role(:tab, "My hall"))
  tab.click("Must be locked")

  // A best time isn't a change, so it leaves Undo alone.
  try_for(other, 2s)
  expect best_time(tab) == "Best time 1.5 s" and tab.is_enabled("Undo")

  other.click("Build")
  try_for(tab, 500ms)
  other.click("Must be locked")
  wait(2s)
  tab.click("Back to building")
  expect tab.is_checked("Must be locked") and tab.is_disabled("Undo")
  expect best_time(tab) == no_best and best_time(other) == no_best
}
