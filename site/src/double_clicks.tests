import random
import test_tabs { BrowserTab, css, role, wait }
import ./hall/link { link_to }
import ./hall/plan { all_rug }
import ./helpers {
  best_time, message, open_hall, pieces, pour_through_doorway, press_at, saved_hall,
}

with test_tabs

// What a click takes away, so that a second click lands on something else.
type Passing = end_of_try | end_of_visit | keep_button | close_button | around_dialog | next_button

// Gives its place in the room's units.
fn bring_up(tab: BrowserTab, passing: Passing) -> (F64, F64) {
  match passing {
    :end_of_try => tab.click("Try it")
    :end_of_visit | :keep_button => tab.visit("/#{link_to(all_rug)}")
    :close_button | :around_dialog => tab.click("Keys")
    :next_button => {
      tab.click(role(:tab, "Doorway"))
      wait(2s)
      pour_through_doorway(tab)
    }
  }

  wait(2s)
  box = tab.bounding_box(match passing {
    :end_of_try | :end_of_visit | :next_button => css(".stamp button")
    :keep_button => "Keep this hall"
    :close_button => "Close"
    :around_dialog => return (150.0, 150.0)
  })

  room = tab.bounding_box(css("#room"))
  scale = 1500.0 / room.width
  ((box.x + box.width / 2.0 - room.x) * scale, (box.y + box.height / 2.0 - room.y) * scale)
}

test "a double click or tap on anything that then goes does no more than a single one" {
  set_time_limit(3m)
  (passing, is_touch) = (each(Passing.all), each(false, true))
  var rng = random.new(2 * Int(passing) + if is_touch { 1 } else { 0 })
  tab = open_hall(all_rug, best_tenths: 15, has_touch: is_touch)

  // In a window this large, the dialog's button is over the picture too.
  tab.resize(1600, 900)
  tab.click(role(:radio, "Kettlebell"))
  (x, y) = bring_up(tab, passing)
  press_at(tab, x, y, is_touch)
  wait(Duration.from_ms(rng.below(480)))

  // The second press may miss the first's place a little.
  press_at(tab, x + rng.float() * 60.0 - 30.0, y + rng.float() * 30.0 - 15.0, is_touch)
  wait(200ms)
  expect saved_hall(tab) == all_rug and tab.count(role(:alert)) == 0
  expect not tab.is_focused(css("#room"))
  if passing == :next_button {
    expect tab.texts(css("h2")) == ["Round the corner"] and tab.is_disabled("Take back")
  } else {
    expect best_time(tab) == "Best time 1.5 s" and tab.is_disabled("Undo")
  }
}

const tool_labels = [
  "Wall", "Rug", "Move", "Remove", "Bowling ball", "Pumpkin", "Kettlebell", "Cat",
]

test "a double click or tap on Back to building edits nothing, and later presses all count" {
  set_time_limit(3m)
  is_touch = each(false, true)
  tab = open_hall(all_rug, best_tenths: 15, has_touch: is_touch)
  for tool in tool_labels {
    tab.click(role(:radio, tool))
    tab.click("Try it")
    wait(2s)
    for _ in 0..2 {
      press_at(tab, 870.0, 90.0, is_touch)
      wait(150ms)
    }

    expect tab.attribute("Build", "aria-pressed") == "true" and saved_hall(tab) == all_rug
    expect best_time(tab) == "Best time 1.5 s" and tab.is_disabled("Undo") and message(tab) == ""
  }

  wait(850ms)
  press_at(tab, 870.0, 90.0, is_touch)
  expect pieces(tab).last() == "Cat at (870, 90)"
  tab.click("Undo")
  for x in [870.0, 1200.0] {
    press_at(tab, x, 90.0, is_touch)
    wait(150ms)
  }

  expect pieces(tab).last() == "Cat at (1200, 90)"
  tab.click("Undo")
  expect pieces(tab).last() == "Cat at (870, 90)"
}

test "a quick press counts if it's somewhere else, or if the one before was on the picture too" {
  set_time_limit(2m)
  is_touch = each(false, true)
  tab = open_hall(all_rug, has_touch: is_touch)
  tab.click(role(:radio, "Cat"))
  (x, y) = bring_up(tab, :end_of_try)
  press_at(tab, x, y, is_touch)
  for across in [1200, 1230, 1260] {
    wait(100ms)
    press_at(tab, F64(across), 90.0, is_touch)
    expect saved_hall(tab).things.cat?.x == across
  }
}
