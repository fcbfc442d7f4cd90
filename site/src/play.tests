import random
import test_tabs { wait }
import ./helpers { open_job }

with test_tabs

test "a second press undoes the first, even if no frame comes between them" {
  tab = open_job(:doorway)
  key = each("z", "p")
  tab.press(key)
  tab.press(key)
  wait(1s)
  expect tab.is_visible("Open the zipper") and tab.is_visible("Pump out the air")
}

test "the zipper and the pump follow every press, however the frames fall between them" {
  set_time_limit(2m)
  var rng = random.new(each(0..3))
  tab = open_job(:doorway)
  var is_open = false, is_pumping = false
  for _ in 0..10 {
    for _ in 0..=rng.below(4) {
      key = ["z", "z", "p", "p", "p", "r"][rng.below(6)]
      tab.press(key)
      is_pumping = key == "p" and not is_open and not is_pumping
      is_open = if key == "z" { not is_open } else { is_open and key != "r" }
    }

    wait(200ms)
    expect tab.is_visible("Open the zipper") == not is_open
    expect tab.is_visible("Open the valve") == is_pumping
  }
}
