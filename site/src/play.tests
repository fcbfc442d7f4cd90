import test_tabs { wait }
import ./helpers { open_job }

with test_tabs

test "a second press undoes the first, even if no frame comes between them" {
  tab = open_job("Doorway")
  key = each("z", "p")
  tab.press(key)
  tab.press(key)
  wait(1s)
  expect tab.is_visible("Open the zipper") and tab.is_visible("Pump out the air")
}
