import test_tabs { css, open_tab, wait }

test "the sofa drops from the air to the floor" with test_tabs {
  tab = open_tab("/")
  wait(100ms)
  wall = tab.color_at(css("canvas"), 20.0, 20.0)
  expect tab.color_at(css("canvas"), 600.0, 300.0) != wall
  expect tab.color_at(css("canvas"), 600.0, 580.0) == wall

  wait(4s)
  expect tab.color_at(css("canvas"), 600.0, 300.0) == wall
  expect tab.color_at(css("canvas"), 600.0, 580.0) != wall
}
