// Dragging, kneading and pouring.
import ../../rules/vector { at }

test "a handful drags the whole bag along" {
  var world = settled_world()
  world.drag(world.tip(at(1.0, 0.0)), at(1400.0, 550.0), 2.5)
  expect world.palm()?.kind == :ghost
  expect world.tip(at(-1.0, 0.0)).x > 650.0 and world.refusals == 0
}

test "a fist leaves a hollow that stays" {
  var world = settled_world()
  before = world.depth_at(600.0)
  world.drag(at(600.0, 300.0), at(600.0, 545.0), 1.0)
  expect world.palm()?.kind == :fist

  world.let_go()
  world.run(3.0)
  expect world.palm() is none
  expect world.depth_at(600.0) < before - 40.0
  expect world.depth_at(600.0) < min(world.depth_at(520.0), world.depth_at(680.0)) - 20.0
}

test "the hand can't pull the bag through the floor" {
  var world = settled_world()
  world.drag(at(600.0, 500.0), at(600.0, 2000.0), 2.0)
  expect world.bag.cover.all(knot => knot.y < 600.0) and world.refusals == 0
}

// Opens the zipper, and hoists the other end of the bag.
fn World.pour(edit self, seconds: F64) {
  @open_zipper()
  @drag(@tip(at(-1.0, 0.0)), at(600.0, -50.0), seconds)
}

test "beads pour from an open zipper, and stop when it's closed" {
  var world = settled_world()
  world.pour(2.0)
  world.start_closing_zipper()
  world.run(1.0)
  spilled = world.bag.spilled_count()
  expect 10 < spilled < 490 and world.bag.inside_count() == 500 - spilled

  world.drag(at(600.0, 0.0), at(900.0, 300.0), 2.0)
  expect world.bag.spilled_count() == spilled and world.refusals == 0
}

test "spilled beads can be scooped back in" {
  var world = settled_world()
  world.open_zipper()
  world.run(3.0)
  spilled = world.bag.spilled_count()
  mouth = world.bag.cover[(world.zip.first_knot + world.zip.last_knot) / 2]
  world.drag(at(mouth.x + 100.0, 590.0), mouth + at(60.0, -30.0), 0.5)
  world.drag(mouth + at(60.0, -30.0), mouth - at(100.0, 0.0), 0.7)
  world.let_go()
  world.start_closing_zipper()
  world.run(1.0)
  expect world.bag.is_shut and world.bag.spilled_count() < spilled - 5
}

test "unzipping lets the air in, and the pump won't start until it's zipped" {
  var world = settled_world()
  world.pump_out()
  world.open_zipper()
  world.pump_out()
  expect world.air == Air {} and world.refusals == 0

  world.start_closing_zipper()
  world.pump_out()
  expect world.air.vacuum == 1.0 and world.refusals == 0
}

test "a zipper that's closed on a heap of beads still shuts" {
  var world = settled_world()
  world.pour(each(1.0, 1.5, 2.5))
  world.let_go()
  world.run(1.0)
  world.start_closing_zipper()
  world.run(0.7)
  expect world.bag.is_shut and world.refusals == 0
}
