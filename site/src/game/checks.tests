import ../physics/shapes { area }
import ../rules/vector { at }
import ./rooms { floor_y, front_room, whole_room }

fn run(edit room: World, ticks: Int) {
  for _ in 0..ticks { room.tick() }
}

// The sofa lies from about x = 60 to 580, and is about 165 high.
fn settled() -> World {
  var room = front_room.move_in()
  run(edit room, 90)
  room
}

test "a sofa is within a place only if all of it is" {
  room = settled()
  expect Check.is_within(area(24.0, 500.0, 620.0, floor_y)).is_met(room)
  expect not Check.is_within(area(24.0, 500.0, 540.0, floor_y)).is_met(room)
}

test "a sofa reaches above only the lines that are lower than its top" {
  room = settled()
  expect Check.reaches_above(floor_y - 130.0).is_met(room)
  expect not Check.reaches_above(floor_y - 200.0).is_met(room)
}

test "a sofa is locked only at a full vacuum" {
  var room = settled()
  room.set_pumping(true)
  run(edit room, 100)
  expect not Check.is_locked.is_met(room)
  run(edit room, 25)
  expect Check.is_locked.is_met(room)
}

test "a full vacuum locks a cover with 50 beads inside, and not one with 49 or none" {
  inside = each(0, 49, 50)
  var room = front_room.move_in()
  world.spill_all_but(edit room, inside)
  room.set_pumping(true)
  run(edit room, 125)
  expect room.air.vacuum == 1.0 and Check.is_locked.is_met(room) == (inside == 50)
}

test "spilled beads count against the sofa, and for the place where they lie" {
  var room = settled()
  expect Check.holds_at_least(500).is_met(room) and spilled_into(room, whole_room) == 0

  room.set_zipped(false)
  run(edit room, 90)
  spilled = room.bag.spilled_count()
  expect spilled > 0 and not Check.is_zipped.is_met(room)
  expect Check.holds_at_least(500 - spilled).is_met(room)
  expect not Check.holds_at_least(501 - spilled).is_met(room)
  expect spilled_into(room, whole_room) == spilled
  expect spilled_into(room, area(24.0, 24.0, 300.0, floor_y)) == 0
}

test "a cover spans a place only if it passes over it from side to side" {
  door = area(10.0, 10.0, 20.0, 20.0)
  expect spans([at(5.0, 20.0), at(15.0, 5.0), at(25.0, 20.0)], door)
  expect not spans([at(5.0, 20.0), at(15.0, 15.0), at(25.0, 20.0)], door)
  expect not spans([at(5.0, 20.0), at(15.0, 5.0), at(18.0, 5.0)], door)
}
