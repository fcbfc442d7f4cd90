import random
import ../physics/sewing { bead_radius }
import ../physics/shapes { Wall, area }
import ../physics/things { Placed }
import ../rules/vector { at }
import ./rooms { floor_y, front_room, whole_room }

fn run(edit room: World, ticks: Int) {
  for _ in 0..ticks { room.tick() }
}

// The sofa lies from about x = 60 to 580, and is about 165 high.
fn settled() -> World {
  var room = front_room.move_in()
  run(edit room, 90)
  room
}

test "a sofa is within a place only if all of it is" {
  room = settled()
  expect Check.is_within(area(24.0, 500.0, 620.0, floor_y)).is_met(room)
  expect not Check.is_within(area(24.0, 500.0, 540.0, floor_y)).is_met(room)
}

test "a sofa reaches above only the lines that are lower than its top" {
  room = settled()
  expect Check.reaches_above(floor_y - 130.0).is_met(room)
  expect not Check.reaches_above(floor_y - 200.0).is_met(room)
}

test "a sofa is locked only at a full vacuum" {
  var room = settled()
  room.set_pumping(true)
  run(edit room, 100)
  expect not Check.is_locked.is_met(room)
  run(edit room, 25)
  expect Check.is_locked.is_met(room)
}

test "a full vacuum locks a cover with 50 beads inside, and not one with 49 or none" {
  inside = each(0, 49, 50)
  var room = front_room.move_in()
  world.spill_all_but(edit room, inside)
  room.set_pumping(true)
  run(edit room, 125)
  expect room.air.vacuum == 1.0 and Check.is_locked.is_met(room) == (inside == 50)
}

test "spilled beads count against the sofa, and for the place where they lie" {
  var room = settled()
  expect Check.holds_at_least(500).is_met(room) and spilled_into(room, whole_room) == 0

  room.open_zipper()
  run(edit room, 90)
  spilled = room.bag.spilled_count()
  expect spilled > 0 and not Check.is_zipper_shut.is_met(room)
  expect Check.holds_at_least(500 - spilled).is_met(room)
  expect not Check.holds_at_least(501 - spilled).is_met(room)
  expect spilled_into(room, whole_room) == spilled
  expect spilled_into(room, area(24.0, 24.0, 300.0, floor_y)) == 0
}

test "a cover spans a place only if it passes over it from side to side" {
  door = area(10.0, 10.0, 20.0, 20.0)
  expect spans([at(5.0, 20.0), at(15.0, 5.0), at(25.0, 20.0)], door)
  expect not spans([at(5.0, 20.0), at(15.0, 15.0), at(25.0, 20.0)], door)
  expect not spans([at(5.0, 20.0), at(15.0, 5.0), at(18.0, 5.0)], door)
}

// The sofa lies between two walls, and the one on its right may be low enough to stand on. Spilled
// beads and then all four things have fallen on it or beside it, and it may have been pumped.
fn heaped(seed: Int) -> World {
  var rng = random.new(seed)
  (right, is_low) = (480.0 + rng.float() * 220.0, rng.chance(0.5))
  walls = [
    area(-200.0, floor_y, 1700.0, 900.0),
    area(-200.0, -500.0, 24.0, 900.0),
    area(right, if is_low { 600.0 + rng.float() * 120.0 } else { -500.0 }, 900.0, 900.0),
    area(800.0, -500.0, 1000.0, 900.0),
  ]

  contents = Thing.all.map(thing => {
    last_x = if is_low { right + 20.0 } else { right - thing.radius() }
    x = (rng.float() * (right + 200.0) - 100.0).clamp(24.0 + thing.radius(), last_x)
    Placed { thing, position: at(x, 280.0 - 110.0 * F64(Int(thing))) }
  })

  var room = World(walls.map(it => Wall { area: it }), at(245.0, 645.0), 500, contents: contents)
  world.spill_all_but(edit room, 500 - rng.below(50), x: 100.0 + rng.float() * 350.0)
  run(edit room, 120)
  room.set_pumping(rng.chance(0.5))
  run(edit room, 240)
  room
}

data Disc { middle: Vector, radius: F64 }

// The thing, and the things and spilled beads that it touches, directly or through one another.
fn heap_around(room: World, thing: Placed) -> List<Disc> {
  var rest = room.placed().map(it => Disc { middle: it.position, radius: it.thing.radius() })
  for i, bead in room.bag.beads {
    if not bead.is_inside {
      rest.push(Disc { middle: bead.position, radius: bead_radius(i) })
    }
  }

  var heap: List<Disc> = [Disc { middle: thing.position, radius: thing.thing.radius() }]
  while rest.find_where(
    it => heap.any(other => it.middle.distance_to(other.middle) < it.radius + other.radius + 1.0)
  ) is some(i) {
    heap.push(rest.remove(i))
  }

  heap
}

// Whether a wall has any part lower than the disc's middle that's within this gap of it.
fn Disc.is_on_wall(self, walls: [Wall], gap: F64) -> Bool {
  walls.any(it => it.core_near(@middle).y > @middle.y and it.distance_to(@middle) < @radius + gap)
}

// This knows nothing of forces. It goes by where things lie, and by what falls without the sofa.
test "a thing rides if only the sofa can be holding it up, and never unless it would fall without it" {
  set_time_limit(2m)
  var room = heaped(each(0..16))
  var bare = copy room
  world.run_without_sofa(edit bare, 40)
  for i, it in room.placed() {
    rides = Check.carries(it.thing, whole_room).is_met(room)
    if rides { expect bare.placed()[i].position.y > it.position.y + 5.0 }

    under = it.position + at(0.0, it.thing.radius())
    if room.walls.any(wall => wall.distance_to(under) <= 0.0) { expect not rides }
    if heap_around(room, it).any(disc => disc.is_on_wall(room.walls, 1.0)) { continue }
    expect rides
  }
}
