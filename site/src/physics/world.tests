import ../rules/vector { at }
import ./shapes { area }

const floor = Wall { area: area(-500.0, 600.0, 1700.0, 700.0) }

fn World.run(edit self, seconds: F64) {
  for _ in 0..(seconds * F64(ticks_a_second)).to_int_clamped() { @tick() }
}

// How far above the floor the bag reaches.
fn World.height(self) -> F64 { 600.0 - (@bag.cover.map(knot => knot.y).min() else 600.0) }

fn settled_world() -> World {
  var world = World([floor], at(600.0, 450.0), 500)
  world.run(2.0)
  world
}

type BeadCount = Int where 1 <= it <= 900

test "a bag of any size can be sewn" (count: BeadCount) {
  expect World([], at(600.0, 300.0), count).bag.inside_count() == count
}

test "a new bag drops to the floor, slumps and lies still" {
  var world = settled_world()
  expect 100.0 < world.height() < 200.0
  expect world.bag.cover.all(knot => knot.y < 600.0)

  world.run(1.0)
  before = world.bag.beads
  world.run(1.0)
  expect before.size.all_below(
    i => before[i].position.distance_to(world.bag.beads[i].position) < 2.0
  )
  expect world.refusals == 0 and world.bag.inside_count() == 500
}

test "a tick that would let a bead through the cover is undone" {
  var world = settled_world()
  before = world.bag
  stray = world.first_bead()
  world.bodies[stray].position.y -= 400.0
  world.tick()
  expect world.refusals == 1 and world.bag == before
}
