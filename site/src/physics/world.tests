import ../rules/vector { at }
import ./shapes { area }

const floor = Wall { area: area(-500.0, 600.0, 1700.0, 700.0) }

fn World.run(edit self, seconds: F64) {
  for _ in 0..(seconds * F64(ticks_a_second)).to_int_clamped() { @tick() }
}

// How far above the floor the bag reaches.
fn World.height(self) -> F64 { 600.0 - (@bag.cover.map(knot => knot.y).min() else 600.0) }

fn settled_world() -> World {
  var world = World([floor], at(600.0, 450.0), 500)
  world.run(2.0)
  world
}

type BeadCount = Int where 1 <= it <= 900

test "a bag of any size can be sewn" (count: BeadCount) {
  expect World([], at(600.0, 300.0), count).bag.inside_count() == count
}

test "a new bag drops to the floor, slumps and lies still" {
  var world = settled_world()
  expect 100.0 < world.height() < 200.0
  expect world.bag.cover.all(knot => knot.y < 600.0)

  world.run(1.0)
  before = world.bag.beads
  world.run(1.0)
  expect before.size.all_below(
    i => before[i].position.distance_to(world.bag.beads[i].position) < 2.0
  )
  expect world.refusals == 0 and world.bag.inside_count() == 500
}

test "a tick that would let a bead through the cover is undone" {
  var world = settled_world()
  before = world.bag
  stray = world.first_bead()
  world.bodies[stray].position.y -= 400.0
  world.tick()
  expect world.refusals == 1 and world.bag == before
}

// Presses at one point, and moves steadily to another without letting go.
fn World.drag(edit self, from: Vector, to: Vector, seconds: F64) {
  ticks = (seconds * F64(ticks_a_second)).to_int_clamped()
  for done in 0..=ticks {
    @press(from + (to - from) * (F64(done) / F64(ticks)))
    @tick()
  }
}

// The bead that's furthest in a direction.
fn World.tip(self, direction: Vector) -> Vector {
  @bag.beads.map(bead => bead.position).max_by(it => it.dot(direction)) else panic("it has beads")
}

// How high the beads are heaped at one place along the floor.
fn World.depth_at(self, x: F64) -> F64 {
  column = @bag.beads.filter(bead => (bead.position.x - x).abs() < 8.0)
  600.0 - (column.map(bead => bead.position.y).min() else 600.0)
}

test "a handful drags the whole bag along" {
  var world = settled_world()
  world.drag(world.tip(at(1.0, 0.0)), at(1400.0, 550.0), 2.5)
  expect world.palm()?.kind == :ghost
  expect world.tip(at(-1.0, 0.0)).x > 650.0 and world.refusals == 0
}

test "a fist leaves a hollow that stays" {
  var world = settled_world()
  before = world.depth_at(600.0)
  world.drag(at(600.0, 300.0), at(600.0, 545.0), 1.0)
  expect world.palm()?.kind == :fist

  world.let_go()
  world.run(3.0)
  expect world.palm() is none
  expect world.depth_at(600.0) < before - 40.0
  expect world.depth_at(600.0) < min(world.depth_at(520.0), world.depth_at(680.0)) - 20.0
}

test "the hand can't pull the bag through the floor" {
  var world = settled_world()
  world.drag(at(600.0, 500.0), at(600.0, 2000.0), 2.0)
  expect world.bag.cover.all(knot => knot.y < 600.0) and world.refusals == 0
}
