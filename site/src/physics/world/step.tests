// Stiffness, and the forces that it comes from.
import random
import ../../rules/vector { at }
import ../shapes { area }

// The most that the distance between two beads has changed, among a spread of pairs.
fn deformation(before: Bag, after: Bag) -> F64 {
  var most = 0.0
  for first in 0..500 by 7 {
    for second in 0..first by 11 {
      was = before.beads[first].position.distance_to(before.beads[second].position)
      now = after.beads[first].position.distance_to(after.beads[second].position)
      most = max(most, (now - was).abs())
    }
  }

  most
}

fn World.hoist_by_one_end(edit self) {
  @drag(@tip(at(1.0, 0.0)), at(600.0, -100.0), 2.0)
  @run(1.0)
}

test "a pumped bag keeps its shape when it's hoisted, and a soft one doesn't" {
  var soft = settled_world()
  var pumped = copy soft
  before = soft.bag
  soft.hoist_by_one_end()
  expect deformation(before, soft.bag) > 200.0

  pumped.pump_out()
  locked = pumped.bag
  pumped.hoist_by_one_end()
  expect pumped.tip(at(0.0, 1.0)).y < 550.0
  expect deformation(locked, pumped.bag) < 5.0 and pumped.refusals == 0
}

test "a pumped bag that's carried near its middle stays the right way up" {
  var world = settled_world()
  world.pump_out()
  world.drag(at(615.0, 530.0), at(615.0, 200.0), 1.0)
  world.drag(at(615.0, 200.0), at(900.0, 200.0), 1.0)
  expect (world.tip(at(1.0, 0.0)).y - world.tip(at(-1.0, 0.0)).y).abs() < 150.0
}

test "pumping keeps the hollow that the bag was given" {
  var world = settled_world()
  world.drag(at(600.0, 300.0), at(600.0, 545.0), 1.0)
  world.let_go()
  world.run(1.0)
  before = world.bag
  world.pump_out()
  expect deformation(before, world.bag) < 40.0
  expect world.depth_at(600.0) < min(world.depth_at(520.0), world.depth_at(680.0)) - 20.0
}

test "opening the valve makes a stiff bag slump" {
  var world = settled_world()
  world.pump_out()
  locked = world.bag
  world.hoist_by_one_end()
  world.set_pumping(false)
  world.run(3.0)
  expect world.air.vacuum == 0.0 and deformation(locked, world.bag) > 200.0
}

test "cloth with no beads in it stays limp under a full vacuum" {
  // The beads drain down from a handful that's held high, and leave an empty neck below it.
  var world = settled_world()
  world.drag(world.tip(at(0.0, -1.0)), at(600.0, 100.0), 2.0)
  world.pump_out()
  expect world.height() > 480.0
  expect not world.bag.beads.any(bead => 170.0 < bead.position.y < 200.0)

  world.let_go()
  world.run(3.0)
  expect world.air.vacuum == 1.0 and world.height() < 380.0
}

// Takes away the floor from under one end of the bag, which is the right end if `side` is 1 and the
// left if it's -1. Returns how far out from the ledge that end is once it has settled.
fn World.reach_over_ledge(edit self, overhang: F64, side: F64) -> F64 {
  edge = (@furthest(side) - overhang) * side
  far_edge = edge - 1000.0 * side
  @walls = [Wall { area: area(min(edge, far_edge), 600.0, max(edge, far_edge), 900.0) }]
  @run(3.0)
  expect @height() > 0.0
  @furthest(side) - edge * side
}

fn World.furthest(self, side: F64) -> F64 {
  @bag.cover.map(knot => knot.x * side).max() else panic("it has knots")
}

// Two layers that are drawn flat and hang straight down reach 13.5 out.
const limp_reach = 16.0

test "an empty cover hangs straight down from a ledge under a full vacuum" {
  var world = part_filled(500, 0)
  world.run(2.0)
  world.pump_out()
  expect world.reach_over_ledge(40.0, 1.0) < limp_reach
}

test "a vacuum stiffens no bare cover, whatever its size and however much of either end hangs" {
  set_time_limit(2m)
  var rng = random.new(each(0..12))
  var world = part_filled(400 + rng.below(400), 0)
  world.run(2.0)
  world.pump_out()
  side = if rng.chance(0.5) { 1.0 } else { -1.0 }
  expect world.reach_over_ledge(30.0 + rng.float() * 20.0, side) < limp_reach
}

// The force on a knot or a bead, worked out from nothing but where everything is. That's all there
// is to it when nothing is moving, no contact has been strained, and no fold is sharp.
fn plain_force(world: World, index: Int) -> Vector {
  (it, knot_count) = (world.bodies[index], world.bag.cover.size)
  var force = at(0.0, -1.4e6 * max(0.0, it.position.y + it.radius - 600.0))
  for number, other in world.bodies {
    if number == index { continue }
    away = it.position - other.position
    var touching = it.radius + other.radius, stiffness = 1.4e6
    if it.kind == :knot and other.kind == :knot {
      links = min((index - number).floor_mod(knot_count), (number - index).floor_mod(knot_count))
      touching = min(touching, 0.5 + 2.2 * F64(links))
      stiffness /= 2.0
      if links >= 4 { stiffness *= ((touching - away.length()) / 3.5).powi(2) }
      if links == 1 {
        pull = 18_000.0 * max(0.0, away.length() - 4.0)
          + 1.4e6 * max(0.0, away.length() - 7.5)
          + 2.8e6 * max(0.0, away.length() - 8.5)
        inward = if number == (index + 1) % knot_count { -away.turned() } else { away.turned() }
        force += inward * (25_000.0 * world.air.vacuum) - away * (pull / away.length())
      }
    }

    force += away * (stiffness * max(0.0, touching - away.length()) / away.length())
  }

  force
}

test "soft or pumped, a still bag has no forces but pressing, the links' pull and the air" {
  var world = settled_world()
  world.drag(at(600.0, 300.0), at(600.0, 545.0), 1.0)
  world.let_go()
  if each(false, true) { world.pump_out() }

  world.bodies = world.bodies.map(it => Body { ..it, velocity: Vector {}, spin: 0.0 })
  world.neighbors = Neighbors()
  world.find_contacts()
  world.gather_forces()
  for index, it in world.bodies {
    expect it.force.distance_to(plain_force(world, index)) < 0.01 and it.torque == 0.0
  }
}

// The claims would let the pump stiffen beads that touch, by friction or drag, and the model above
// has nothing moving. So this kneads the same beads twice, in a cover that's held still.
test "the pump can't reach the beads except by moving the cover" {
  var soft = settled_world()
  soft.hold_at(at(600.0, 540.0))
  var pumped = copy soft
  pumped.air = Air { is_pumping: true, vacuum: each(0.3, 1.0) }
  before = soft.bag
  soft.knead_in_held_cover()
  pumped.knead_in_held_cover()
  expect deformation(before, soft.bag) > 10.0
  expect pumped.bodies == soft.bodies
}

fn World.knead_in_held_cover(edit self) {
  var snags = Snags()
  snags.catch_near(@bag.cover, @bag.cover)
  @hold_at(at(700.0, 560.0))
  for _ in 0..30 { expect @try_steps(copy @neighbors, snags) }
}

test "the forces within a tumbling bag can't push it along or turn it" {
  var world = settled_world()
  if each(false, true) { world.pump_out() }
  world.drag(world.tip(at(1.0, 0.0)), at(600.0, -400.0), 1.5)
  world.let_go()
  world.run(0.1)
  expect world.tip(at(0.0, 1.0)).y < 580.0

  world.find_contacts()
  world.gather_forces()
  var push = Vector {}, turn = 0.0
  for it in world.bodies {
    push += it.force
    turn += it.position.turned().dot(it.force) + it.torque
  }

  expect push.length() < 0.01 and turn.abs() < 1.0
}

// Where a bowling ball ends up after it's dropped on the middle of the bag, measured from its top.
fn depth_of_drop(is_pumped: Bool) -> F64 {
  shelf = Wall { area: area(900.0, 100.0, 1100.0, 130.0) }
  ball = Placed { thing: :bowling_ball, position: at(1000.0, 64.0) }
  var world = World([floor, shelf], at(600.0, 450.0), 500, contents: [ball])
  world.run(2.0)
  if is_pumped { world.pump_out() }
  before = world.depth_at(600.0)
  world.drag(ball.position, at(600.0, 50.0), 1.0)
  world.run(1.0)
  world.let_go()
  world.run(2.0)
  expect world.refusals == 0
  before - world.depth_at(600.0)
}

test "a bowling ball sinks into a soft bag, and hardly marks a pumped one" {
  expect depth_of_drop(false) > 50.0
  expect depth_of_drop(true) < 15.0
}
