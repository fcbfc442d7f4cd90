import random
import ../referee { crosses_itself, is_wound_around, longest_link }
import ../rules/vector { at }
import ./pace { ticks_a_second }
import ./rustle { churn_of }
import ./shapes { area }

const floor = Wall { area: area(-500.0, 600.0, 1700.0, 700.0) }

fn World.run(edit self, seconds: F64) {
  for _ in 0..(seconds * F64(ticks_a_second)).to_int_clamped() { @tick() }
}

// How far above the floor the bag reaches.
fn World.height(self) -> F64 { 600.0 - (@bag.cover.map(knot => knot.y).min() else 600.0) }

fn settled_world() -> World {
  var world = World([floor], at(600.0, 450.0), 500)
  world.run(2.0)
  world
}

// A cover that's cut for `size` beads and holds only `kept`. The loose bodies are no part of the
// bag.
fn part_filled(size: Int, kept: Int, loose: [Body] = []) -> World {
  sewing.Pattern { knots, beads } = sewing.pattern(at(600.0, 575.0 - 5.0 * F64(size).sqrt()), size)
  zip = Zipper(knots.size)
  bag = Bag.sewn(positions(knots), positions(beads[..kept]), zip.mouth()) else panic("they fit")
  World {
    bag,
    zip,
    walls: [floor],
    contents: [],
    bodies: knots + beads[..kept] + loose,
    trail: Trail(positions(beads[..kept])),
  }
}

// Takes beads out of a new bag through its mouth, and stacks them leftward from `x`, which is
// otherwise at the right of a game's room.
pub fn spill_all_but(edit world: World, kept: Int, x: F64 = 1460.0) {
  knots = copy world.bag.cover
  middle = (knots[0] + knots[knots.size / 2]) / 2.0
  way_out = knots[(world.zip.first_knot + world.zip.last_knot) / 2] - middle
  world.bag.set_shut(false)
  for i in 0..world.bag.beads.size - kept {
    stacked = at(x - 14.0 * F64(i / 12), 495.0 - 14.0 * F64(i % 12))
    for place in [middle, middle + way_out * 1.5, stacked] {
      world.bodies[world.knot_count() + kept + i].position = place
      expect world.bag.move_to(
        knots,
        positions(world.bodies[world.knot_count()..world.first_thing()]),
      )
    }
  }

  world.bag.set_shut(true)
  expect world.bag.inside_count() == kept
}

// Takes away the cover and the beads in it, and lets everything else move on.
pub fn run_without_sofa(edit world: World, ticks: Int) {
  for i, edit it in world.bodies[..world.first_thing()] {
    if i < world.bag.cover.size or world.bag.beads[i - world.bag.cover.size].is_inside {
      it = Body { kind: :ghost, position: at(0.0, -1000.0 - 20.0 * F64(i)), radius: 0.0 }
    }
  }

  world.find_contacts()
  for _ in 0..ticks * steps_a_tick {
    if world.neighbors.is_stale(world.bodies) { world.find_contacts() }
    press_together(edit world.neighbors.contacts, edit world.bodies, world.walls)
    for edit it in world.bodies {
      if it.kind != :ghost { it.step() }
    }
  }
}

pub fn churn(world: World) -> F64 { churn_of(world.beads(), world.presses()) }

type BeadCount = Int where 1 <= it <= 900

test "a bag of any size can be sewn" (count: BeadCount) {
  expect World([], at(600.0, 300.0), count).bag.inside_count() == count
}

test "a new bag drops to the floor, slumps and lies still" {
  var world = settled_world()
  expect 100.0 < world.height() < 200.0
  expect world.bag.cover.all(knot => knot.y < 600.0)

  world.run(1.0)
  before = world.bag.beads
  world.run(1.0)
  expect before.size.all_below(
    i => before[i].position.distance_to(world.bag.beads[i].position) < 2.0
  )
  expect world.refusals == 0 and world.bag.inside_count() == 500
}

test "a bead that would go through the cover stays where it was, and the rest move on" {
  var world = settled_world()
  before = world.bag
  stray = world.knot_count()
  world.bodies[stray].position.y -= 400.0
  world.tick()
  expect world.refusals == 1 and world.bag.beads[0] == before.beads[0]
  expect 500.all_below(i => i == 0 or world.bag.beads[i] != before.beads[i])
    and world.bag.inside_count() == 500
}

test "the world carries on after a refused tick" {
  var world = settled_world()
  knocked = each(0, world.knot_count())
  world.bodies[knocked].velocity.x = F64.nan()
  world.run(1.0)
  expect world.refusals == 1 and world.bag.inside_count() == 500
}

test "a sofa in the air falls on at once after a refused tick" {
  var world = World([floor], at(600.0, -400.0), 500)
  world.run(each(0.0, 0.3))
  world.bodies[each(0, 100, world.knot_count())].velocity.x = F64.nan()
  world.tick()
  before = positions(world.bodies)
  world.tick()
  expect before.size.all_below(i => world.bodies[i].position != before[i])

  for _ in 1..20 { world.tick() }
  expect before.size.all_below(i => world.bodies[i].position.y > before[i].y)
  expect world.refusals == 1
}

// Presses at one point, and moves steadily to another without letting go.
fn World.drag(edit self, from: Vector, to: Vector, seconds: F64) {
  ticks = (seconds * F64(ticks_a_second)).to_int_clamped()
  for done in 0..=ticks {
    @hold_at(from + (to - from) * (F64(done) / F64(ticks)))
    @tick()
  }
}

// The bead that's furthest in a direction.
fn World.tip(self, direction: Vector) -> Vector {
  @bag.beads.map(bead => bead.position).max_by(it => it.dot(direction)) else panic("it has beads")
}

// How high the beads are heaped at one place along the floor.
fn World.depth_at(self, x: F64) -> F64 {
  column = @bag.beads.filter(bead => (bead.position.x - x).abs() < 8.0)
  600.0 - (column.map(bead => bead.position.y).min() else 600.0)
}

test "a handful drags the whole bag along" {
  var world = settled_world()
  world.drag(world.tip(at(1.0, 0.0)), at(1400.0, 550.0), 2.5)
  expect world.palm()?.kind == :ghost
  expect world.tip(at(-1.0, 0.0)).x > 650.0 and world.refusals == 0
}

test "a fist leaves a hollow that stays" {
  var world = settled_world()
  before = world.depth_at(600.0)
  world.drag(at(600.0, 300.0), at(600.0, 545.0), 1.0)
  expect world.palm()?.kind == :fist

  world.let_go()
  world.run(3.0)
  expect world.palm() is none
  expect world.depth_at(600.0) < before - 40.0
  expect world.depth_at(600.0) < min(world.depth_at(520.0), world.depth_at(680.0)) - 20.0
}

test "the hand can't pull the bag through the floor" {
  var world = settled_world()
  world.drag(at(600.0, 500.0), at(600.0, 2000.0), 2.0)
  expect world.bag.cover.all(knot => knot.y < 600.0) and world.refusals == 0
}

// The most that the distance between two beads has changed, among a spread of pairs.
fn deformation(before: Bag, after: Bag) -> F64 {
  var most = 0.0
  for first in 0..500 by 7 {
    for second in 0..first by 11 {
      was = before.beads[first].position.distance_to(before.beads[second].position)
      now = after.beads[first].position.distance_to(after.beads[second].position)
      most = max(most, (now - was).abs())
    }
  }

  most
}

fn World.pump_out(edit self) {
  @set_pumping(true)
  @run(2.5)
}

fn World.hoist_by_one_end(edit self) {
  @drag(@tip(at(1.0, 0.0)), at(600.0, -100.0), 2.0)
  @run(1.0)
}

test "a pumped bag keeps its shape when it's hoisted, and a soft one doesn't" {
  var soft = settled_world()
  var pumped = copy soft
  before = soft.bag
  soft.hoist_by_one_end()
  expect deformation(before, soft.bag) > 200.0

  pumped.pump_out()
  locked = pumped.bag
  pumped.hoist_by_one_end()
  expect pumped.tip(at(0.0, 1.0)).y < 550.0
  expect deformation(locked, pumped.bag) < 5.0 and pumped.refusals == 0
}

test "a pumped bag that's carried near its middle stays the right way up" {
  var world = settled_world()
  world.pump_out()
  world.drag(at(615.0, 530.0), at(615.0, 200.0), 1.0)
  world.drag(at(615.0, 200.0), at(900.0, 200.0), 1.0)
  expect (world.tip(at(1.0, 0.0)).y - world.tip(at(-1.0, 0.0)).y).abs() < 150.0
}

test "pumping keeps the hollow that the bag was given" {
  var world = settled_world()
  world.drag(at(600.0, 300.0), at(600.0, 545.0), 1.0)
  world.let_go()
  world.run(1.0)
  before = world.bag
  world.pump_out()
  expect deformation(before, world.bag) < 40.0
  expect world.depth_at(600.0) < min(world.depth_at(520.0), world.depth_at(680.0)) - 20.0
}

test "opening the valve makes a stiff bag slump" {
  var world = settled_world()
  world.pump_out()
  locked = world.bag
  world.hoist_by_one_end()
  world.set_pumping(false)
  world.run(3.0)
  expect world.air.vacuum == 0.0 and deformation(locked, world.bag) > 200.0
}

test "cloth with no beads in it stays limp under a full vacuum" {
  // The beads drain down from a handful that's held high, and leave an empty neck below it.
  var world = settled_world()
  world.drag(world.tip(at(0.0, -1.0)), at(600.0, 100.0), 2.0)
  world.pump_out()
  expect world.height() > 480.0
  expect not world.bag.beads.any(bead => 170.0 < bead.position.y < 200.0)

  world.let_go()
  world.run(3.0)
  expect world.air.vacuum == 1.0 and world.height() < 380.0
}

// Takes away the floor from under one end of the bag, which is the right end if `side` is 1 and the
// left if it's -1. Returns how far out from the ledge that end is once it has settled.
fn World.reach_over_ledge(edit self, overhang: F64, side: F64) -> F64 {
  edge = (@furthest(side) - overhang) * side
  far_edge = edge - 1000.0 * side
  @walls = [Wall { area: area(min(edge, far_edge), 600.0, max(edge, far_edge), 900.0) }]
  @run(3.0)
  expect @height() > 0.0
  @furthest(side) - edge * side
}

fn World.furthest(self, side: F64) -> F64 {
  @bag.cover.map(knot => knot.x * side).max() else panic("it has knots")
}

// Two layers that are drawn flat and hang straight down reach 13.5 out.
const limp_reach = 16.0

test "an empty cover hangs straight down from a ledge under a full vacuum" {
  var world = part_filled(500, 0)
  world.run(2.0)
  world.pump_out()
  expect world.reach_over_ledge(40.0, 1.0) < limp_reach
}

test "a vacuum stiffens no bare cover, whatever its size and however much of either end hangs" {
  set_time_limit(2m)
  var rng = random.new(each(0..12))
  var world = part_filled(400 + rng.below(400), 0)
  world.run(2.0)
  world.pump_out()
  side = if rng.chance(0.5) { 1.0 } else { -1.0 }
  expect world.reach_over_ledge(30.0 + rng.float() * 20.0, side) < limp_reach
}

// The force on a knot or a bead, worked out from nothing but where everything is. That's all there
// is to it when nothing is moving, no contact has been strained, and no fold is sharp.
fn plain_force(world: World, index: Int) -> Vector {
  (it, knot_count) = (world.bodies[index], world.bag.cover.size)
  var force = at(0.0, -1.4e6 * max(0.0, it.position.y + it.radius - 600.0))
  for number, other in world.bodies {
    if number == index { continue }
    away = it.position - other.position
    var touching = it.radius + other.radius, stiffness = 1.4e6
    if it.kind == :knot and other.kind == :knot {
      links = min((index - number).floor_mod(knot_count), (number - index).floor_mod(knot_count))
      touching = min(touching, 0.5 + 2.2 * F64(links))
      stiffness /= 2.0
      if links >= 4 { stiffness *= ((touching - away.length()) / 3.5).powi(2) }
      if links == 1 {
        pull = 18_000.0 * max(0.0, away.length() - 4.0)
          + 1.4e6 * max(0.0, away.length() - 7.5)
          + 2.8e6 * max(0.0, away.length() - 8.5)
        inward = if number == (index + 1) % knot_count { -away.turned() } else { away.turned() }
        force += inward * (25_000.0 * world.air.vacuum) - away * (pull / away.length())
      }
    }

    force += away * (stiffness * max(0.0, touching - away.length()) / away.length())
  }

  force
}

test "soft or pumped, a still bag has no forces but pressing, the links' pull and the air" {
  var world = settled_world()
  world.drag(at(600.0, 300.0), at(600.0, 545.0), 1.0)
  world.let_go()
  if each(false, true) { world.pump_out() }

  world.bodies = world.bodies.map(it => Body { ..it, velocity: Vector {}, spin: 0.0 })
  world.neighbors = Neighbors()
  world.find_contacts()
  world.gather_forces()
  for index, it in world.bodies {
    expect it.force.distance_to(plain_force(world, index)) < 0.01 and it.torque == 0.0
  }
}

// The claims would let the pump stiffen beads that touch, by friction or drag, and the model above
// has nothing moving. So this kneads the same beads twice, in a cover that's held still.
test "the pump can't reach the beads except by moving the cover" {
  var soft = settled_world()
  soft.hold_at(at(600.0, 540.0))
  var pumped = copy soft
  pumped.air = Air { is_pumping: true, vacuum: each(0.3, 1.0) }
  before = soft.bag
  soft.knead_in_held_cover()
  pumped.knead_in_held_cover()
  expect deformation(before, soft.bag) > 10.0
  expect pumped.bodies == soft.bodies
}

fn World.knead_in_held_cover(edit self) {
  var snags = Snags()
  snags.catch_near(@bag.cover, @bag.cover)
  @hold_at(at(700.0, 560.0))
  for _ in 0..30 { expect @try_steps(copy @neighbors, snags) }
}

test "the forces within a tumbling bag can't push it along or turn it" {
  var world = settled_world()
  if each(false, true) { world.pump_out() }
  world.drag(world.tip(at(1.0, 0.0)), at(600.0, -400.0), 1.5)
  world.let_go()
  world.run(0.1)
  expect world.tip(at(0.0, 1.0)).y < 580.0

  world.find_contacts()
  world.gather_forces()
  var push = Vector {}, turn = 0.0
  for it in world.bodies {
    push += it.force
    turn += it.position.turned().dot(it.force) + it.torque
  }

  expect push.length() < 0.01 and turn.abs() < 1.0
}

// Opens the zipper, and hoists the other end of the bag.
fn World.pour(edit self, seconds: F64) {
  @open_zipper()
  @drag(@tip(at(-1.0, 0.0)), at(600.0, -50.0), seconds)
}

test "beads pour from an open zipper, and stop when it's closed" {
  var world = settled_world()
  world.pour(2.0)
  world.start_closing_zipper()
  world.run(1.0)
  spilled = world.bag.spilled_count()
  expect 10 < spilled < 490 and world.bag.inside_count() == 500 - spilled

  world.drag(at(600.0, 0.0), at(900.0, 300.0), 2.0)
  expect world.bag.spilled_count() == spilled and world.refusals == 0
}

test "spilled beads can be scooped back in" {
  var world = settled_world()
  world.open_zipper()
  world.run(3.0)
  spilled = world.bag.spilled_count()
  mouth = world.bag.cover[(world.zip.first_knot + world.zip.last_knot) / 2]
  world.drag(at(mouth.x + 100.0, 590.0), mouth + at(60.0, -30.0), 0.5)
  world.drag(mouth + at(60.0, -30.0), mouth - at(100.0, 0.0), 0.7)
  world.let_go()
  world.start_closing_zipper()
  world.run(1.0)
  expect world.bag.is_shut and world.bag.spilled_count() < spilled - 5
}

test "unzipping lets the air in, and the pump won't start until it's zipped" {
  var world = settled_world()
  world.pump_out()
  world.open_zipper()
  world.pump_out()
  expect world.air == Air {} and world.refusals == 0

  world.start_closing_zipper()
  world.pump_out()
  expect world.air.vacuum == 1.0 and world.refusals == 0
}

// Where a bowling ball ends up after it's dropped on the middle of the bag, measured from its top.
fn depth_of_drop(is_pumped: Bool) -> F64 {
  shelf = Wall { area: area(900.0, 100.0, 1100.0, 130.0) }
  ball = Placed { thing: :bowling_ball, position: at(1000.0, 64.0) }
  var world = World([floor, shelf], at(600.0, 450.0), 500, contents: [ball])
  world.run(2.0)
  if is_pumped { world.pump_out() }
  before = world.depth_at(600.0)
  world.drag(ball.position, at(600.0, 50.0), 1.0)
  world.run(1.0)
  world.let_go()
  world.run(2.0)
  expect world.refusals == 0
  before - world.depth_at(600.0)
}

test "a bowling ball sinks into a soft bag, and hardly marks a pumped one" {
  expect depth_of_drop(false) > 50.0
  expect depth_of_drop(true) < 15.0
}

fn cramped_room() -> World {
  walls = [
    area(-300.0, 600.0, 1300.0, 900.0),
    area(-300.0, -300.0, 1300.0, 20.0),
    area(-300.0, -300.0, 20.0, 900.0),
    area(1000.0, -300.0, 1300.0, 900.0),
    area(600.0, -300.0, 660.0, 490.0),
  ]

  contents =
    Thing.all.map(thing => Placed { thing, position: at(100.0 + 120.0 * F64(Int(thing)), 100.0) })
  World(walls.map(it => Wall { area: it }), at(300.0, 450.0), 500, contents: contents)
}

fn World.do_something_rough(edit self, edit rng: random.Rng, may_unzip: Bool) {
  anywhere = at(rng.float() * 1200.0 - 100.0, rng.float() * 800.0 - 100.0)
  on_cover = @bag.cover[rng.below(@bag.cover.size)]
  if rng.chance(0.4) { @let_go() }
  match rng.below(10) {
    0 => @set_pumping(not @air.is_pumping)
    1 | 2 if may_unzip => if @zip.is_open { @start_closing_zipper() } else { @open_zipper() }
    3 => @hold_at(@placed()[rng.below(Thing.all.size)].position)
    4 | 5 => @hold_at(on_cover)
    else => @hold_at(anywhere)
  }
}

// The bag would refuse a bad tick anyway. This shows that the physics doesn't lean on that, which
// the player would feel as a stutter.
test "rough play never strains the rules" {
  set_time_limit(120s)
  seed = each(0..6)
  may_unzip = seed % 2 == 0
  var world = cramped_room(), rng = random.new(seed)
  for _ in 0..40 {
    world.do_something_rough(edit rng, may_unzip)
    world.run(rng.float() * 0.8)
    inside = world.bag.beads.count(bead => is_wound_around(world.bag.cover, bead.position))
    expect inside == world.bag.inside_count() and inside + world.bag.spilled_count() == 500
    expect may_unzip or inside == 500
    expect longest_link(world.bag.cover) <= 10.0
    expect world.bag.beads.all(bead => area(20.0, 20.0, 1000.0, 600.0).has(bead.position))
  }

  expect world.refusals == 0
}

// The bag judges only where a tick ends, so this also looks at each of the steps on the way.
fn World.tick_watching_every_step(edit self) {
  var ahead = copy self
  ahead.find_contacts()
  for _ in 0..steps_a_tick {
    ahead.step()
    knots = positions(ahead.bodies[..@knot_count()])
    expect longest_link(knots) <= 10.0 and not crosses_itself(knots)
    for bead in ahead.bodies[@knot_count()..@first_thing()] {
      expect is_wound_around(knots, bead.position)
    }
  }

  @tick()
  expect @refusals == 0
}

// Nothing hits harder than a thing at top speed, and the less there is to cushion it the worse.
test "no blow breaks a rule even for a moment, whatever lies in or under the cloth" {
  set_time_limit(2m)
  var rng = random.new(each(0..16))
  spilled = List.filled_by(11, i => Body {
    kind: :bead,
    position: at(520.0 + F64(i) * 15.0 + rng.float() * 2.0, 593.0),
    radius: sewing.bead_radius(rng.below(500)),
  })

  var world = part_filled(40, rng.below(12), loose: spilled)
  world.run(0.5)
  world.set_pumping(rng.chance(0.5))
  world.run(2.0)
  for _ in 0..30 {
    thing = if rng.chance(0.7) { Thing.kettlebell } else { Thing.all[rng.below(Thing.all.size)] }
    aim = world.bag.cover[rng.below(world.bag.cover.size)].x + rng.float() * 10.0 - 5.0
    falling = Placed { thing, position: at(aim, 595.0 - world.height() - thing.radius) }
    var struck = copy world
    struck.bodies.push(Body { ..falling.as_body(), velocity: at(0.0, 1000.0) })
    for _ in 0..5 { struck.tick_watching_every_step() }
  }
}

// Ordinary play isn't known to cause a refusal, so these tests make a stretch of the cloth a ghost,
// which beads fall through. The stretch is around the knot that's furthest in a direction.
fn World.wear_through(edit self, direction: Vector) {
  count = @knot_count()
  worn = @bag.cover.find(@bag.cover.max_by(it => it.dot(direction)) else panic("it has knots"))
  for offset in -6..=6 {
    @bodies[((worn else 0) + offset).floor_mod(count)].kind = :ghost
  }
}

fn World.darn(edit self) {
  count = @knot_count()
  for edit knot in @bodies[..count] { knot.kind = :knot }
}

type Strain = fist | pump | own_weight | wild_hand

fn World.begin_strain(edit self, strain: Strain) {
  match strain {
    :fist => {
      @wear_through(at(0.3, -1.0))
      @hold_at(at(200.0, 560.0))
      @hold_at(at(1000.0, 560.0))
    }
    :pump => {
      @wear_through(at(0.0, -1.0))
      @set_pumping(true)
    }
    :own_weight => @wear_through(at(1.0, 0.0))
    :wild_hand => {
      @hold_at(@tip(at(0.0, -1.0)))
      @hold_at(at(F64.nan(), 0.0))
    }
  }
}

test "play goes on while the cause of a refusal lasts, and is as good as new once it ends" {
  set_time_limit(2m)
  ball = Placed { thing: :bowling_ball, position: at(1500.0, 564.0) }
  var world = World([floor], at(600.0, 450.0), 500, contents: [ball])
  world.run(2.0)
  world.begin_strain(each(Strain.all))
  world.run(3.0)
  expect world.refusals > 0

  // The strain goes on causing refusals, and a ball that's dropped meanwhile loses no time.
  refusals = world.refusals
  world.bodies[world.first_thing()].position.y -= 200.0
  world.run(0.7)
  expect world.placed()[0].position.y > 555.0
  world.run(2.3)
  expect refusals < world.refusals
  expect world.placed()[0].position.y > 560.0 and world.bag.inside_count() == 500

  world.let_go()
  world.set_pumping(false)
  world.darn()
  world.run(3.0)
  settled = world.refusals
  world.drag(world.tip(at(-1.0, 0.0)), at(-300.0, 550.0), 2.5)
  expect world.tip(at(1.0, 0.0)).x < 550.0 and world.refusals == settled
}

// Where everything would go by the laws of force alone. Each body is made afresh from how it lies
// and moves, so nothing else that an earlier tick did to it can count.
fn World.left_to_itself(self) -> World {
  var free = copy self
  free.bodies = @bodies.map(it => {
    Body { kind, position, radius, mass, velocity, angle, spin, .. } = it
    Body { kind, position, radius, mass, velocity, angle, spin }
  })

  free.air.pass(tick_time)
  free.find_contacts()
  for _ in 0..steps_a_tick { free.step() }
  free
}

fn World.tick_beside_free_physics(edit self) {
  var free = @left_to_itself()
  knots = positions(free.bodies[..@knot_count()])
  is_lawful = free.bag.move_to(knots, positions(free.bodies[@knot_count()..@first_thing()]))
  @tick()
  expect @refusals == free.refusals + if is_lawful { 0 } else { 1 }
  expect not is_lawful or @bag == free.bag
}

test "whatever has been refused before, a tick that's lawful by itself is left alone" {
  set_time_limit(5m)
  strain = each(Strain.all)
  var world = settled_world(), rng = random.new(Int(strain))
  for _ in 0..3 {
    world.begin_strain(strain)
    for _ in 0..60 + rng.below(60) { world.tick_beside_free_physics() }
    world.let_go()
    world.darn()
    for _ in 0..rng.below(30) { world.tick_beside_free_physics() }
  }

  expect world.refusals > 0 and world.bag.inside_count() == 500
}

test "the zipper still shuts on time when the whole cover keeps failing" {
  var world = settled_world()
  world.open_zipper()
  world.start_closing_zipper()
  world.begin_strain(:wild_hand)
  count = world.knot_count()
  for edit knot in world.bodies[..count] { knot.kind = :ghost }
  world.run(0.65)
  expect world.bag.is_shut and world.refusals > 30
}

test "a spilled bead that's elsewhere falls freely and lands, while the bag is refused" {
  set_time_limit(2m)
  var world = World([floor], at(600.0, 450.0), 500)
  spill_all_but(edit world, 499)
  world.run(2.0)
  world.begin_strain(each(Strain.all))
  world.run(3.0)

  (refusals, spilled) = (world.refusals, world.first_thing() - 1)
  world.bodies[spilled].position.y -= 200.0
  var alone = copy world.bodies[spilled]
  for _ in 0..30 * steps_a_tick { alone.step() }
  world.run(0.5)
  expect world.bag.beads[499].position == alone.position and world.refusals > refusals
  world.run(2.5)
  expect world.bag.beads[499].position.y > 590.0 and world.bag.inside_count() == 499
}

// Each of these leaves a bead wedged in the cloth, which snagging the cloth with it would keep
// there.
test "a bag that's played with roughly while it has a hole works free once it's mended" {
  set_time_limit(2m)
  var world = cramped_room(), rng = random.new(each(3, 59))
  world.run(1.0)
  count = world.knot_count()
  worn = rng.below(count)
  for offset in -6..=6 { world.bodies[(worn + offset).floor_mod(count)].kind = :ghost }
  for _ in 0..14 {
    world.do_something_rough(edit rng, true)
    world.run(rng.float() * 0.8)
  }

  world.open_zipper()
  world.run(0.5)
  world.start_closing_zipper()
  world.run(0.7)
  expect world.bag.is_shut and world.refusals > 0

  world.let_go()
  world.darn()
  world.run(0.5)
  settled = world.refusals
  world.run(1.0)
  expect world.refusals == settled
}

test "a zipper that's closed on a heap of beads still shuts" {
  var world = settled_world()
  world.pour(each(1.0, 1.5, 2.5))
  world.let_go()
  world.run(1.0)
  world.start_closing_zipper()
  world.run(0.7)
  expect world.bag.is_shut and world.refusals == 0
}

test "beads churn while the bag is kneaded, and not while it lies still" {
  var world = settled_world()
  world.run(2.0)
  expect churn(world) < 0.5
  world.drag(at(600.0, 300.0), at(600.0, 545.0), 0.6)
  expect churn(world) > 5.0
}
