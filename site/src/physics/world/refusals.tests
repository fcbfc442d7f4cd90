// Play goes on when the bag refuses a tick, and nothing is held for longer than that tick.
import random
import ../../rules/vector { at }

test "a bead that would go through the cover stays where it was, and the rest move on" {
  var world = settled_world()
  before = world.bag
  stray = world.knot_count()
  world.bodies[stray].position.y -= 400.0
  world.tick()
  expect world.refusals == 1 and world.bag.beads[0] == before.beads[0]
  expect 500.all_below(i => i == 0 or world.bag.beads[i] != before.beads[i])
    and world.bag.inside_count() == 500
}

test "the world carries on after a refused tick" {
  var world = settled_world()
  knocked = each(0, world.knot_count())
  world.bodies[knocked].velocity.x = F64.nan()
  world.run(1.0)
  expect world.refusals == 1 and world.bag.inside_count() == 500
}

test "a sofa in the air falls on at once after a refused tick" {
  var world = World([floor], at(600.0, -400.0), 500)
  world.run(each(0.0, 0.3))
  world.bodies[each(0, 100, world.knot_count())].velocity.x = F64.nan()
  world.tick()
  before = positions(world.bodies)
  world.tick()
  expect before.size.all_below(i => world.bodies[i].position != before[i])

  for _ in 1..20 { world.tick() }
  expect before.size.all_below(i => world.bodies[i].position.y > before[i].y)
  expect world.refusals == 1
}

// Ordinary play isn't known to cause a refusal, so these tests make a stretch of the cloth a ghost,
// which beads fall through.
fn World.wear_through(edit self, middle_knot: Int) {
  for offset in -6..=6 {
    @bodies[(middle_knot + offset).floor_mod(@knot_count())].kind = :ghost
  }
}

fn World.furthest_knot(self, direction: Vector) -> Int {
  knot = @bag.cover.max_by(it => it.dot(direction)) else panic("it has knots")
  @bag.cover.find(knot) else panic("it's one of them")
}

fn World.darn(edit self) {
  for knot in 0..@knot_count() { @bodies[knot].kind = :knot }
}

type Strain = fist | pump | own_weight | wild_hand

fn World.begin_strain(edit self, strain: Strain) {
  match strain {
    :fist => {
      @wear_through(@furthest_knot(at(0.3, -1.0)))
      @hold_at(at(200.0, 560.0))
      @hold_at(at(1000.0, 560.0))
    }
    :pump => {
      @wear_through(@furthest_knot(at(0.0, -1.0)))
      @set_pumping(true)
    }
    :own_weight => @wear_through(@furthest_knot(at(1.0, 0.0)))
    :wild_hand => {
      @hold_at(@tip(at(0.0, -1.0)))
      @hold_at(at(F64.nan(), 0.0))
    }
  }
}

test "play goes on while the cause of a refusal lasts, and is as good as new once it ends" {
  set_time_limit(2m)
  ball = Placed { thing: :bowling_ball, position: at(1500.0, 564.0) }
  var world = World([floor], at(600.0, 450.0), 500, contents: [ball])
  world.run(2.0)
  world.begin_strain(each(Strain.all))
  world.run(3.0)
  expect world.refusals > 0

  // The strain goes on causing refusals, and a ball that's dropped meanwhile loses no time.
  refusals = world.refusals
  world.bodies[world.first_thing()].position.y -= 200.0
  world.run(0.7)
  expect world.placed()[0].position.y > 555.0
  world.run(2.3)
  expect refusals < world.refusals
  expect world.placed()[0].position.y > 560.0 and world.bag.inside_count() == 500

  world.let_go()
  world.set_pumping(false)
  world.darn()
  world.run(3.0)
  settled = world.refusals
  world.drag(world.tip(at(-1.0, 0.0)), at(-300.0, 550.0), 2.5)
  expect world.tip(at(1.0, 0.0)).x < 550.0 and world.refusals == settled
}

// Where everything would go by the laws of force alone. Each body is made afresh from how it lies
// and moves, so nothing else that an earlier tick did to it can count.
fn World.left_to_itself(self) -> World {
  var free = copy self
  free.bodies = @bodies.map(it => {
    Body { kind, position, radius, mass, velocity, angle, spin, .. } = it
    Body { kind, position, radius, mass, velocity, angle, spin }
  })

  free.air.pass(tick_time)
  free.find_contacts()
  for _ in 0..steps_a_tick { free.step() }
  free
}

fn World.tick_beside_free_physics(edit self) {
  var free = @left_to_itself()
  is_lawful = free.bag.move_to(free.knot_places(), free.bead_places())
  @tick()
  expect @refusals == free.refusals + if is_lawful { 0 } else { 1 }
  expect not is_lawful or @bag == free.bag
}

test "whatever has been refused before, a tick that's lawful by itself is left alone" {
  set_time_limit(5m)
  strain = each(Strain.all)
  var world = settled_world(), rng = random.new(Int(strain))
  for _ in 0..3 {
    world.begin_strain(strain)
    for _ in 0..60 + rng.below(60) { world.tick_beside_free_physics() }
    world.let_go()
    world.darn()
    for _ in 0..rng.below(30) { world.tick_beside_free_physics() }
  }

  expect world.refusals > 0 and world.bag.inside_count() == 500
}

test "the zipper still shuts on time when the whole cover keeps failing" {
  var world = settled_world()
  world.open_zipper()
  world.start_closing_zipper()
  world.begin_strain(:wild_hand)
  for knot in 0..world.knot_count() { world.bodies[knot].kind = :ghost }
  world.run(0.65)
  expect world.bag.is_shut and world.refusals > 30
}

test "a spilled bead that's elsewhere falls freely and lands, while the bag is refused" {
  set_time_limit(2m)
  var world = World([floor], at(600.0, 450.0), 500)
  spill_all_but(edit world, 499)
  world.run(2.0)
  world.begin_strain(each(Strain.all))
  world.run(3.0)

  (refusals, spilled) = (world.refusals, world.first_thing() - 1)
  world.bodies[spilled].position.y -= 200.0
  var alone = copy world.bodies[spilled]
  for _ in 0..30 * steps_a_tick { alone.step() }
  world.run(0.5)
  expect world.bag.beads[499].position == alone.position and world.refusals > refusals
  world.run(2.5)
  expect world.bag.beads[499].position.y > 590.0 and world.bag.inside_count() == 499
}

// Each of these leaves a bead wedged in the cloth, which snagging the cloth with it would keep
// there.
test "a bag that's played with roughly while it has a hole works free once it's mended" {
  set_time_limit(2m)
  var world = cramped_room(), rng = random.new(each(3, 59))
  world.run(1.0)
  world.wear_through(rng.below(world.knot_count()))
  for _ in 0..14 {
    world.do_something_rough(edit rng, true)
    world.run(rng.float() * 0.8)
  }

  world.open_zipper()
  world.run(0.5)
  world.start_closing_zipper()
  world.run(0.7)
  expect world.bag.is_shut and world.refusals > 0

  world.let_go()
  world.darn()
  world.run(0.5)
  settled = world.refusals
  world.run(1.0)
  expect world.refusals == settled
}
