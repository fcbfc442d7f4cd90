// A bag that falls, is played with roughly or takes a blow keeps the rules with no refusal.
import random
import ../../referee { crosses_itself, is_wound_around, longest_link }
import ../../rules/vector { at }
import ../shapes { area }

type BeadCount = Int where 1 <= it <= 900

test "a bag of any size can be sewn" (count: BeadCount) {
  expect World([], at(600.0, 300.0), count).bag.inside_count() == count
}

test "a new bag drops to the floor, slumps and lies still" {
  var world = settled_world()
  expect 100.0 < world.height() < 200.0
  expect world.bag.cover.all(knot => knot.y < 600.0)

  world.run(1.0)
  before = world.bag.beads
  world.run(1.0)
  expect before.size.all_below(
    i => before[i].position.distance_to(world.bag.beads[i].position) < 2.0
  )
  expect world.refusals == 0 and world.bag.inside_count() == 500
}

// The bag would refuse a bad tick anyway. This shows that the physics doesn't lean on that, which
// the player would feel as a stutter.
test "rough play never strains the rules" {
  set_time_limit(120s)
  seed = each(0..6)
  may_unzip = seed % 2 == 0
  var world = cramped_room(), rng = random.new(seed)
  for _ in 0..40 {
    world.do_something_rough(edit rng, may_unzip)
    world.run(rng.float() * 0.8)
    inside = world.bag.beads.count(bead => is_wound_around(world.bag.cover, bead.position))
    expect inside == world.bag.inside_count() and inside + world.bag.spilled_count() == 500
    expect may_unzip or inside == 500
    expect longest_link(world.bag.cover) <= 10.0
    expect world.bag.beads.all(bead => area(20.0, 20.0, 1000.0, 600.0).has(bead.position))
  }

  expect world.refusals == 0
}

// The bag judges only where a tick ends, so this also looks at each of the steps on the way.
fn World.tick_watching_every_step(edit self) {
  var ahead = copy self
  ahead.find_contacts()
  for _ in 0..steps_a_tick {
    ahead.step()
    knots = ahead.knot_places()
    expect longest_link(knots) <= 10.0 and not crosses_itself(knots)
    for bead in ahead.bead_places() { expect is_wound_around(knots, bead) }
  }

  @tick()
  expect @refusals == 0
}

// Nothing hits harder than a thing at top speed, and the less there is to cushion it the worse.
test "no blow breaks a rule even for a moment, whatever lies in or under the cloth" {
  set_time_limit(2m)
  var rng = random.new(each(0..16))
  spilled = List.filled_by(11, i => Body {
    kind: :bead,
    position: at(520.0 + F64(i) * 15.0 + rng.float() * 2.0, 593.0),
    radius: sewing.bead_radius(rng.below(500)),
  })

  var world = part_filled(40, rng.below(12), loose: spilled)
  world.run(0.5)
  world.set_pumping(rng.chance(0.5))
  world.run(2.0)
  for _ in 0..30 {
    thing = if rng.chance(0.7) { Thing.kettlebell } else { Thing.all[rng.below(Thing.all.size)] }
    aim = world.bag.cover[rng.below(world.bag.cover.size)].x + rng.float() * 10.0 - 5.0
    falling = Placed { thing, position: at(aim, 595.0 - world.height() - thing.radius()) }
    var struck = copy world
    struck.bodies.push(Body { ..falling.as_body(), velocity: at(0.0, 1000.0) })
    for _ in 0..5 { struck.tick_watching_every_step() }
  }
}
