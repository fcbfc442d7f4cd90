// Only helpers are here, and the tests are with the parts in world/. Those that reach into a room
// for the tests of other modules are `pub`, and come last.
import random
import ../rules/vector { at }
import ./pace { ticks_a_second }
import ./rustle { churn_of }
import ./shapes { area }

const floor = Wall { area: area(-500.0, 600.0, 1700.0, 700.0) }

fn World.run(edit self, seconds: F64) {
  for _ in 0..(seconds * F64(ticks_a_second)).to_int_clamped() { @tick() }
}

// How far above the floor the bag reaches.
fn World.height(self) -> F64 { 600.0 - (@bag.cover.map(knot => knot.y).min() else 600.0) }

fn settled_world() -> World {
  var world = World([floor], at(600.0, 450.0), 500)
  world.run(2.0)
  world
}

// A cover that's cut for `size` beads and holds only `kept`. The loose bodies are no part of the
// bag.
fn part_filled(size: Int, kept: Int, loose: [Body] = []) -> World {
  sewing.Pattern { knots, beads } = sewing.pattern(at(600.0, 575.0 - 5.0 * F64(size).sqrt()), size)
  zip = Zipper(knots.size)
  bag = Bag.sewn(positions(knots), positions(beads[..kept]), zip.mouth()) else panic("they fit")
  World {
    bag,
    zip,
    walls: [floor],
    contents: [],
    bodies: knots + beads[..kept] + loose,
    trail: Trail(positions(beads[..kept])),
  }
}

// Presses at one point, and moves steadily to another without letting go.
fn World.drag(edit self, from: Vector, to: Vector, seconds: F64) {
  ticks = (seconds * F64(ticks_a_second)).to_int_clamped()
  for done in 0..=ticks {
    @hold_at(from + (to - from) * (F64(done) / F64(ticks)))
    @tick()
  }
}

// The bead that's furthest in a direction.
fn World.tip(self, direction: Vector) -> Vector {
  @bag.beads.map(bead => bead.position).max_by(it => it.dot(direction)) else panic("it has beads")
}

// How high the beads are heaped at one place along the floor.
fn World.depth_at(self, x: F64) -> F64 {
  column = @bag.beads.filter(bead => (bead.position.x - x).abs() < 8.0)
  600.0 - (column.map(bead => bead.position.y).min() else 600.0)
}

fn World.pump_out(edit self) {
  @set_pumping(true)
  @run(2.5)
}

fn cramped_room() -> World {
  walls = [
    area(-300.0, 600.0, 1300.0, 900.0),
    area(-300.0, -300.0, 1300.0, 20.0),
    area(-300.0, -300.0, 20.0, 900.0),
    area(1000.0, -300.0, 1300.0, 900.0),
    area(600.0, -300.0, 660.0, 490.0),
  ]

  // A test in world/refusals.tests has seeds that were chosen for just this layout.
  contents = [
    Placed { thing: :bowling_ball, position: at(100.0, 100.0) },
    Placed { thing: :kettlebell, position: at(220.0, 100.0) },
    Placed { thing: :pumpkin, position: at(340.0, 100.0) },
    Placed { thing: :cat, position: at(460.0, 100.0) },
  ]

  World(walls.map(it => Wall { area: it }), at(300.0, 450.0), 500, contents: contents)
}

fn World.do_something_rough(edit self, edit rng: random.Rng, may_unzip: Bool) {
  anywhere = at(rng.float() * 1200.0 - 100.0, rng.float() * 800.0 - 100.0)
  on_cover = @bag.cover[rng.below(@bag.cover.size)]
  if rng.chance(0.4) { @let_go() }
  match rng.below(10) {
    0 => @set_pumping(not @air.is_pumping)
    1 | 2 if may_unzip => if @zip.is_open { @start_closing_zipper() } else { @open_zipper() }
    3 => @hold_at(@placed()[rng.below(Thing.all.size)].position)
    4 | 5 => @hold_at(on_cover)
    else => @hold_at(anywhere)
  }
}

// Takes beads out of a new bag through its mouth, and stacks them leftward from `x`, which is
// otherwise at the right of a game's room.
pub fn spill_all_but(edit world: World, kept: Int, x: F64 = 1460.0) {
  knots = copy world.bag.cover
  middle = (knots[0] + knots[knots.size / 2]) / 2.0
  way_out = knots[(world.zip.first_knot + world.zip.last_knot) / 2] - middle
  world.bag.set_shut(false)
  for i in 0..world.bag.beads.size - kept {
    stacked = at(x - 14.0 * F64(i / 12), 495.0 - 14.0 * F64(i % 12))
    for place in [middle, middle + way_out * 1.5, stacked] {
      world.bodies[world.knot_count() + kept + i].position = place
      expect world.bag.move_to(knots, world.bead_places())
    }
  }

  world.bag.set_shut(true)
  expect world.bag.inside_count() == kept
}

// Takes away the cover and the beads in it, and lets everything else move on.
pub fn run_without_sofa(edit world: World, ticks: Int) {
  knot_count = world.knot_count()
  for i, edit it in world.bodies[..world.first_thing()] {
    if i < knot_count or world.bag.beads[i - knot_count].is_inside {
      it = Body { kind: :ghost, position: at(0.0, -1000.0 - 20.0 * F64(i)), radius: 0.0 }
    }
  }

  world.find_contacts()
  for _ in 0..ticks * steps_a_tick {
    if world.neighbors.is_stale(world.bodies) { world.find_contacts() }
    press_together(edit world.neighbors.contacts, edit world.bodies, world.walls)
    for edit it in world.bodies {
      if it.kind != :ghost { it.step() }
    }
  }
}

pub fn churn(world: World) -> F64 { churn_of(world.beads(), world.presses()) }
