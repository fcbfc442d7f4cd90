// Plays roughly in the game's own rooms, by the orders that the page sends, while the referee
// watches every tick. The bag would refuse a bad tick anyway, but the player would feel that as a
// stutter, so the physics mustn't lean on it.
import math { pi }
import random
import ./game/jobs { Job }
import ./referee { expect_fair_tick, expect_true_counts }
import ./rules/vector { at }

// Raise this to search further, and run with --optimized.
const rounds = 1

type Session { game: Engine, scene: Scene, rng: random.Rng }

fn Session.new(job: Job, seed: Int) -> Session {
  var game = start(:job(job))
  scene = advance(edit game, [], 0, none)
  Session { game, scene, rng: random.new(seed) }
}

fn Session.play(edit self, orders: [Order], ticks: Int) {
  for tick in 0..ticks {
    next = advance(edit @game, if tick == 0 { orders } else { [] }, 1, none)
    expect_fair_tick(@scene, next, @game.current.room.walls)
    @scene = next
  }

  expect_true_counts(@scene)
  expect @game.current.room.refusals == 0
}

// A knot, a bead, the zipper or a heavy thing.
fn Session.some_target(edit self) -> Vector {
  match @rng.below(5) {
    0 => @scene.beads[@rng.below(@scene.beads.size)].position
    1 => @scene.cover[(@scene.zip.first_knot + @scene.zip.last_knot) / 2]
    2 if @scene.placed.size > 0 => @scene.placed[@rng.below(@scene.placed.size)].position
    else => @scene.cover[@rng.below(@scene.cover.size)]
  }
}

// Each of these uses the hand's full strength, and most of them end against a wall.
fn Session.some_assault(edit self) -> List<Order> {
  target = @some_target()
  angle = @rng.float() * 2.0 * pi
  heading = at(angle.cos(), angle.sin())
  match @rng.below(4) {
    0 => [:let_go, :press(target - heading * 120.0), :press(target + heading * 600.0)]
    1 => [:let_go, :press(target), :press(target + heading * 1500.0)]
    2 if @scene.placed.size > 0 => {
      weapon = @scene.placed[@rng.below(@scene.placed.size)].position
      [:let_go, :press(weapon), :press(target + (target - weapon) * 2.0)]
    }
    else => [:press(target + heading * 600.0)]
  }
}

fn Session.play_roughly(edit self, turns: Int, may_unzip: Bool) {
  for _ in 0..turns {
    var orders = @some_assault()
    if @rng.chance(0.25) { orders.push(:toggle_pump) }
    if may_unzip and @rng.chance(0.3) { orders.push(:toggle_zipper) }
    @play(orders, 5 + @rng.below(80))
  }
}

test "rough play in every room spills nothing from a zipped bag" {
  set_time_limit(5m)
  job = each(Job.all)
  var session = Session(job, 100 * each(0..rounds) + Int(job))
  session.play_roughly(14, false)
  expect session.scene.gauges.is_zipped and session.scene.gauges.inside == 500
}

test "rough play in every room spills beads only through the zipper" {
  set_time_limit(5m)
  job = each(Job.all)
  var session = Session(job, 100 * each(0..rounds) + 10 + Int(job))
  session.play([:toggle_zipper], 90)
  expect session.scene.gauges.spilled > 0
  session.play_roughly(12, true)
}

test "a cover that's been emptied and pumped flat stands up to rough play" {
  set_time_limit(5m)
  var session = Session(:cargo, each(0..rounds))
  far_end = session.scene.cover[session.scene.cover.size * 13 / 20]
  session.play([:toggle_zipper, :press(far_end), :press(at(500.0, -100.0))], 360)
  session.play([:toggle_zipper, :toggle_pump, :let_go], 130)
  expect session.scene.gauges.inside < 50 and session.scene.gauges.air.vacuum == 1.0
  session.play_roughly(8, false)
}

// Spills some beads, lays the sofa down on them, and drops the kettlebell on it from the ceiling.
test "a kettlebell that's dropped on a half-empty sofa doesn't stop the room" {
  set_time_limit(2m)
  var session = Session(:cargo, 135)
  session.play([], 30)
  far_end = session.scene.cover[session.scene.cover.size * 13 / 20]
  pouring_ticks = 40 + session.rng.below(200)
  session.play([:toggle_zipper, :press(far_end), :press(at(500.0, -100.0))], pouring_ticks)
  session.play([:toggle_zipper], 40)
  session.play([:press(at(400.0 + session.rng.float() * 700.0, 400.0))], 60)
  if session.rng.chance(0.5) { session.play([:toggle_pump], 1) }
  for _ in 0..4 {
    kettlebell = session.scene.placed[2].position
    overhead = at(kettlebell.x.clamp(400.0, 1100.0), 0.0)
    session.play([:let_go, :press(kettlebell), :press(overhead)], 70)
    aim = session.scene.cover[session.rng.below(session.scene.cover.size)]
    session.play([:press(at(aim.x.clamp(365.0, 1135.0), 0.0))], 40)
    session.play([:let_go], 90)
  }
}

// Free play has a shelf at y = 300, and the porch has the carton's side at x = 1060.
test "the hand can't ram a heavy thing through a shelf" {
  var session = Session(:free_play, 0)
  thing = each(0..4)
  start = session.scene.placed[thing].position
  session.play([:press(start), :press(at(start.x, -500.0))], 30)
  session.play([:press(at(start.x, 2000.0))], 60)
  expect 240.0 < session.scene.placed[thing].position.y < 280.0
}

test "a fist can't crush loose beads through the carton's side" {
  set_time_limit(2m)
  var session = Session(:pour, 0)
  session.play([], 90)
  session.play([:press(at(320.0, 470.0)), :press(at(600.0, 480.0))], 120)
  session.play([:let_go, :toggle_zipper], 180)
  expect session.scene.gauges.in_carton > 50
  for y in [770.0, 755.0, 740.0] {
    session.play([:let_go, :press(at(700.0, y)), :press(at(2000.0, y))], 60)
    expect session.scene.palm?.kind == :fist
  }
}
