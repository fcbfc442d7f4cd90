// Plays roughly in the game's own rooms, by the orders that the page sends, while the referee
// watches every tick. The bag would refuse a bad tick anyway, but the player would feel that as a
// stutter, so the physics mustn't lean on it.
import math { pi }
import random
import ./game/jobs { Job }
import ./hall/plan { Hall, Plan, Things, block, first_hall, some_hall, spot }
import ./loudness { Loudness, loudness_of }
import ./physics/world
import ./referee { expect_fair_tick, expect_true_counts }
import ./rules/vector { at }

// Raise this to search further, and run with --optimized.
const rounds = 1

type Session { game: Engine, scene: Scene, rng: random.Rng }

fn Session.new(job: Job, seed: Int) -> Session { Session.at(:job(job), seed) }

fn Session.at(assignment: Assignment, seed: Int) -> Session {
  var game = start(assignment)
  scene = advance(edit game, [], 0, none)
  Session { game, scene, rng: random.new(seed) }
}

fn Session.play(edit self, orders: [Order], ticks: Int) {
  for tick in 0..ticks {
    next = advance(edit @game, if tick == 0 { orders } else { [] }, 1, none)
    expect_fair_tick(@scene, next, @game.current.room.walls)
    @scene = next
  }

  expect_true_counts(@scene)
  expect @game.current.room.refusals == 0
}

// A knot, a bead, the zipper or a heavy thing.
fn Session.some_target(edit self) -> Vector {
  match @rng.below(5) {
    0 => @scene.beads[@rng.below(@scene.beads.size)].position
    1 => @scene.cover[(@scene.zip.first_knot + @scene.zip.last_knot) / 2]
    2 if @scene.placed.size > 0 => @scene.placed[@rng.below(@scene.placed.size)].position
    else => @scene.cover[@rng.below(@scene.cover.size)]
  }
}

// Each of these uses the hand's full strength, and most of them end against a wall.
fn Session.some_assault(edit self) -> List<Order> {
  target = @some_target()
  angle = @rng.float() * 2.0 * pi
  heading = at(angle.cos(), angle.sin())
  match @rng.below(4) {
    0 => [:let_go, :press(target - heading * 120.0), :press(target + heading * 600.0)]
    1 => [:let_go, :press(target), :press(target + heading * 1500.0)]
    2 if @scene.placed.size > 0 => {
      weapon = @scene.placed[@rng.below(@scene.placed.size)].position
      [:let_go, :press(weapon), :press(target + (target - weapon) * 2.0)]
    }
    else => [:press(target + heading * 600.0)]
  }
}

fn Session.play_roughly(edit self, turns: Int, may_unzip: Bool) {
  for _ in 0..turns {
    var orders = @some_assault()
    if @rng.chance(0.25) { orders.push(:toggle_pump) }
    if may_unzip and @rng.chance(0.3) { orders.push(:toggle_zipper) }
    @play(orders, 5 + @rng.below(80))
  }
}

test "rough play in every room spills nothing from a zipped bag" {
  set_time_limit(5m)
  job = each(Job.all)
  var session = Session(job, 100 * each(0..rounds) + Int(job))
  session.play_roughly(14, false)
  expect not session.scene.gauges.is_zipper_open and session.scene.gauges.inside == 500
}

test "rough play in every room spills beads only through the zipper" {
  set_time_limit(5m)
  job = each(Job.all)
  var session = Session(job, 100 * each(0..rounds) + 10 + Int(job))
  session.play([:toggle_zipper], 90)
  expect session.scene.gauges.spilled > 0
  session.play_roughly(12, true)
}

fn Session.churn(self) -> F64 { world.churn(@game.current.room) }

// `before` is the scene and the churn just before the last grab, if that hasn't been taken back.
fn Session.expect_take_back(edit self, before: (Scene, F64)?) {
  now = copy @scene
  is_allowed = before is some((it, _))
    and it.beads.map(bead => bead.is_inside) == now.beads.map(bead => bead.is_inside)
    and (now.gauges.is_zipper_open or not it.gauges.is_zipper_open)
    and (it.zip.closure == 1.0 or now.zip.closure < 1.0)
  expect now.gauges.can_take_back == is_allowed

  @scene = advance(edit @game, [:take_back], 0, none)
  if before is some((it, churn)) and is_allowed {
    expect (@scene.cover, @scene.beads, @scene.placed) == (it.cover, it.beads, it.placed)
    expect (@scene.presses, @scene.rustle, @scene.zip) == (it.presses, it.rustle, it.zip)
    expect @churn() == churn
    expect @scene.gauges.air == it.gauges.air and @scene.palm is none
    expect (@scene.seconds, @scene.gauges.tenths) == (now.seconds, now.gauges.tenths)
  } else {
    expect @scene == now
  }

  expect not @scene.gauges.can_take_back
}

test "rough play goes on fairly from each grab that's taken back" {
  set_time_limit(5m)
  assignment = each(Assignment.job(:free_play), Assignment.hall(pen))
  var session = Session.at(assignment, each(0..rounds))
  var before: (Scene, F64)? = none, taken_back = 0, refused = 0
  for turn in 0..20 {
    orders = session.some_assault()
    if orders[0] is :let_go or session.scene.palm is none {
      before = (session.scene, session.churn())
    }

    session.play(orders, 5 + session.rng.below(40))
    if session.rng.chance(0.3) { session.play([:toggle_pump], 10) }
    if turn > 6 and session.rng.chance(0.4) { session.play([:toggle_zipper], 20) }
    if session.rng.chance(0.3) { continue }
    was_allowed = session.scene.gauges.can_take_back
    session.expect_take_back(before)
    if was_allowed { before = none }
    if was_allowed { taken_back += 1 } else { refused += 1 }
  }

  expect taken_back > 0 and refused > 0
}

test "a cover that's been emptied and pumped flat stands up to rough play" {
  set_time_limit(5m)
  var session = Session(:cargo, each(0..rounds))
  far_end = session.scene.cover[session.scene.cover.size * 13 / 20]
  session.play([:toggle_zipper, :press(far_end), :press(at(500.0, -100.0))], 360)
  session.play([:toggle_zipper, :toggle_pump, :let_go], 130)
  expect session.scene.gauges.inside < 50 and session.scene.gauges.air.vacuum == 1.0
  session.play_roughly(8, false)
}

// Spills some beads, lays the sofa down on them, and drops the kettlebell on it from the ceiling.
test "a kettlebell that's dropped on a half-empty sofa doesn't stop the room" {
  set_time_limit(2m)
  var session = Session(:cargo, 135)
  session.play([], 30)
  far_end = session.scene.cover[session.scene.cover.size * 13 / 20]
  pouring_ticks = 40 + session.rng.below(200)
  session.play([:toggle_zipper, :press(far_end), :press(at(500.0, -100.0))], pouring_ticks)
  session.play([:toggle_zipper], 40)
  session.play([:press(at(400.0 + session.rng.float() * 700.0, 400.0))], 60)
  if session.rng.chance(0.5) { session.play([:toggle_pump], 1) }
  for _ in 0..4 {
    kettlebell = session.scene.placed[2].position
    overhead = at(kettlebell.x.clamp(400.0, 1100.0), 0.0)
    session.play([:let_go, :press(kettlebell), :press(overhead)], 70)
    aim = session.scene.cover[session.rng.below(session.scene.cover.size)]
    session.play([:press(at(aim.x.clamp(365.0, 1135.0), 0.0))], 40)
    session.play([:let_go], 90)
  }
}

// Free play has a shelf at y = 300, and the porch has the carton's side at x = 1060.
test "the hand can't ram a heavy thing through a shelf" {
  var session = Session(:free_play, 0)
  thing = each(0..4)
  start = session.scene.placed[thing].position
  session.play([:press(start), :press(at(start.x, -500.0))], 30)
  session.play([:press(at(start.x, 2000.0))], 60)
  expect 240.0 < session.scene.placed[thing].position.y < 280.0
}

test "a fist can't crush loose beads through the carton's side" {
  set_time_limit(2m)
  var session = Session(:pour, 0)
  session.play([], 90)
  session.play([:press(at(320.0, 470.0)), :press(at(600.0, 480.0))], 120)
  session.play([:let_go, :toggle_zipper], 180)
  expect session.scene.gauges.in_carton > 50
  for y in [770.0, 755.0, 740.0] {
    session.play([:let_go, :press(at(700.0, y)), :press(at(2000.0, y))], 60)
    expect session.scene.palm?.kind == :fist
  }
}

// The sofa and the things are penned in at the left by a fence that's all seams. From the top, its
// walls overlap, meet end to end, meet at corners, lie on top of each other and meet side by side.
// Inside the pen are pegs, a slot 30 high along the floor, and gaps of 6 by the house's own walls.
pub const pen: Hall = Plan {
  ..first_hall,
  walls: [
    block(780, 0, 810, 120), block(780, 90, 840, 180), block(780, 180, 810, 300),
    block(780, 300, 810, 390), block(810, 390, 840, 420), block(840, 420, 870, 450),
    block(810, 450, 840, 480), block(780, 480, 810, 510), block(810, 510, 840, 600),
    block(810, 510, 840, 600), block(810, 510, 840, 600), block(810, 600, 840, 690),
    block(810, 690, 840, 780), block(660, 720, 810, 750), block(570, 570, 600, 600),
    block(630, 450, 660, 480), block(300, 360, 330, 390), block(540, 750, 570, 780),
    block(30, 300, 150, 330), block(390, 30, 480, 60),
  ],
  things: Things {
    bowling_ball: spot(90, 240),
    pumpkin: spot(240, 120),
    kettlebell: spot(420, 180),
    cat: spot(600, 150),
  },
}

// The fence's middle is at this x, at each height.
fn fence_at(y: F64) -> F64 {
  if y < 390.0 or 480.0 <= y < 510.0 { 795.0 } else if 420.0 <= y < 450.0 { 855.0 } else { 825.0 }
}

fn Session.expect_penned(self) {
  places = @scene.cover + @scene.beads.map(it => it.position) + @scene.placed.map(it => it.position)
  expect places.all(it => it.x < fence_at(it.y))
}

test "nothing gets through a fence of seams, and a zipped bag spills nothing against it" {
  set_time_limit(5m)
  var session = Session.at(:hall(pen), each(0..rounds))
  may_unzip = each(false, true)
  for y in [435.0, 300.0, 765.0, 600.0] {
    if may_unzip or y == 300.0 {
      session.play([if may_unzip { :toggle_zipper } else { :toggle_pump }], 1)
    }

    session.play([:let_go, :press(session.some_target()), :press(at(2000.0, y))], 70)
    for thing in 0..4 {
      session.play(
        [:let_go, :press(session.scene.placed[thing].position), :press(at(400.0, y - 100.0))],
        25,
      )
      session.play([:press(at(2000.0, y))], 35)
    }

    session.expect_penned()
  }

  session.play_roughly(10, may_unzip)
  session.expect_penned()
  expect (session.scene.gauges.inside == 500) == not may_unzip
}

test "rough play in random halls keeps every rule" {
  set_time_limit(5m)
  seed = each(0..4 * rounds)
  var session = Session.at(:hall(some_hall(u32(seed))), seed)
  session.play_roughly(10, false)
  expect session.scene.gauges.inside == 500
  session.play_roughly(8, true)
}

test "a sofa and a ball lie still on twenty walls that are all in one place" {
  set_time_limit(2m)
  walls = List.filled_by(20, i => block(0, 600, 1500 - 30 * i, 630 + 30 * (i % 5)))
  hall: Hall = Plan {
    ..first_hall,
    walls,
    sofa: spot(90, 330),
    things: Things { kettlebell: spot(750, 90) },
  }

  var session = Session.at(:hall(hall), 0)
  session.play([], 240)
  expect session.churn() < 0.5
  expect session.scene.placed[0].position.distance_to(at(750.0, 568.0)) < 0.1
}

fn Session.loudness(self) -> Loudness { loudness_of(@scene.gauges.air, @scene.rustle) }

// The furthest that any bead has gone between two scenes.
fn longest_move(before: Scene, after: Scene) -> F64 {
  moves = List.filled_by(500, i => before.beads[i].position.distance_to(after.beads[i].position))
  moves.max() else panic("there are beads")
}

// Plays with no referee, and gives the loudest that each sound got.
fn Session.listen(edit self, orders: [Order], ticks: Int) -> Loudness {
  var most = Loudness {}
  for tick in 0..ticks {
    @scene = advance(edit @game, if tick == 0 { orders } else { [] }, 1, none)
    now = @loudness()
    most = Loudness {
      rustle: max(most.rustle, now.rustle),
      motor: max(most.motor, now.motor),
      sigh: max(most.sigh, now.sigh),
    }
  }

  most
}

test "a sofa that has lost beads and been locked doesn't rustle while it lies still" {
  set_time_limit(10m)
  seconds_held = each(3, 1, 2, 4, 5)
  var session = Session(:cargo, 0)
  _ = session.listen([], 120)
  pouring = session.listen(
    [:toggle_zipper, :press(at(540.0, 720.0)), :press(at(750.0, 30.0))],
    60 * seconds_held,
  )

  _ = session.listen([:toggle_zipper, :let_go], 60)
  expect pouring.rustle > 0.3 and session.listen([:toggle_pump], 60 * 30).motor == 1.0
  for _ in 0..90 {
    before = copy session.scene
    heard = session.listen([], 60)
    expect heard == Loudness {} or longest_move(before, session.scene) >= 1.0
  }

  expect session.listen([:toggle_pump], 60).sigh > 0.9
}

test "a soft sofa rustles as it's dropped, dragged, kneaded or spilled, even slowly" {
  set_time_limit(2m)
  var session = Session(:cargo, 0)
  expect session.listen([], 60).rustle > 0.5
  _ = session.listen([], 120)
  expect session.listen([], 60) == Loudness {}

  var spilling = copy session
  expect spilling.listen([:toggle_zipper], 60).rustle > 0.1

  // The hand goes 30 units a second.
  (start, way) = each((at(540.0, 740.0), at(-0.5, 0.0)), (at(750.0, 700.0), at(0.5, 0.0)))
  var rustling = 0
  for tick in 0..180 {
    if session.listen([:press(start + way * F64(tick))], 1).rustle > 0.0 { rustling += 1 }
  }

  expect rustling > 150
}

test "whatever has been done to the sofa, a rustle means that a bead has just moved a whole unit" {
  set_time_limit(5m)
  seed = each(0..6 * rounds)
  var session = Session([Job.cargo, Job.doorway, Job.pour][seed % 3], seed)
  far_end = session.scene.cover[session.scene.cover.size * 13 / 20]
  session.play([:toggle_zipper, :press(far_end), :press(at(500.0, -100.0))], session.rng.below(300))
  session.play([:toggle_zipper], 40)
  session.play_roughly(3, false)

  // It's left alone, first with the pump switched one way and then the other.
  var recent: List<Scene> = [session.scene]
  for tick in 0..1200 {
    heard = session.listen(if tick % 600 == 0 { [:let_go, :toggle_pump] } else { [] }, 1)
    if recent.size == 30 {
      earlier = recent.remove(0)
      expect heard.rustle == 0.0 or longest_move(earlier, session.scene) >= 1.0
    }

    recent.push(session.scene)
  }
}
