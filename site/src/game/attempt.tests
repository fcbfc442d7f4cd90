// Each job is played through as its advice says, and then in a way that mustn't count.
import ../hall/link { hall_in }
import ../hall/plan { Plan, Things, all_rug, block, first_hall, spot }
import ../rules/vector { at }
import ./jobs { Job }

fn Attempt.wait(edit self, seconds: F64) {
  for _ in 0..(seconds * F64(ticks_a_second)).to_int_clamped() { @tick() }
}

fn begin(job: Job, inside: Int = 500) -> Attempt {
  var attempt = Attempt(:job(job))
  if inside < 500 { world.spill_all_but(edit attempt.room, inside) }
  attempt.wait(1.5)
  attempt
}

// Grips at the first point, takes a second and a half to reach each of the others, and holds on.
fn Attempt.hold_along(edit self, path: [Vector]) {
  for leg in 1..path.size {
    for done in 0..90 {
      @obey(:press(path[leg - 1] + (path[leg] - path[leg - 1]) * (F64(done) / 90.0)))
      @tick()
    }
  }

  @wait(0.5)
}

fn Attempt.drag(edit self, path: [Vector]) {
  @hold_along(path)
  @obey(:let_go)
  @wait(1.0)
}

fn Attempt.pump(edit self) {
  @obey(:toggle_pump)
  @wait(2.1)
}

// The bead in the bag that's furthest in a direction.
fn Attempt.tip(self, x: F64, y: F64) -> Vector {
  inside = @room.bag.beads.filter(bead => bead.is_inside).map(bead => bead.position)
  inside.max_by(it => it.dot(at(x, y))) else panic("the bag has beads")
}

// Waits long enough for the zipper to close, and then for the checklist to be held.
fn Attempt.ends_done(edit self) -> Bool {
  @wait(2.5)
  @is_done() and @room.refusals == 0
}

test "no job does itself" {
  var attempt = begin(each(Job.all))
  expect not attempt.ends_done() and attempt.room.refusals == 0
}

test "the sofa goes through the doorway, and counts once it's let go" {
  var attempt = begin(:doorway)
  attempt.drag([attempt.tip(1.0, 0.0), at(800.0, 730.0), at(1450.0, 730.0)])
  attempt.hold_along([attempt.tip(-1.0, 0.0), at(1000.0, 730.0)])
  expect not attempt.ends_done() and attempt.met == [true, true, false]

  // Two short spells with hands off don't add up.
  for _ in 0..2 {
    attempt.obey(:let_go)
    attempt.wait(1.0)
    attempt.obey(:press(at(1000.0, 100.0)))
    attempt.wait(0.1)
    expect not attempt.is_done()
  }

  attempt.obey(:let_go)
  expect attempt.ends_done()

  attempt.hold_along([attempt.tip(-1.0, 0.0), at(500.0, 730.0)])
  expect attempt.is_done()
}

test "a pumped sofa sticks in the doorway" {
  var attempt = begin(:doorway)
  attempt.pump()
  attempt.drag([attempt.tip(1.0, 0.0), at(800.0, 730.0), at(1450.0, 730.0)])
  expect attempt.tip(-1.0, 0.0).x < 630.0 and not attempt.ends_done()
}

test "the sofa goes round the corner" {
  var attempt = begin(:corner)
  attempt.drag([attempt.tip(1.0, 0.0), at(1100.0, 270.0), at(1100.0, 720.0)])
  attempt.drag([attempt.tip(0.0, -1.0), at(1100.0, 500.0)])
  expect not attempt.is_done()
  attempt.drag([attempt.tip(-1.0, 1.0), at(600.0, 720.0), at(60.0, 720.0)])
  expect attempt.ends_done()
}

test "the sofa carries four things, and one on the floor doesn't count" {
  var attempt = begin(:cargo)
  for number, x in [640.0, 760.0, 860.0, 1250.0] {
    attempt.drag([attempt.room.placed()[number].position, at(1000.0, 200.0), at(x, 400.0)])
  }

  expect attempt.met == [true, true, true, false, true, true]
  attempt.drag([attempt.room.placed()[3].position, at(1000.0, 400.0), at(710.0, 520.0)])
  expect attempt.ends_done()
}

test "a cover that has lost most of its beads can't finish Cargo" {
  var attempt = begin(:cargo)
  attempt.obey(:toggle_zipper)
  attempt.hold_along([attempt.tip(-1.0, 0.0), at(750.0, 30.0)])
  attempt.wait(1.0)
  attempt.obey(:toggle_zipper)
  attempt.wait(1.0)
  attempt.obey(:press(at(400.0, 700.0)))
  attempt.wait(1.5)
  attempt.obey(:let_go)
  attempt.wait(1.0)
  for number, x in [385.0, 465.0, 545.0, 610.0] {
    attempt.drag([attempt.room.placed()[number].position, at(750.0, 200.0), at(x, 650.0)])
  }

  expect attempt.room.bag.inside_count() < 250 and attempt.met[..4] == [true, true, true, true]
  expect not attempt.ends_done()
}

fn Attempt.stand_on_end(edit self) {
  @drag([@tip(1.0, 0.0), at(740.0, 450.0), at(740.0, 750.0)])
  @drag([@tip(-1.0, -1.0), at(720.0, 150.0), at(740.0, 350.0)])
  @pump()
  @drag([@tip(0.0, -1.0), at(740.0, 50.0), at(1150.0, 50.0), at(1150.0, 170.0)])
}

test "a sofa that's cast in the pit stands on end, until the valve is opened" {
  var attempt = begin(:on_end)
  attempt.stand_on_end()
  expect attempt.ends_done()

  attempt.wait(5.0)
  expect attempt.tip(0.0, -1.0).y < 200.0
  attempt.obey(:toggle_pump)
  attempt.wait(3.0)
  expect attempt.tip(0.0, -1.0).y > 280.0
}

test "an arch from the rainbow spans the mouse's door" {
  var attempt = begin(:arch)
  attempt.drag([attempt.tip(1.0, 0.0), at(680.0, 550.0), at(1030.0, 720.0)])
  attempt.pump()
  attempt.drag([at(700.0, 620.0), at(700.0, 480.0), at(1155.0, 480.0), at(1155.0, 630.0)])
  expect attempt.ends_done()
}

test "a flat sofa blocks the mouse's door" {
  var attempt = begin(:arch)
  attempt.pump()
  attempt.drag([at(290.0, 690.0), at(290.0, 480.0), at(1155.0, 480.0), at(1155.0, 690.0)])
  expect not attempt.ends_done() and attempt.met == [true, false, true, true]
}

fn Attempt.build_bridge(edit self) {
  @drag([at(320.0, 250.0), at(320.0, 440.0)])
  @pump()
  @drag([at(320.0, 470.0), at(400.0, 420.0), at(800.0, 420.0), at(800.0, 470.0)])
  @drag([at(1360.0, 204.0), at(800.0, 200.0), at(800.0, 350.0)])
}

test "a stiff sofa bridges the stairwell with the cat, and a soft one falls in" {
  var attempt = begin(:bridge)
  attempt.build_bridge()
  expect attempt.ends_done()

  attempt.obey(:toggle_pump)
  attempt.wait(3.0)
  expect attempt.tip(0.0, 1.0).y > 740.0
}

fn Attempt.load_up(edit self) {
  for number, x in [640.0, 760.0, 860.0] {
    @drag([@room.placed()[number].position, at(1000.0, 200.0), at(x, 400.0)])
  }

  @drag([@room.placed()[3].position, at(1000.0, 200.0), at(710.0, 520.0)])
}

test "Cargo, On end and Bridge are done with 450 beads inside, and never with 449" {
  set_time_limit(3m)
  job = each(Job.cargo, Job.on_end, Job.bridge)
  inside = each(449, 450)
  var attempt = begin(job, inside)
  match job {
    :cargo => attempt.load_up()
    :on_end => attempt.stand_on_end()
    else => attempt.build_bridge()
  }

  // A fist in the air starts the second and a half afresh.
  attempt.obey(:press(at(500.0, 60.0)))
  attempt.wait(1.0)
  attempt.obey(:let_go)
  for _ in 0..89 { attempt.tick() }
  expect not attempt.is_done()
  attempt.tick()
  expect attempt.is_done() == (inside == 450) and attempt.ends_done() == (inside == 450)

  words = job.checklist().map(it => it.words)
  expect words[words.size - 2..] == ["At least 450 beads inside", "Hands off"]
  expect attempt.met == words.map(it => inside == 450 or it != "At least 450 beads inside")
}

// Pours until this many beads are out, and then closes the zipper.
fn poured(beads: Int) -> Attempt {
  var attempt = begin(:pour)
  attempt.drag([at(320.0, 470.0), at(600.0, 480.0)])
  attempt.obey(:toggle_zipper)
  attempt.obey(:press(attempt.tip(-1.0, 0.0)))
  for ticks in 0..900 {
    if attempt.room.bag.spilled_count() >= beads { break }
    attempt.obey(:press(at(min(400.0 + F64(ticks), 800.0), max(500.0 - F64(ticks) * 1.5, 50.0))))
    attempt.tick()
  }

  attempt.obey(:toggle_zipper)
  attempt
}

test "the neighbors take the right number of beads, and no fewer or more" {
  beads = each(100, 215, 330)
  var attempt = poured(beads)
  expect attempt.ends_done() == (beads == 215)
  expect attempt.room.bag.spilled_count() >= beads
}

test "the first hall doesn't do itself, and can be finished with the zipper shut" {
  set_time_limit(3m)
  var attempt = Attempt(:hall(first_hall))
  attempt.wait(10.0)
  expect not attempt.is_done() and attempt.met == [false, true, true]
  for _ in 0..12 {
    attempt.drag([attempt.tip(1.0, 0.0), at(800.0, 740.0), at(1450.0, 740.0)])
    if attempt.met[0] { break }
    attempt.drag([at(450.0, 400.0), at(560.0, 735.0), at(760.0, 735.0)])
  }

  expect attempt.ends_done() and not attempt.room.bag.was_ever_opened
}

test "the clock counts tenths, rounded down, and stops when the hall is done" {
  var attempt = Attempt(:hall(all_rug))
  for tick in 1..=120 {
    attempt.tick()
    expect attempt.is_done() == (tick >= 90) and attempt.tenths() == min(tick / 6, 15)
  }
}

test "a hall that must be locked isn't done until it is" {
  var attempt = Attempt(:hall(Plan { ..all_rug, must_be_locked: true }))
  expect not attempt.ends_done() and attempt.met == [false, true, true, true]
  attempt.pump()
  expect attempt.ends_done()
}

test "a hall is done with 450 beads inside, and never with 449" {
  inside = each(449, 450)
  var attempt = Attempt(:hall(all_rug))
  world.spill_all_but(edit attempt.room, inside)
  attempt.wait(3.0)
  expect attempt.is_done() == (inside == 450) and attempt.met == [true, inside == 450, true]
}

test "a hall's thing counts when it rides on the sofa, and not on a wall" {
  things = Things { cat: spot(900, 240) }
  var attempt = Attempt(:hall(Plan {
    ..all_rug,
    walls: [block(810, 300, 900, 330), block(900, 300, 990, 330)],
    things,
  }))

  expect not attempt.ends_done() and attempt.met == [true, false, true, true]
  attempt.drag([at(900.0, 254.0), at(600.0, 200.0), at(300.0, 400.0)])
  expect attempt.ends_done()
}

fn visit(link: Str) -> Attempt { Attempt(:hall(hall_in(link) else panic("it's a hall"))) }

test "a thing on the sofa rides, though it leans on the room's wall or the hall's own" {
  set_time_limit(2m)
  var attempt = visit(
    each("hall=adraaYAZZZZZZeobvaxx", "hall=acrcaqAZZZZZZeocbrcAqrrA", "hall=adraaYAeoZZZZZZbvaxx")
  )

  attempt.wait(10.0)
  expect attempt.is_done() and attempt.met == [true, true, true, true]
}

test "a cat doesn't ride on the floor by the sofa, on a shelf over it, or between two corners" {
  set_time_limit(2m)
  var attempt = visit(
    each(
      "hall=arraaYAZZZZZZHycqrrAJrKA",
      "hall=asraaYAZZZZZZznbxpBq",
      "hall=asraaYAZZZZZZzncwpyrApCr",
    )
  )

  attempt.wait(13.0)
  expect not attempt.is_done() and attempt.met == [true, false, true, true]
}

// The sofa is in the middle of the room, with a hollow in it and spilled beads to its right.
fn with_spill_and_hollow() -> Attempt {
  var attempt = visit("hall=asraaYAZZZZZZUya")
  attempt.wait(2.0)
  attempt.obey(:toggle_zipper)
  attempt.wait(1.0)
  attempt.obey(:toggle_zipper)
  attempt.wait(4.0)
  attempt.drag([at(740.0, 450.0), at(740.0, 690.0)])
  expect 450 <= attempt.room.bag.inside_count() < 470
  attempt
}

fn Attempt.cat(self) -> Vector { @room.placed()[0].position }

// How far the cat is from the nearest of these places, less her own radius.
fn Attempt.cats_gap_to(self, places: [Vector]) -> F64 {
  (places.map(it => it.distance_to(@cat())).min() else panic("there are some")) - 46.0
}

test "a cat rides on spilled beads that lie in a hollow of the sofa" {
  set_time_limit(2m)
  var attempt = with_spill_and_hollow()
  attempt.drag([at(1075.0, 765.0), at(1075.0, 500.0), at(740.0, 500.0), at(740.0, 660.0)])
  attempt.drag([attempt.cat(), at(1300.0, 450.0), at(740.0, 450.0), at(740.0, 600.0)])
  expect attempt.ends_done() and attempt.met == [true, true, true, true]
  expect attempt.cats_gap_to(attempt.room.bag.cover) > 7.0
}

test "a cat doesn't ride on spilled beads that lie on the floor beside the sofa" {
  set_time_limit(2m)
  var attempt = with_spill_and_hollow()
  x = each(1030.0, 1075.0)
  attempt.drag([attempt.cat(), at(1300.0, 600.0), at(x, 600.0), at(x, 700.0)])
  expect not attempt.ends_done() and attempt.met == [true, false, true, true]
  expect attempt.cat().y < 730.0
}

test "a cat doesn't ride while the hand has her, even if she's on the sofa" {
  var attempt = visit("hall=adraaYAZZZZZZkobvaxx")
  attempt.wait(1.4)
  expect attempt.met[1]
  attempt.hold_along([attempt.cat(), attempt.cat() + at(0.0, 5.0)])
  expect not attempt.met[1]
  attempt.obey(:let_go)
  expect attempt.ends_done()
}

// Takes back the last grab, and expects the room of `before`, with the same future.
fn Attempt.expect_back_to(edit self, before: Attempt) {
  expect @can_take_back()
  @obey(:take_back)
  expect not @can_take_back() and @room.palm() is none
  var untouched = copy before
  for _ in 0..20 {
    expect @room.bag.cover == untouched.room.bag.cover
    expect @room.bag.beads == untouched.room.bag.beads
    expect @room.placed() == untouched.room.placed()
    expect (@room.air, @room.zip) == (untouched.room.air, untouched.room.zip)
    @tick()
    untouched.tick()
  }
}

fn Attempt.expect_no_take_back(edit self) {
  before = copy self
  @obey(:take_back)
  expect not before.can_take_back() and self == before
}

test "a drag into the doorway is taken back, once, whether or not it has ended" {
  var attempt = begin(:doorway)
  attempt.wait(0.5)
  attempt.expect_no_take_back()
  before = copy attempt
  path = [at(400.0, 700.0), at(900.0, 700.0)]
  if each(false, true) { attempt.drag(path) } else { attempt.hold_along(path) }
  expect attempt.tip(1.0, 0.0).x > 700.0
  attempt.expect_back_to(before)
  expect attempt.room.bag.inside_count() == 500
  attempt.expect_no_take_back()
}

test "taking back the cat leaves the ball in its hollow, and she can be taken back again" {
  set_time_limit(2m)
  var attempt = begin(:free_play)
  attempt.drag([at(250.0, 264.0), at(500.0, 200.0)])
  attempt.wait(1.0)
  for _ in 0..2 {
    before = copy attempt
    attempt.drag([at(1380.0, 254.0), at(650.0, 200.0)])
    expect attempt.room.placed()[3].position.y > 500.0
    attempt.expect_back_to(before)
    attempt.expect_no_take_back()
    expect attempt.room.placed()[3].position.distance_to(at(1380.0, 254.0)) < 1.0
    expect attempt.room.placed()[0].position.y > 600.0
  }
}

test "what was falling falls on, and a pump that was halfway goes on from there" {
  var attempt = begin(:free_play)
  attempt.obey(:toggle_pump)
  attempt.hold_along([at(250.0, 264.0), at(500.0, 100.0)])
  attempt.obey(:toggle_pump)
  attempt.obey(:let_go)
  attempt.wait(0.5)
  before = copy attempt
  attempt.drag([at(900.0, 100.0), at(560.0, 700.0)])
  attempt.pump()
  attempt.expect_back_to(before)
  expect attempt.room.placed()[0].position.y > before.room.placed()[0].position.y + 100.0
  expect 0.0 < attempt.room.air.vacuum < before.room.air.vacuum
}

test "a grab that follows another with no tick between is taken back by itself" {
  var attempt = begin(:cargo)
  attempt.hold_along([at(750.0, 450.0), at(750.0, 730.0)])
  attempt.obey(:let_go)
  before = copy attempt
  attempt.hold_along([at(900.0, 720.0), at(900.0, 300.0)])
  attempt.expect_back_to(before)
}

test "taking back leaves the clock running, and a job that's done stays done" {
  var attempt = Attempt(:hall(all_rug))
  attempt.wait(1.0)
  attempt.obey(:press(at(1100.0, 300.0)))
  attempt.wait(2.0)
  attempt.obey(:take_back)
  expect attempt.tenths() == 30
  for _ in 0..89 { attempt.tick() }
  expect not attempt.is_done()
  attempt.tick()
  expect attempt.is_done() and attempt.tenths() == 45

  before = copy attempt
  attempt.drag([at(300.0, 720.0), at(300.0, 300.0)])
  attempt.expect_back_to(before)
  expect attempt.is_done() and attempt.tenths() == 45 and attempt.met == [true, true, true]
}

test "taking back starts the second and a half afresh, and can't undo it once it's over" {
  var attempt = Attempt(:hall(all_rug))
  attempt.obey(:press(at(1100.0, 300.0)))
  attempt.obey(:let_go)
  ticks = each(89, 90)
  for _ in 0..ticks { attempt.tick() }
  attempt.obey(:take_back)
  expect attempt.is_done() == (ticks == 90)
  attempt.wait(2.0)
  expect attempt.is_done() and attempt.ticks_taken == if ticks == 90 { 90 } else { 89 + 90 }
}

test "spilled beads that a fist has scattered go back to their places" {
  var attempt = begin(:free_play)
  attempt.obey(:toggle_zipper)
  attempt.wait(1.0)
  attempt.obey(:toggle_zipper)
  attempt.wait(3.0)
  before = copy attempt
  attempt.drag([at(1000.0, 600.0), at(1000.0, 770.0), at(850.0, 770.0)])
  expect before.room.bag.beads.size.any_below(i => {
    bead = before.room.bag.beads[i]
    not bead.is_inside and bead.position.distance_to(attempt.room.bag.beads[i].position) > 50.0
  })

  attempt.expect_back_to(before)
  expect attempt.room.bag.spilled_count() == before.room.bag.spilled_count()
}

test "a spill can't be taken back, whether the zipper is open or shut again" {
  var attempt = begin(:free_play)
  orders: [Order] = [:press(at(900.0, 100.0)), :toggle_zipper]
  for order in if each(false, true) { orders } else { orders.reversed() } { attempt.obey(order) }
  expect attempt.can_take_back()
  attempt.wait(1.0)
  expect attempt.room.bag.spilled_count() > 0
  attempt.expect_no_take_back()

  attempt.obey(:toggle_zipper)
  attempt.wait(1.0)
  attempt.expect_no_take_back()
}

// An empty cover has nothing to spill.
test "with no bead in or out, a grab is taken back unless that would open the zipper" {
  set_time_limit(2m)
  var attempt = begin(:cargo, 0)
  states = ["open", "closing", "shut"]
  (then, now) = (each(0..3), each(0..3))
  attempt.set_zipper(states[then])
  before = copy attempt
  attempt.obey(:press(at(900.0, 100.0)))
  attempt.set_zipper(states[now])
  expect attempt.room.bag.inside_count() == 0
  if now <= then { attempt.expect_back_to(before) } else { attempt.expect_no_take_back() }
}

fn Attempt.set_zipper(edit self, state: Str) {
  if not @room.zip.is_open { @obey(:toggle_zipper) }
  if state != "open" { @obey(:toggle_zipper) }
  @wait(if state == "shut" { 0.7 } else { 0.2 })
}
