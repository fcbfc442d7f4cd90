// A room with the bag in it.
import ../rules/bag { Bag, stays_sealed }
import ../rules/outline { encloses }
import ../rules/vector { Vector }
import ./air { Air }
import ./body { Body, are_only_pushed }
import ./contact { Press, press_together }
import ./cover
import ./hand { Hand, fist_radius }
import ./neighbors { Neighbors }
import ./pace { steps_a_tick, tick_time }
import ./rustle { Trail, rustle_of }
import ./sewing
import ./shapes { Wall }
import ./snags { Snags }
import ./support { Part, Supports }
import ./things { Placed, Thing }
import ./zipper { Zipper }

pub type World {
  pub readonly bag: Bag,
  pub readonly air: Air = Air {},
  pub readonly zip: Zipper,
  pub readonly walls: List<Wall>,
  contents: List<Thing>,
  // The knots come first, then the beads, and then the things. The palm is last, while the hand is
  // closed.
  bodies: List<Body>,
  closed_hand: Hand? = none,
  pointer: Vector = Vector {},
  neighbors: Neighbors = Neighbors(),
  trail: Trail,
  // How many ticks the bag has refused at their first try, because they would have broken a rule.
  pub readonly refusals: Int = 0,
}
  // The bag is sealed just when its zipper is drawn shut, and its mouth is where the zipper is.
  claim @bag.is_shut == @zip.is_shut()
  claim @bag.mouth.first_knot == @zip.first_knot - 1 and @bag.mouth.last_knot == @zip.last_knot + 1
  // An open bag holds no vacuum.
  claim if @zip.is_open { not @zip.is_shut() and @air == Air {} }
  claim 0.0 <= @air.vacuum <= 1.0
  // Nothing that can be done in a room makes or loses a bead, and only unzipping unseals the bag.
  claim every method { @bag.starting_count == old @bag.starting_count }
  claim every method except [open_zipper] { stays_sealed(old @bag, @bag) }

pub fn World.new(walls: [Wall], bag_at: Vector, bead_count: Int, contents: [Placed] = []) -> World {
  claim not result.bag.was_ever_opened and result.bag.starting_count == bead_count

  sewing.Pattern { knots, beads } = sewing.pattern(bag_at, bead_count)
  zip = Zipper(knots.size)
  bag = Bag.sewn(positions(knots), positions(beads), zip.mouth())
    else panic("a new cover fits its beads")
  World {
    bag,
    zip,
    walls,
    contents: contents.map(it => it.thing),
    bodies: knots + beads + contents.map(it => it.as_body()),
    trail: Trail(positions(beads)),
  }
}

fn positions(bodies: [Body]) -> List<Vector> { bodies.map(it => it.position) }

fn World.first_bead(self) -> Int { @bag.cover.size }
fn World.after_beads(self) -> Int { @bag.cover.size + @bag.beads.size }
fn World.beads(self) -> [Body] { @bodies[@first_bead()..@after_beads()] }
fn World.knot_places(self) -> List<Vector> { positions(@bodies[..@first_bead()]) }
fn World.bead_places(self) -> List<Vector> { positions(@beads()) }

// Closes the hand at this point, or draws it there if it's already closed.
pub fn World.hold_at(edit self, pointer: Vector) {
  @pointer = pointer
  if @closed_hand is none {
    spot = @spot_to_grip(pointer)
    @closed_hand = Hand.close(edit @bodies, pointer, spot)
  }
}

// The middle of the nearest body, unless there's room here for a fist. There's never room for one
// inside the cover, even where it's empty.
pub fn World.spot_to_grip(self, pointer: Vector) -> Vector? {
  nearest = try @bodies.min_by(it => it.gap_to(pointer))
  is_near = nearest.gap_to(pointer) < fist_radius or encloses(@bag.cover, pointer)
  if is_near { nearest.position } else { none }
}

pub fn World.let_go(edit self) {
  claim @closed_hand is none

  if @closed_hand.take() is some(held) { @bodies.truncate(held.palm) }
}

pub fn World.palm(self) -> Body? { @bodies[(try @closed_hand).palm] }

pub fn World.placed(self) -> List<Placed> {
  List.filled_by(@contents.size, i => {
    it = @bodies[@after_beads() + i]
    Placed { thing: @contents[i], position: it.position, angle: it.angle }
  })
}

// How much of a thing's weight the sofa bears, from 0 to 1. The things are numbered as in `placed`.
pub fn World.share_on_sofa(self, thing: Int) -> F64 {
  parts = List.filled_by(@bodies.size, body => @part_of(body))
  var supports = Supports(parts, @bodies, @walls, @neighbors.contacts)
  supports.share_on_sofa(parts[@after_beads() + thing])
}

fn World.part_of(self, body: Int) -> Part {
  bead = @bag.beads.get(body - @first_bead())
  if body < @first_bead() or bead?.is_inside == true { return :sofa }
  is_hand = @closed_hand is some(held) and (body == held.palm or held.holds(body))
  if is_hand { :hand } else { :loose(body) }
}

pub fn World.presses(self) -> List<Press> {
  @neighbors.contacts.filter_map(it => {
    :body(other) = it.partner else return none
    if it.grip.push == 0.0 or other < @first_bead() or it.body >= @after_beads() { return none }
    Press {
      first: u16(it.body - @first_bead()),
      second: u16(other - @first_bead()),
      push: it.grip.push,
    }
  })
}

pub fn World.rustle(self) -> F64 { rustle_of(@beads(), @presses(), @trail) }

// When the pump stops, the valve opens. An unzipped bag can't be pumped.
pub fn World.set_pumping(edit self, is_pumping: Bool) {
  @air.is_pumping = is_pumping and not @zip.is_open
}

pub fn World.open_zipper(edit self) {
  claim @zip.is_open and not @bag.is_shut

  @zip.open()
  @bag.set_shut(false)
  @air = Air {}
}

// The bag isn't shut until the zipper has run all the way, some ticks later.
pub fn World.start_closing_zipper(edit self) {
  claim not @zip.is_open and identical(@bag, old @bag)

  @zip.is_open = false
}

// Going back mustn't reopen a zipper that's only closing, either.
pub fn World.can_return_to(self, earlier: World) -> Bool {
  @bag.can_return_to(earlier.bag) and (@zip.is_open or not earlier.zip.is_open)
}

pub fn World.return_to(edit self, earlier: World) {
  proved require @can_return_to(earlier)

  claim @is_just_like(earlier)

  var bag = copy @bag
  bag.return_to(earlier.bag)
  self = World { ..earlier, bag }
}

// Everything is the same, down to each body's speed and each contact's grip.
pub spec fn World.is_just_like(self, other: World) -> Bool {
  @bag.is_just_like(other.bag) and identical(self, World { ..other, bag: @bag })
}

pub fn World.tick(edit self) {
  // Only the player opens the zipper, and no bead gets in or out while it's shut.
  claim if old @zip.is_shut() { @zip.is_shut() }
  claim if old @zip.is_shut() {
    every i, bead in old @bag.beads { @bag.beads[i].is_inside == bead.is_inside }
  }

  // At other times a bead gets in or out only through its mouth.
  claim passes_only_by_mouth(old @bag, @bag)

  // A tick that's lawful by itself is left alone, whatever was refused before it.
  spec free = (old self).tried_freely()
  claim @refusals == old @refusals + if free is none { 1 } else { 0 }
  claim if free is some(it) { identical(@bodies, it.bodies) }
  claim if free is some(it) {
    identical((@bag.cover, @bag.beads), (it.bag.cover, it.bag.beads))
  }

  // No refusal holds up the zipper.
  claim if not old @zip.is_open {
    identical(@zip.closure, min(old @zip.closure + tick_time / 0.6, 1.0))
  }

  @air.pass(tick_time)
  bodies_before = copy @bodies
  neighbors_before = replace(edit @neighbors, Neighbors())
  if not @try_steps(neighbors_before, Snags()) {
    @refusals += 1
    @try_with_snags(bodies_before, neighbors_before)
  }

  @trail.add(@bead_places())
  @zip.pass(tick_time)
  @bag.set_shut(@zip.is_shut())
}

spec fn passes_only_by_mouth(before: Bag, after: Bag) -> Bool {
  every i, bead in before.beads {
    after.beads[i].is_inside == bead.is_inside
      or after.mouth.is_passed(before.cover, bead.position, after.cover, after.beads[i].position)
  }
}

// The room after a tick in which nothing is held, or none if that would break a rule.
fn World.tried_freely(self) -> World? {
  var next = copy self
  next.air.pass(tick_time)
  next.neighbors = Neighbors()
  if next.try_steps(@neighbors, Snags()) { next } else { none }
}

// Starts a refused tick again, and holds more of the bag still each time, until it's accepted.
fn World.try_with_snags(edit self, bodies_before: [Body], neighbors_before: Neighbors) {
  claim identical(@zip, old @zip) and @refusals == old @refusals
  claim passes_only_by_mouth(old @bag, @bag)

  places = @bag.cover + @bag.beads.map(it => it.position)
  var snags = Snags()
  loop {
    invariant identical(@bag, old @bag)

    snags.catch_near(places, @bag.trouble_spots(@knot_places(), @bead_places()))
    @bodies = bodies_before
    if @try_steps(neighbors_before, snags) { return }
  }
}

// Takes a tick's steps, and returns whether the bag accepts where they end.
fn World.try_steps(edit self, neighbors_before: Neighbors, snags: Snags) -> Bool {
  claim if result { passes_only_by_mouth(old @bag, @bag) } else { identical(@bag, old @bag) }
  claim identical(@zip, old @zip) and @refusals == old @refusals

  snags.hold(edit @bodies)
  @neighbors = @neighbors_after(neighbors_before)
  for _ in 0..steps_a_tick {
    @step()
    snags.hold(edit @bodies)
  }

  @bag.move_to(@knot_places(), @bead_places())
}

fn World.step(edit self) {
  proved require @contacts_need_touch()

  claim @contacts_need_touch()
  claim @bodies.size == (old @bodies).size
  claim identical(@bag, old @bag) and identical(@zip, old @zip)

  // A bead that nothing has a hold on moves just as it would if it were alone.
  claim every i in @bag.cover.size..@bodies.size {
    identical(@bodies[i], (old @bodies)[i].stepped()) or @has_hold_on(i)
  }

  if @neighbors.is_stale(@bodies) { @find_contacts() }
  @gather_forces()
  for edit it in @bodies { it.step() }
}

// Every force but gravity and the air's drag comes from here.
fn World.gather_forces(edit self) {
  proved require @contacts_need_touch()

  claim @contacts_need_touch()
  claim identical(@bag, old @bag) and identical(@zip, old @zip)
  claim are_only_pushed(old @bodies, @bodies)
  claim every it in @neighbors.contacts { it.is_lawful(old @bodies, @walls) }

  // Pumped or not, a bead feels nothing unless something is pressing on it or the hand has it.
  claim every i in @bag.cover.size..@bodies.size {
    identical(@bodies[i], (old @bodies)[i]) or @has_hold_on(i)
  }

  press_together(edit @neighbors.contacts, edit @bodies, @walls)
  knot_count = @first_bead()
  cover.pull_links(edit @bodies[..knot_count])
  cover.part_folds(edit @bodies[..knot_count])
  @air.press_on(edit @bodies[..knot_count])
  if @closed_hand is some(held) { held.act(edit @bodies, @pointer) }
}

spec fn World.has_hold_on(self, body: Int) -> Bool {
  (@closed_hand is some(held) and (body == held.palm or held.holds(body)))
    or any it in @neighbors.contacts { it.joins(body) and it.grip.push > 0.0 }
}

spec fn World.contacts_need_touch(self) -> Bool {
  every it in @neighbors.contacts { it.needs_touch(@bodies, @walls) }
}

fn World.find_contacts(edit self) {
  claim @contacts_need_touch()

  @neighbors = @neighbors_after(@neighbors)
}

fn World.neighbors_after(self, known: Neighbors) -> Neighbors {
  claim every it in result.contacts { it.needs_touch(@bodies, @walls) }

  knot_count = @first_bead()
  known.refreshed(@bodies, @walls, (later, earlier) => {
    reach = @bodies[later].radius + @bodies[earlier].radius
    if later < knot_count { return cover.knot_reach(later, earlier, knot_count, reach) }
    if @bodies[later].kind == :bead { reach * @zip.solidity(earlier) } else { reach }
  })
}
