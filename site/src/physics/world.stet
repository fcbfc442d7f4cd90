// A room with the bag in it.
import ../rules/bag { Bag }
import ../rules/vector { Vector }
import ./air { Air }
import ./body { Body }
import ./cover
import ./hand { Hand }
import ./neighbors { Neighbors }
import ./sewing
import ./shapes { Wall }
import ./zipper { Zipper }

pub const ticks_a_second = 60
const tick_time = 1.0 / F64(ticks_a_second)
const steps_a_tick = 40

// Two beads that are pressed together, by their numbers.
pub data Press { first: u16, second: u16, push: F64 }

pub type World {
  pub readonly bag: Bag,
  pub readonly air: Air = Air {},
  pub readonly zip: Zipper,
  pub readonly walls: List<Wall>,
  // The knots come first, and then the beads. The palm is last, while the hand is closed.
  bodies: List<Body>,
  closed_hand: Hand? = none,
  pointer: Vector = Vector {},
  neighbors: Neighbors = Neighbors(),
  // How many ticks the bag has refused, because they would have broken a rule.
  pub readonly refusals: Int = 0,
}

pub fn World.new(walls: [Wall], bag_at: Vector, bead_count: Int) -> World {
  sewing.Pattern { knots, beads } = sewing.pattern(bag_at, bead_count)
  bag = Bag.sewn(positions(knots), positions(beads)) else panic("a new cover fits its beads")
  World { bag, zip: Zipper(knots.size), walls, bodies: knots + beads }
}

fn positions(bodies: [Body]) -> List<Vector> { bodies.map(it => it.position) }

fn World.first_bead(self) -> Int { @bag.cover.size }
fn World.after_beads(self) -> Int { @bag.cover.size + @bag.beads.size }

// Closes the hand at this point, or draws it there if it's already closed.
pub fn World.press(edit self, pointer: Vector) {
  @pointer = pointer
  if @closed_hand is none { @closed_hand = Hand.close(edit @bodies, pointer) }
}

pub fn World.let_go(edit self) {
  if @closed_hand.take() is some(held) { @bodies.truncate(held.palm) }
}

pub fn World.palm(self) -> Body? { @bodies[(try @closed_hand).palm] }

pub fn World.presses(self) -> List<Press> {
  @neighbors.contacts.filter_map(it => {
    :body(other) = it.partner else return none
    if it.grip.push == 0.0 or other < @first_bead() or it.body >= @after_beads() { return none }
    Press {
      first: u16(it.body - @first_bead()),
      second: u16(other - @first_bead()),
      push: it.grip.push,
    }
  })
}

// When the pump stops, the valve opens. An unzipped bag can't be pumped.
pub fn World.set_pumping(edit self, is_pumping: Bool) {
  @air.is_pumping = is_pumping and @zip.is_closing
}

pub fn World.set_zipped(edit self, is_zipped: Bool) {
  if is_zipped {
    @zip.is_closing = true
  } else {
    @zip.open()
    @air = Air {}
  }
}

pub fn World.tick(edit self) {
  @air.pass(tick_time)
  @zip.pass(tick_time)
  @bag.set_zipped(@zip.is_shut())
  @find_contacts()
  before = copy @bodies
  for _ in 0..steps_a_tick { @step() }

  knots = positions(@bodies[..@first_bead()])
  beads = positions(@bodies[@first_bead()..@after_beads()])
  if not @bag.move_to(knots, beads) {
    // Everything stops dead where it was, as it would against a cover that can't give any more.
    @bodies = before.map(it => Body { ..it, velocity: Vector {}, spin: 0.0 })
    @refusals += 1
  }
}

fn World.step(edit self) {
  if @neighbors.is_stale(@bodies) { @find_contacts() }
  for edit contact in @neighbors.contacts { contact.act(edit @bodies, @walls) }
  knot_count = @first_bead()
  cover.pull_links(edit @bodies[..knot_count])
  @air.press_on(edit @bodies[..knot_count])
  if @closed_hand is some(held) { held.act(edit @bodies, @pointer) }
  for edit it in @bodies { it.step() }
}

fn World.find_contacts(edit self) {
  knot_count = @first_bead()
  @neighbors.refresh(@bodies, @walls, (later, earlier) => {
    reach = @bodies[later].radius + @bodies[earlier].radius
    if later < knot_count { return cover.knot_reach(later, earlier, knot_count, reach) }
    if @bodies[later].kind == :bead { reach * @zip.solidity(earlier) } else { reach }
  })
}
