// A room with the bag in it. The files in world/ are parts of this one, and share its imports.
import ../rules/bag { Bag, stays_sealed }
import ../rules/outline { encloses }
import ../rules/vector { Vector }
import ./air { Air }
import ./body { Body, are_only_pushed }
import ./contact { Press, press_together }
import ./cover
import ./hand { Hand, fist_radius }
import ./neighbors { Neighbors }
import ./pace { steps_a_tick, tick_time }
import ./rustle { Trail, rustle_of }
import ./sewing
import ./shapes { Wall }
import ./snags { Snags }
import ./support { Part, Supports }
import ./things { Placed, Thing }
import ./zipper { Zipper }

part world/handling, world/measures, world/refusals, world/step, world/tick

pub type World {
  pub readonly bag: Bag,
  pub readonly air: Air = Air {},
  pub readonly zip: Zipper,
  pub readonly walls: List<Wall>,
  contents: List<Thing>,
  // The knots come first, then the beads, and then the things. The palm is last, while the hand is
  // closed.
  bodies: List<Body>,
  closed_hand: Hand? = none,
  pointer: Vector = Vector {},
  neighbors: Neighbors = Neighbors(),
  trail: Trail,
  // How many ticks the bag has refused at their first try, because they would have broken a rule.
  pub readonly refusals: Int = 0,
}
  // The bag is sealed just when its zipper is drawn shut, and its mouth is where the zipper is.
  claim @bag.is_shut == @zip.is_shut()
  claim @bag.mouth.first_knot == @zip.first_knot - 1 and @bag.mouth.last_knot == @zip.last_knot + 1
  // An open bag holds no vacuum.
  claim if @zip.is_open { not @zip.is_shut() and @air == Air {} }
  claim 0.0 <= @air.vacuum <= 1.0
  // Nothing that can be done in a room makes or loses a bead, and only unzipping unseals the bag.
  claim every method { @bag.starting_count == old @bag.starting_count }
  claim every method except [open_zipper] { stays_sealed(old @bag, @bag) }

pub fn World.new(walls: [Wall], bag_at: Vector, bead_count: Int, contents: [Placed] = []) -> World {
  claim not result.bag.was_ever_opened and result.bag.starting_count == bead_count

  sewing.Pattern { knots, beads } = sewing.pattern(bag_at, bead_count)
  zip = Zipper(knots.size)
  bag = Bag.sewn(positions(knots), positions(beads), zip.mouth())
    else panic("a new cover fits its beads")
  World {
    bag,
    zip,
    walls,
    contents: contents.map(it => it.thing),
    bodies: knots + beads + contents.map(it => it.as_body()),
    trail: Trail(positions(beads)),
  }
}

fn positions(bodies: [Body]) -> List<Vector> { bodies.map(it => it.position) }

// This is also the number of the first bead among the bodies.
fn World.knot_count(self) -> Int {
  // The claims about beads start from here, so they mustn't take it on trust.
  claim result == @bag.cover.size

  @bag.cover.size
}

fn World.first_thing(self) -> Int { @knot_count() + @bag.beads.size }
fn World.beads(self) -> [Body] { @bodies[@knot_count()..@first_thing()] }
fn World.knot_places(self) -> List<Vector> { positions(@bodies[..@knot_count()]) }
fn World.bead_places(self) -> List<Vector> { positions(@beads()) }

// Going back mustn't reopen a zipper that's only closing, either.
pub fn World.can_return_to(self, earlier: World) -> Bool {
  @bag.can_return_to(earlier.bag) and (@zip.is_open or not earlier.zip.is_open)
}

pub fn World.return_to(edit self, earlier: World) {
  proved require @can_return_to(earlier)

  claim @is_just_like(earlier)

  var bag = copy @bag
  bag.return_to(earlier.bag)
  self = World { ..earlier, bag }
}

// Everything is the same, down to each body's speed and each contact's grip.
pub spec fn World.is_just_like(self, other: World) -> Bool {
  @bag.is_just_like(other.bag) and identical(self, World { ..other, bag: @bag })
}
