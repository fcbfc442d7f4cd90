// The bag and the rules that it keeps. The physics only proposes where the cover and the beads go
// next. A Bag decides whether they may, and the page draws nothing but what it has accepted.
import ./mouth { Mouth }
import ./outline { crosses_itself, edge_length, edges_cross, encloses }
import ./vector { Vector }

// The cover is a loop of knots, and no link between two of them is ever longer than this.
pub const link_limit = 10.0

pub data Bead { position: Vector, is_inside: Bool }

pub type Bag {
  pub readonly cover: List<Vector>,
  pub readonly beads: List<Bead>,
  pub readonly starting_count: Int,
  pub readonly mouth: Mouth,
  pub readonly is_shut: Bool = true,
  pub readonly was_ever_opened: Bool = false,
}
  // The cover never stretches beyond its limit.
  claim every link in 0..@cover.size { edge_length(@cover, link) <= link_limit }
  // The cover never crosses itself, which would muddle its inside with its outside.
  claim not crosses_itself(@cover)
  // A bead counts as inside exactly when the cover surrounds it.
  claim every bead in @beads { bead.is_inside == encloses(@cover, bead.position) }
  // Every bead stays inside until the zipper is opened.
  claim @was_ever_opened or (@is_shut and every bead in @beads { bead.is_inside })
  // No bead is ever made or lost.
  claim @beads.size == @starting_count
  claim @mouth.last_knot < @cover.size

// If the bag was shut then it still is, it hasn't been opened for the first time in between, and
// every bead is on the side where it was.
pub spec fn stays_sealed(before: Bag, after: Bag) -> Bool {
  not before.is_shut
    or (after.is_shut
      and after.was_ever_opened == before.was_ever_opened
      and after.beads.size == before.beads.size
      and every i, bead in before.beads { after.beads[i].is_inside == bead.is_inside })
}

// Gives none if the cover is overstretched or tangled, or if it leaves a bead out.
pub fn Bag.sewn(cover: [Vector], beads: [Vector], mouth: Mouth) -> Bag? {
  require mouth.last_knot < cover.size

  claim if result is some(bag) { not bag.was_ever_opened and bag.inside_count() == beads.size }
  claim if result is some(bag) { identical(bag.cover, cover) and bag.mouth == mouth }

  if is_overstretched(cover) or crosses_itself(cover) { return none }
  if not beads.all(bead => encloses(cover, bead)) { return none }
  Bag {
    cover,
    beads: beads.map(position => Bead { position, is_inside: true }),
    starting_count: beads.size,
    mouth,
  }
}

pub fn Bag.inside_count(self) -> Int { @beads.count(bead => bead.is_inside) }

pub fn Bag.spilled_count(self) -> Int {
  claim @inside_count() + result == @starting_count
  claim @was_ever_opened or result == 0

  @beads.count(bead => not bead.is_inside)
}

pub fn Bag.set_shut(edit self, is_shut: Bool) {
  claim @is_shut == is_shut and @was_ever_opened == (old @was_ever_opened or not is_shut)
  claim identical(@beads, old @beads) and identical(@cover, old @cover) and @mouth == old @mouth

  @is_shut = is_shut
  if not is_shut { @was_ever_opened = true }
}

// Moves the cover and the beads, unless that would break a rule. Returns whether they moved.
pub fn Bag.move_to(edit self, cover: [Vector], beads: [Vector]) -> Bool {
  require cover.size == @cover.size, beads.size == @beads.size

  spec keeps_limit = every link in 0..cover.size { edge_length(cover, link) <= link_limit }
  spec keeps_beads = every i, bead in old @beads {
    encloses(cover, beads[i]) == bead.is_inside
      or (not old @is_shut and (old @mouth).is_passed(old @cover, bead.position, cover, beads[i]))
  }

  claim result == (keeps_limit and not crosses_itself(cover) and keeps_beads)
  claim if identical(cover, old @cover) and identical(beads, (old @beads).map(it => it.position)) {
    result
  }

  claim if not result { identical(self, old self) }
  claim if result { identical(@cover, cover) }
  claim if result {
    every i, bead in @beads { identical(bead.position, beads[i]) }
  }

  claim @starting_count == old @starting_count and @is_shut == old @is_shut
  claim @was_ever_opened == old @was_ever_opened and @mouth == old @mouth

  // Nothing gets in or out of a shut bag, even one that has been open before.
  claim if @is_shut {
    every i, bead in old @beads { @beads[i].is_inside == bead.is_inside }
  }

  // Even when it's open, the only way in or out is its mouth.
  claim every i, bead in old @beads {
    @beads[i].is_inside == bead.is_inside
      or @mouth.is_passed(old @cover, bead.position, @cover, @beads[i].position)
  }

  if is_overstretched(cover) or crosses_itself(cover) { return false }
  moved = beads.map(position => Bead { position, is_inside: encloses(cover, position) })
  if moved.size.any_below(i => @is_leak(@beads[i], cover, moved[i])) { return false }

  @cover = cover
  @beads = moved
  true
}

// Going back is a jump, and not a way through the mouth, so no bead may change sides by it. Nor may
// it unzip the bag.
pub fn Bag.can_return_to(self, earlier: Bag) -> Bool {
  (earlier.is_shut or not @is_shut)
    and earlier.beads.size == @beads.size
    and @beads.size.all_below(i => earlier.beads[i].is_inside == @beads[i].is_inside)
}

// A bag that has been opened since then still remembers that.
pub fn Bag.return_to(edit self, earlier: Bag) {
  proved require @can_return_to(earlier)

  claim @is_just_like(earlier) and @was_ever_opened == old @was_ever_opened

  self = Bag { ..earlier, was_ever_opened: @was_ever_opened }
}

pub spec fn Bag.is_just_like(self, other: Bag) -> Bool {
  identical((@cover, @beads), (other.cover, other.beads))
    and (@starting_count, @mouth, @is_shut) == (other.starting_count, other.mouth, other.is_shut)
}

// Where the links and beads now are that would break a rule if they made this move.
pub fn Bag.trouble_spots(self, cover: [Vector], beads: [Vector]) -> List<Vector> {
  require cover.size == @cover.size, beads.size == @beads.size

  var spots = List<Vector>()
  for link, knot in @cover {
    is_crossed = link.any_below(earlier => edges_cross(cover, earlier, link))
    if is_crossed or not edge_length(cover, link) <= link_limit { spots.push(knot) }
  }

  for i, bead in @beads {
    moved = Bead { position: beads[i], is_inside: encloses(cover, beads[i]) }
    if @is_leak(bead, cover, moved) { spots.push(bead.position) }
  }

  spots
}

// Whether a bead would have gone through the cloth, or through a zipper that's shut.
fn Bag.is_leak(self, bead: Bead, cover: [Vector], moved: Bead) -> Bool {
  require cover.size == @cover.size

  moved.is_inside != bead.is_inside
    and (@is_shut or not @mouth.is_passed(@cover, bead.position, cover, moved.position))
}

// A length that isn't a number counts as too long.
fn is_overstretched(cover: [Vector]) -> Bool {
  not cover.size.all_below(link => edge_length(cover, link) <= link_limit)
}
