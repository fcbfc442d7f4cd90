// One tick. The physics takes its steps, and the bag accepts or refuses where they end.
part of world

pub fn World.tick(edit self) {
  // Only the player opens the zipper, and no bead gets in or out while it's shut.
  claim if old @zip.is_shut() { @zip.is_shut() }
  claim if old @zip.is_shut() {
    every i, bead in old @bag.beads { @bag.beads[i].is_inside == bead.is_inside }
  }

  // At other times a bead gets in or out only through its mouth.
  claim passes_only_by_mouth(old @bag, @bag)

  // A tick that's lawful by itself is left alone, whatever was refused before it.
  spec free = (old self).tried_freely()
  claim @refusals == old @refusals + if free is none { 1 } else { 0 }
  claim if free is some(it) { identical(@bodies, it.bodies) }
  claim if free is some(it) {
    identical((@bag.cover, @bag.beads), (it.bag.cover, it.bag.beads))
  }

  // No refusal holds up the zipper.
  claim if not old @zip.is_open {
    identical(@zip.closure, min(old @zip.closure + tick_time / 0.6, 1.0))
  }

  @air.pass(tick_time)
  bodies_before = copy @bodies
  neighbors_before = replace(edit @neighbors, Neighbors())
  if not @try_steps(neighbors_before, Snags()) {
    @refusals += 1
    @try_with_snags(bodies_before, neighbors_before)
  }

  @trail.add(@bead_places())
  @zip.pass(tick_time)
  @bag.set_shut(@zip.is_shut())
}

spec fn passes_only_by_mouth(before: Bag, after: Bag) -> Bool {
  every i, bead in before.beads {
    after.beads[i].is_inside == bead.is_inside
      or after.mouth.is_passed(before.cover, bead.position, after.cover, after.beads[i].position)
  }
}

// The room after a tick in which nothing is held, or none if that would break a rule.
fn World.tried_freely(self) -> World? {
  var next = copy self
  next.air.pass(tick_time)
  next.neighbors = Neighbors()
  if next.try_steps(@neighbors, Snags()) { next } else { none }
}

// Takes a tick's steps, and returns whether the bag accepts where they end.
fn World.try_steps(edit self, neighbors_before: Neighbors, snags: Snags) -> Bool {
  claim if result { passes_only_by_mouth(old @bag, @bag) } else { identical(@bag, old @bag) }
  claim identical(@zip, old @zip) and @refusals == old @refusals

  snags.hold(edit @bodies)
  @neighbors = @neighbors_after(neighbors_before)
  for _ in 0..steps_a_tick {
    @step()
    snags.hold(edit @bodies)
  }

  @bag.move_to(@knot_places(), @bead_places())
}
