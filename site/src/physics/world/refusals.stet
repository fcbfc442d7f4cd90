// How a tick goes on once the bag has refused it.
part of world

// Starts a refused tick again, and holds more of the bag still each time, until it's accepted.
fn World.try_with_snags(edit self, bodies_before: [Body], neighbors_before: Neighbors) {
  claim identical(@zip, old @zip) and @refusals == old @refusals
  claim passes_only_by_mouth(old @bag, @bag)

  places = @bag.cover + @bag.beads.map(it => it.position)
  var snags = Snags()
  loop {
    invariant identical(@bag, old @bag)

    snags.catch_near(places, @bag.trouble_spots(@knot_places(), @bead_places()))
    @bodies = bodies_before
    if @try_steps(neighbors_before, snags) { return }
  }
}
