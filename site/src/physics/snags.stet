// What lets play go on when the bag refuses a tick. The tick is tried again with the knots and
// beads at the trouble snagged, so that they stay still while the rest move. A room keeps no Snags,
// so they can't outlast the tick that made them.
import ../rules/vector { Vector }
import ./body { Body }

// The first refusal snags only what's at fault, which lets the cloth close over a wedged bead. The
// next reaches this far, and each one after that reaches twice as far.
const shortest_reach = 24.0

// Beyond this the whole bag is snagged, and the bag never refuses to stay where it is.
const longest_reach = 800.0

// `places` says where each snagged body is held, by its number.
pub type Snags { places: Map<Int, Vector> = Map(), reach: F64 = 0.0 }

pub fn Snags.new() -> Snags {
  claim result.places.is_empty()

  Snags {}
}

// `places` has the knots and then the beads, where the bag last accepted them.
pub fn Snags.catch_near(edit self, places: [Vector], spots: [Vector]) {
  for body, place in places {
    if @reach > longest_reach or spots.any(spot => spot.distance_to(place) <= @reach) {
      @places[body] = place
    }
  }

  @reach = max(shortest_reach, 2.0 * @reach)
}

pub fn Snags.hold(self, edit bodies: [Body]) {
  // Only what has been snagged is held.
  claim every i, it in old bodies { @places.has(i) or identical(bodies[i], it) }
  claim every i, it in old bodies { identical(bodies[i].radius, it.radius) }

  for body, position in @places {
    bodies[body] = Body { ..bodies[body], position, velocity: Vector {}, spin: 0.0 }
  }
}
