// What lets play go on after the bag refuses a tick. Whatever caused that would usually cause it
// again, so the knots and beads around the trouble are snagged, and stay still for a moment while
// the rest move. Each further refusal snags twice as far. At worst that's the whole bag, and the
// bag never refuses to stay where it is.
import ../rules/vector { Vector }
import ./body { Body }

const first_reach = 24.0

// This is longer than the zipper takes to close, or a run of refusals could keep setting it back.
const ticks_to_free = 40

pub type Snags { reach: F64 = first_reach, ticks_left: Int = 0 }

pub fn Snags.new() -> Snags { Snags {} }

pub fn Snags.catch_near(edit self, edit bodies: [Body], spots: [Vector]) {
  for edit body in bodies {
    if spots.any(spot => spot.distance_to(body.position) <= @reach) { body.is_snagged = true }
  }

  @reach *= 2.0
  @ticks_left = ticks_to_free
}

// Counts a tick that the bag accepted.
pub fn Snags.work_loose(edit self, edit bodies: [Body]) {
  if @ticks_left > 1 {
    @ticks_left -= 1
  } else {
    for edit body in bodies { body.is_snagged = false }
    self = Snags {}
  }
}
