// Decides whether the beads rustle, and how loudly. Whether goes by where they've been, and how
// loudly by their speeds. Speeds can't tell if there's anything to see, since a bead that's wrapped
// in cloth under a vacuum may tremble fast in one place.
import ../rules/vector { Vector }
import ./body { Body }
import ./contact { Press }
import ./pace { ticks_a_second }

// A bead can be seen to move if it has gone this far in this many ticks.
const shortest_seen_move = 1.0
const ticks_kept = ticks_a_second / 2

// Such beads are only creeping if they slide by less than this in a tick, all added up.
const least_sliding = 4.0

// The scale of loudness starts at this churn, and is this long.
const silent_churn = 0.5
const churn_range = 40.0

// From 0 for silence to 1.
pub fn rustle_of(beads: [Body], presses: [Press], trail: Trail) -> F64 {
  if trail.is_stirring(presses) { loudness_at(churn_of(beads, presses)) } else { 0.0 }
}

// How fast touching beads are moving against each other, summed and divided by the bead count.
pub fn churn_of(beads: [Body], presses: [Press]) -> F64 {
  speeds = presses.map(it => beads[it.first].velocity.distance_to(beads[it.second].velocity))
  speeds.sum() / F64(beads.size)
}

fn loudness_at(churn: F64) -> F64 {
  ((churn - silent_churn) / churn_range).clamp(0.0, 1.0).sqrt()
}

expect [0.0, 0.2, 10.5, 900.0].map(loudness_at) == [0.0, 0.0, 0.5, 1.0]

// Where the beads have been lately. It has every bead's place after each tick, oldest first.
pub type Trail { places: List<List<Vector>> } where not places.is_empty()

pub fn Trail.new(beads: [Vector]) -> Trail { Trail { places: [beads] } }

pub fn Trail.add(edit self, beads: [Vector]) {
  @places.push(beads)
  if @places.size > ticks_kept + 1 { _ = @places.remove(0) }
}

// Whether beads that have got somewhere are still sliding against those that they press on.
fn Trail.is_stirring(self, presses: [Press]) -> Bool {
  moved = presses.filter(it => @has_moved(it.first) or @has_moved(it.second))
  moved.sum(it => @last_move(it.first).distance_to(@last_move(it.second))) > least_sliding
}

fn Trail.has_moved(self, bead: Int) -> Bool {
  @places[0][bead].distance_to(@places[@places.size - 1][bead]) >= shortest_seen_move
}

fn Trail.last_move(self, bead: Int) -> Vector {
  @places[@places.size - 1][bead] - @places[max(@places.size - 2, 0)][bead]
}
