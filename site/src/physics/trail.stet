// Where the beads have been lately, which tells whether they can be seen to move. Their speeds
// can't tell that, since a bead that's wrapped in cloth under a vacuum may tremble fast in one
// place.
import ../rules/vector { Vector }
import ./world { Press, ticks_a_second }

const ticks_kept = ticks_a_second / 2

// Beads that slide by less than this in a tick, all added up, are only creeping.
const least_sliding = 4.0

// It has every bead's place after each tick, oldest first.
pub type Trail { places: List<List<Vector>> } where not places.is_empty()

pub fn Trail.new(beads: [Vector]) -> Trail { Trail { places: [beads] } }

pub fn Trail.add(edit self, beads: [Vector]) {
  @places.push(beads)
  if @places.size > ticks_kept + 1 { _ = @places.remove(0) }
}

// Whether beads that have got somewhere are still sliding against those that they press on.
pub fn Trail.is_stirring(self, presses: [Press]) -> Bool {
  moved = presses.filter(it => @has_moved(it.first) or @has_moved(it.second))
  moved.sum(it => @last_move(it.first).distance_to(@last_move(it.second))) > least_sliding
}

fn Trail.has_moved(self, bead: Int) -> Bool {
  @places[0][bead].distance_to(@places[@places.size - 1][bead]) >= 1.0
}

fn Trail.last_move(self, bead: Int) -> Vector {
  @places[@places.size - 1][bead] - @places[max(@places.size - 2, 0)][bead]
}
