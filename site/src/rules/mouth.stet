// The mouth is the stretch of the cover that the zipper opens.
import ./outline { encloses, is_in_range }
import ./vector { Vector }

pub data Mouth { first_knot: Size, last_knot: Size } where first_knot < last_knot

// Whether a bead goes through the mouth while both of them move. Seen from the bead, the mouth
// sweeps over a patch, and the bead has gone through if it's in that patch.
pub fn Mouth.is_passed(self, before: [Vector], from: Vector, after: [Vector], to: Vector) -> Bool {
  require @last_knot < before.size, @last_knot < after.size

  // A bead hasn't gone through if the whole mouth stays on one side of it.
  spec lips_before = before[@first_knot..@last_knot + 1]
  spec lips_after = after[@first_knot..@last_knot + 1]
  spec seen = lips_before.map(it => it - from) + lips_after.map(it => it - to)
  claim if seen.all(it => it.y > 0.0) or seen.all(it => it.y < 0.0) { not result }
  claim if seen.all(it => is_in_range(it) and it.x - 0.001 > 0.0) { not result }
  claim if seen.all(it => is_in_range(it) and it.x + 0.001 < 0.0) { not result }

  var patch = before[@first_knot..@last_knot + 1].map(knot => knot - from)
  patch += after[@first_knot..@last_knot + 1].map(knot => knot - to).reversed()
  encloses(patch, Vector {})
}
