// Judges each tick from what the page is given to draw. It takes its own measurements, and calls
// nothing that the bag or the physics decide by, so that a slip there can't fool it too.
import math { pi }
import ./engine { Scene }
import ./game/rooms { whole_room }
import ./physics/shapes { Area, Wall }
import ./rules/vector { Vector }

fn distance(from: Vector, to: Vector) -> F64 { (to.x - from.x).hypot(to.y - from.y) }

// This adds up angles, where the bag counts crossings.
pub fn is_wound_around(cover: [Vector], point: Vector) -> Bool {
  var turned = 0.0
  for i, knot in cover {
    (from, to) = (knot - point, cover[(i + 1) % cover.size] - point)
    turned += from.turned().dot(to).atan2(from.dot(to))
  }

  turned.abs() > pi
}

pub fn longest_link(cover: [Vector]) -> F64 {
  var longest = distance(cover[cover.size - 1], cover[0])
  for i in 1..cover.size { longest = max(longest, distance(cover[i - 1], cover[i])) }
  longest
}

// Solves for where each two links' lines meet, as a share of the way along each.
pub fn crosses_itself(cover: [Vector]) -> Bool {
  for first, start in cover {
    along = cover[(first + 1) % cover.size] - start
    for second in first + 2..if first == 0 { cover.size - 1 } else { cover.size } {
      gap = cover[second] - start
      other = cover[(second + 1) % cover.size] - cover[second]
      slant = along.x * other.y - along.y * other.x
      share = (gap.x * other.y - gap.y * other.x) / slant
      other_share = (gap.x * along.y - gap.y * along.x) / slant
      if slant.abs() > 1e-9 and 0.0 < share < 1.0 and 0.0 < other_share < 1.0 { return true }
    }
  }

  false
}

// It's positive while the knots run clockwise, which is what makes the pump press inward.
fn area_within(cover: [Vector]) -> F64 {
  var total = 0.0
  for i, knot in cover {
    next = cover[(i + 1) % cover.size]
    total += (next.y - knot.y) * (next.x + knot.x) / 2.0
  }

  total
}

// The largest box that fits within a wall's round corners.
fn solid_part(wall: Wall) -> Area { wall.area.grown_by(-0.3 * wall.rounding) }

// Even the carton's side is 16 thick, so a move this short can't hop it unseen at its middle.
const longest_move = 20.0

fn expect_clear_path(from: Vector, to: Vector, solids: [Area]) {
  expect whole_room.has(to) and distance(from, to) < longest_move
  halfway = (from + to) / 2.0
  for solid in solids { expect not solid.has(to) and not solid.has(halfway) }
}

// Seen from some knot of the zipper, the bead's path comes within a link's length of it.
fn went_by_zipper(before: Scene, after: Scene, bead: Int) -> Bool {
  for knot in after.zip.first_knot..=after.zip.last_knot {
    from = before.beads[bead].position - before.cover[knot]
    to = after.beads[bead].position - after.cover[knot]
    if from.length() + to.length() - distance(from, to) < 10.0 { return true }
  }

  false
}

// The two scenes are one tick apart.
pub fn expect_fair_tick(before: Scene, after: Scene, walls: [Wall]) {
  solids = walls.map(solid_part)
  expect longest_link(after.cover) <= 10.0 and area_within(after.cover) > 0.0
  expect not crosses_itself(after.cover)
  for i, knot in after.cover { expect_clear_path(before.cover[i], knot, solids) }

  for i, bead in after.beads {
    expect_clear_path(before.beads[i].position, bead.position, solids)
    if bead.is_inside == before.beads[i].is_inside { continue }
    expect after.zip.closure < 1.0 or before.zip.closure < 1.0
    expect went_by_zipper(before, after, i)
  }

  for i, it in after.placed {
    expect_clear_path(before.placed[i].position, it.position, solids)
    expect whole_room.grown_by(3.0 - it.thing.radius()).has(it.position)
    expect not is_wound_around(after.cover, it.position)
  }

  if after.palm is some(palm) and palm.kind == :fist {
    expect not is_wound_around(after.cover, palm.position)
  }
}

// This is too slow to do at every tick.
pub fn expect_true_counts(scene: Scene) {
  for bead in scene.beads {
    expect bead.is_inside == is_wound_around(scene.cover, bead.position)
  }

  expect scene.beads.size == 500
  expect scene.gauges.inside == scene.beads.count(bead => bead.is_inside)
  expect scene.gauges.spilled == 500 - scene.gauges.inside
}
