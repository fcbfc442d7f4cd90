// An outline is a closed loop of points, in which the last is joined to the first.
import ./vector { Vector }

// A point is inside if a ray from it crosses the outline an odd number of times.
pub fn encloses(outline: [Vector], point: Vector) -> Bool {
  var from = outline.last() else return false
  var is_inside = false
  for to in outline {
    if crosses_ray(from, to, point) { is_inside = not is_inside }
    from = to
  }

  is_inside
}

// The ray runs to the right. A corner that's level with it counts as above it, so that the two
// edges that meet there aren't both counted.
fn crosses_ray(from: Vector, to: Vector, start: Vector) -> Bool {
  if (from.y > start.y) == (to.y > start.y) { return false }
  start.x < from.x + (to.x - from.x) * (start.y - from.y) / (to.y - from.y)
}

// The length of the edge that leaves a point.
pub fn edge_length(outline: [Vector], index: Int) -> F64 {
  require 0 <= index < outline.size

  outline[index].distance_to(outline[(index + 1) % outline.size])
}
