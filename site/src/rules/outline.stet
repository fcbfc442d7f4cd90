// An outline is a closed loop of points, in which the last is joined to the first. The bag's rules
// mean only what these functions mean, so their claims are in plain coordinates.
import ./vector { Vector }

// The claims about rounding hold this far out, which is several rooms away.
pub spec fn is_in_range(point: Vector) -> Bool { point.x.abs() <= 1e4 and point.y.abs() <= 1e4 }

// How many of the edges that end at the first `count` points cross a ray from `point`.
spec fn crossings(outline: [Vector], point: Vector, count: Int) -> Int {
  range_list(0, count).count(
    i => crosses_ray(outline[if i == 0 { outline.size - 1 } else { i - 1 }], outline[i], point)
  )
}

// A point is inside if a ray from it crosses the outline an odd number of times.
pub fn encloses(outline: [Vector], point: Vector) -> Bool {
  claim result == (crossings(outline, point, outline.size) % 2 == 1)

  // Nothing counts as inside that's above the whole outline, below it, or off to one side.
  spec all_in_range = is_in_range(point) and outline.all(is_in_range)
  claim if outline.all(it => it.y > point.y) or outline.all(it => it.y < point.y) { not result }
  claim if all_in_range and outline.all(it => it.x + 0.001 < point.x) { not result }
  claim if all_in_range and outline.all(it => it.x - 0.001 > point.x) { not result }

  var from = outline.last() else return false
  var is_inside = false
  for done, to in outline {
    invariant identical(from, outline[if done == 0 { outline.size - 1 } else { done - 1 }])
    invariant if all_in_range and outline.all(it => it.x - 0.001 > point.x) {
      is_inside == ((from.y > point.y) != (outline[outline.size - 1].y > point.y))
    }

    if crosses_ray(from, to, point) { is_inside = not is_inside }
    from = to
  }

  is_inside
}

// The ray runs to the right. A corner that's level with it counts as above it, so that the two
// edges that meet there aren't both counted.
fn crosses_ray(from: Vector, to: Vector, start: Vector) -> Bool {
  spec spans_ray = (from.y > start.y) != (to.y > start.y)
  spec all_in_range = is_in_range(from) and is_in_range(to) and is_in_range(start)
  claim if not spans_ray { not result }
  claim if all_in_range and from.x + 0.001 < start.x and to.x + 0.001 < start.x { not result }
  claim if all_in_range and from.x - 0.001 > start.x and to.x - 0.001 > start.x {
    result == spans_ray
  }

  // Otherwise it goes by which side of the edge the ray starts on, unless that's too close to call.
  spec side = (to.x - from.x) * (start.y - from.y) - (to.y - from.y) * (start.x - from.x)
  claim if all_in_range and spans_ray and side.abs() > 0.001 {
    result == ((side > 0.0) == (to.y > from.y))
  }

  if (from.y > start.y) == (to.y > start.y) { return false }
  share = (start.y - from.y) / (to.y - from.y)
  prove if all_in_range { -1e-9 <= share <= 1.000000001 }
  meeting_x = from.x + (to.x - from.x) * share
  prove if all_in_range and from.x <= to.x { from.x - 1e-4 <= meeting_x <= to.x + 1e-4 }
  prove if all_in_range and from.x > to.x { to.x - 1e-4 <= meeting_x <= from.x + 1e-4 }
  start.x < meeting_x
}

// The length of the edge that leaves a point.
pub fn edge_length(outline: [Vector], index: Int) -> F64 {
  require 0 <= index < outline.size

  spec next = outline[if index == outline.size - 1 { 0 } else { index + 1 }]
  spec across = next.x - outline[index].x
  spec down = next.y - outline[index].y
  claim identical(result, (across * across + down * down).sqrt())
  claim if result <= 10.0 { across * across + down * down <= 100.000001 }

  outline[index].distance_to(outline[(index + 1) % outline.size])
}

// The claims of `encloses` about what's outside would also hold if it enclosed nothing at all.
pub proof fn encloses_a_box(low: Vector, high: Vector, point: Vector) {
  require is_in_range(low), is_in_range(high), is_in_range(point)
  require low.x + 0.001 < point.x, point.x < high.x - 0.001, low.y < point.y < high.y

  claim encloses([low, Vector { x: high.x, y: low.y }, high, Vector { x: low.x, y: high.y }], point)
}

pub fn crosses_itself(outline: [Vector]) -> Bool {
  claim result == any later in 0..outline.size {
    any earlier in 0..later { edges_cross(outline, earlier, later) }
  }

  outline.size.any_below(later => later.any_below(earlier => edges_cross(outline, earlier, later)))
}

// Whether the edges that leave two points cross. Neighbors only meet at their corner.
pub fn edges_cross(outline: [Vector], earlier: Int, later: Int) -> Bool {
  require 0 <= earlier < later < outline.size

  after_later = if later + 1 == outline.size { 0 } else { later + 1 }
  earlier + 1 != later
    and after_later != earlier
    and lines_cross(outline[earlier], outline[earlier + 1], outline[later], outline[after_later])
}

// Whether the line from a to b crosses the one from c to d.
fn lines_cross(a: Vector, b: Vector, c: Vector, d: Vector) -> Bool {
  // Two pieces of one straight stretch are told apart here, since rounding decides their sides.
  if are_apart(a.x, b.x, c.x, d.x) or are_apart(a.y, b.y, c.y, d.y) { return false }
  is_right_of(a, b, c) != is_right_of(a, b, d) and is_right_of(c, d, a) != is_right_of(c, d, b)
}

fn are_apart(a: F64, b: F64, c: F64, d: F64) -> Bool {
  (a < c and a < d and b < c and b < d) or (a > c and a > d and b > c and b > d)
}

fn is_right_of(from: Vector, to: Vector, point: Vector) -> Bool {
  (to - from).turned().dot(point - from) > 0.0
}
