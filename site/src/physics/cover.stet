// The cover is a necklace of knots, too close together for a bead to slip between them.
import ../rules/forces { tension }
import ./body { Body }

pub fn pull_links(edit knots: [Body]) {
  for from in 0..knots.size {
    to = (from + 1) % knots.size
    link = knots[to].position - knots[from].position
    length = link.length()
    if length == 0.0 { continue }
    direction = link / length
    pull = direction * tension(length, (knots[to].velocity - knots[from].velocity).dot(direction))
    knots[from].force += pull
    knots[to].force -= pull
  }
}

// How near two knots may come. Those that are close along the cover may overlap, so it can gather.
pub fn knot_reach(first: Int, second: Int, knot_count: Int, thickness: F64) -> F64 {
  apart = (first - second).abs()
  links = min(apart, knot_count - apart)
  min(thickness, 0.5 + 2.2 * F64(links))
}
