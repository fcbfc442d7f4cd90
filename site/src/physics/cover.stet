// The cover is a necklace of knots, too close together for a bead to slip between them.
import ../rules/forces { Grip, Meeting, tension }
import ./body { Body, are_only_pushed }
import ./contact { cloth_on_cloth }

pub fn pull_links(edit knots: [Body]) {
  claim are_only_pushed(old knots, knots)

  for from in 0..knots.size {
    to = (from + 1) % knots.size
    link = knots[to].position - knots[from].position
    length = link.length()
    if length == 0.0 { continue }
    direction = link / length
    pull = direction * tension(length, (knots[to].velocity - knots[from].velocity).dot(direction))
    knots[from].force += pull
    knots[to].force -= pull
  }
}

// How near two knots may come. Those that are close along the cover may overlap, so it can gather.
pub fn knot_reach(first: Int, second: Int, knot_count: Int, thickness: F64) -> F64 {
  apart = (first - second).abs()
  links = min(apart, knot_count - apart)
  min(thickness, 0.5 + 2.2 * F64(links))
}

// Knots that are neighbors may overlap, so their own contacts can't stop a sharp fold from closing
// up and passing through itself. So each link also keeps the knots on either side this far off.
const link_thickness = 2.5

pub fn part_folds(edit knots: [Body]) {
  claim are_only_pushed(old knots, knots)

  for crease in 0..knots.size {
    before = if crease == 0 { knots.size - 1 } else { crease - 1 }
    after = if crease + 1 == knots.size { 0 } else { crease + 1 }
    middle = knots[crease].position
    if (knots[before].position - middle).dot(knots[after].position - middle) <= 0.0 { continue }
    push_off_link(edit knots, before, crease, after)
    push_off_link(edit knots, after, crease, before)
  }
}

fn push_off_link(edit knots: [Body], knot: Int, from: Int, to: Int) {
  claim are_only_pushed(old knots, knots)

  link = knots[to].position - knots[from].position
  along = (knots[knot].position - knots[from].position).dot(link) / link.dot(link)
  offset = knots[from].position + link * along - knots[knot].position
  distance = offset.length()
  if not (0.0 < along < 1.0 and 0.0 < distance < link_thickness) { return }

  normal = offset / distance
  link_velocity = knots[from].velocity * (1.0 - along) + knots[to].velocity * along
  meeting = Meeting {
    overlap: link_thickness - distance,
    closing: (knots[knot].velocity - link_velocity).dot(normal),
    sliding: 0.0,
    rolling: 0.0,
  }

  force = normal * Grip {}.after(meeting, cloth_on_cloth).push
  knots[knot].force -= force
  knots[from].force += force * (1.0 - along)
  knots[to].force += force * along
}
