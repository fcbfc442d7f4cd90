// Lays out a new bag, as a pill shape that's loosely packed with beads.
import math { pi }
import ../rules/vector { Vector, at }
import ./body { Body }
import ./shapes { area }

pub const knot_radius = 4.5
const smallest_bead = 4.8
const largest_bead = 6.3
const bead_spacing = 2.0 * largest_bead

// A new cover is gathered, which leaves it room to be drawn out into a long shape.
const knot_spacing = 5.0

pub data Pattern { knots: List<Body>, beads: List<Body> }

pub fn pattern(middle: Vector, bead_count: Int) -> Pattern {
  require bead_count >= 1

  half_spine = F64(bead_count).sqrt() * 3.0
  spine = area(-half_spine, 0.0, half_spine, 0.0)
  spots = lattice(bead_count).sorted_by(spot => spine.nearest_to(spot).distance_to(spot))
  outermost = spots[bead_count - 1]
  radius = spine.nearest_to(outermost).distance_to(outermost) + largest_bead + knot_radius
  knots = pill(half_spine, radius)
    .map(spot => Body { kind: :knot, position: middle + spot, radius: knot_radius })
  beads = List.filled_by(bead_count, i => Body {
    kind: :bead,
    position: middle + spots[i],
    radius: bead_radius(i),
  })

  Pattern { knots, beads }
}

// Beads of one size would lock into a crystal, so the golden ratio spreads their sizes evenly.
pub fn bead_radius(number: Int) -> F64 {
  smallest_bead + (largest_bead - smallest_bead) * (F64(number) * 0.6180339887).floor_mod(1.0)
}

// A honeycomb around the origin, with several times `count` spots.
fn lattice(count: Int) -> List<Vector> {
  require count >= 0

  reach = count.isqrt()
  var spots = List<Vector>()
  for row in -reach..=reach {
    for column in -reach..=reach {
      spots.push(at(F64(column) + F64(row.floor_mod(2)) / 2.0, F64(row) * 0.866) * bead_spacing)
    }
  }

  spots
}

// Evenly spaced points that run clockwise on the screen, from the top of the right-hand end.
fn pill(half_spine: F64, radius: F64) -> List<Vector> {
  (end, side) = (pi * radius, 2.0 * half_spine)
  half_count = ((end + side) / knot_spacing).to_int_clamped(3, 1000)
  half = List.filled_by(half_count, i => {
    along = (end + side) * F64(i) / F64(half_count)
    if along < end {
      at(half_spine + radius * (along / radius).sin(), -radius * (along / radius).cos())
    } else {
      at(half_spine - (along - end), radius)
    }
  })

  half + half.map(point => -point)
}
