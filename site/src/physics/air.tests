import random
import ../rules/vector { Vector, at }

fn area_of(points: [Vector]) -> F64 {
  var total = 0.0
  for i, point in points {
    total += point.turned().dot(points[(i + 1) % points.size]) / 2.0
  }

  total
}

// So the pump can't prefer one shape to another of the same area.
test "the pump pushes each knot only as far as that makes the bag smaller" (seed: u32) {
  var rng = random.new(seed)
  ring = List.filled_by(
    12,
    i => at((F64(i) * 0.5).cos(), (F64(i) * 0.5).sin()) * (9.0 + rng.float() * 9.0),
  )
  var knots = ring.map(position => Body { kind: :knot, position, radius: 4.5 })
  air = Air { vacuum: rng.float() }
  air.press_on(edit knots)

  for i, knot in knots {
    nudge = at(rng.float() - 0.5, rng.float() - 0.5)
    var nudged = copy ring
    nudged[i] += nudge
    expect knot.force.dot(nudge).is_near(air.pressure() * (area_of(ring) - area_of(nudged)), 1e-3)
  }
}
