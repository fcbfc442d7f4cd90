import ../rules/vector { Vector, at }

fn knots_at(places: [Vector]) -> List<Body> {
  places.map(position => Body { kind: :knot, position, radius: 4.5 })
}

test "a fold that has nearly closed is opened, and isn't pushed along or turned" {
  // The third knot lies just off the first link. The last two close the loop, well out of the way.
  side = each(1.0, -1.0)
  var knots =
    knots_at([at(0.0, 0.0), at(8.0, 0.0), at(5.0, side), at(5.0, 9.0 * side), at(0.0, 9.0 * side)])
  if each(false, true) { knots.reverse() }
  part_folds(edit knots)

  folded = knots[2].force
  expect folded.x == 0.0 and folded.y * side > 1e6
  expect knots.map(it => it.force.y).sum().is_near(0.0, 1e-6)
  expect knots.map(it => it.force.y * it.position.x).sum().is_near(0.0, 1e-6)
}

test "cloth that's gathered, or bent as far as its knots allow, bends freely" {
  var knots = knots_at([at(0.0, 0.0), at(4.0, 0.0), at(3.0, 3.9), at(-1.0, 3.9)])
  part_folds(edit knots)
  expect knots.all(it => it.force == Vector {})
}
