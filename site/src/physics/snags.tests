import ../rules/vector { at }

fn beads_at(places: [F64]) -> List<Body> {
  places.map(x => Body { kind: :bead, position: at(x, 0.0), radius: 5.0 })
}

test "trouble that goes on snags more and more, and within eight refusals a whole room" {
  var snags = Snags(), bodies = beads_at([0.0, 20.0, 40.0, 1700.0])
  snags.catch_near(edit bodies, [at(0.0, 0.0)])
  expect bodies.map(it => it.is_snagged) == [true, true, false, false]
  snags.catch_near(edit bodies, [at(0.0, 0.0)])
  expect bodies.map(it => it.is_snagged) == [true, true, true, false]
  for _ in 2..8 { snags.catch_near(edit bodies, [at(0.0, 0.0)]) }
  expect bodies.all(it => it.is_snagged)
}

test "a snag holds for two thirds of a second, and then is forgotten" {
  var snags = Snags(), bodies = beads_at([0.0])
  snags.catch_near(edit bodies, [at(0.0, 0.0)])
  for _ in 0..40 {
    bodies[0].force = at(1e6, 0.0)
    bodies[0].step()
    snags.work_loose(edit bodies)
  }

  expect bodies == beads_at([0.0]) and snags == Snags()
}
