import ../rules/vector { at }

const row = [at(0.0, 0.0), at(20.0, 0.0), at(40.0, 0.0), at(1700.0, 0.0)]

// Which beads of the row are put back at rest, after all of them have flown off.
fn held_by(snags: Snags) -> List<Bool> {
  still = row.map(position => Body { kind: :bead, position, radius: 5.0 })
  var bodies =
    still.map(it => Body { ..it, position: at(9.0, 9.0), velocity: at(1.0, 0.0), spin: 1.0 })
  snags.hold(edit bodies)
  List.filled_by(row.size, i => bodies[i] == still[i])
}

test "trouble that goes on snags more and more" {
  var snags = Snags()
  for count in 0..=3 {
    expect held_by(snags) == List.filled_by(row.size, i => i < count)
    snags.catch_near(row, [row[0]])
  }
}

test "eight refusals snag everything, even if the trouble can't be found" {
  var snags = Snags()
  for _ in 0..8 { snags.catch_near(row, []) }
  expect held_by(snags) == [true, true, true, true]
}
