import ../rules/vector { at }

// A hand that's closed on three beads around the origin. A fourth is just out of its reach.
fn handful_of_three() -> (Hand, List<Body>) {
  places = [at(0.0, 0.0), at(20.0, 0.0), at(0.0, 30.0), at(-39.0, 0.0)]
  var bodies = places.map(position => Body { kind: :bead, position, radius: 5.0 })
  hand = Hand.close(edit bodies, Vector {}, Vector {})
  (hand, bodies)
}

test "the hand pulls back a bead that strays, and lets the rest take any shape within its strings" {
  var (hand, bodies) = handful_of_three()
  bodies[1].position = at(-5.0, 12.0)
  bodies[2].position = at(31.0, 0.0)
  bodies[3].position = at(-90.0, 0.0)
  hand.act(edit bodies, Vector {})
  expect bodies.map(it => it.force.x) == [0.0, 0.0, -5e4, 0.0, 5e4]
  expect bodies.all(it => it.force.y == 0.0)
}

test "a string never pushes, however fast its bead is coming back" {
  var (hand, bodies) = handful_of_three()
  bodies[1].position.x += 0.1
  for edit it in bodies[..3] { it.velocity = at(-900.0, 0.0) }
  hand.act(edit bodies, Vector {})
  expect bodies.all(it => it.force.length() < 1e-6)
}

test "the wrist slows a turn either way, and doesn't push the handful along" {
  var (hand, bodies) = handful_of_three()
  turn = each(3.0, -3.0)
  for edit it in bodies[..3] { it.velocity = it.position.turned() * turn }
  hand.steady(edit bodies)
  expect bodies.map(it => it.force.dot(it.velocity)).sum() < -1e6
  expect (bodies[0].force + bodies[1].force + bodies[2].force).length() < 1e-6
}

test "the wrist doesn't resist a handful that's carried along, or that spreads out" {
  var (hand, bodies) = handful_of_three()
  for edit it in bodies[..3] { it.velocity = at(50.0, -80.0) + it.position * 2.0 }
  hand.steady(edit bodies)
  expect bodies.all(it => it.force.length() < 1e-6)
}
