const rough = Surface { friction: 0.5, rolling: 0.2 }

// Slides one thing over another for a second, while they overlap by a fixed amount.
fn grip_after_sliding(overlap: F64, speed: F64) -> Grip {
  var grip = Grip {}
  for _ in 0..2400 {
    grip = grip.after(Meeting { overlap, closing: 0.0, sliding: speed, rolling: speed }, rough)
  }

  grip
}

test "ten times the squeeze gives ten times the grip" {
  (light, heavy) = (grip_after_sliding(0.01, 5.0), grip_after_sliding(0.1, 5.0))
  expect light.push.is_near(14_000.0, 0.01) and heavy.push.is_near(140_000.0, 0.01)
  expect light.slide_force.is_near(7000.0, 0.01) and heavy.slide_force.is_near(70_000.0, 0.01)
  expect light.roll_force.is_near(2800.0, 0.01) and heavy.roll_force.is_near(28_000.0, 0.01)
}

test "a contact goes on holding after the sliding stops, until it's parted" {
  at_rest = Meeting { overlap: 0.1, closing: 0.0, sliding: 0.0, rolling: 0.0 }
  strained = grip_after_sliding(0.1, -5.0)
  expect strained.after(at_rest, rough).slide_force.is_near(-70_000.0, 0.01)

  parted = strained.after(Meeting { ..at_rest, overlap: -0.1 }, rough)
  expect parted.after(at_rest, rough).slide_force == 0.0
}

test "cloth gives easily until it's taut" {
  expect tension(3.0, 100.0) == 0.0
  expect 0.0 < tension(taut_length, 0.0) < 100_000.0
  expect tension(taut_length + 1.0, 0.0) > 1_000_000.0
}
