import ../../rules/vector { at }

test "beads churn while the bag is kneaded, and not while it lies still" {
  var world = settled_world()
  world.run(2.0)
  expect churn(world) < 0.5
  world.drag(at(600.0, 300.0), at(600.0, 545.0), 0.6)
  expect churn(world) > 5.0
}
