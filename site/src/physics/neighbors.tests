import random
import ../rules/forces { Grip }
import ../rules/vector { at }
import ./shapes { area }

fn refresh_discs(edit neighbors: Neighbors, bodies: [Body], walls: [Wall]) {
  neighbors = neighbors.refreshed(bodies, walls, (a, b) => bodies[a].radius + bodies[b].radius)
}

// The beads are scattered over a corner of the grid and beyond it, with a large ball among them.
fn scatter(seed: u32) -> List<Body> {
  var rng = random.new(seed)
  var bodies = List.filled_by(80, _ => Body {
    kind: :bead,
    position: at(rng.float() * 120.0 - 30.0, rng.float() * 120.0 - 30.0),
    radius: 4.0 + rng.float() * 2.5,
  })

  bodies.push(Body { kind: :thing, position: at(30.0, 30.0), radius: 25.0, mass: 50.0 })
  bodies
}

test "the grid finds the same pairs as trying them all" (seed: u32) {
  bodies = scatter(seed)
  var neighbors = Neighbors()
  refresh_discs(edit neighbors, bodies, [])
  for index, body in bodies {
    for other in 0..index {
      gap = body.position.distance_to(bodies[other].position) - body.radius - bodies[other].radius
      found = neighbors.contacts.count(it => it.body == index and it.partner == :body(other))
      expect found == if gap < margin { 1 } else { 0 }
    }
  }
}

test "contacts keep their grip when they are found again" {
  var bodies = scatter(1), neighbors = Neighbors()
  refresh_discs(edit neighbors, bodies, [])
  for number, edit contact in neighbors.contacts {
    contact.grip = Grip { slide_strain: F64(number) }
  }

  before = neighbors.contacts
  refresh_discs(edit neighbors, bodies, [])
  expect neighbors.contacts == before and not neighbors.is_stale(bodies)

  bodies[7].position.x += margin * 0.6
  expect neighbors.is_stale(bodies)
}

fn run(edit bodies: [Body], walls: [Wall], steps: Int) {
  var neighbors = Neighbors()
  for _ in 0..steps {
    if neighbors.is_stale(bodies) { refresh_discs(edit neighbors, bodies, walls) }
    for edit contact in neighbors.contacts { contact.act(edit bodies, walls) }
    for edit body in bodies { body.step() }
  }
}

test "a dropped ball comes to rest on the floor" {
  var bodies = [Body { kind: :thing, position: at(50.0, 100.0), radius: 30.0, mass: 80.0 }]
  run(edit bodies, [Wall { area: area(-100.0, 400.0, 200.0, 500.0) }], 2400 * 2)
  expect bodies[0].position.distance_to(at(50.0, 370.0)) < 0.1
}

test "friction holds up a pyramid of three beads" {
  var bodies = [at(44.0, 94.0), at(56.0, 94.0), at(50.0, 83.6)].map(position => Body {
    kind: :bead,
    position,
    radius: 6.0,
  })

  run(edit bodies, [Wall { area: area(-100.0, 100.0, 200.0, 200.0) }], 2400)
  expect bodies[2].position.distance_to(at(50.0, 83.6)) < 0.1
}
