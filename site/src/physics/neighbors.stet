// Finds the pairs that may touch soon. The list stays good until something has moved by half the
// margin, which is usually many steps.
import ../rules/vector { Vector }
import ./body { Body }
import ./contact { Contact, Partner, surface_between, surface_on_wall }
import ./shapes { Wall }

pub const margin = 3.0

// A body up to this size finds its neighbors in a grid. Larger ones have to come after all of
// those.
pub const small_radius = 6.5
const cell_size = 2.0 * small_radius + margin
const columns = 96
const rows = 56

pub type Neighbors {
  pub contacts: List<Contact> = [],
  // Each body's contacts are together, from its own start to the next body's.
  starts: List<Int> = [],
  found_at: List<Vector> = [],
}

pub fn Neighbors.new() -> Neighbors { Neighbors {} }

pub fn Neighbors.is_stale(self, bodies: [Body]) -> Bool {
  @found_at.size != bodies.size or bodies.size.any_below(i => {
    drift = bodies[i].position - @found_at[i]
    drift.dot(drift) > margin * margin / 4.0
  })
}

// Finds the contacts afresh, and lets those that were already known keep their grip. `reach` is
// given a body and an earlier one, and says how near they have to be to touch. It can let them
// sink into each other, but can't make them touch across a gap.
pub fn Neighbors.refreshed(
  self,
  bodies: [Body],
  walls: [Wall],
  reach: fn(Int, Int) -> F64,
) -> Neighbors {
  claim every it in result.contacts { it.needs_touch(bodies, walls) }

  var fresh = Neighbors { found_at: bodies.map(body => body.position) }
  var grid = Grid.new(bodies.size)
  for index, body in bodies {
    fresh.starts.push(fresh.contacts.size)
    if body.kind == :ghost { continue }
    if body.radius <= small_radius {
      grid.visit_around(body.position, other => fresh.consider(bodies, index, other, reach))
      grid.add(index, body.position)
    } else {
      for other in 0..index { fresh.consider(bodies, index, other, reach) }
    }

    // The hand reaches in from outside the picture, so walls don't stop it.
    if body.kind != :fist { fresh.consider_walls(body, index, walls) }
  }

  fresh.starts.push(fresh.contacts.size)
  for edit contact in fresh.contacts { @restore_grip(edit contact) }
  fresh
}

fn Neighbors.consider(
  edit self,
  bodies: [Body],
  body: Int,
  other: Int,
  reach_of: fn(Int, Int) -> F64,
) {
  offset = bodies[other].position - bodies[body].position
  nearest = bodies[body].radius + bodies[other].radius + margin
  if offset.dot(offset) >= nearest * nearest { return }
  reach = min(reach_of(body, other), bodies[body].radius + bodies[other].radius)
  if offset.dot(offset) >= (reach + margin) * (reach + margin) { return }
  surface = surface_between(bodies[body], bodies[other], reach)
  @contacts.push(Contact { body, partner: :body(other), reach, surface })
}

fn Neighbors.consider_walls(edit self, body: Body, index: Int, walls: [Wall]) {
  for number, wall in walls {
    if not wall.area.grown_by(body.radius + margin).has(body.position) { continue }
    @contacts.push(Contact {
      body: index,
      partner: :wall(number),
      reach: body.radius + wall.rounding,
      surface: surface_on_wall(body),
    })
  }
}

fn Neighbors.restore_grip(self, edit contact: Contact) {
  if contact.body + 1 >= @starts.size { return }
  for known in @contacts[@starts[contact.body]..@starts[contact.body + 1]] {
    if known.partner == contact.partner { contact.grip = known.grip }
  }
}

// Each cell has a chain of the bodies in it, which ends at -1.
type Grid { latest: List<i32>, earlier: List<i32> }

fn Grid.new(body_count: Size) -> Grid {
  Grid { latest: List.filled(columns * rows, i32(-1)), earlier: List.filled(body_count, i32(-1)) }
}

// A point beyond the grid is put in the nearest cell that has neighbors on every side.
fn cell_of(point: Vector) -> Int {
  (point.y / cell_size).to_int_clamped(1, rows - 2) * columns
    + (point.x / cell_size).to_int_clamped(1, columns - 2)
}

fn Grid.add(edit self, body: Int, position: Vector) {
  cell = cell_of(position)
  @earlier[body] = @latest[cell]
  @latest[cell] = i32(body)
}

fn Grid.visit_around(self, position: Vector, visit: fn(Int)) {
  middle = cell_of(position)
  for row in -1..=1 {
    for column in -1..=1 {
      var body = @latest[middle + row * columns + column]
      while body >= 0 {
        visit(body)
        body = @earlier[body]
      }
    }
  }
}
