// A contact is a body and something so near it that the two may touch.
import ../rules/forces { Grip, Meeting, Surface }
import ../rules/vector { Vector }
import ./body { Body, Kind, are_only_pushed }
import ./shapes { Wall }

pub type Partner = body(Int) | wall(Int)

// The two touch when their centers are within `reach` of each other.
pub data Contact { body: Int, partner: Partner, reach: F64, surface: Surface, grip: Grip = Grip {} }

// Two beads that are pressed together, by their numbers.
pub data Press { first: u16, second: u16, push: F64 }

// Cloth slides freely over cloth, so that a folded cover adds no stiffness of its own.
pub const cloth_on_cloth = Surface { friction: 0.0, hardness: 0.5, deadness: 0.5 }

// Two rows of hard knots would mesh like gears when a vacuum pressed them together. With padding,
// each knot rests on several at once, and feels no bumps.
const layer_on_layer = Surface { ..cloth_on_cloth, is_padded: true }

table surface_of_kinds(first: Kind, second: Kind) -> Surface {
  :knot | :knot => cloth_on_cloth
  :fist | _     => Surface { friction: 0.2 }
  :knot | _     => Surface { friction: 0.2 }
  _     | :knot => Surface { friction: 0.2 }
  _     | _     => Surface { friction: 0.5, rolling: 0.15 }
}

pub fn surface_between(first: Body, second: Body, reach: F64) -> Surface {
  claim if first.kind == :knot and second.kind == :knot and first.mass == 1.0 {
    result.friction == 0.0 and result.rolling == 0.0
  }

  // A bead in a closing zipper has to slip to one side, or it would wedge the cover apart.
  if first.kind == :bead and reach < first.radius + second.radius {
    return Surface { friction: 0.0 }
  }

  // Knots that are close along the cover have less reach, and are in the same layer.
  if first.kind == :knot and second.kind == :knot and reach == first.radius + second.radius {
    return layer_on_layer
  }

  lighter = min(first.mass, second.mass)
  if lighter > 1.0 { heavy_surface(lighter) } else { surface_of_kinds(first.kind, second.kind) }
}

pub fn surface_on_wall(body: Body) -> Surface {
  match body.kind {
    :knot => Surface { friction: 0.3 }
    :bead => Surface { friction: 0.5, rolling: 0.08 }
    else => heavy_surface(body.mass)
  }
}

// Heavy things land with a thud, and don't roll for long.
fn heavy_surface(mass: F64) -> Surface {
  Surface { friction: 0.4, rolling: 0.04, hardness: mass / 6.0, deadness: mass * 2.0 }
}

pub spec fn Contact.joins(self, body: Int) -> Bool { @body == body or @partner == :body(body) }

// The contact pushes only if its two sides are within reach, and grips only as hard as it pushes.
pub spec fn Contact.is_lawful(self, bodies: [Body], walls: [Wall]) -> Bool {
  body = bodies.get(@body) else return false
  facing = match @partner {
    :body(other) => bodies.get(other)?.position
    :wall(wall) => walls.get(wall).map(it => it.core_near(body.position))
  }

  other = facing else return false
  @holds_fairly(body.position.distance_to(other))
}

spec fn Contact.holds_fairly(self, distance: F64) -> Bool {
  (@grip.push == 0.0 or (@grip.push > 0.0 and distance < @reach))
    and @grip.slide_force.abs() <= @surface.friction * @grip.push
    and @grip.roll_force.abs() <= @surface.rolling * @grip.push
}

// The contact can't act across a gap, since its reach ends where its two sides' surfaces meet.
pub spec fn Contact.needs_touch(self, bodies: [Body], walls: [Wall]) -> Bool {
  body = bodies.get(@body) else return false
  match @partner {
    :body(other) => bodies.get(other) is some(it) and not @reach > body.radius + it.radius
    :wall(wall) => walls.get(wall) is some(it) and not @reach > body.radius + it.rounding
  }
}

pub fn press_together(edit contacts: [Contact], edit bodies: [Body], walls: [Wall]) {
  claim are_only_pushed(old bodies, bodies)
  claim every i, it in contacts {
    identical(it, Contact { ..(old contacts)[i], grip: it.grip })
  }

  claim every it in contacts { it.is_lawful(old bodies, walls) }

  // A body feels nothing unless one of its own contacts is pushing.
  claim every i in 0..bodies.size {
    identical(bodies[i], (old bodies)[i])
      or any it in contacts { it.joins(i) and it.grip.push > 0.0 }
  }

  for edit contact in contacts { contact.act(edit bodies, walls) }
}

// Adds this contact's forces to the bodies that it joins.
pub fn Contact.act(edit self, edit bodies: [Body], walls: [Wall]) {
  claim are_only_pushed(old bodies, bodies)
  claim identical(self, Contact { ..old self, grip: @grip }) and @is_lawful(old bodies, walls)
  claim every i in 0..bodies.size {
    identical(bodies[i], (old bodies)[i]) or (@joins(i) and @grip.push > 0.0)
  }

  match @partner {
    :body(other) => {
      reaction = @press(edit bodies[@body], side_of(bodies[other])) else return
      bodies[other].force += reaction.force
      bodies[other].torque += reaction.torque
    }
    :wall(wall) => {
      core = walls[wall].core_near(bodies[@body].position)
      _ = @press(edit bodies[@body], Side { position: core, radius: walls[wall].rounding })
    }
  }
}

// What a contact needs to know of its partner.
data Side {
  position: Vector,
  radius: F64,
  velocity: Vector = Vector {},
  spin: F64 = 0.0,
  is_knot: Bool = false,
}

data Reaction { force: Vector, torque: F64 }

fn side_of(body: Body) -> Side {
  Side {
    position: body.position,
    radius: body.radius,
    velocity: body.velocity,
    spin: body.spin,
    is_knot: body.kind == :knot,
  }
}

// Pushes on the body, and returns the equal and opposite push on its partner if they touch.
fn Contact.press(edit self, edit body: Body, other: Side) -> Reaction? {
  claim identical(self, Contact { ..old self, grip: @grip })
  claim @holds_fairly((old body).position.distance_to(other.position))
  claim (result is none) == (@grip.push == 0.0)
  claim identical(body, Body { ..old body, force: body.force, torque: body.torque })
  claim if result is none { identical(body, old body) }

  // The force is the grip's and no more, along the line between the two and across it.
  spec line = other.position - (old body).position
  spec along = line / line.length()
  claim if result is some(reaction) {
    identical(reaction.force, along * @grip.push + along.turned() * @grip.slide_force)
      and identical(body.force, (old body).force - reaction.force)
  }

  offset = other.position - body.position
  if not 0.0 < offset.dot(offset) < @reach * @reach {
    @grip = Grip {}
    return none
  }

  distance = offset.length()
  normal = offset / distance
  tangent = normal.turned()

  // A knot can't spin, so its grip acts at its own center. Anywhere else, it would resist a turn of
  // the whole bag.
  arm = if body.kind == :knot {
    0.0
  } else if other.is_knot {
    distance
  } else {
    distance * body.radius / (body.radius + other.radius)
  }

  other_arm = distance - arm
  approach = body.velocity - other.velocity
  meeting = Meeting {
    overlap: @reach - distance,
    closing: approach.dot(normal),
    sliding: approach.dot(tangent) + body.spin * arm + other.spin * other_arm,
    rolling: (body.spin - other.spin) * arm,
  }

  @grip = @grip.after(meeting, @surface)
  if @grip.push == 0.0 { return none }
  force = normal * @grip.push + tangent * @grip.slide_force
  body.force -= force
  body.torque -= (@grip.slide_force + @grip.roll_force) * arm
  Reaction { force, torque: @grip.roll_force * arm - @grip.slide_force * other_arm }
}
