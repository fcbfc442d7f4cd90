// The player's hand. Its palm is a body that chases the pointer with limited strength, so it can't
// force anything through a wall.
import ../rules/outline { is_in_range }
import ../rules/vector { Vector }
import ./body { Body, are_only_pushed, gravity }

pub const fist_radius = 26.0
const handful_radius = 38.0

const palm_mass = 20.0
const top_speed = 700.0
const eagerness = 14.0
const firmness = 8000.0
const tether_stiffness = 5e4
const tether_damping = 40.0
const wrist_damping = 2000.0

// The hand can lift nearly three sofas, but it's gentler with a few loose beads.
const full_strength = 1400.0 * gravity
const strength_for_each_mass = 90.0 * gravity

// A tether is a string from the palm to a body, so whatever is held can still swing and turn.
data Tether { body: Int, length: F64 }

// A closed hand. One that holds nothing is a fist, which shoves.
pub type Hand { pub readonly palm: Int, tethers: List<Tether>, strength: F64 }

// Closes a hand on the body at `target`, or makes a fist if there's none, and adds its palm to the
// bodies.
pub fn Hand.close(edit bodies: List<Body>, pointer: Vector, target: Vector?) -> Hand {
  // A fist holds nothing, and a hand holds only what's within a handful of its target.
  claim result.palm == (old bodies).size and identical(bodies[..result.palm], old bodies)
  claim every it in result.tethers {
    target is some(spot) and is_in_handful((old bodies).get(it.body), spot)
  }

  palm = bodies.size
  spot = target else {
    bodies.push(Body { kind: :fist, position: pointer, radius: fist_radius, mass: palm_mass })
    return Hand { palm, tethers: [], strength: full_strength }
  }

  tethers = handful(bodies, spot)
  held_mass = tethers.map(tether => bodies[tether.body].mass).sum()
  bodies.push(Body { kind: :ghost, position: spot, radius: fist_radius, mass: palm_mass })
  Hand { palm, tethers, strength: min(full_strength, held_mass * strength_for_each_mass) }
}

spec fn is_in_handful(body: Body?, spot: Vector) -> Bool {
  body is some(it) and (it.position == spot or it.position.distance_to(spot) <= 38.0)
}

// A heavy thing is picked up by itself, and anything else comes with what's around it.
fn handful(bodies: [Body], spot: Vector) -> List<Tether> {
  if bodies.find_where(it => it.kind == :thing and it.position == spot) is some(thing) {
    return [Tether { body: thing, length: 0.0 }]
  }

  var tethers = List<Tether>()
  for index, it in bodies {
    length = it.position.distance_to(spot)
    if length <= handful_radius and it.kind != :thing {
      tethers.push(Tether { body: index, length })
    }
  }

  tethers
}

pub fn Hand.holds(self, body: Int) -> Bool { @tethers.any(it => it.body == body) }

pub fn Hand.act(self, edit bodies: [Body], pointer: Vector) {
  claim are_only_pushed(old bodies, bodies)
  claim every i in 0..bodies.size {
    i == @palm or @holds(i) or identical(bodies[i], (old bodies)[i])
  }

  Body { position, velocity, .. } = copy bodies[@palm]
  wanted = ((pointer - position) * eagerness).limited_to(top_speed)
  var on_palm = ((wanted - velocity) * firmness).limited_to(@strength)
  for tether in @tethers {
    edit held = bodies[tether.body]
    string = position - held.position
    length = string.length()
    if length <= tether.length { continue }
    direction = string / length
    pull = tether_stiffness * (length - tether.length)
      + tether_damping * (velocity - held.velocity).dot(direction)
    force = direction * (max(pull, 0.0) * held.mass)
    held.force += force
    on_palm -= force
  }

  bodies[@palm].force += on_palm
  @steady(edit bodies)
}

// The wrist resists turning, so a stiff bag swings slowly into place and doesn't flail.
fn Hand.steady(self, edit bodies: [Body]) {
  claim are_only_pushed(old bodies, bodies)
  claim every i in 0..bodies.size { @holds(i) or identical(bodies[i], (old bodies)[i]) }

  if @tethers.size < 2 { return }
  var middle = Vector {}
  for tether in @tethers { middle += bodies[tether.body].position / F64(@tethers.size) }

  resistance = @resistance_about(middle, bodies)
  for tether in @tethers {
    edit held = bodies[tether.body]
    held.force -= (held.position - middle).turned() * resistance
  }
}

fn Hand.resistance_about(self, middle: Vector, bodies: [Body]) -> F64 {
  // It only slows what's moving, so it can't hold a handful in any shape or at any angle.
  spec is_still = is_in_range(middle) and every it in @tethers {
    bodies.get(it.body) is some(held) and is_in_range(held.position) and held.velocity == Vector {}
  }

  claim if is_still { result == 0.0 }

  var momentum = 0.0, inertia = 1.0
  for tether in @tethers {
    invariant if is_still { momentum == 0.0 and inertia >= 1.0 }

    arm = bodies[tether.body].position - middle
    momentum += arm.turned().dot(bodies[tether.body].velocity)
    inertia += arm.dot(arm)
  }

  wrist_damping * momentum / inertia
}
