// The laws of force inside the bag. None of them knows the bag's shape, or whether it's pumped.
// Things that touch push each other apart, and resist sliding and rolling in proportion to that
// push. The cloth only pulls. So the bag can be stiff only while its beads are pressed together.

// The time that one step of the physics covers, in seconds.
pub const step_time = 1.0 / 2400.0

// Forces are measured so that a bead has a mass of 1.
const stiffness = 1.4e6
const damping = 190.0
const sideways_share = 0.45

pub type Coefficient = F64 where 0.0 <= it <= 2.0

// How two things behave where they meet. Hardness and deadness are 1 for a pair of beads.
pub data Surface {
  friction: Coefficient,
  rolling: Coefficient = 0.0,
  hardness: F64 = 1.0,
  deadness: F64 = 1.0,
  is_padded: Bool = false,
}

// A padded surface is softer than a plain one until it's squashed this deep, and firmer after that.
const padding = 3.5

// How far two things overlap, and how fast they are moving against each other.
pub data Meeting { overlap: F64, closing: F64, sliding: F64, rolling: F64 }

// The forces at a contact. It remembers how it has been strained, which is what lets a heap stand
// still on a slope and not creep down it.
pub data Grip {
  push: F64 = 0.0,
  slide_force: F64 = 0.0,
  roll_force: F64 = 0.0,
  slide_strain: F64 = 0.0,
  roll_strain: F64 = 0.0,
}

pub fn Grip.after(self, meeting: Meeting, surface: Surface) -> Grip {
  // Things that don't touch have no hold on each other, and forget any that they had.
  claim if meeting.overlap <= 0.0 { result == Grip {} }

  // Nothing is sticky.
  claim result.push >= 0.0

  // Sliding and rolling are resisted only as hard as the two are pressed together.
  claim result.slide_force.abs() <= surface.friction * result.push
  claim result.roll_force.abs() <= surface.rolling * result.push

  squash = if surface.is_padded { through_padding(meeting.overlap) } else { meeting.overlap }
  push = stiffness * surface.hardness * squash + damping * surface.deadness * meeting.closing
  if not (meeting.overlap > 0.0 and 0.0 < push < F64.infinity()) { return Grip {} }

  spring = stiffness * sideways_share * surface.hardness * step_time
  dashpot = damping * sideways_share * surface.deadness
  slide_strain = within(@slide_strain + spring * meeting.sliding, surface.friction * push)
  roll_strain = within(@roll_strain + spring * meeting.rolling, surface.rolling * push)
  Grip {
    push,
    slide_force: within(slide_strain + dashpot * meeting.sliding, surface.friction * push),
    roll_force: within(roll_strain + dashpot * meeting.rolling, surface.rolling * push),
    slide_strain,
    roll_strain,
  }
}

fn through_padding(overlap: F64) -> F64 { overlap * (overlap / padding) * (overlap / padding) }

fn within(force: F64, most: F64) -> F64 {
  if force > most { most } else if force >= -most { force } else { -most }
}

// The cover is a knit, and each link gathers itself up until it's this short. That leaves it enough
// give to follow the beads into a hollow when the air is pumped out.
pub const gathered_length = 4.0
const gathering = 18_000.0

// Beyond this length its threads are straight, and it hardly gives at all.
pub const taut_length = 7.5

// A blow can drive a bead between two knots like a wedge, so beyond this length a link is stiffer
// still. The steps would be unstable if every taut link were that stiff.
const strained_length = 8.5

// How hard a link of the cover pulls its two knots together.
pub fn tension(length: F64, opening_speed: F64) -> F64 {
  // Cloth can't push, and slack cloth does nothing.
  claim result >= 0.0
  claim if length <= gathered_length { result == 0.0 }

  if length <= gathered_length { return 0.0 }
  var pull = gathering * (length - gathered_length) + 0.2 * damping * opening_speed
  if length > taut_length { pull += stiffness * (length - taut_length) }
  if length > strained_length { pull += 2.0 * stiffness * (length - strained_length) }
  if pull > 0.0 { pull } else { 0.0 }
}
