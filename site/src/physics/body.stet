// Everything that moves is a disc. Lengths are in the picture's units, and times are in seconds.
import ../rules/forces { step_time }
import ../rules/vector { Vector }

pub const gravity = 1000.0

// Nothing moves far enough in one step to pass through anything else.
const top_speed = 1000.0
const air_drag = 0.5

// A knot is a point of the cover. A ghost touches nothing, and is the hand unless it's shoving.
pub type Kind = knot | bead | thing | fist | ghost

pub data Body {
  kind: Kind,
  position: Vector,
  radius: F64,
  mass: F64 = 1.0,
  velocity: Vector = Vector {},
  angle: F64 = 0.0,
  spin: F64 = 0.0,
  force: Vector = Vector {},
  torque: F64 = 0.0,
}

pub fn Body.gap_to(self, point: Vector) -> F64 { @position.distance_to(point) - @radius }

// Nothing about the bodies has changed but the forces that they have gathered.
pub spec fn are_only_pushed(before: [Body], after: [Body]) -> Bool {
  after.size == before.size and every i in 0..before.size {
    identical(after[i], Body { ..before[i], force: after[i].force, torque: after[i].torque })
  }
}

// Spends the force and the torque that have been gathered since the last step.
pub fn Body.step(edit self) {
  claim @force == Vector {} and @torque == 0.0
  claim identical(@radius, old @radius)

  @move()
  @force = Vector {}
  @torque = 0.0
}

// The same step, in a form that a claim can use.
pub fn Body.stepped(self) -> Body {
  var next = copy self
  next.step()
  next
}

fn Body.move(edit self) {
  acceleration =
    @force / @mass + Vector { y: gravity * share_of_weight(@kind) } - @velocity * air_drag
  @velocity = (@velocity + acceleration * step_time).limited_to(top_speed)
  @position += @velocity * step_time
  @spin += @torque / (share_of_inertia(@kind) * @mass * @radius * @radius) * step_time
  @angle += @spin * step_time
}

// A knot needs a bead's mass to keep the steps stable, but cloth should hang lightly.
table share_of_weight(kind: Kind) -> F64 {
  :bead or :thing => 1.0
  :knot           => 0.6
  :fist or :ghost => 0.0
}

// Small things are made slow to turn, also for stability.
table share_of_inertia(kind: Kind) -> F64 {
  :thing => 0.5
  else   => 2.0
}
