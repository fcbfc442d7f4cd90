// Follows a thing's weight down through whatever it rests on, to see how much the sofa bears.
import ../rules/vector { Vector }
import ./body { Body, gravity }
import ./contact { Contact }
import ./shapes { Wall }

// The sofa is its cover and the beads inside. A loose body is a heavy thing or a spilled bead, by
// its number. The hand is its palm and whatever it holds.
pub type Part = sofa | loose(Int) | hand | wall

// Something that a loose body touches, or nearly does. `toward` is the way to it, with a length of
// 1, and `lift` is how hard it pushes the body up.
data Touch { part: Part, toward: Vector, lift: F64 }

const widest_gap = 2.0

fn Touch.is_under(self) -> Bool { @toward.y > 0.5 }
fn Touch.is_top_of_wall(self) -> Bool { @part == :wall and @toward.y > 0.99 }
fn Touch.is_side_of_wall(self) -> Bool { @part == :wall and @toward.y < 0.1 }

pub type Supports {
  weights: List<F64>,
  touches: List<List<Touch>>,
  known_shares: Map<Int, F64> = Map(),
}

// `parts` says what each of the bodies is.
pub fn Supports.new(parts: [Part], bodies: [Body], walls: [Wall], contacts: [Contact]) -> Supports {
  var touches = List.filled(bodies.size, List<Touch>())
  for it in contacts {
    // A fist's contacts outlast it until the next tick.
    from = bodies.get(it.body)?.position else continue
    (part, to) = match it.partner {
      :body(other) => (parts[other], bodies[other].position)
      :wall(wall) => (Part.wall, walls[wall].core_near(from))
    }

    if part is not :loose(_) and parts[it.body] is not :loose(_) { continue }
    distance = from.distance_to(to)
    if not 0.0 < distance < it.reach + widest_gap { continue }
    toward = (to - from) / distance
    lift = toward.y * it.grip.push + toward.turned().y * it.grip.slide_force
    touches[it.body].push(Touch { part, toward, lift })
    if part is :loose(other) {
      touches[other].push(Touch { part: parts[it.body], toward: -toward, lift: -lift })
    }
  }

  Supports { weights: bodies.map(it => it.mass * gravity), touches }
}

// How much of a weight that's put on this part ends up on the sofa, from 0 to 1.
pub fn Supports.share_on_sofa(edit self, part: Part) -> F64 {
  :loose(body) = part else return if part == :sofa { 1.0 } else { 0.0 }
  if @known_shares.get(body) is some(share) { return share }

  // Friction can have bodies hold each other up in a ring, which mustn't count for anything.
  @known_shares[body] = 0.0
  share = @share_of(copy @touches[body], @weights[body])
  @known_shares[body] = share
  share
}

fn Supports.share_of(edit self, touches: [Touch], weight: F64) -> F64 {
  if touches.any(it => it.is_top_of_wall() and it.lift > 0.0) { return 0.0 }

  // In the middle of a small bounce, a body goes by what it will land on.
  if touches.sum(it => max(it.lift, 0.0)) < weight / 2.0 {
    return touches.filter(it => it.is_under()).map(it => @share_on_sofa(it.part)).min() else 0.0
  }

  // The sofa's pushes are added up first, so that it can't hold up a body by squeezing it.
  var on_sofa = max(touches.filter(it => it.part == :sofa).sum(it => it.lift), 0.0)
  var whole = on_sofa
  for it in touches {
    if it.part == :sofa or it.is_side_of_wall() or it.lift <= 0.0 { continue }
    on_sofa += it.lift * @share_on_sofa(it.part)
    whole += it.lift
  }

  // Things that are jammed between two walls' sides may touch the sofa, and hardly weigh on it.
  on_sofa / max(whole, weight / 2.0)
}
