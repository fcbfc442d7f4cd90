// The conditions that a job can ask for.
import ../physics/shapes { Area }
import ../physics/things { Thing }
import ../physics/world { World }
import ../rules/vector { Vector }

// A full vacuum only flattens a cover that has fewer beads than this inside it.
pub const fewest_beads_to_lock = 50

pub type Check =
  | is_within(Area)
  | reaches_above(y: F64)
  | spans(Area)
  | carries(Thing, place: Area)
  | holds_at_least(beads: Int)
  | has_spilled_into(Area, least: Int, most: Int)
  | is_locked
  | is_zipper_shut
  | is_let_go

pub fn Check.is_met(self, room: World) -> Bool {
  // A cover with under 50 beads in it is never locked, and any other is at a full vacuum.
  claim if self is :is_locked {
    result == (room.bag.inside_count() >= 50 and room.air.vacuum == 1.0)
  }

  match self {
    :is_within(place) => room.bag.cover.all(knot => place.has(knot))
    :reaches_above(y) => room.bag.beads.any(bead => bead.is_inside and bead.position.y < y)
    :spans(place) => spans(room.bag.cover, place)
    :carries(thing, place) => carries(room, thing, place)
    :holds_at_least(beads) => room.bag.inside_count() >= beads
    :has_spilled_into(place, least, most) => least <= spilled_into(room, place) <= most
    :is_locked => room.air.vacuum == 1.0 and room.bag.inside_count() >= fewest_beads_to_lock
    :is_zipper_shut => room.bag.is_shut
    :is_let_go => room.palm() is none
  }
}

pub fn spilled_into(room: World, place: Area) -> Int {
  room.bag.beads.count(bead => not bead.is_inside and place.has(bead.position))
}

// The cover goes over the place from one side to the other, and is never in it or under it.
fn spans(cover: [Vector], place: Area) -> Bool {
  cover.any(knot => knot.x < place.left)
    and cover.any(knot => knot.x > place.right)
    and cover.all(knot => knot.y < place.top or not place.left <= knot.x <= place.right)
}

// The sofa bears most of the thing's weight, directly or through other things and spilled beads.
fn carries(room: World, thing: Thing, place: Area) -> Bool {
  placed = room.placed()
  number = placed.find_where(it => it.thing == thing) else return false
  place.has(placed[number].position) and room.share_on_sofa(number) > 0.5
}
