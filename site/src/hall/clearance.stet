// What a hall's rules mean, in their own numbers. Nothing here runs, and it shares no geometry with
// the code that checks a plan.
import ../physics/things { Thing }
import ./grid { Spot }
import ./plan { Hall, Plan }

spec data Rectangle { left: Int, top: Int, right: Int, bottom: Int }

spec fn box_of(plan: Plan) -> Rectangle {
  Rectangle {
    left: plan.sofa.x,
    top: plan.sofa.y,
    right: plan.sofa.x + 420,
    bottom: plan.sofa.y + 270,
  }
}

spec fn outline(wall: grid.Block) -> Rectangle {
  Rectangle { left: wall.left, top: wall.top, right: wall.right, bottom: wall.bottom }
}

spec fn radius(thing: Thing) -> Int {
  match thing {
    :bowling_ball => 36
    :pumpkin => 52
    :kettlebell => 32
    :cat => 46
  }
}

// Two shapes that only touch don't overlap.
pub spec fn keeps_rules(plan: Plan) -> Bool {
  Rectangle { left, top, right, bottom } = box_of(plan)
  plan.walls.size <= 20
    and 24 <= left
    and right <= 1476
    and 24 <= top
    and bottom <= 780
    and (every it in plan.walls {
      it.right <= left or right <= it.left or it.bottom <= top or bottom <= it.top
    })
    and every thing: Thing { has_room_for(plan, thing) }
}

pub spec fn has_room_for(plan: Plan, thing: Thing) -> Bool {
  middle = plan.things.spot_of(thing) else return true
  24 + radius(thing) <= middle.x <= 1476 - radius(thing)
    and 24 + radius(thing) <= middle.y <= 780 - radius(thing)
    and is_clear_of(middle, radius(thing), box_of(plan))
    and (every wall in plan.walls { is_clear_of(middle, radius(thing), outline(wall)) })
    and every other: Thing {
      if other != thing and plan.things.spot_of(other) is some(it) {
        is_as_far(middle, it.x, it.y, radius(thing) + radius(other))
      }
    }
}

// The rectangle's nearest point is at least this far away.
spec fn is_clear_of(middle: Spot, distance: Int, it: Rectangle) -> Bool {
  is_as_far(
    middle,
    max(it.left, min(middle.x, it.right)),
    max(it.top, min(middle.y, it.bottom)),
    distance,
  )
}

spec fn is_as_far(spot: Spot, x: Int, y: Int, distance: Int) -> Bool {
  (x - spot.x) * (x - spot.x) + (y - spot.y) * (y - spot.y) >= distance * distance
}

spec fn Rectangle.has(self, x: Int, y: Int) -> Bool {
  @left <= x <= @right and @top <= y <= @bottom
}

spec fn covers(plan: Plan, thing: Thing, x: Int, y: Int) -> Bool {
  plan.things.spot_of(thing) is some(middle) and not is_as_far(middle, x, y, radius(thing))
}

spec fn is_open_air(plan: Plan, x: Int, y: Int) -> Bool {
  24 < x < 1476 and 24 < y < 780 and every wall in plan.walls { not outline(wall).has(x, y) }
}

// The harm that the rules are there to prevent is a point that's in two pieces at once, or in one
// piece and outside the room.
pub proof fn box_is_in_open_air(hall: Hall, x: Int, y: Int) {
  require hall.sofa.x < x < hall.sofa.x + 420, hall.sofa.y < y < hall.sofa.y + 270

  claim is_open_air(hall, x, y)
}

pub proof fn thing_is_in_open_air(hall: Hall, thing: Thing, x: Int, y: Int) {
  require covers(hall, thing, x, y)

  claim is_open_air(hall, x, y) and not box_of(hall).has(x, y)

  middle = hall.things.spot_of(thing) else return
  prove has_room_for(hall, thing)
  stays_out(middle, radius(thing), box_of(hall), x, y)
  prove every wall in hall.walls { not outline(wall).has(x, y) } by {
    stays_out(middle, radius(thing), outline(wall), x, y)
  }
}

pub proof fn things_share_no_point(hall: Hall, thing: Thing, other: Thing, x: Int, y: Int) {
  require thing != other, covers(hall, thing, x, y)

  claim not covers(hall, other, x, y)

  first = hall.things.spot_of(thing) else return
  second = hall.things.spot_of(other) else return
  triangle_inequality(
    x - first.x,
    y - first.y,
    second.x - x,
    second.y - y,
    radius(thing),
    radius(other),
  )
}

proof fn stays_out(middle: Spot, distance: Int, rectangle: Rectangle, x: Int, y: Int) {
  require is_clear_of(middle, distance, rectangle)

  claim if rectangle.has(x, y) { is_as_far(middle, x, y, distance) }

  squares_grow(max(rectangle.left, min(middle.x, rectangle.right)) - middle.x, x - middle.x)
  squares_grow(max(rectangle.top, min(middle.y, rectangle.bottom)) - middle.y, y - middle.y)
}

proof fn squares_grow(near: Int, far: Int) {
  claim if 0 <= near <= far or far <= near <= 0 { near * near <= far * far }
}

proof fn triangle_inequality(a: Int, b: Int, c: Int, d: Int, r: Int, s: Int) {
  require r > 0, s > 0

  claim if a * a + b * b < r * r and c * c + d * d < s * s {
    (a + c) * (a + c) + (b + d) * (b + d) < (r + s) * (r + s)
  }

  prove (a * s - c * r) * (a * s - c * r) + (b * s - d * r) * (b * s - d * r) >= 0
}
