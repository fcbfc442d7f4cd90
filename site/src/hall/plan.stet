// A hall, and the rules that every hall keeps.
import json { Json }
import ../physics/things { Thing }
import ./bounds { Bounds, is_shorter }
import ./clearance { has_room_for, keeps_rules }
import ./grid { Block, Spot }

pub const most_walls = 20
const box_width = 420
const box_height = 270

// Where the middle of each heavy thing is, if it has been placed.
pub data Things is Json {
  bowling_ball: Spot? = none,
  pumpkin: Spot? = none,
  kettlebell: Spot? = none,
  cat: Spot? = none,
}

// A plan may break the rules. `sofa` is the top left corner of the sofa's box.
pub data Plan is Json {
  walls: List<Block>,
  rug: Block,
  sofa: Spot,
  things: Things,
  must_be_locked: Bool,
}

// The rules are part of the type, so they hold whether a hall is built, saved or linked.
pub type Hall = Plan where it.fault() is none

pub const first_hall: Hall = Plan {
  walls: [Block { left: 630, top: 0, right: 690, bottom: 690 }],
  rug: Block { left: 720, top: 0, right: 1500, bottom: 780 },
  sofa: Spot { x: 90, y: 510 },
  things: Things {},
  must_be_locked: false,
}

pub type Fault =
  | too_many_walls
  | box_outside
  | box_in_wall
  | thing_outside(Thing)
  | thing_in_wall(Thing)
  | thing_in_box(Thing)
  | thing_in_thing(Thing, Thing)

pub fn Things.spot_of(self, thing: Thing) -> Spot? {
  match thing {
    :bowling_ball => @bowling_ball
    :pumpkin => @pumpkin
    :kettlebell => @kettlebell
    :cat => @cat
  }
}

pub fn Things.put(edit self, thing: Thing, spot: Spot?) {
  match thing {
    :bowling_ball => @bowling_ball = spot
    :pumpkin => @pumpkin = spot
    :kettlebell => @kettlebell = spot
    :cat => @cat = spot
  }
}

pub fn Things.placed(self) -> List<(Thing, Spot)> {
  Thing.all.filter_map(thing => @spot_of(thing).map(middle => (thing, middle)))
}

pub fn box_at(corner: Spot) -> Bounds {
  Bounds {
    left: corner.x,
    top: corner.y,
    right: corner.x + box_width,
    bottom: corner.y + box_height,
  }
}

// The square that a thing's circle fits in.
pub fn square_around(thing: Thing, middle: Spot) -> Bounds {
  radius = thing.whole_radius
  Bounds {
    left: middle.x - radius,
    top: middle.y - radius,
    right: middle.x + radius,
    bottom: middle.y + radius,
  }
}

// Compare halls with this. `==` also goes by the order in which their walls were drawn.
pub fn Plan.is_same_as(self, other: Plan) -> Bool {
  Plan { ..self, walls: other.walls } == other
    and (@walls + other.walls).all(
      wall => @walls.count(it => it == wall) == other.walls.count(it => it == wall)
    )
}

// The first rule that the plan breaks.
pub fn Plan.fault(self) -> Fault? {
  claim (result is none) == keeps_rules(self)

  if @walls.size > most_walls { return :too_many_walls }
  box = box_at(@sofa)
  if not box.is_in_room() { return :box_outside }
  if @walls.any(wall => box.overlaps(wall.bounds())) { return :box_in_wall }
  for thing in Thing.all {
    if @fault_of(thing) is some(fault) { return fault }
  }

  none
}

fn Plan.fault_of(self, thing: Thing) -> Fault? {
  claim (result is none) == has_room_for(self, thing)

  middle = try @things.spot_of(thing)
  radius = thing.whole_radius
  if not square_around(thing, middle).is_in_room() { return :thing_outside(thing) }
  if @walls.any(wall => wall.bounds().is_nearer(middle.x, middle.y, radius)) {
    return :thing_in_wall(thing)
  }

  if box_at(@sofa).is_nearer(middle.x, middle.y, radius) { return :thing_in_box(thing) }
  for other in Thing.all {
    spot = @things.spot_of(other) else continue
    if other != thing
        and is_shorter(spot.x - middle.x, spot.y - middle.y, radius + other.whole_radius) {
      return :thing_in_thing(thing, other)
    }
  }

  none
}
