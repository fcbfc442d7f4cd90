// A hall, and the rules that every hall keeps.
import json { Json }
import ../physics/shapes { Area, area }
import ../physics/things { Thing }
import ./clearance { has_room_for, keeps_rules }
import ./grid { Block, Spot }

pub const most_walls = 20
pub const box_width = 420
pub const box_height = 270

const room_inside = Bounds { left: 24, top: 24, right: 1476, bottom: 780 }

// Where the middle of each heavy thing is, if it has been placed.
pub data Things is Json {
  bowling_ball: Spot? = none,
  pumpkin: Spot? = none,
  kettlebell: Spot? = none,
  cat: Spot? = none,
}

// In the order of Cargo's checklist.
pub const all_things: List<Thing> = [:bowling_ball, :pumpkin, :kettlebell, :cat]

// A plan may break the rules. `sofa` is the top left corner of the sofa's box.
pub data Plan is Json {
  walls: List<Block>,
  rug: Block,
  sofa: Spot,
  things: Things,
  must_be_locked: Bool,
}

// The rules are part of the type, so they hold whether a hall is built, saved or linked.
pub type Hall = Plan where it.fault() is none

pub const first_hall: Hall = Plan {
  walls: [Block { left: 630, top: 0, right: 690, bottom: 690 }],
  rug: Block { left: 720, top: 0, right: 1500, bottom: 780 },
  sofa: Spot { x: 90, y: 510 },
  things: Things {},
  must_be_locked: false,
}

pub type Fault =
  | too_many_walls
  | box_outside
  | box_in_wall
  | thing_outside(Thing)
  | thing_in_wall(Thing)
  | thing_in_box(Thing)
  | thing_in_thing(Thing, Thing)

pub fn Things.spot_of(self, thing: Thing) -> Spot? {
  match thing {
    :bowling_ball => @bowling_ball
    :pumpkin => @pumpkin
    :kettlebell => @kettlebell
    :cat => @cat
  }
}

pub fn Things.put(edit self, thing: Thing, spot: Spot?) {
  match thing {
    :bowling_ball => @bowling_ball = spot
    :pumpkin => @pumpkin = spot
    :kettlebell => @kettlebell = spot
    :cat => @cat = spot
  }
}

pub fn box_at(corner: Spot) -> Area {
  area(F64(corner.x), F64(corner.y), F64(corner.x + box_width), F64(corner.y + box_height))
}

// Compare halls with this. `==` also goes by the order in which their walls were drawn.
pub fn Plan.is_same_as(self, other: Plan) -> Bool {
  Plan { ..self, walls: other.walls } == other
    and (@walls + other.walls).all(
      wall => @walls.count(it => it == wall) == other.walls.count(it => it == wall)
    )
}

// The first rule that the plan breaks.
pub fn Plan.fault(self) -> Fault? {
  claim (result is none) == keeps_rules(self)

  if @walls.size > most_walls { return :too_many_walls }
  box = @box()
  if not box.is_in_room() { return :box_outside }
  if @walls.any(wall => box.overlaps(bounds_of(wall))) { return :box_in_wall }
  for thing in all_things {
    if @fault_of(thing) is some(fault) { return fault }
  }

  none
}

fn Plan.box(self) -> Bounds {
  Bounds { left: @sofa.x, top: @sofa.y, right: @sofa.x + box_width, bottom: @sofa.y + box_height }
}

fn Plan.fault_of(self, thing: Thing) -> Fault? {
  claim (result is none) == has_room_for(self, thing)

  middle = try @things.spot_of(thing)
  radius = radius_of(thing)
  square = Bounds {
    left: middle.x - radius,
    top: middle.y - radius,
    right: middle.x + radius,
    bottom: middle.y + radius,
  }

  if not square.is_in_room() { return :thing_outside(thing) }
  if @walls.any(wall => bounds_of(wall).is_nearer(middle, radius)) { return :thing_in_wall(thing) }
  if @box().is_nearer(middle, radius) { return :thing_in_box(thing) }
  for other in all_things {
    spot = @things.spot_of(other) else continue
    if other != thing
        and is_shorter(spot.x - middle.x, spot.y - middle.y, radius + radius_of(other)) {
      return :thing_in_thing(thing, other)
    }
  }

  none
}

// The same as `thing.radius`, as a whole number.
table radius_of(thing: Thing) -> Int {
  :bowling_ball => 36
  :pumpkin      => 52
  :kettlebell   => 32
  :cat          => 46
}

fn is_shorter(across: Int, down: Int, length: Int) -> Bool {
  across * across + down * down < length * length
}

// A rectangle that may be off the grid.
data Bounds { left: Int, top: Int, right: Int, bottom: Int }

fn bounds_of(block: Block) -> Bounds {
  Bounds { left: block.left, top: block.top, right: block.right, bottom: block.bottom }
}

fn Bounds.is_in_room(self) -> Bool {
  room_inside.left <= @left
    and room_inside.top <= @top
    and @right <= room_inside.right
    and @bottom <= room_inside.bottom
}

fn Bounds.overlaps(self, other: Bounds) -> Bool {
  @left < other.right and other.left < @right and @top < other.bottom and other.top < @bottom
}

fn Bounds.is_nearer(self, spot: Spot, distance: Int) -> Bool {
  across = max(@left, min(spot.x, @right)) - spot.x
  down = max(@top, min(spot.y, @bottom)) - spot.y
  is_shorter(across, down, distance)
}
