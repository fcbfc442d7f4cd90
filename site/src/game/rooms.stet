// The rooms that the jobs take place in.
import ../hall/bounds { room_bounds }
import ../physics/shapes { Area, Wall, area }
import ../physics/things { Placed, Thing }
import ../physics/world { World }
import ../rules/vector { Vector, at }

pub const width = 1500.0
pub const height = 840.0
pub const whole_room = room_bounds.area()
pub const floor_y = whole_room.bottom
pub const landing_y = 510.0
pub const bead_count = 500

pub type Material = plaster | plank | rainbow | cardboard
pub data Fixture { wall: Wall, material: Material }

pub data Room {
  fixtures: List<Fixture>,
  sofa_at: Vector,
  contents: List<Placed> = [],
  // If one of the walls is over a doorway, the picture hangs an open door under it.
  lintel: Area? = none,
}

pub fn Room.move_in(self) -> World {
  World((shell() + @fixtures).map(it => it.wall), @sofa_at, bead_count, contents: @contents)
}

// The floor, the ceiling and the outer walls.
pub fn shell() -> List<Fixture> {
  [
    plaster(-200.0, floor_y, width + 200.0, height + 200.0),
    plaster(-200.0, -200.0, width + 200.0, whole_room.top),
    plaster(-200.0, -200.0, whole_room.left, height + 200.0),
    plaster(whole_room.right, -200.0, width + 200.0, height + 200.0),
  ]
}

fn plaster(left: F64, top: F64, right: F64, bottom: F64, rounding: F64 = 24.0) -> Fixture {
  Fixture { wall: Wall { area: area(left, top, right, bottom), rounding }, material: :plaster }
}

fn shelf(left: F64, right: F64, top: F64) -> Fixture {
  Fixture { wall: Wall { area: area(left, top, right, top + 24.0) }, material: :plank }
}

fn cardboard(box: Area) -> Fixture { Fixture { wall: Wall { area: box }, material: :cardboard } }

fn resting(thing: Thing, x: F64, surface_y: F64) -> Placed {
  Placed { thing, position: at(x, surface_y - thing.radius()) }
}

// A new sofa is dropped from just above the floor.
fn sofa_over(x: F64, surface_y: F64) -> Vector { at(x, surface_y - 135.0) }

const lintel = area(630.0, -100.0, 700.0, floor_y - 128.0)

pub const front_room = Room {
  fixtures: [plaster(lintel.left, lintel.top, lintel.right, lintel.bottom)],
  sofa_at: sofa_over(320.0, floor_y),
  lintel,
}

pub const back_hall = Room {
  fixtures: [
    plaster(-100.0, 350.0, 900.0, 410.0),
    plaster(780.0, 350.0, 1000.0, floor_y - 170.0, rounding: 60.0),
    plaster(720.0, -100.0, width + 100.0, 200.0),
    plaster(1180.0, 100.0, width + 100.0, height + 100.0),
  ],
  sofa_at: sofa_over(340.0, 350.0),
}

pub const loading_bay = Room {
  fixtures: [shelf(-50.0, 330.0, 300.0), shelf(1170.0, width + 50.0, 300.0)],
  sofa_at: sofa_over(750.0, floor_y),
  contents: [
    resting(:bowling_ball, 250.0, 300.0),
    resting(:pumpkin, 115.0, 300.0),
    resting(:kettlebell, 1245.0, 300.0),
    resting(:cat, 1380.0, 300.0),
  ],
}

pub const tall_hall = Room {
  fixtures: [
    plaster(-100.0, landing_y, 640.0, height + 100.0, rounding: 40.0),
    plaster(835.0, landing_y, width + 100.0, height + 100.0, rounding: 40.0),
  ],
  sofa_at: sofa_over(320.0, landing_y),
}

pub const nursery = Room {
  fixtures: [
    Fixture {
      wall: Wall { area: area(570.0, floor_y - 110.0, 830.0, floor_y + 150.0), rounding: 130.0 },
      material: :rainbow,
    },
  ],
  sofa_at: sofa_over(290.0, floor_y),
}

pub const stairwell = Room {
  fixtures: [
    plaster(-100.0, landing_y, 640.0, height + 100.0),
    plaster(960.0, landing_y, width + 100.0, height + 100.0),
    shelf(1250.0, width + 50.0, 250.0),
  ],
  sofa_at: sofa_over(320.0, landing_y),
  contents: [resting(:cat, 1360.0, 250.0)],
}

pub const carton = area(760.0, 620.0, 1060.0, floor_y)

pub const porch = Room {
  fixtures: [
    plaster(-100.0, 560.0, carton.left, height + 100.0),
    cardboard(area(carton.right, carton.top, carton.right + 22.0, floor_y + 10.0)),
  ],
  sofa_at: sofa_over(320.0, 560.0),
}

pub const living_room = Room {
  fixtures: [
    shelf(-50.0, 330.0, 300.0),
    shelf(1170.0, width + 50.0, 300.0),
    cardboard(area(1050.0, floor_y - 150.0, 1220.0, floor_y + 10.0)),
  ],
  sofa_at: sofa_over(560.0, floor_y),
  contents: loading_bay.contents,
}
