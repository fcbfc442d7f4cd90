// The page runs this module as Wasm, since it's where nearly all of the time goes. The world stays
// in there. The page sends it orders, and gets a Scene back for each frame.
import ./physics/air { Air }
import ./physics/body { Body }
import ./physics/shapes { Wall, area }
import ./physics/world { Press, World }
import ./physics/zipper { Zipper }
import ./rules/bag { Bead }
import ./rules/vector { Vector, at }

pub unique type Engine { world: World }

pub type Order = press(Vector) | let_go | set_pumping(Bool) | set_zipped(Bool)

pub data Scene {
  walls: List<Wall>,
  cover: List<Vector>,
  beads: List<Bead>,
  zip: Zipper,
  palm: Body?,
  presses: List<Press>,
  gauges: Gauges,
}

// What the controls show.
pub data Gauges { air: Air = Air {}, is_zipped: Bool = true, inside: Int = 0, spilled: Int = 0 }

export fn start() -> Engine {
  Engine {
    world: World([Wall { area: area(-100.0, 620.0, 1300.0, 800.0) }], at(600.0, 300.0), 500),
  }
}

export fn advance(edit engine: Engine, orders: [Order], ticks: u8) -> Scene {
  edit room = engine.world
  for order in orders {
    match order {
      :press(pointer) => room.press(pointer)
      :set_pumping(is_pumping) => room.set_pumping(is_pumping)
      :set_zipped(is_zipped) => room.set_zipped(is_zipped)
      :let_go => room.let_go()
    }
  }

  for _ in 0..ticks { room.tick() }
  Scene {
    walls: room.walls,
    cover: room.bag.cover,
    beads: room.bag.beads,
    zip: room.zip,
    palm: room.palm(),
    presses: room.presses(),
    gauges: Gauges {
      air: room.air,
      is_zipped: room.zip.is_closing,
      inside: room.bag.inside_count(),
      spilled: room.bag.spilled_count(),
    },
  }
}
