// The page runs this module as Wasm, since it's where nearly all of the time goes. The world stays
// in there. The page sends it orders, and gets a Scene back for each frame.
import ./physics/body { Body }
import ./physics/shapes { Wall, area }
import ./physics/world { World }
import ./rules/bag { Bead }
import ./rules/vector { Vector, at }

pub unique type Engine { world: World }

pub type Order = press(Vector) | let_go

pub data Scene { walls: List<Wall>, cover: List<Vector>, beads: List<Bead>, palm: Body? }

export fn start() -> Engine {
  Engine {
    world: World([Wall { area: area(-100.0, 620.0, 1300.0, 800.0) }], at(600.0, 300.0), 500),
  }
}

export fn advance(edit engine: Engine, orders: [Order], ticks: u8) -> Scene {
  edit room = engine.world
  for order in orders {
    match order {
      :press(pointer) => room.press(pointer)
      :let_go => room.let_go()
    }
  }

  for _ in 0..ticks { room.tick() }
  Scene { walls: room.walls, cover: room.bag.cover, beads: room.bag.beads, palm: room.palm() }
}
