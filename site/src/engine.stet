// The page runs this module as Wasm, since it's where nearly all of the time goes. The world stays
// in there, and the page gets a Scene of it for each frame.
import ./physics/shapes { Wall, area }
import ./physics/world { World }
import ./rules/bag { Bead }
import ./rules/vector { Vector, at }

pub unique type Engine { world: World }

pub data Scene { walls: List<Wall>, cover: List<Vector>, beads: List<Bead> }

export fn start() -> Engine {
  Engine {
    world: World([Wall { area: area(-100.0, 620.0, 1300.0, 800.0) }], at(600.0, 300.0), 500),
  }
}

export fn advance(edit engine: Engine, ticks: u8) -> Scene {
  for _ in 0..ticks { engine.world.tick() }
  Scene { walls: engine.world.walls, cover: engine.world.bag.cover, beads: engine.world.bag.beads }
}
