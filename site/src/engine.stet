// The page runs this module as Wasm, since it's where nearly all of the time goes. The attempt
// stays in there. The page sends it orders, and gets a Scene back for each frame.
import ./game/attempt { Attempt, Order, ticks_to_hold }
import ./game/checks { spilled_into }
import ./game/jobs { Job }
import ./game/rooms { bead_count, carton }
import ./physics/air { Air }
import ./physics/body { Body }
import ./physics/things { Placed }
import ./physics/world { Press, ticks_a_second }
import ./physics/zipper { Zipper }
import ./rules/bag { Bead }
import ./rules/vector { Vector }

pub unique type Engine { current: Attempt }

pub data Scene {
  seconds: F64,
  cover: List<Vector>,
  beads: List<Bead>,
  presses: List<Press>,
  churn: F64,
  zip: Zipper,
  placed: List<Placed>,
  palm: Body?,
  // Where the hand would take hold if it closed at the pointer.
  spot_to_grip: Vector?,
  gauges: Gauges,
}

// What the controls show.
pub data Gauges {
  air: Air = Air {},
  is_zipped: Bool = true,
  inside: Int = bead_count,
  spilled: Int = 0,
  in_carton: Int = 0,
  met: List<Bool> = [],
  percent_held: Int = 0,
  is_done: Bool = false,
}

export fn start(job: Job) -> Engine { Engine { current: Attempt(job) } }

export fn advance(edit engine: Engine, orders: [Order], ticks: u8, pointer: Vector?) -> Scene {
  for order in orders { engine.current.obey(order) }
  for _ in 0..ticks { engine.current.tick() }
  room = engine.current.room
  Scene {
    seconds: F64(engine.current.ticks) / F64(ticks_a_second),
    cover: room.bag.cover,
    beads: room.bag.beads,
    presses: room.presses(),
    churn: room.churn(),
    zip: room.zip,
    placed: room.placed(),
    palm: room.palm(),
    spot_to_grip: if pointer is some(point) { room.spot_to_grip(point) } else { none },
    gauges: gauges_of(engine.current),
  }
}

fn gauges_of(current: Attempt) -> Gauges {
  room = current.room
  Gauges {
    air: room.air,
    is_zipped: room.zip.is_closing,
    inside: room.bag.inside_count(),
    spilled: room.bag.spilled_count(),
    in_carton: spilled_into(room, carton),
    met: current.met,
    percent_held: 100 * current.ticks_held / ticks_to_hold,
    is_done: current.is_done(),
  }
}
