// The page runs this module as Wasm, since it's where nearly all of the time goes. The attempt
// stays in there. The page sends it orders, and gets a Scene back for each frame.
import ./game/assignments { Assignment }
import ./game/attempt { Attempt, Order, ticks_to_hold }
import ./game/checks { spilled_into }
import ./game/rooms { bead_count, carton }
import ./physics/air { Air }
import ./physics/body { Body }
import ./physics/contact { Press }
import ./physics/pace { ticks_a_second }
import ./physics/things { Placed }
import ./physics/zipper { Zipper }
import ./rules/bag { Bead, stays_sealed }
import ./rules/outline { crosses_itself, edge_length, encloses }
import ./rules/vector { Vector }

pub unique type Engine { current: Attempt }

pub data Scene {
  seconds: F64,
  cover: List<Vector>,
  beads: List<Bead>,
  presses: List<Press>,
  // How loud the beads are, from 0 to 1.
  rustle: F64,
  zip: Zipper,
  placed: List<Placed>,
  palm: Body?,
  // Where the hand would take hold if it closed at the pointer.
  spot_to_grip: Vector?,
  gauges: Gauges,
}

// What the controls show.
pub data Gauges {
  air: Air = Air {},
  // This is false as soon as it starts closing, though beads can pass until it's shut.
  is_zipper_open: Bool = false,
  inside: Int = bead_count,
  spilled: Int = 0,
  in_carton: Int = 0,
  met: List<Bool> = [],
  percent_held: Int = 0,
  is_done: Bool = false,
  tenths: Size = 0,
  can_take_back: Bool = false,
} where inside + spilled == bead_count

export fn start(assignment: Assignment) -> Engine {
  // Every job and every hall starts with the zipper shut.
  claim result.current.room.bag.is_shut and not result.current.room.bag.was_ever_opened

  Engine { current: Attempt(assignment) }
}

export fn advance(edit engine: Engine, orders: [Order], ticks: u8, pointer: Vector?) -> Scene {
  spec before = old engine.current.room.bag
  spec unzips = orders.any(order => order is :toggle_zipper)

  // The page is given a lawful cover, and true counts of the beads that are in it and out of it.
  claim identical(result.cover, engine.current.room.bag.cover)
  claim identical(result.beads, engine.current.room.bag.beads)
  claim every link in 0..result.cover.size { edge_length(result.cover, link) <= 10.0 }
  claim not crosses_itself(result.cover)
  claim result.beads.size == 500 and result.gauges.inside + result.gauges.spilled == 500
  claim result.gauges.inside == result.beads.count(it => encloses(result.cover, it.position))

  // Whatever else the player does, a shut bag stays sealed until there's an order to unzip it.
  claim unzips or stays_sealed(before, engine.current.room.bag)
  claim if before.is_shut and not unzips {
    not result.gauges.is_zipper_open and result.zip.is_shut()
  }

  claim if not before.was_ever_opened and not unzips { result.gauges.inside == 500 }

  for order in orders { engine.current.obey(order) }
  for _ in 0..ticks { engine.current.tick() }
  room = engine.current.room
  Scene {
    seconds: F64(engine.current.ticks) / F64(ticks_a_second),
    cover: room.bag.cover,
    beads: room.bag.beads,
    presses: room.presses(),
    rustle: room.rustle(),
    zip: room.zip,
    placed: room.placed(),
    palm: room.palm(),
    spot_to_grip: if pointer is some(point) { room.spot_to_grip(point) } else { none },
    gauges: gauges_of(engine.current),
  }
}

fn gauges_of(current: Attempt) -> Gauges {
  room = current.room
  Gauges {
    air: room.air,
    is_zipper_open: room.zip.is_open,
    inside: room.bag.inside_count(),
    spilled: room.bag.spilled_count(),
    in_carton: spilled_into(room, carton),
    met: current.met,
    percent_held: 100 * current.ticks_held / ticks_to_hold,
    is_done: current.is_done(),
    tenths: current.tenths(),
    can_take_back: current.can_take_back(),
  }
}
