// The parts of a hall that can be pointed at, each with its place.
import ../physics/shapes { Area }
import ../physics/things { Thing }
import ../rules/vector { Vector, at }
import ./grid { Block, Spot, last_x, last_y, snap }
import ./plan { Plan, box_at, square_around }

pub type Piece = wall(Block) | rug(Block) | sofa(corner: Spot) | thing(Thing, middle: Spot)

// A finger may miss a thin wall by this much.
const reach = 20.0

pub fn pieces_of(plan: Plan) -> List<Piece> {
  things = plan.things.placed().map(((thing, middle)) => Piece.thing(thing, middle))
  plan.walls.map(it => Piece.wall(it)) + [Piece.sofa(plan.sofa), Piece.rug(plan.rug)] + things
}

pub fn Piece.area(self) -> Area {
  match self {
    :wall(block) | :rug(block) => block.area()
    :sofa(corner) => box_at(corner).area()
    :thing(thing, middle) => square_around(thing, middle).area()
  }
}

fn Piece.size(self) -> F64 { @area().width() * @area().height() }

fn Piece.gap_to(self, point: Vector) -> F64 {
  match self {
    :thing(thing, middle) => max(0.0, middle.point().distance_to(point) - thing.radius())
    else => @area().nearest_to(point).distance_to(point)
  }
}

// The nearest piece within reach. Of those that overlap it's the smallest, so that a large one
// can't hide it. The rug yields to any smaller piece that's near, since it may lie under the whole
// room.
pub fn piece_at(pieces: [Piece], point: Vector) -> Piece? {
  // The keyboard points at the grid's crossings, and means the square below and to the right.
  aim = point + at(0.01, 0.01)
  near = pieces.filter(it => it.gap_to(aim) <= reach)
  rug = near.first_where(it => it is :rug(_))
  other =
    near.filter(it => it is not :rug(_)).min_by(it => (it.gap_to(aim), it.size())) else return rug
  if rug is some(it) and it.gap_to(aim) == 0.0 and it.size() < other.size() { it } else { other }
}

// The piece after a drag of this length, snapped. A wall or the rug stops at the grid's edge.
pub fn Piece.moved_by(self, drag: Vector) -> Piece {
  match self {
    :wall(block) => :wall(slid(block, drag))
    :rug(block) => :rug(slid(block, drag))
    :sofa(corner) => :sofa(Spot.near(corner.point() + drag))
    :thing(thing, middle) => :thing(thing, Spot.near(middle.point() + drag))
  }
}

fn slid(block: Block, drag: Vector) -> Block {
  across = snap(drag.x, -block.left, last_x - block.right)
  down = snap(drag.y, -block.top, last_y - block.bottom)
  Block {
    left: block.left + across,
    top: block.top + down,
    right: block.right + across,
    bottom: block.bottom + down,
  }
}
