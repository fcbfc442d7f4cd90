// What a drag with each tool means, and what it makes of a hall.
import ../physics/things { Thing }
import ../rules/vector { Vector }
import ./grid { Block, Spot }
import ./pieces { Piece, piece_at, pieces_of }
import ./plan { Fault, Hall, Plan }

pub type Tool = wall | rug | move | remove | thing(Thing)

// `flat` is a wall or a rug that was drawn with no width or no height.
pub type Edit = put(Piece) | move(Piece, to: Piece) | remove(Piece) | flat(Spot, Spot)

pub type Refusal = too_thin | is_needed | breaks(Fault)
pub type Outcome = made(Hall) | refused(Refusal)

// Gives none if there's nothing there to move or remove.
pub fn edit_for(hall: Hall, tool: Tool, from: Vector, to: Vector) -> Edit? {
  match tool {
    :wall | :rug => {
      (start, end) = (Spot.near(from), Spot.near(to))
      block = Block.between(start, end) else return :flat(start, end)
      :put(if tool == :wall { :wall(block) } else { :rug(block) })
    }
    :thing(thing) => :put(:thing(thing, Spot.near(to)))
    :move => piece_at(pieces_of(hall), from).map(it => Edit.move(it, it.moved_by(to - from)))
    :remove => {
      // As with a button, sliding off the piece spares it.
      piece = try piece_to_remove(hall, from)
      if piece_to_remove(hall, to) == piece { :remove(piece) } else { none }
    }
  }
}

fn piece_to_remove(hall: Hall, point: Vector) -> Piece? {
  all = pieces_of(hall)
  piece_at(all.filter(it => it is :wall(_) | :thing(_, _)), point) else piece_at(all, point)
}

pub fn outcome_of(hall: Hall, change: Edit) -> Outcome {
  var plan: Plan = copy hall
  match change {
    :flat(_, _) => return :refused(:too_thin)
    :remove(:rug(_) | :sofa(_)) => return :refused(:is_needed)
    :remove(:thing(thing, _)) => plan.things.put(thing, none)
    :remove(:wall(block)) => if plan.walls.find(block) is some(i) { _ = plan.walls.remove(i) }
    :move(:wall(block), :wall(moved)) => if plan.walls.find(block) is some(i) {
      plan.walls[i] = moved
    }
    :put(piece) | :move(_, piece) => match piece {
      :wall(block) => plan.walls.push(block)
      :rug(block) => plan.rug = block
      :sofa(corner) => plan.sofa = corner
      :thing(thing, middle) => plan.things.put(thing, middle)
    }
  }

  if plan.fault() is some(fault) { :refused(:breaks(fault)) } else { :made(plan) }
}
