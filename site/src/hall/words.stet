// How a hall's pieces, edits and refusals are put into words.
import ../physics/things { Thing }
import ./bounds { Bounds }
import ./edits { Edit, Refusal }
import ./grid { Spot }
import ./pieces { Piece }
import ./plan { box_at, most_walls }

fn name_of(thing: Thing) -> Text { thing.label.lower_ascii() }

pub fn spot_words(spot: Spot) -> Text { "({spot.x}, {spot.y})" }

fn bounds_words(it: Bounds) -> Text { "from ({it.left}, {it.top}) to ({it.right}, {it.bottom})" }

pub fn piece_words(piece: Piece) -> Text {
  match piece {
    :wall(block) => "Wall {bounds_words(block.bounds())}"
    :rug(block) => "Rug {bounds_words(block.bounds())}"
    :sofa(corner) => "Sofa's box {bounds_words(box_at(corner))}"
    :thing(thing, middle) => "{thing.label} at {spot_words(middle)}"
  }
}

pub fn edit_words(change: Edit) -> Text {
  match change {
    :put(piece) | :move(_, piece) | :remove(piece) => piece_words(piece)
    :flat(from, to) => "From {spot_words(from)} to {spot_words(to)}"
  }
}

pub table refusal_words(refusal: Refusal) -> Text {
  :too_thin                            => "A wall or a rug has to be at least 30 wide and 30 high."
  :is_needed                           => "A hall needs its sofa and its rug, so they can only be moved."
  :breaks(:too_many_walls)             => "A hall can't have more than {most_walls} walls."
  :breaks(:box_outside)                => "The sofa's box has to be wholly in the room."
  :breaks(:box_in_wall)                => "The sofa's box and a wall can't overlap."
  :breaks(:thing_outside(thing))       => "The {name_of(thing)} has to be wholly in the room."
  :breaks(:thing_in_wall(thing))       => "The {name_of(thing)} and a wall can't overlap."
  :breaks(:thing_in_box(thing))        => "The {name_of(thing)} and the sofa's box can't overlap."
  :breaks(:thing_in_thing(one, other)) => "The {name_of(one)} and the {name_of(other)} can't overlap."
}
