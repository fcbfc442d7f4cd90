// Draws what lies over a hall's house while it's being built.
import browser
import ../engine { Scene }
import ../game/rooms { Fixture }
import ../hall/edits { Edit, outcome_of }
import ../hall/grid { Spot, last_x, last_y, pitch }
import ../hall/masonry
import ../hall/pieces { Piece }
import ../hall/plan { Hall, box_at }
import ../physics/things { Placed }
import ../rules/vector { Vector, at }
import ./cargo { draw_thing }
import ./house { draw_brickwork }
import ./marks { chalk, draw_dashed_box, draw_hall_rug, label_hall_rug, part_in_room }
import ./sofa { draw_sofa }
import ./strokes { Pen, add_box, add_circle, add_line, draw_dot, fill_with, ink, stroke_with }

const alarm = "#d21f1f"

pub fn draw_blueprint(pen: Pen, hall: Hall, scene: Scene, is_cut_away: Bool) {
  draw_grid(pen)

  // Walls may hide the rug, but not its outline.
  draw_dashed_box(pen, part_in_room(hall.rug.area()), chalk)
  draw_dashed_box(pen, box_at(hall.sofa).area(), "#a8744f")
  draw_sofa(pen, scene, is_cut_away, none)
  for placed in scene.placed { draw_thing(pen, placed) }
}

fn draw_grid(pen: Pen) {
  pen.begin_path()
  for x in 0..=last_x by pitch { add_line(pen, at(F64(x), 0.0), at(F64(x), F64(last_y))) }
  for y in 0..=last_y by pitch { add_line(pen, at(0.0, F64(y)), at(F64(last_x), F64(y))) }
  stroke_with(pen, "rgb(58 42 38 / 0.1)", 1.5)
}

// Shows the piece where the edit would put it. It's ringed in red if the edit would be refused, and
// crossed out if it would be removed.
pub fn draw_preview(pen: Pen, hall: Hall, scene: Scene, change: Edit) {
  is_refused = outcome_of(hall, change) is :refused(_)
  match change {
    :flat(from, to) => {
      pen.begin_path()
      add_line(pen, from.point(), to.point())
      stroke_with(pen, alarm, 6.0)
    }
    :put(piece) | :move(_, piece) => {
      draw_ghost(pen, hall, scene, piece)
      draw_ring(pen, piece, is_refused)
    }
    :remove(piece) => if not is_refused {
      draw_ring(pen, piece, false)
      draw_cross(pen, piece.area().middle())
    }
  }
}

fn draw_ghost(pen: Pen, hall: Hall, scene: Scene, piece: Piece) {
  pen.save()
  pen.global_alpha = 0.6
  match piece {
    :wall(block) =>
      draw_brickwork(pen, masonry.joined([block]).map(wall => Fixture { wall, material: :plaster }))
    :rug(block) => {
      draw_hall_rug(pen, block.area())
      label_hall_rug(pen, block.area())
    }
    :thing(thing, middle) => draw_thing(pen, Placed { thing, position: middle.point() })
    :sofa(corner) => {
      shift = corner.point() - hall.sofa.point()
      pen.translate(shift.x, shift.y)
      draw_sofa(pen, scene, true, none)
    }
  }

  pen.restore()
}

fn draw_ring(pen: Pen, piece: Piece, is_refused: Bool) {
  pen.begin_path()
  match piece {
    :thing(thing, middle) => add_circle(pen, middle.point(), thing.radius())
    else => add_box(pen, piece.area(), 0.0)
  }

  if is_refused { fill_with(pen, "rgb(210 31 31 / 0.3)") }
  stroke_with(pen, "white", 11.0)
  stroke_with(pen, if is_refused { alarm } else { chalk }, 6.0)
}

fn draw_cross(pen: Pen, middle: Vector) {
  pen.begin_path()
  for arm in [at(16.0, 16.0), at(16.0, -16.0)] { add_line(pen, middle - arm, middle + arm) }
  stroke_with(pen, "white", 13.0)
  stroke_with(pen, alarm, 7.0)
}

pub fn draw_cursor(pen: Pen, spot: Spot) {
  draw_dot(pen, spot.point(), 10.0, ink)
  draw_dot(pen, spot.point(), 6.5, "#ffd84d")
}
