// Draws what lies over a hall's house while it's being built.
import browser
import ../engine { Scene }
import ../game/rooms { height, width }
import ../hall/grid { last_x, last_y, pitch }
import ../hall/plan { Hall, box_at }
import ../rules/vector { at }
import ./cargo { draw_thing }
import ./marks { draw_dashed_box }
import ./sofa { draw_sofa }
import ./strokes { Pen, add_line, stroke_with }

pub fn draw_blueprint(pen: Pen, hall: Hall, scene: Scene, is_cut_away: Bool) {
  pen.clear_rect(0, 0, width, height)
  draw_grid(pen)
  draw_dashed_box(pen, box_at(hall.sofa), "#c9441f")
  draw_sofa(pen, scene, is_cut_away, none)
  for placed in scene.placed { draw_thing(pen, placed) }
}

fn draw_grid(pen: Pen) {
  pen.begin_path()
  for x in 0..=last_x by pitch { add_line(pen, at(F64(x), 0.0), at(F64(x), F64(last_y))) }
  for y in 0..=last_y by pitch { add_line(pen, at(0.0, F64(y)), at(F64(last_x), F64(y))) }
  stroke_with(pen, "rgb(58 42 38 / 0.1)", 1.5)
}
