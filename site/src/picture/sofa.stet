// Draws the bag, cut away so that its beads show.
import browser
import ../physics/sewing { bead_radius, knot_radius }
import ../engine { Scene }
import ./strokes { Pen, add_circle, add_smooth_loop, fill_with, stroke_with }

const cloth = "#e2572f"
const lining = "#8f2d1c"
const bead_colors = ["#fff6e3", "#fbe6c4", "#f5d6ab"]

pub fn draw_sofa(pen: Pen, scene: Scene) {
  pen.begin_path()
  add_smooth_loop(pen, scene.cover)
  fill_with(pen, lining)
  draw_beads(pen, scene)
  draw_cover(pen, scene)
}

fn draw_beads(pen: Pen, scene: Scene) {
  for shade, color in bead_colors {
    pen.begin_path()
    for i, bead in scene.beads {
      if i % bead_colors.size == shade { add_circle(pen, bead.position, bead_radius(i) - 0.3) }
    }

    fill_with(pen, color)
  }
}

fn draw_cover(pen: Pen, scene: Scene) {
  pen.begin_path()
  add_smooth_loop(pen, scene.cover)
  stroke_with(pen, lining, 2.0 * knot_radius + 2.0)
  stroke_with(pen, cloth, 2.0 * knot_radius - 1.0)
}
