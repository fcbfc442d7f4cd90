// Draws the bag, cut away so that its beads show.
import browser
import ../physics/sewing { bead_radius, knot_radius }
import ../engine { Scene }
import ../rules/vector { Vector, at }
import ./strokes { Pen, add_circle, add_curve, add_line, ink, fill_with, stroke_with }

const cloth = "#e2572f"
const lining = "#8f2d1c"
const brass = "#f2c14e"
const bead_colors = ["#fff6e3", "#fbe6c4", "#f5d6ab"]

pub fn draw_sofa(pen: Pen, scene: Scene) {
  pen.begin_path()
  add_curve(pen, scene.cover)
  fill_with(pen, lining)
  draw_beads(pen, scene)
  draw_presses(pen, scene)
  draw_cover(pen, scene)
}

fn draw_beads(pen: Pen, scene: Scene) {
  for shade, color in bead_colors {
    pen.begin_path()
    for i, bead in scene.beads {
      if i % bead_colors.size == shade { add_circle(pen, bead.position, bead_radius(i) - 0.3) }
    }

    fill_with(pen, color)
  }
}

// A line joins each pair of beads that press hard on each other, and is bolder for a harder press.
table Squeeze | from: F64 | to: F64 | color: Str               | width: F64 {
  light       | 4e4       | 1.5e5   | "rgb(38 132 150 / 0.35)" | 1.5
  firm        | 1.5e5     | 4e5     | "rgb(38 132 150 / 0.7)"  | 2.0
  hard        | 4e5       | 8e5     | "#1b7089"                | 2.8
  crushing    | 8e5       | 1e30    | "#123f63"                | 3.8
}

fn draw_presses(pen: Pen, scene: Scene) {
  for squeeze in Squeeze.all {
    pen.begin_path()
    for press in scene.presses {
      if not squeeze.from <= press.push < squeeze.to { continue }
      add_line(pen, scene.beads[press.first].position, scene.beads[press.second].position)
    }

    stroke_with(pen, squeeze.color, squeeze.width)
  }
}

fn draw_cover(pen: Pen, scene: Scene) {
  (first, last) = (scene.zip.first_knot, scene.zip.last_knot)
  draw_zipper(pen, scene.cover[first - 1..last + 2], scene.zip.closure)
  pen.begin_path()
  add_curve(pen, scene.cover[last + 1..] + scene.cover[..first])
  stroke_with(pen, lining, 2.0 * knot_radius + 2.0)
  stroke_with(pen, cloth, 2.0 * knot_radius - 1.0)
}

// The teeth of an open zipper are only dots, and the slider runs along to close them.
fn draw_zipper(pen: Pen, knots: [Vector], closure: F64) {
  pen.begin_path()
  for knot in knots { add_circle(pen, knot, 1.8) }
  fill_with(pen, ink)

  slider = (closure * F64(knots.size - 1)).to_int_clamped(0, knots.size - 1)
  pen.begin_path()
  add_curve(pen, knots[..slider + 1])
  stroke_with(pen, ink, 2.0 * knot_radius + 2.0)
  pen.begin_path()
  for knot in knots[..slider + 1] { add_circle(pen, knot, 2.2) }
  fill_with(pen, brass)

  tab = knots[max(slider - 1, 0)]
  pen.begin_path()
  add_line(pen, tab, tab + at(9.0, -16.0))
  stroke_with(pen, ink, 12.0)
  stroke_with(pen, brass, 7.0)
}
