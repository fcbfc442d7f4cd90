// Draws the bag, either in its cover or cut away so that its beads show.
import browser
import ../engine { Scene }
import ../physics/sewing { bead_radius, knot_radius }
import ../rules/bag { Bead }
import ../rules/vector { Vector }
import ./face { draw_face }
import ./fittings { draw_valve, draw_zipper }
import ./strokes { Pen, add_circle, add_curve, add_line, fill_with, stroke_with }

const cloth = "#e2572f"
const lining = "#8f2d1c"
const bead_colors = ["#fff6e3", "#fbe6c4", "#f5d6ab"]

pub fn draw_sofa(pen: Pen, scene: Scene, is_cut_away: Bool, pointer: Vector?) {
  draw_spilled_rims(pen, scene.beads)
  pen.begin_path()
  add_curve(pen, scene.cover)
  fill_with(pen, lining)
  draw_beads(pen, scene.beads)
  if is_cut_away { draw_presses(pen, scene) } else { draw_front(pen, scene) }
  draw_valve(pen, scene.cover, scene.gauges.air, scene.seconds)
  draw_seam(pen, scene)
  draw_face(pen, scene.beads, scene.gauges.air, pointer, cloth)
}

// A spilled bead has no dark lining behind it, so it needs a rim to show against the wall.
fn draw_spilled_rims(pen: Pen, beads: [Bead]) {
  pen.begin_path()
  for i, bead in beads {
    if not bead.is_inside { add_circle(pen, bead.position, bead_radius(i) + 1.3) }
  }

  fill_with(pen, "#8a6a52")
}

fn draw_beads(pen: Pen, beads: [Bead]) {
  for shade, color in bead_colors {
    pen.begin_path()
    for i in shade..beads.size by bead_colors.size {
      add_circle(pen, beads[i].position, bead_radius(i) - 0.3)
    }

    fill_with(pen, color)
  }
}

// A line joins each pair of beads that press hard on each other, and is bolder for a harder press.
table Squeeze | from: F64 | to: F64 | color: Str               | width: F64 {
  light       | 5e4       | 2e5     | "rgb(38 132 150 / 0.4)"  | 1.8
  firm        | 2e5       | 5e5     | "rgb(38 132 150 / 0.75)" | 2.2
  hard        | 5e5       | 9e5     | "#1b7089"                | 3.0
  crushing    | 9e5       | 1e30    | "#123f63"                | 4.0
}

fn draw_presses(pen: Pen, scene: Scene) {
  for squeeze in Squeeze.all {
    pen.begin_path()
    for press in scene.presses {
      if not squeeze.from <= press.push < squeeze.to { continue }
      add_line(pen, scene.beads[press.first].position, scene.beads[press.second].position)
    }

    stroke_with(pen, squeeze.color, squeeze.width)
  }
}

// The beads show through as the cloth is drawn tight over them. Wide, faint strokes along the
// inside of its edge make it look round.
fn draw_front(pen: Pen, scene: Scene) {
  pen.save()
  pen.begin_path()
  add_curve(pen, scene.cover)
  pen.close_path()
  fill_with(pen, "rgb(236 102 58 / {0.98 - 0.24 * scene.gauges.air.vacuum})")
  pen.clip()
  for width in [90.0, 64.0, 42.0, 24.0] { stroke_with(pen, "rgb(143 45 28 / 0.08)", width) }
  pen.restore()
}

fn draw_seam(pen: Pen, scene: Scene) {
  (first, last) = (scene.zip.first_knot, scene.zip.last_knot)
  pen.begin_path()
  add_curve(pen, scene.cover[last + 1..] + scene.cover[..first])
  stroke_with(pen, lining, 2.0 * knot_radius + 2.0)
  stroke_with(pen, cloth, 2.0 * knot_radius - 2.0)
  draw_zipper(pen, scene.cover[first - 1..last + 2], scene.zip.closure)
}
