// Draws the zipper and the valve, which are sewn into the cover.
import browser
import math { pi }
import ../physics/air { Air }
import ../physics/sewing { knot_radius }
import ../rules/vector { Vector, at }
import ./strokes { Pen, add_curve, add_line, draw_dots, ink, stroke_with }

const brass = "#f2c14e"
const breeze = "#1b7089"

// The knots run clockwise, so a quarter turn back from them points out of the bag.
fn outward(from: Vector, to: Vector) -> Vector { ((from - to).turned() * 1000.0).limited_to(1.0) }

// The teeth of an open zipper are only dots, and the slider runs along to close them.
pub fn draw_zipper(pen: Pen, knots: [Vector], closure: F64) {
  last = knots.size - 1
  slider = (closure * F64(last)).to_int_clamped(0, last)
  draw_dots(pen, Vector {}, knots, 1.8, ink)
  pen.begin_path()
  add_curve(pen, knots[..slider + 1])
  stroke_with(pen, ink, 2.0 * knot_radius + 3.0)
  draw_dots(pen, Vector {}, knots[..slider + 1], 2.6, brass)

  pen.begin_path()
  add_line(
    pen,
    knots[slider],
    knots[slider] + outward(knots[0], knots[last]) * 16.0 + at(0.0, -6.0),
  )
  stroke_with(pen, ink, 13.0)
  stroke_with(pen, brass, 7.0)
}

pub fn draw_valve(pen: Pen, cover: [Vector], air: Air, seconds: F64) {
  seat = cover.size * 4 / 5
  out = outward(cover[seat - 2], cover[seat + 2])
  mouth = cover[seat] + out * 13.0
  pen.begin_path()
  add_line(pen, cover[seat], mouth)
  stroke_with(pen, ink, 16.0)
  stroke_with(pen, "#7cc0d3", 10.0)
  draw_breeze(pen, mouth, out, air, seconds)
}

// Streaks fly out of the valve while the pump draws, and into it while the bag sighs.
fn draw_breeze(pen: Pen, mouth: Vector, out: Vector, air: Air, seconds: F64) {
  if not 0.0 < air.vacuum < 1.0 { return }
  for streak in -3..=3 {
    phase = (seconds * 2.5 + F64(streak) * 0.38).floor_mod(1.0)
    travel = if air.is_pumping { phase } else { 1.0 - phase }
    direction = out + out.turned() * (F64(streak) * 0.17)
    pen.global_alpha = (phase * pi).sin() * min(1.0, 3.0 * (air.vacuum * pi).sin())
    pen.begin_path()
    add_line(
      pen,
      mouth + direction * (12.0 + travel * 70.0),
      mouth + direction * (24.0 + travel * 84.0),
    )
    stroke_with(pen, breeze, 4.0)
  }

  pen.global_alpha = 1.0
}
