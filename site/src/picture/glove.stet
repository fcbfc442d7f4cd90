// Draws the hand, in a mover's glove.
import browser
import ../physics/body { Body }
import ../physics/shapes { area }
import ../rules/vector { Vector, at }
import ./strokes { Pen, add_circle, fill_box, fill_with, ink, stroke_with }

const leather = "#ffd84d"
const cuff = "#2f6f8f"

pub fn draw_glove(pen: Pen, palm: Body, pointer: Vector) {
  draw_strain(pen, palm.position, pointer)
  pen.save()
  pen.translate(palm.position.x, palm.position.y)

  // A fist fills the circle that shoves. A gripping hand is smaller, so the handful shows.
  size = if palm.kind == :fist { 1.0 } else { 0.75 }
  pen.scale(size, size)
  fill_box(pen, area(-17.0, -37.0, 17.0, -18.0), ink, 6.0)
  fill_box(pen, area(-14.5, -34.5, 14.5, -18.0), cuff, 4.0)
  draw_lump(pen, at(0.0, 0.0), 24.0)
  for knuckle in [at(16.5, 10.0), at(-16.5, 10.0), at(6.0, 16.5), at(-6.0, 16.5)] {
    draw_lump(pen, knuckle, 8.0)
  }

  draw_lump(pen, at(-19.0, -5.0), 8.5)
  pen.restore()
}

fn draw_lump(pen: Pen, center: Vector, radius: F64) {
  pen.begin_path()
  add_circle(pen, center, radius)
  fill_with(pen, leather)
  stroke_with(pen, ink, 2.5)
}

// When the hand can't keep up with the pointer, a row of dots shows where it's straining to go.
fn draw_strain(pen: Pen, palm: Vector, pointer: Vector) {
  dots = (palm.distance_to(pointer) / 14.0).to_int_clamped(0, 60)
  pen.begin_path()
  for dot in 3..=dots {
    add_circle(pen, palm + (pointer - palm) * (F64(dot) / F64(dots)), 2.5)
  }

  fill_with(pen, ink)
}
