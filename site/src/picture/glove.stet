// Draws the hand, in a mover's glove.
import browser
import ../physics/body { Body }
import ../physics/hand { fist_radius }
import ../physics/shapes { area }
import ../rules/vector { Vector, at }
import ./strokes {
  Pen, add_circle, draw_disc, draw_dot, fill_box, fill_with, ink, stroke_with, write,
}

const leather = "#ffd84d"
const cuff = "#2f6f8f"

// The back of the hand, four knuckles and the thumb, each with its radius.
const lumps = [
  (at(0.0, 0.0), 24.0), (at(16.5, 10.0), 8.0), (at(-16.5, 10.0), 8.0), (at(6.0, 16.5), 8.0),
  (at(-6.0, 16.5), 8.0), (at(-19.0, -5.0), 8.5),
]

pub fn draw_glove(pen: Pen, palm: Body, pointer: Vector) {
  draw_strain(pen, palm.position, pointer)
  pen.save()
  pen.translate(palm.position.x, palm.position.y)

  // A fist fills the circle that shoves. A gripping hand is smaller, so the handful shows.
  size = if palm.kind == :fist { 1.0 } else { 0.75 }
  pen.scale(size, size)
  fill_box(pen, area(-17.0, -37.0, 17.0, -18.0), ink, 6.0)
  fill_box(pen, area(-14.5, -34.5, 14.5, -18.0), cuff, 4.0)
  for (center, radius) in lumps { draw_disc(pen, center, radius, leather, outline: 2.5) }
  pen.restore()
}

// When the hand can't keep up with the pointer, a row of dots shows where it's straining to go.
fn draw_strain(pen: Pen, palm: Vector, pointer: Vector) {
  dots = (palm.distance_to(pointer) / 14.0).to_int_clamped(0, 60)
  pen.begin_path()
  for dot in 3..=dots {
    add_circle(pen, palm + (pointer - palm) * (F64(dot) / F64(dots)), 2.5)
  }

  fill_with(pen, ink)
}

// Before the hand closes, a ring shows what it would grip, or a faint fist shows that it would
// shove.
pub fn draw_open_hand(pen: Pen, pointer: Vector, spot_to_grip: Vector?) {
  if spot_to_grip is some(spot) {
    pen.begin_path()
    add_circle(pen, spot, fist_radius + 12.0)
    stroke_with(pen, ink, 8.0)
    stroke_with(pen, leather, 4.0)
  } else {
    draw_dot(pen, pointer, fist_radius, "rgb(255 216 77 / 0.45)")
    stroke_with(pen, "rgb(58 42 38 / 0.5)", 2.5)
  }
}

// A speech bubble bobs over the sofa's right end until someone has touched the picture.
pub fn draw_invitation(pen: Pen, cover: [Vector], seconds: F64) {
  shoulder = cover.max_by(knot => knot.x - 2.0 * knot.y) else return
  tip = shoulder + at(0.0, -16.0 + 4.0 * (seconds * 4.0).sin())
  pen.begin_path()
  pen.move_to(tip.x, tip.y)
  pen.line_to(tip.x - 14.0, tip.y - 22.0)
  pen.line_to(tip.x + 14.0, tip.y - 22.0)
  fill_with(pen, ink)
  fill_box(pen, area(tip.x - 95.0, tip.y - 76.0, tip.x + 95.0, tip.y - 18.0), ink, 18.0)
  write(pen, "Drag me!", tip - at(0.0, 46.0), 32, "#fffaf0")
}
