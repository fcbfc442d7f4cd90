// Draws the sofa's eyes, which follow the pointer and show how it feels about the pump.
import browser
import math { pi }
import ../physics/air { Air }
import ../rules/bag { Bead }
import ../rules/vector { Vector, at }
import ./strokes { Pen, add_circle, draw_dot, fill_with, ink, stroke_with }

const fewest_beads_for_a_face = 120

// Starts at the middle of the beads and climbs toward where they're thickest, since the middle of
// an arch is in the air.
fn face_place(beads: [Bead]) -> Vector? {
  inside = beads.filter(bead => bead.is_inside).map(bead => bead.position)
  if inside.size < fewest_beads_for_a_face { return none }
  var place = weighted_middle(inside, _ => 1.0)
  for _ in 0..3 {
    place = weighted_middle(inside, it => 1.0 / (1.0 + (it.distance_to(place) / 70.0).powi(4)))
  }

  place
}

fn weighted_middle(points: [Vector], weight_of: fn(Vector) -> F64) -> Vector {
  var sum = Vector {}, total = 0.0
  for point in points {
    weight = weight_of(point)
    sum += point * weight
    total += weight
  }

  sum / total
}

pub fn draw_face(pen: Pen, beads: [Bead], air: Air, pointer: Vector?, lid_color: Str) {
  place = face_place(beads) else return
  gaze = (((pointer else place + at(200.0, 0.0)) - place) / 12.0).limited_to(8.0)

  // A pumped sofa stares, and a sighing one can hardly keep its eyes open.
  shock = if air.is_pumping { air.vacuum } else { 0.0 }
  droop = if air.is_pumping { 0.3 * (1.0 - shock) } else { 0.3 + 0.6 * (air.vacuum * pi).sin() }
  radius = 20.0 + 5.0 * shock
  for side in [-1.0, 1.0] {
    eye = place + at(side * (radius + 2.0), -8.0)
    draw_dot(pen, eye, radius, "white")
    draw_dot(pen, eye + (gaze + at(0.0, 2.0)), 9.0 - 4.0 * shock, ink)
    draw_lid(pen, eye, radius, droop, lid_color)
    pen.begin_path()
    add_circle(pen, eye, radius)
    stroke_with(pen, ink, 3.5)
  }
}

// `droop` is how much of the eye's height the lid covers.
fn draw_lid(pen: Pen, eye: Vector, radius: F64, droop: F64, color: Str) {
  half_angle = (1.0 - 2.0 * droop).acos()
  pen.begin_path()
  pen.arc(eye.x, eye.y, radius, -pi / 2.0 - half_angle, -pi / 2.0 + half_angle)
  pen.close_path()
  fill_with(pen, color)
  stroke_with(pen, ink, 3.0)
}
