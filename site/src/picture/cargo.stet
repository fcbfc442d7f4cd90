// Draws the heavy things. Each is drawn round the origin, and fills its own radius.
import browser
import math { pi }
import ../physics/things { Placed }
import ../rules/vector { Vector, at }
import ./strokes {
  Pen, add_curve, add_line, draw_disc, draw_dot, draw_dots, fill_with, ink, stroke_with, write,
}

pub fn draw_thing(pen: Pen, placed: Placed) {
  pen.save()
  pen.translate(placed.position.x, placed.position.y)
  pen.rotate(placed.angle)
  radius = placed.thing.radius() - 1.5
  match placed.thing {
    :bowling_ball => draw_bowling_ball(pen, radius)
    :kettlebell => draw_kettlebell(pen, radius)
    :pumpkin => draw_pumpkin(pen, radius)
    :cat => draw_cat(pen, radius)
  }

  pen.restore()
}

fn draw_stroke(pen: Pen, points: [Vector], color: Str, width: F64) {
  pen.begin_path()
  add_curve(pen, points)
  stroke_with(pen, color, width)
}

fn draw_bowling_ball(pen: Pen, radius: F64) {
  draw_disc(pen, Vector {}, radius, "#5b4bb0")
  draw_stroke(pen, [at(-25.0, 6.0), at(-16.0, 24.0), at(6.0, 25.0)], "#8d80d8", 5.0)
  draw_dots(pen, Vector {}, [at(1.0, -18.0), at(16.0, -12.0), at(4.0, 1.0)], 5.0, "#241c4d")
}

// Its handle is the top of its own circle, so that it's never drawn through what it lies on.
fn draw_kettlebell(pen: Pen, radius: F64) {
  pen.begin_path()
  pen.arc(0, 0, radius - 4.0, pi, 2.0 * pi)
  stroke_with(pen, ink, 11.0)
  stroke_with(pen, "#7d8992", 5.0)

  pen.begin_path()
  pen.arc(0, 0, radius, 0, pi)
  pen.ellipse(0, 0, radius, 11, 0, pi, 2.0 * pi)
  fill_with(pen, "#49535a")
  stroke_with(pen, ink, 3.0)
  write(pen, "32", at(0.0, 10.0), 24, "#dfe6ea")
}

// It's seen from a little above, so that its stem is within its circle.
fn draw_pumpkin(pen: Pen, radius: F64) {
  draw_disc(pen, Vector {}, radius, "#f2a32c")
  for share in [0.7, 0.28] {
    pen.begin_path()
    pen.ellipse(0, 9, radius * share, radius - 12.0, 0, 0, 2.0 * pi)
    stroke_with(pen, "#cf7d15", 3.0)
  }

  draw_stroke(pen, [at(0.0, -28.0), at(0.0, -38.0), at(8.0, -41.0)], "#4d6b35", 10.0)
}

// She's curled up asleep, and stays that way whatever happens.
fn draw_cat(pen: Pen, radius: F64) {
  (fur, stripe) = ("#9aa3ab", "#6b747d")
  draw_disc(pen, Vector {}, radius, fur)
  for angle in [-1.3, -0.8, -0.3] {
    direction = at(angle.cos(), angle.sin())
    draw_stroke(pen, [direction * (radius - 5.0), direction * (radius - 17.0)], stripe, 5.0)
  }

  tail = [at(36.0, 14.0), at(24.0, 40.0), at(-18.0, 33.0)]
  draw_stroke(pen, tail, ink, 15.0)
  draw_stroke(pen, tail, stripe, 10.0)
  pen.translate(-12, 0)
  for side in [-1.0, 1.0] {
    pen.begin_path()
    add_line(pen, at(side * 23.0, -6.0), at(side * 21.0, -33.0))
    pen.line_to(side * 3.0, -20.0)
    fill_with(pen, "#eeb3b0")
    stroke_with(pen, ink, 3.0)
  }

  draw_disc(pen, Vector {}, 23.0, "#b9c0c6")
  for x in [-10.0, 10.0] {
    draw_stroke(pen, [at(x - 5.0, -3.0), at(x, 3.0), at(x + 5.0, -3.0)], ink, 2.5)
  }

  draw_dot(pen, at(0.0, 8.0), 3.2, "#d9747a")
}
