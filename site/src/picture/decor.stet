// What hangs on the back wall. It's all pale and has no outline, so that nobody takes it for
// something that the sofa could bump into.
import browser
import math { pi }
import ../game/assignments { Assignment }
import ../game/jobs { Job }
import ../physics/shapes { Area, area }
import ../rules/vector { Vector, at }
import ./strokes { Pen, add_box, add_line, draw_dot, draw_dots, fill_box, fill_with, stroke_with }

const paint = "#fbf6ea"
const timber = "#c9a57c"
const sky = "#b5dcee"

type Ornament = casement | painting | lamp | clock | boxes

// A lamp hangs from its place, boxes stand on theirs, and the rest are centered.
fn ornaments(job: Job) -> List<(Ornament, Vector)> {
  match job {
    :doorway => [
      (:casement, at(320.0, 270.0)), (:lamp, at(1090.0, 24.0)), (:painting, at(890.0, 330.0)),
      (:clock, at(1300.0, 310.0)), (:boxes, at(1350.0, 780.0)),
    ]
    :corner => [
      (:painting, at(560.0, 130.0)), (:clock, at(110.0, 110.0)), (:lamp, at(130.0, 370.0)),
    ]
    :cargo => [
      (:casement, at(750.0, 270.0)), (:boxes, at(170.0, 780.0)), (:painting, at(1320.0, 500.0)),
    ]
    :on_end => [(:painting, at(300.0, 170.0)), (:lamp, at(740.0, 24.0))]
    :arch => [
      (:casement, at(300.0, 290.0)), (:lamp, at(700.0, 24.0)), (:painting, at(1060.0, 330.0)),
      (:clock, at(1290.0, 280.0)),
    ]
    :bridge => [
      (:clock, at(520.0, 160.0)), (:painting, at(230.0, 160.0)), (:lamp, at(800.0, 24.0)),
      (:boxes, at(1180.0, 510.0)),
    ]
    :pour => [
      (:casement, at(1180.0, 280.0)), (:painting, at(280.0, 210.0)), (:lamp, at(700.0, 24.0)),
      (:boxes, at(1300.0, 780.0)),
    ]
    :free_play => [
      (:casement, at(640.0, 290.0)), (:lamp, at(980.0, 24.0)), (:painting, at(180.0, 480.0)),
      (:clock, at(1340.0, 460.0)),
    ]
  }
}

// A hall's are high up, out of the way of most of what's built.
const hall_ornaments: List<(Ornament, Vector)> = [
  (:casement, at(320.0, 240.0)), (:lamp, at(1090.0, 24.0)), (:clock, at(1350.0, 170.0)),
]

pub fn draw_decor(pen: Pen, assignment: Assignment) {
  for (ornament, place) in if assignment is :job(job) { ornaments(job) } else { hall_ornaments } {
    pen.save()
    pen.translate(place.x, place.y)
    match ornament {
      :casement => draw_casement(pen)
      :painting => draw_painting(pen)
      :lamp => draw_lamp(pen)
      :clock => draw_clock(pen)
      :boxes => draw_boxes(pen)
    }

    pen.restore()
  }
}

fn draw_view(pen: Pen, frame: Area, frame_color: Str, size: F64) {
  fill_box(pen, frame.grown_by(12.0), frame_color, 6.0)
  pen.save()
  pen.begin_path()
  add_box(pen, frame, 2.0)
  fill_with(pen, sky)
  pen.clip()
  pen.scale(size, size)
  draw_dot(pen, at(75.0, -60.0), 26.0, "#fbe9a6")
  draw_dots(pen, at(-65.0, -50.0), [at(-24.0, 6.0), at(0.0, -4.0), at(24.0, 6.0)], 19.0, "white")
  draw_dot(pen, at(-90.0, 230.0), 190.0, "#b4d6a8")
  draw_dot(pen, at(110.0, 260.0), 200.0, "#9cc895")
  pen.restore()
}

fn draw_casement(pen: Pen) {
  draw_view(pen, area(-140.0, -120.0, 140.0, 120.0), paint, 1.0)
  fill_box(pen, area(-5.0, -120.0, 5.0, 120.0), paint)
  fill_box(pen, area(-140.0, -5.0, 140.0, 5.0), paint)
  for side in [-1.0, 1.0] {
    for fold in 0..3 {
      x = side * (140.0 + F64(fold) * 20.0)
      fill_box(
        pen,
        area(x - 11.0, -146.0, x + 11.0, 160.0),
        if fold == 1 { "#e6b98f" } else { "#efcba3" },
        10.0,
      )
    }
  }

  fill_box(pen, area(-205.0, -154.0, 205.0, -143.0), timber, 5.0)
}

// It's moving day, so the painting is crooked.
fn draw_painting(pen: Pen) {
  pen.rotate(0.07)
  draw_view(pen, area(-70.0, -46.0, 70.0, 46.0), timber, 0.45)
}

fn draw_lamp(pen: Pen) {
  glow = pen.create_radial_gradient(0, 130, 10, 0, 130, 260)
  glow.add_color_stop(0, "rgb(255 247 205 / 0.85)")
  glow.add_color_stop(1, "rgb(255 247 205 / 0)")
  pen.fill_style = glow
  pen.fill_rect(-260, 0, 520, 390)
  fill_box(pen, area(-2.0, 0.0, 2.0, 80.0), timber)
  draw_dot(pen, at(0.0, 124.0), 15.0, "#fffdf0")
  pen.begin_path()
  pen.arc(0, 122, 50, pi, 2.0 * pi)
  fill_with(pen, "#e9c270")
}

fn draw_clock(pen: Pen) {
  draw_dot(pen, Vector {}, 48.0, timber)
  draw_dot(pen, Vector {}, 39.0, paint)
  draw_dots(
    pen,
    Vector {},
    [at(0.0, -31.0), at(31.0, 0.0), at(0.0, 31.0), at(-31.0, 0.0)],
    2.5,
    timber,
  )
  pen.begin_path()
  add_line(pen, Vector {}, at(-16.0, -10.0))
  add_line(pen, Vector {}, at(20.0, -17.0))
  stroke_with(pen, "#9c8067", 4.0)
}

fn draw_boxes(pen: Pen) {
  for box in [
    area(-110.0, -100.0, 10.0, 0.0), area(15.0, -80.0, 110.0, 0.0),
    area(-85.0, -178.0, 5.0, -103.0),
  ] {
    middle = box.middle().x
    fill_box(pen, box, "#dfc9a6", 4.0)
    fill_box(pen, area(middle - 9.0, box.top, middle + 9.0, box.top + 32.0), "#efe2c8")
  }
}

// The door stands open against the back wall, beside a doorway with this top and bottom.
pub fn draw_open_door(pen: Pen, hinge: F64, top: F64, bottom: F64) {
  fill_box(pen, area(hinge - 70.0, top - 30.0, hinge, bottom), paint)
  fill_box(pen, area(hinge - 58.0, top - 30.0, hinge - 12.0, bottom), "#eadfc8")
  fill_box(pen, area(hinge, top, hinge + 84.0, bottom), "#dfa08b", 3.0)
  for panel_top in [top + 12.0, top + 68.0] {
    fill_box(pen, area(hinge + 12.0, panel_top, hinge + 62.0, panel_top + 44.0), "#d18d78", 3.0)
  }

  draw_dot(pen, at(hinge + 73.0, top + 62.0), 5.0, "#f6dc8e")
}
