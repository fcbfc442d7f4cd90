// Shapes that the other pictures are built from.
import browser
import math { tau }
import ../physics/shapes { Area }
import ../rules/vector { Vector }

pub type Pen = CanvasRenderingContext2D

pub const ink = "#3a2a26"

pub fn fill_box(pen: Pen, box: Area, color: Str, rounding: F64 = 0.0) {
  pen.begin_path()
  add_box(pen, box, rounding)
  fill_with(pen, color)
}

pub fn add_box(pen: Pen, box: Area, rounding: F64) {
  pen.round_rect(box.left, box.top, box.width(), box.height(), rounding)
}

pub fn draw_dot(pen: Pen, center: Vector, radius: F64, color: Str) {
  pen.begin_path()
  add_circle(pen, center, radius)
  fill_with(pen, color)
}

// A dot with an outline in ink.
pub fn draw_disc(pen: Pen, center: Vector, radius: F64, color: Str, outline: F64 = 3.0) {
  draw_dot(pen, center, radius, color)
  stroke_with(pen, ink, outline)
}

pub fn draw_dots(pen: Pen, origin: Vector, offsets: [Vector], radius: F64, color: Str) {
  pen.begin_path()
  for offset in offsets { add_circle(pen, origin + offset, radius) }
  fill_with(pen, color)
}

pub fn write(pen: Pen, words: Str, middle: Vector, size: Int, color: Str, edge: Str? = none) {
  pen.font = "700 {size}px 'Trebuchet MS', system-ui, sans-serif"
  pen.text_align = :center
  pen.text_baseline = :middle
  if edge is some(edge_color) {
    pen.stroke_style = edge_color
    pen.line_width = 9.0
    pen.stroke_text(words, middle.x, middle.y)
  }

  pen.fill_style = color
  pen.fill_text(words, middle.x, middle.y)
}

pub fn add_circle(pen: Pen, center: Vector, radius: F64) {
  pen.move_to(center.x + radius, center.y)
  pen.arc(center.x, center.y, radius, 0, tau)
}

pub fn add_line(pen: Pen, from: Vector, to: Vector) {
  pen.move_to(from.x, from.y)
  pen.line_to(to.x, to.y)
}

// Adds a smooth curve from the first point to the last, which bends toward those between.
pub fn add_curve(pen: Pen, points: [Vector]) {
  start = points.first() else return
  pen.move_to(start.x, start.y)
  for i, point in points {
    end = (point + points[min(i + 1, points.size - 1)]) / 2.0
    pen.quadratic_curve_to(point.x, point.y, end.x, end.y)
  }
}

pub fn stroke_with(pen: Pen, color: Str, width: F64) {
  pen.stroke_style = color
  pen.line_width = width
  pen.stroke()
}

pub fn fill_with(pen: Pen, color: Str) {
  pen.fill_style = color
  pen.fill()
}
