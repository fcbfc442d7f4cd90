// Draws the places that a job's checklist talks about.
import browser
import ../game/jobs { Item }
import ../game/rooms { whole_room }
import ../physics/shapes { Area, area }
import ../rules/vector { Vector, at }
import ./strokes {
  Pen, add_box, add_circle, add_line, draw_dots, fill_box, fill_with, ink, stroke_with, write,
}

pub const chalk = "#1b7089"

pub fn draw_marks(pen: Pen, checklist: [Item]) {
  for item in checklist {
    match item.check {
      :is_within(place) => draw_rug(pen, place)
      :reaches_above(y) => draw_height_mark(pen, place_for_sofa(checklist), y)
      :spans(place) => draw_mouse_door(pen, place)
      // A thing that may ride anywhere has no place to mark.
      :carries(thing, place) if place != whole_room =>
        draw_zone(pen, lowest_part(place, 260.0), "{thing.label} here")
      :has_spilled_into(place, _, _) => draw_open_carton(pen, place)
      else => {}
    }
  }
}

fn place_for_sofa(checklist: [Item]) -> Area {
  for item in checklist {
    if item.check is :is_within(place) { return place }
  }

  whole_room
}

fn lowest_part(place: Area, height: F64) -> Area { Area { ..place, top: place.bottom - height } }

fn draw_dashes(pen: Pen, from: Vector, to: Vector) {
  pen.begin_path()
  add_line(pen, from, to)
  pen.set_line_dash([10.0, 14.0])
  stroke_with(pen, chalk, 4.0)
  pen.set_line_dash(List<F64>())
}

pub fn draw_dashed_box(pen: Pen, box: Area, color: Str) {
  pen.begin_path()
  add_box(pen, box, 0.0)
  pen.set_line_dash([10.0, 14.0])
  stroke_with(pen, color, 4.0)
  pen.set_line_dash(List<F64>())
}

fn draw_glow(pen: Pen, zone: Area) {
  glow = pen.create_linear_gradient(0, zone.top, 0, zone.bottom)
  glow.add_color_stop(0, "rgb(255 255 255 / 0)")
  glow.add_color_stop(1, "rgb(255 255 255 / 0.6)")
  pen.fill_style = glow
  pen.fill_rect(zone.left, zone.top, zone.width(), zone.height())
}

fn draw_zone(pen: Pen, zone: Area, words: Str) {
  draw_glow(pen, zone)
  for x in [zone.left, zone.right] { draw_dashes(pen, at(x, zone.bottom), at(x, zone.top + 40.0)) }
  write(pen, words, at(zone.middle().x, zone.top + 50.0), 32, chalk)
}

fn draw_rug(pen: Pen, place: Area) {
  draw_zone(pen, lowest_part(place, 280.0), "Sofa goes here")
  draw_pile(pen, place)
}

pub fn part_in_room(place: Area) -> Area {
  from = whole_room.nearest_to(at(place.left, place.top))
  to = whole_room.nearest_to(at(place.right, place.bottom))
  area(from.x, from.y, to.x, to.y)
}

// A hall's rug can be any size and anywhere, so all four of its sides are marked.
pub fn draw_hall_rug(pen: Pen, rug: Area) {
  zone = part_in_room(rug)
  draw_glow(pen, zone)
  draw_dashed_box(pen, zone, chalk)
  draw_pile(pen, zone)
}

// This goes in front of the walls. Its pale edge shows against bricks, and hides little of them.
pub fn label_hall_rug(pen: Pen, rug: Area) {
  zone = part_in_room(rug)
  if zone.width() < 260.0 or zone.height() < 60.0 { return }
  middle = at(zone.middle().x, max(zone.middle().y, zone.bottom - 230.0) - 6.0)
  write(pen, "Sofa goes here", middle, 32, chalk, edge: "#fbf6ea")
}

fn draw_pile(pen: Pen, place: Area) {
  fill_box(pen, area(place.left, place.bottom - 12.0, place.right, place.bottom + 8.0), chalk, 8.0)
  pen.begin_path()
  for dot in 1..(place.width() / 26.0).to_int_clamped(0, 100) {
    add_circle(pen, at(place.left + F64(dot) * 26.0, place.bottom - 6.0), 3.0)
  }

  fill_with(pen, "#f2c14e")
}

fn draw_height_mark(pen: Pen, place: Area, y: F64) {
  draw_dashes(pen, at(place.left, y), at(place.right, y))
  write(pen, "This tall", at(place.left + 70.0, y - 24.0), 28, chalk)
}

fn draw_mouse_door(pen: Pen, door: Area) {
  fill_box(pen, area(door.left, door.top, door.right, door.bottom + 40.0), ink, 30.0)
  head = at(door.middle().x, door.bottom - 16.0)
  draw_dots(pen, head, [at(0.0, 0.0), at(0.0, 8.0)], 14.0, "#c9c1bb")
  draw_dots(pen, head, [at(-13.0, -14.0), at(13.0, -14.0)], 9.0, "#c9c1bb")
  draw_dots(pen, head, [at(-13.0, -14.0), at(13.0, -14.0), at(0.0, 7.0)], 4.5, "#ee9fa0")
  draw_dots(pen, head, [at(-5.5, -2.0), at(5.5, -2.0)], 2.2, ink)
  write(pen, "Don't block my door!", head - at(0.0, 80.0), 30, chalk)
}

fn draw_open_carton(pen: Pen, place: Area) {
  fill_box(
    pen,
    area(place.left - 10.0, place.top + 2.0, place.right + 10.0, place.bottom),
    "#a87b48",
  )
  write(pen, "NEXT DOOR", place.middle() - at(0.0, 40.0), 32, "#f6e7c8")
}
