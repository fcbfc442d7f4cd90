// Draws a job's room or a hall, as a slice through the house. Nothing here moves, so it isn't
// drawn for each frame.
import browser
import ../game/assignments { Assignment }
import ../game/rooms { Fixture, Room, floor_y, height, shell, width }
import ../physics/shapes { Area, area }
import ../rules/vector { at }
import ./decor { draw_decor, draw_open_door }
import ./marks { draw_hall_rug, draw_marks, label_hall_rug }
import ./strokes { Pen, add_box, add_line, draw_disc, fill_box, fill_with, ink, stroke_with }

table wallpaper(assignment: Assignment) -> Str {
  :job(:doorway)   => "#d5e5d8"
  :job(:corner)    => "#d3e1ea"
  :job(:cargo)     => "#e9e2c9"
  :job(:on_end)    => "#dfd9ea"
  :job(:arch)      => "#f1dcd6"
  :job(:bridge)    => "#cfe4e2"
  :job(:pour)      => "#dde6c8"
  :job(:free_play) => "#f3e2bd"
  :hall(_)         => "#ecdfd0"
}

pub fn draw_house(pen: Pen, assignment: Assignment) {
  draw_back_wall(pen, assignment)
  match assignment {
    :job(job) => {
      draw_marks(pen, job.checklist())
      draw_room(pen, job.room)
    }
    :hall(hall) => {
      draw_hall_rug(pen, hall.rug.area())
      draw_room(pen, assignment.room())
      label_hall_rug(pen, hall.rug.area())
    }
  }
}

fn draw_back_wall(pen: Pen, assignment: Assignment) {
  fill_box(pen, area(0.0, 0.0, width, height), wallpaper(assignment))
  for stripe in 0..25 {
    left = F64(stripe) * 60.0 + 15.0
    fill_box(pen, area(left, 0.0, left + 30.0, height), "rgb(255 255 255 / 0.22)")
  }

  fill_box(pen, area(0.0, floor_y - 26.0, width, floor_y), "#fbf6ea")
  draw_decor(pen, assignment)
}

fn draw_room(pen: Pen, room: Room) {
  if room.lintel is some(it) { draw_open_door(pen, it.right, it.bottom, floor_y - 12.0) }
  for fixture in room.fixtures { draw_furniture(pen, fixture) }
  draw_brickwork(pen, (shell() + room.fixtures).filter(it => it.material == :plaster))
}

// All the edges are drawn before any of the bricks, so walls that overlap look like one.
pub fn draw_brickwork(pen: Pen, fixtures: [Fixture]) {
  pen.save()
  pen.begin_path()
  for it in fixtures { add_box(pen, it.wall.area, it.wall.rounding) }
  pen.shadow_color = "rgb(58 42 38 / 0.35)"
  pen.shadow_blur = 28
  fill_with(pen, ink)
  pen.restore()

  pen.save()
  pen.begin_path()
  for it in fixtures {
    add_box(pen, it.wall.area.grown_by(-7.0), it.wall.rounding - 7.0)
  }

  fill_with(pen, "#6d5148")
  pen.clip()
  pen.begin_path()
  for course in 0..30 {
    y = F64(course) * 28.0 + 2.0
    add_line(pen, at(0.0, y), at(width, y))
    for brick in 0..24 {
      x = F64(brick) * 64.0 + F64(course % 2) * 32.0
      add_line(pen, at(x, y), at(x, y + 28.0))
    }
  }

  stroke_with(pen, "#5c433c", 2.5)
  pen.restore()
}

fn draw_furniture(pen: Pen, fixture: Fixture) {
  box = fixture.wall.area
  match fixture.material {
    :plaster => {}
    :plank => draw_outlined(pen, box, "#b9824f")
    :cardboard => draw_carton(pen, box)
    :rainbow => draw_rainbow(pen, box)
  }
}

fn draw_outlined(pen: Pen, box: Area, color: Str) {
  fill_box(pen, box, ink, 10.0)
  fill_box(pen, box.grown_by(-4.0), color, 6.0)
}

fn draw_carton(pen: Pen, box: Area) {
  draw_outlined(pen, box, "#cf9f66")
  if box.width() < 100.0 { return }
  middle = box.middle().x
  fill_box(pen, area(middle - 14.0, box.top + 4.0, middle + 14.0, box.top + 56.0), "#ecd3a5")
  fill_box(
    pen,
    area(box.left + 22.0, box.bottom - 62.0, box.left + 84.0, box.bottom - 30.0),
    "#fbf6ea",
    3.0,
  )
}

fn draw_rainbow(pen: Pen, box: Area) {
  for band, color in ["#b4567c", "#eea64a", "#f3dc7a", "#8dbb7f", "#5f9fbd", "#8a78b8", "#fbf6ea"] {
    radius = box.width() / 2.0 - 2.0 - F64(band) * 15.0
    draw_disc(pen, box.middle(), radius, color, outline: if band == 0 { 4.0 } else { 1.5 })
  }
}
