// The picture's two canvases, in play and in Build. The house stays as it's painted, behind a
// canvas for all that moves.
import browser
import ./game/assignments { Assignment }
import ./game/rooms { height, width }
import ./picture/house { draw_house }
import ./picture/strokes { Pen }

// The canvases have this many pixels for each unit of the room, whatever size they're shown at.
const sharpness = 1.25
const canvas_width = (width * sharpness).to_int_clamped()
const canvas_height = (height * sharpness).to_int_clamped()

// A browser that resets its graphics wipes each canvas, and resets its pen. So take a new pen for
// each painting, and paint again when this count changes, unless every frame does.
pub var wipes = 0

task count_wipes { document.on_contextrestored(_ => @wipes += 1, capture: true) }

fn pen_at(selector: Str) -> Pen? {
  pen = try document.query_selector(selector)?.as<HTMLCanvasElement>()?.get_context("2d")
  pen.set_transform(sharpness, 0, 0, sharpness, 0, 0)
  pen.line_cap = :round
  pen.line_join = :round
  pen
}

// Clears the canvas for all that moves, and gives its pen.
pub fn clear_moving() -> Pen? {
  pen = try pen_at("#room .moving")
  pen.clear_rect(0, 0, width, height)
  pen
}

pub view Canvases(assignment: Assignment) {
  task paint_house {
    restart on assignment, @wipes

    await next_draw()
    draw_house(pen_at("#room .house") else return, assignment)
  }

  <canvas class="house" width={canvas_width} height={canvas_height}></canvas>
  <canvas class="moving" width={canvas_width} height={canvas_height}></canvas>
}
