// The picture of the player's hall while it's being built.
import browser
import ./drafting
import ./engine
import ./hall/pieces { pieces_of }
import ./hall/plan { Hall }
import ./hall/words { edit_words, piece_words, spot_words }
import ./my_hall
import ./picture/blueprint { draw_blueprint, draw_cursor, draw_preview }
import ./picture/house { draw_house }
import ./picture/strokes { Pen }
import ./settings
import ./stage { canvas_height, canvas_width, pen_for }
import ./viewport { Viewport }

// What a try would start with, before anything has fallen.
fn opening_scene(hall: Hall) -> engine.Scene {
  var game = engine.start(:hall(hall))
  engine.advance(edit game, [], 0, none)
}

fn pen_at(selector: Str) -> Pen? {
  pen_for(try document.query_selector(selector)?.as<HTMLCanvasElement>())
}

pub view Workbench() {
  var scene: engine.Scene? = none

  // How often the browser has wiped a canvas, by resetting its graphics.
  var wipes = 0

  task paint_house {
    restart on my_hall.hall, @wipes

    await next_draw()
    draw_house(pen_at("#room .house") else return, :hall(my_hall.hall))
    @scene = opening_scene(my_hall.hall)
  }

  task paint_pieces {
    restart on @scene, @wipes, settings.is_cut_away, drafting.pending, drafting.cursor

    pen = pen_at("#room .moving") else return
    opening = @scene else return
    draw_blueprint(pen, my_hall.hall, opening, settings.is_cut_away)
    if drafting.pending is some(change) { draw_preview(pen, my_hall.hall, opening, change) }
    if drafting.cursor is some(spot) { draw_cursor(pen, spot) }
  }

  <div class="stage">
    <Viewport
      steered={drafting.pencil}
      class="building"
      aria-label="Your hall. The arrow keys move a cursor, Space starts or ends an edit, and Escape cancels it."
      on.mount={element.on_contextrestored(_ => @wipes += 1, capture: true)}
      on.keydown={drafting.press_key(event)}
      on.keyup.tab={drafting.show_cursor()}
      on.blur={drafting.lose_focus()}
    >
      <canvas class="house" width={canvas_width} height={canvas_height}></canvas>
      <canvas class="moving" width={canvas_width} height={canvas_height}></canvas>
    </Viewport>
    <p class="position" role="status">
      if drafting.pending is some(change) {
        {edit_words(change)}
      } else if drafting.cursor is some(spot) {
        {spot_words(spot)}
      }
    </p>
    <ul class="pieces sr-only" aria-label="What's in your hall">
      for i, piece in pieces_of(my_hall.hall) key i { <li>{piece_words(piece)}</li> }
    </ul>
  </div>
}
