// The picture of the player's hall while it's being built.
import ./canvases { Canvases, clear_moving }
import ./drafting
import ./engine
import ./hall/pieces { pieces_of }
import ./hall/plan { Hall }
import ./hall/words { edit_words, piece_words, spot_words }
import ./my_hall
import ./picture/blueprint { draw_blueprint, draw_cursor, draw_preview }
import ./settings
import ./viewport { Viewport }

// What a try would start with, before anything has fallen.
fn opening_scene(hall: Hall) -> engine.Scene {
  var game = engine.start(:hall(hall))
  engine.advance(edit game, [], 0, none)
}

pub view Workbench() {
  live opening = opening_scene(my_hall.hall)

  task paint_pieces {
    restart on @opening, canvases.wipes, settings.is_cut_away, drafting.pending, drafting.cursor

    await next_draw()
    pen = clear_moving() else return
    draw_blueprint(pen, my_hall.hall, @opening, settings.is_cut_away)
    if drafting.pending is some(change) { draw_preview(pen, my_hall.hall, @opening, change) }
    if drafting.cursor is some(spot) { draw_cursor(pen, spot) }
  }

  <div class="stage">
    <Viewport
      steered={drafting.pencil}
      class="building"
      aria-label="Your hall. The arrow keys move a cursor, Space starts or ends an edit, and Escape cancels it."
      on.keydown={drafting.press_key(event)}
      on.keyup.tab={drafting.show_cursor()}
      on.blur={drafting.lose_focus()}
    >
      <Canvases assignment={:hall(my_hall.hall)}/>
    </Viewport>
    <p class="position" role="status">
      if drafting.pending is some(change) {
        {edit_words(change)}
      } else if drafting.cursor is some(spot) {
        {spot_words(spot)}
      }
    </p>
    <ul class="pieces sr-only" aria-label="What's in your hall">
      for i, piece in pieces_of(my_hall.hall) key i { <li>{piece_words(piece)}</li> }
    </ul>
  </div>
}
