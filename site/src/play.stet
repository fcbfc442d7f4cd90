// Runs the engine in step with the screen, and carries the player's orders to it.
import json { Json }
import router
import storage
import ./engine { Gauges, Scene }
import ./game/assignments { Assignment }
import ./game/attempt { Order }
import ./game/jobs { Job }
import ./hall/plan { Hall }
import ./my_hall
import ./physics/pace { ticks_a_second }
import ./rules/vector { Vector }

// A slow screen plays in slow motion rather than falling ever further behind.
const most_ticks_a_frame = 4

pub type Mode = job(Job) | building | trying(Hall) | visiting(Hall)

pub var mode = Mode.job(:doorway)
pub var gauges = Gauges {}
var orders: List<Order> = []

// This is none in a hall.
pub live job: Job? = if @mode is :job(it) { it } else { none }
pub live is_building = @mode is :building
pub live is_visiting = @mode is :visiting(_)

pub live assignment: Assignment? = match @mode {
  :job(it) => Assignment.job(it)
  :building => none
  :trying(hall) | :visiting(hall) => Assignment.hall(hall)
}

// This changes whenever a job is begun, even if it's the same job again.
pub var attempt_number = 0

// Jobs are saved by name, so that the list can change without spoiling anyone's progress.
data Progress { finished: List<Text> = [] }
Progress is Json

live progress = storage.slot("progress", Progress {})

pub fn is_finished(asked: Job) -> Bool { @progress.value.finished.has(asked.name) }

pub fn begin(chosen: Mode) {
  @mode = chosen
  @gauges = Gauges {}
  @orders = []
  @attempt_number += 1
  if not @is_visiting { drop_link() }
}

// Takes a link out of the address, so that a reload doesn't open it again.
fn drop_link() {
  (address, link) = router.url.cut('#')
  if link is not none and Href.on_this_site(address) is some(plain) { router.replace(plain) }
}

pub fn try_hall() {
  begin(if @is_visiting { @mode } else { :trying(my_hall.hall) })
}

pub fn restart() {
  match @mode {
    :job(_) => begin(@mode)
    :building => {}
    :trying(_) | :visiting(_) => try_hall()
  }
}

pub fn give(order: Order) {
  // The hand and the pump can't order the zipper open. Only `toggle_zipper` can.
  proved require order is not :toggle_zipper

  @orders.push(order)
}

pub fn toggle_zipper() { @orders.push(:toggle_zipper) }

// Plays the job until it's stopped, and shows each frame.
pub fn run(pointer: fn() -> Vector?, show: fn(Scene)) {
  number = @attempt_number
  var game = engine.start(@assignment else return)
  var last_frame = await Window.next_frame()
  var ticks_owed = 0.0
  loop {
    now = await Window.next_frame()
    if number != @attempt_number { return }
    ticks_owed += (now - last_frame) / 1000.0 * F64(ticks_a_second)
    ticks_owed = min(ticks_owed, F64(most_ticks_a_frame))
    last_frame = now

    // Rounding gives a 60 Hz screen one tick for each frame, though its frames come unevenly.
    ticks = ticks_owed.round().to_int_clamped(0, most_ticks_a_frame)
    if ticks == 0 { continue }
    ticks_owed -= F64(ticks)
    scene = engine.advance(edit game, replace(edit @orders, []), u8(ticks), pointer())
    if scene.gauges.is_done and not @gauges.is_done { record_finished(scene.gauges.tenths) }
    @gauges = scene.gauges
    show(scene)
  }
}

fn record_finished(tenths: Size) {
  match copy @mode {
    :job(done) =>
      @progress.change(it => if not it.finished.has(done.name) { it.finished.push(done.name) })
    :trying(hall) => my_hall.record_time(hall, tenths)
    :building | :visiting(_) => {}
  }
}
