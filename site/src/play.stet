// Runs the engine in step with the screen, and carries the player's orders to it.
import json { Json }
import storage
import ./engine { Gauges, Scene }
import ./game/attempt { Order }
import ./game/jobs { Job }
import ./physics/world { ticks_a_second }
import ./rules/vector { Vector }

// A slow screen plays in slow motion rather than falling ever further behind.
const most_ticks_a_frame = 4

pub var job = Job.doorway
pub var gauges = Gauges {}
var orders: List<Order> = []

// This changes whenever a job is begun, even if it's the same job again.
pub var attempt_number = 0

// Jobs are saved by name, so that the list can change without spoiling anyone's progress.
data Progress { finished: List<Text> = [] }
Progress is Json

live progress = storage.slot("progress", Progress {})

pub fn is_finished(asked: Job) -> Bool { @progress.value.finished.has(asked.name) }

pub fn begin(chosen: Job) {
  @job = chosen
  @gauges = Gauges {}
  @orders = []
  @attempt_number += 1
}

pub fn give(order: Order) {
  // The hand and the pump can't order the zipper open. Only `toggle_zipper` can.
  proved require order is not :toggle_zipper

  @orders.push(order)
}

pub fn toggle_zipper() { @orders.push(:toggle_zipper) }

// Plays the job until it's stopped, and shows each frame.
pub fn run(pointer: fn() -> Vector?, show: fn(Scene)) {
  (number, game_job) = (@attempt_number, @job)
  var game = engine.start(:job(game_job))
  var last_frame = await Window.next_frame()
  var ticks_owed = 0.0
  loop {
    now = await Window.next_frame()
    if number != @attempt_number { return }
    ticks_owed += (now - last_frame) / 1000.0 * F64(ticks_a_second)
    ticks_owed = min(ticks_owed, F64(most_ticks_a_frame))
    last_frame = now

    // Rounding gives a 60 Hz screen one tick for each frame, though its frames come unevenly.
    ticks = ticks_owed.round().to_int_clamped(0, most_ticks_a_frame)
    if ticks == 0 { continue }
    ticks_owed -= F64(ticks)
    scene = engine.advance(edit game, replace(edit @orders, []), u8(ticks), pointer())
    if scene.gauges.is_done and not @gauges.is_done { record_finished(game_job.name) }
    @gauges = scene.gauges
    show(scene)
  }
}

fn record_finished(name: Str) {
  @progress.change(it => if not it.finished.has(name) { it.finished.push(name) })
}
