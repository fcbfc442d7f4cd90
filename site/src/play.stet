// Runs the engine in step with the screen, and carries the player's orders to it.
import ./engine { Gauges, Order, Scene }
import ./physics/world { ticks_a_second }

// A slow screen plays in slow motion rather than falling ever further behind.
const most_ticks_a_frame = 4

pub var gauges = Gauges {}
var orders: List<Order> = []

pub fn give(order: Order) { @orders.push(order) }

// Plays until it's stopped, and shows each frame.
pub fn run(show: fn(Scene)) {
  var game = engine.start()
  var last_frame = await Window.next_frame()
  var ticks_owed = 0.0
  loop {
    now = await Window.next_frame()
    ticks_owed += (now - last_frame) / 1000.0 * F64(ticks_a_second)
    ticks_owed = min(ticks_owed, F64(most_ticks_a_frame))
    last_frame = now

    // Rounding gives a 60 Hz screen one tick for each frame, though its frames come a little
    // unevenly.
    ticks = ticks_owed.round().to_int_clamped(0, most_ticks_a_frame)
    if ticks == 0 { continue }
    ticks_owed -= F64(ticks)
    scene = engine.advance(edit game, replace(edit @orders, []), u8(ticks))
    @gauges = scene.gauges
    show(scene)
  }
}
