// The air in the bag. The pump makes nothing stiff by itself. It only lets the air outside press on
// the cover, which then presses the beads together.
import ./body { Body, are_only_pushed }

const seconds_to_pump = 2.0
const seconds_to_vent = 1.4

// The force on each unit of the cover's length, at a full vacuum.
const full_pressure = 50_000.0

// `vacuum` is 0 when the bag is full of air, and 1 when the pump can draw no more.
pub data Air { is_pumping: Bool = false, vacuum: F64 = 0.0 }

pub fn Air.pass(edit self, seconds: F64) {
  claim if 0.0 <= old @vacuum <= 1.0 and 0.0 <= seconds <= 1.0 { 0.0 <= @vacuum <= 1.0 }

  change = if @is_pumping { seconds / seconds_to_pump } else { -seconds / seconds_to_vent }
  @vacuum = (@vacuum + change).clamp(0.0, 1.0)
}

// It starts gently, so that a slack cover is drawn in and doesn't slam shut.
pub fn Air.pressure(self) -> F64 {
  claim if @vacuum == 0.0 { result == 0.0 }
  claim if 0.0 <= @vacuum <= 1.0 { 0.0 <= result <= 50_000.001 }

  full_pressure * @vacuum * @vacuum * @vacuum
}

// The knots run clockwise, so a quarter turn of each link points into the bag.
pub fn Air.press_on(self, edit knots: [Body]) {
  claim are_only_pushed(old knots, knots)

  half_pressure = @pressure() / 2.0
  for from in 0..knots.size {
    to = (from + 1) % knots.size
    push = (knots[to].position - knots[from].position).turned() * half_pressure
    knots[from].force += push
    knots[to].force += push
  }
}
