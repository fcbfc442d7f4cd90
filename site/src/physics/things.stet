// The heavy things that can be dropped into the bag.
import ../rules/vector { Vector }
import ./body { Body }

// A mass is in beads, so the whole sofa's is a little over 600.
pub table Thing | radius: F64 | mass: F64 | label: Str {
  bowling_ball  | 36.0        | 170.0     | "Bowling ball"
  kettlebell    | 32.0        | 260.0     | "Kettlebell"
  pumpkin       | 52.0        | 150.0     | "Pumpkin"
  cat           | 46.0        | 70.0      | "Cat"
}

pub data Placed { thing: Thing, position: Vector, angle: F64 = 0.0 }

pub fn Placed.as_body(self) -> Body {
  Body {
    kind: :thing,
    position: @position,
    angle: @angle,
    radius: @thing.radius,
    mass: @thing.mass,
  }
}
