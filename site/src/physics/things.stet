// The heavy things that can be dropped into the bag.
import ../rules/vector { Vector }
import ./body { Body }

// Every checklist, and Build's tools, have them in this order. A mass is in beads, so the whole
// sofa's is a little over 600. A radius is a whole number, as the proof of a hall's rules needs.
pub table Thing | whole_radius: Int | mass: F64 | label: Str {
  bowling_ball  | 36                | 170.0     | "Bowling ball"
  pumpkin       | 52                | 150.0     | "Pumpkin"
  kettlebell    | 32                | 260.0     | "Kettlebell"
  cat           | 46                | 70.0      | "Cat"
}

pub fn Thing.radius(self) -> F64 { F64(@whole_radius) }

pub data Placed { thing: Thing, position: Vector, angle: F64 = 0.0 }

pub fn Placed.as_body(self) -> Body {
  Body {
    kind: :thing,
    position: @position,
    angle: @angle,
    radius: @thing.radius(),
    mass: @thing.mass,
  }
}
