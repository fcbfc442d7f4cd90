// The places that a hall is built on. They're whole numbers, so its rules have no rounding in them.
import json { Json }
import ../physics/shapes { Area }
import ../rules/vector { Vector, at }
import ./bounds { Bounds }

pub const pitch = 30
pub const last_x = 1500
pub const last_y = 780

pub type Across = Int where 0 <= it <= last_x and it % pitch == 0
pub type Down = Int where 0 <= it <= last_y and it % pitch == 0

pub data Spot is Json { x: Across, y: Down }

// A wall or the rug. It's at least 30 by 30.
pub data Block is Json { left: Across, top: Down, right: Across, bottom: Down }
  where left < right and top < bottom

// The nearest multiple of the pitch from `least` to `most`, which are multiples too. Halves go up.
pub fn snap(length: F64, least: Int, most: Int) -> Int {
  require least <= most

  (length / F64(pitch) + 0.5).floor().to_int_clamped(least / pitch, most / pitch) * pitch
}

pub fn Spot.near(point: Vector) -> Spot {
  Spot { x: snap(point.x, 0, last_x), y: snap(point.y, 0, last_y) }
}

pub fn Spot.point(self) -> Vector { at(F64(@x), F64(@y)) }

// Gives none if it would have no width or no height.
pub fn Block.between(from: Spot, to: Spot) -> Block? {
  if from.x == to.x or from.y == to.y { return none }
  Block {
    left: min(from.x, to.x),
    top: min(from.y, to.y),
    right: max(from.x, to.x),
    bottom: max(from.y, to.y),
  }
}

pub fn Block.bounds(self) -> Bounds {
  Bounds { left: @left, top: @top, right: @right, bottom: @bottom }
}

pub fn Block.area(self) -> Area { @bounds().area() }

test "a place snaps to the nearest multiple of 30, halves upward, and stays on the grid" {
  expect Spot.near(at(914.0, 436.0)) == Spot { x: 900, y: 450 }
  expect Spot.near(at(915.0, 434.99)) == Spot { x: 930, y: 420 }
  expect Spot.near(at(-200.0, 840.0)) == Spot { x: 0, y: 780 }
  expect Spot.near(at(1e9, -1.0)) == Spot { x: 1500, y: 0 }
  expect snap(-15.0, -90, 90) == 0 and snap(-15.01, -90, 90) == -30
}
