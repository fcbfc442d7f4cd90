// Rectangles in whole numbers, which may be off the grid. A hall's rules are judged and proved in
// these, since they have no rounding. The physics and the picture need an Area, so a size is
// given once, as Bounds, and its Area is made from that.
import ../physics/shapes { Area, area }

pub data Bounds { left: Int, top: Int, right: Int, bottom: Int }

// What's within the floor, the ceiling and the outer walls, in every job and every hall.
pub const room_bounds = Bounds { left: 24, top: 24, right: 1476, bottom: 780 }

pub fn Bounds.area(self) -> Area { area(F64(@left), F64(@top), F64(@right), F64(@bottom)) }

pub fn Bounds.is_in_room(self) -> Bool {
  room_bounds.left <= @left
    and room_bounds.top <= @top
    and @right <= room_bounds.right
    and @bottom <= room_bounds.bottom
}

pub fn Bounds.overlaps(self, other: Bounds) -> Bool {
  @left < other.right and other.left < @right and @top < other.bottom and other.top < @bottom
}

// Whether any of it is less than this far from (x, y).
pub fn Bounds.is_nearer(self, x: Int, y: Int, distance: Int) -> Bool {
  is_shorter(max(@left, min(x, @right)) - x, max(@top, min(y, @bottom)) - y, distance)
}

pub fn is_shorter(across: Int, down: Int, length: Int) -> Bool {
  across * across + down * down < length * length
}
