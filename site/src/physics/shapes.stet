import ../rules/vector { Vector }

pub data Area { left: F64, top: F64, right: F64, bottom: F64 }

pub fn area(left: F64, top: F64, right: F64, bottom: F64) -> Area {
  Area { left, top, right, bottom }
}

pub fn Area.width(self) -> F64 { @right - @left }
pub fn Area.height(self) -> F64 { @bottom - @top }
pub fn Area.middle(self) -> Vector { Vector { x: @left + @right, y: @top + @bottom } / 2.0 }

pub fn Area.has(self, point: Vector) -> Bool {
  @left <= point.x <= @right and @top <= point.y <= @bottom
}

pub fn Area.grown_by(self, margin: F64) -> Area {
  area(@left - margin, @top - margin, @right + margin, @bottom + margin)
}

pub fn Area.nearest_to(self, point: Vector) -> Vector {
  Vector { x: max(@left, min(point.x, @right)), y: max(@top, min(point.y, @bottom)) }
}

// A wall is a box with round corners, so that cloth can slide over them.
pub data Wall { area: Area, rounding: F64 = 10.0 }

// The wall is all that lies within `rounding` of its core. This is the core's nearest point.
pub fn Wall.core_near(self, point: Vector) -> Vector {
  @area.grown_by(-@rounding).nearest_to(point)
}

pub fn Wall.distance_to(self, point: Vector) -> F64 {
  @core_near(point).distance_to(point) - @rounding
}
