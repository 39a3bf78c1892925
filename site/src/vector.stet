// A point or a direction in the scene, in which y grows downward.
pub data Vector { x: F64 = 0.0, y: F64 = 0.0 }
pub Vector is vector

pub fn xy(x: F64, y: F64) -> Vector { Vector { x, y } }
pub fn heading(angle: F64) -> Vector { xy(angle.cos(), angle.sin()) }

pub fn Vector.dot(self, other: Vector) -> F64 { @x * other.x + @y * other.y }
pub fn Vector.cross(self, other: Vector) -> F64 { @x * other.y - @y * other.x }
pub fn Vector.length(self) -> F64 { @dot(self).sqrt() }
pub fn Vector.distance(self, other: Vector) -> F64 { (self - other).length() }
pub fn Vector.angle(self) -> F64 { @y.atan2(@x) }
pub fn Vector.toward(self, other: Vector, part: F64) -> Vector { self + (other - self) * part }

// A quarter turn clockwise, as it's seen on the screen.
pub fn Vector.across(self) -> Vector { xy(-@y, @x) }

// Turns this by the angle of `turn`, whose length is 1.
pub fn Vector.turned(self, turn: Vector) -> Vector {
  xy(@x * turn.x - @y * turn.y, @x * turn.y + @y * turn.x)
}

// A vector of zero has no direction, so it gets the one to the right.
pub fn Vector.unit(self) -> Vector {
  length = @length()
  if length < 1.0e-9 { xy(1.0, 0.0) } else { self / length }
}

pub fn Vector.limited_to(self, limit: F64) -> Vector {
  length = @length()
  if length <= limit { self } else { self * (limit / length) }
}

// How far along the segment from `a` to `b` its nearest point to this is, from 0 to 1.
pub fn Vector.along(self, a: Vector, b: Vector) -> F64 {
  side = b - a
  ((self - a).dot(side) / max(side.dot(side), 1.0e-9)).clamp(0.0, 1.0)
}

pub fn blend(from: F64, to: F64, part: F64) -> F64 { from + (to - from) * part }

// Moves `from` toward `to` by at most `step`.
pub fn approach(from: F64, to: F64, step: F64) -> F64 { from + (to - from).clamp(-step, step) }
