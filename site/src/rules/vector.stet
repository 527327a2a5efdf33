// A position or a velocity in the drum's cross-section, in meters. The axis is at the origin, y
// points up, and the drum turns counterclockwise.
pub data Vector { x: F64 = 0.0, y: F64 = 0.0 }
pub Vector is vector

pub fn Vector.dot(self, other: Vector) -> F64 { @x * other.x + @y * other.y }
pub fn Vector.cross(self, other: Vector) -> F64 { @x * other.y - @y * other.x }
pub fn Vector.length(self) -> F64 { @dot(self).sqrt() }

pub fn Vector.turned(self, angle: F64) -> Vector {
  (sine, cosine) = (angle.sin(), angle.cos())
  Vector { x: @x * cosine - @y * sine, y: @x * sine + @y * cosine }
}

pub fn Vector.limited_to(self, length: F64) -> Vector {
  if @length() <= length { self } else { self * (length / @length()) }
}
