// A position or an offset in a drawing, where y points down and angles go clockwise in degrees.
pub data Point { x: F64 = 0.0, y: F64 = 0.0 }
pub Point is vector

pub fn Point.new(x: F64, y: F64) -> Point { Point { x, y } }

pub fn Point.length(self) -> F64 { @x.hypot(@y) }

pub fn Point.dot(self, other: Point) -> F64 { @x * other.x + @y * other.y }

pub fn Point.degrees(self) -> F64 { @y.atan2(@x).to_degrees() }

pub fn Point.rotated(self, degrees: F64) -> Point {
  (sin, cos) = (degrees.to_radians().sin(), degrees.to_radians().cos())
  Point(@x * cos - @y * sin, @x * sin + @y * cos)
}

// An offset of zero has no direction, so it's taken to point right.
pub fn Point.with_length(self, length: F64) -> Point {
  if @length() == 0.0 { Point(length, 0.0) } else { self * (length / @length()) }
}

pub fn Point.toward(self, other: Point, share: F64) -> Point { self + (other - self) * share }

// The nearest point of the line that runs between two others.
pub fn Point.nearest_on(self, from: Point, to: Point) -> Point {
  along = to - from
  if along == Point {} { return from }
  from.toward(to, ((self - from).dot(along) / along.dot(along)).clamp(0.0, 1.0))
}

// The two numbers, as a path or a transform takes them.
pub fn Point.svg(self) -> Text { "{@x.to_fixed(1)} {@y.to_fixed(1)}" }
