// The drawings need finer positions than the rules do.
import ./vector { Vector }

pub data Point { x: F64 = 0.0, y: F64 = 0.0 }
pub Point is vector

pub fn Point.of(vector: Vector) -> Point { Point { x: F64(vector.x), y: F64(vector.y) } }

// The point at this distance from the origin, this many degrees clockwise from straight up.
pub fn polar(degrees: F64, distance: F64) -> Point {
  Point { x: degrees.to_radians().sin(), y: -degrees.to_radians().cos() } * distance
}

// As SVG writes a point, in a path or a transform.
pub fn Point.svg(self) -> Text { "{@x.to_fixed(2)} {@y.to_fixed(2)}" }

pub fn Point.wrapped(self, size: F64) -> Point {
  Point { x: @x.floor_mod(size), y: @y.floor_mod(size) }
}

// In degrees clockwise from straight up, from 0 to 360.
pub fn Point.bearing(self) -> F64 { @x.atan2(-@y).to_degrees().floor_mod(360.0) }

pub fn Point.dot(self, other: Point) -> F64 { @x * other.x + @y * other.y }

pub fn Point.length(self) -> F64 { @x.hypot(@y) }
