// The rules measure in whole numbers, so that what's proved about them is exact.
import json { Json }

// A point in millimetres, or a velocity in millimetres a second. As on a screen, y points down.
pub data Vector { x: Int = 0, y: Int = 0 }
pub Vector is Json

pub fn Vector.minus(self, other: Vector) -> Vector { Vector { x: @x - other.x, y: @y - other.y } }

pub fn Vector.dot(self, other: Vector) -> Int { @x * other.x + @y * other.y }

// This is positive if `other` lies clockwise of this vector, and zero if the two are parallel.
pub fn Vector.cross(self, other: Vector) -> Int { @x * other.y - @y * other.x }

// The length, to the nearest whole number.
pub fn Vector.length(self) -> Int {
  claim is_rounded_length(result, @x, @y)

  ((4 * @dot(self)).isqrt() + 1) / 2
}

pub fn Vector.distance_to(self, other: Vector) -> Int { @minus(other).length() }

// Whether the length of (x, y) is within a half of `length`. Both are doubled, and then squared.
pub spec fn is_rounded_length(length: Int, x: Int, y: Int) -> Bool {
  (low, high) = (max(2 * length - 1, 0), 2 * length + 1)
  length >= 0 and low * low <= 4 * (x * x + y * y) < high * high
}

expect Vector { x: -30, y: 40 }.length() == 50
expect Vector { x: 1, y: 1 }.length() == 1 and Vector { x: 2, y: 2 }.length() == 3
expect Vector { x: 1, y: 2 }.distance_to(Vector { x: 6, y: 14 }) == 13
