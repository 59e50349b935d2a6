pub data Point { x: F64, y: F64 }

pub fn Point.new(x: F64, y: F64) -> Point { Point { x, y } }

pub fn Point.moved(self, right: F64, down: F64) -> Point { Point(@x + right, @y + down) }

pub fn Point.toward(self, other: Point, share: F64) -> Point {
  Point(mix(@x, other.x, share), mix(@y, other.y, share))
}

// Turns it clockwise about the origin.
pub fn Point.turned(self, angle: F64) -> Point {
  Point(@x * angle.cos() - @y * angle.sin(), @x * angle.sin() + @y * angle.cos())
}

pub fn Point.distance_to(self, other: Point) -> F64 { (other.x - @x).hypot(other.y - @y) }

pub const origin = Point(0.0, 0.0)
pub const both_sides = [-1.0, 1.0]

pub fn mix(from: F64, to: F64, share: F64) -> F64 { from + (to - from) * share }

// How far `value` has gone from `from` to `to`, as a share from 0 to 1.
pub fn ramp(value: F64, from: F64, to: F64) -> F64 {
  ((value - from) / (to - from)).clamp(0.0, 1.0)
}

// Softens both ends of a share.
pub fn ease(share: F64) -> F64 { share * share * (3.0 - 2.0 * share) }

// A number from 0 to 1 that looks random, but is the same in every frame.
pub fn scatter(index: Int, salt: Int) -> F64 {
  ((F64(index) * 12.9898 + F64(salt) * 78.233).sin() * 43758.5453).floor_mod(1.0)
}
