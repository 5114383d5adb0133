// Points and directions for laying out and drawing the city. The rules use whole paces instead.
import ./sky { Paces, Spot }

pub data Point { x: F64 = 0.0, y: F64 = 0.0 }
pub Point is vector

pub fn Point.at(spot: Spot) -> Point { Point { x: F64(spot.x), y: F64(spot.y) } }

pub fn Point.polar(angle: F64, length: F64) -> Point {
  Point { x: angle.cos(), y: angle.sin() } * length
}

pub fn Point.angle(self) -> F64 { @y.atan2(@x) }

pub fn Point.distance_to(self, other: Point) -> F64 { (@x - other.x).hypot(@y - other.y) }

// The point that's this share of the way to another.
pub fn Point.toward(self, other: Point, share: F64) -> Point { self + (other - self) * share }

pub fn Point.turned(self, angle: F64) -> Point {
  (cos, sin) = (angle.cos(), angle.sin())
  Point { x: cos * @x - sin * @y, y: sin * @x + cos * @y }
}

pub fn Point.nearest_spot(self) -> Spot { Spot { x: nearest_pace(@x), y: nearest_pace(@y) } }

fn nearest_pace(length: F64) -> Paces {
  length.round().to_int(-100_000, 100_000) else panic("{length} is far off the map")
}
