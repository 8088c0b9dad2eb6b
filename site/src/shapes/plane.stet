// Points on the seabed, with y pointing down. One unit is about a pixel on a laptop.
import vectors

pub type Point = vectors.Vec2<F64>

pub fn point(x: F64, y: F64) -> Point { vectors.vec2(x, y) }

pub fn distance(a: Point, b: Point) -> F64 {
  ((a.x - b.x) * (a.x - b.x) + (a.y - b.y) * (a.y - b.y)).sqrt()
}

// The vector of length 1 at this angle, in radians.
pub fn heading(angle: F64) -> Point { point(angle.cos(), angle.sin()) }

pub fn angle_of(vector: Point) -> F64 { vector.y.atan2(vector.x) }

// The vector of length 1 from one point to another, or zero if they're the same.
pub fn toward(from: Point, to: Point) -> Point { (to - from).normalize_or_zero() }

// Rises from 0 to 1 as `part` does, but starts and ends gently.
pub fn ease(part: F64) -> F64 {
  t = part.clamp(0.0, 1.0)
  t * t * (3.0 - 2.0 * t)
}
