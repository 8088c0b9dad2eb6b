// Points on the seabed, with y pointing down. One unit is about a pixel on a laptop.
import vectors

pub type Point = vectors.Vec2<F64>

pub fn point(x: F64, y: F64) -> Point { vectors.vec2(x, y) }

pub fn distance(a: Point, b: Point) -> F64 {
  ((a.x - b.x) * (a.x - b.x) + (a.y - b.y) * (a.y - b.y)).sqrt()
}

// The vector of length 1 at this angle, in radians.
pub fn heading(angle: F64) -> Point { point(angle.cos(), angle.sin()) }

pub fn angle_of(vector: Point) -> F64 { vector.y.atan2(vector.x) }

// Angles wind up as things turn, but far beyond this they'd be too coarse to have a sine.
pub fn is_angle(radians: F64) -> Bool { radians.abs() <= 1e12 }

// The smallest turn that leads from one angle to another.
pub fn turn_between(from: F64, to: F64) -> F64 { angle_of(heading(to - from)) }

// The vector of length 1 from one point to another, or zero if they're the same.
pub fn toward(from: Point, to: Point) -> Point { (to - from).normalize_or_zero() }

// Rises from 0 to 1 as `part` does, but starts and ends gently.
pub fn ease(part: F64) -> F64 {
  t = part.clamp(0.0, 1.0)
  t * t * (3.0 - 2.0 * t)
}

pub data Area { left: F64, top: F64, right: F64, bottom: F64 }

pub fn Area.holds(self, at: Point) -> Bool { @left <= at.x <= @right and @top <= at.y <= @bottom }

pub fn Area.nearest(self, to: Point) -> Point {
  point(to.x.clamp(@left, @right), to.y.clamp(@top, @bottom))
}

pub fn Area.inset(self, by: F64) -> Area {
  Area { left: @left + by, top: @top + by, right: @right - by, bottom: @bottom - by }
}

// Points that cover the area in rows and columns.
pub fn Area.grid(self, spacing: F64) -> List<Point> {
  columns = ((@right - @left) / spacing).to_int_clamped(0, 10_000) + 1
  rows = ((@bottom - @top) / spacing).to_int_clamped(0, 10_000) + 1
  List.filled_by(columns * rows, i => {
    point(@left + F64(i % columns) * spacing, @top + F64(i / columns) * spacing)
  })
}
