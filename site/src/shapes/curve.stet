// Curves, each of which is a list of points that are joined by straight lines.
import math { tau }
import ./plane { Point, distance, heading, point, toward }

// Samples a cubic Bézier curve, leaving out its last point so that the next piece can begin there.
pub fn bezier(from: Point, lead: Point, trail: Point, to: Point, steps: Size) -> List<Point> {
  List.filled_by(steps, i => {
    t = F64(i) / F64(steps)
    u = 1.0 - t
    from * (u * u * u) + lead * (3.0 * u * u * t) + trail * (3.0 * u * t * t) + to * (t * t * t)
  })
}

// A smooth curve through all of `stops`, in which stop `i` is point `i * steps`.
pub fn through(stops: [Point], steps: Size = 8) -> List<Point> {
  require not stops.is_empty()

  last = stops.size - 1
  var points = List<Point>()
  for i in 0..last {
    reach = distance(stops[i], stops[i + 1]) * 0.35
    lead = stops[i] + toward(stops[max(i - 1, 0)], stops[i + 1]) * reach
    trail = stops[i + 1] - toward(stops[i], stops[min(i + 2, last)]) * reach
    points.append(bezier(stops[i], lead, trail, stops[i + 1], steps))
  }

  points.push(stops[last])
  points
}

// How far along the curve each of its points is.
pub fn mileage(points: [Point]) -> List<F64> {
  var marks = List<F64>(), total = 0.0
  for i, here in points {
    if i > 0 { total += distance(points[i - 1], here) }
    marks.push(total)
  }

  marks
}

pub fn length(points: [Point]) -> F64 { mileage(points).last() else 0.0 }

// Points on the curve from its start, with `spacing` of curve between each and the next.
pub fn spaced(points: [Point], spacing: F64) -> List<Point> {
  require spacing > 0.0

  var found = List<Point>(), ahead = 0.0
  for i in 1..points.size {
    stride = distance(points[i - 1], points[i])
    while ahead < stride {
      found.push(points[i - 1].mix(points[i], ahead / stride))
      ahead += spacing
    }

    ahead -= stride
  }

  found
}

// The same as `through`, for stops that are written out by hand.
pub fn sketch(stops: [(F64, F64)]) -> List<Point> { through(stops.map(((x, y)) => point(x, y))) }

pub fn circle(middle: Point, radius: F64) -> List<Point> {
  List.filled_by(49, i => middle + heading(F64(i) * tau / 48.0) * radius)
}

// A curve that runs beside this one, `by` to its right. That's inside a clockwise outline.
pub fn beside(points: [Point], by: F64) -> List<Point> {
  List.filled_by(points.size, i => {
    way = toward(points[max(i - 1, 0)], points[min(i + 1, points.size - 1)])
    points[i] + way.perpendicular() * by
  })
}

// Whether a closed outline has `at` inside it.
pub fn encloses(outline: [Point], at: Point) -> Bool {
  var is_inside = false
  for i, a in outline {
    b = outline[if i == 0 { outline.size - 1 } else { i - 1 }]
    if (a.y > at.y) != (b.y > at.y) and at.x < a.x + (b.x - a.x) * (at.y - a.y) / (b.y - a.y) {
      is_inside = not is_inside
    }
  }

  is_inside
}
