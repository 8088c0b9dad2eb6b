// Curves, each of which is a list of points that are joined by straight lines.
import ./plane { Point, distance, point, toward }

// Samples a cubic Bézier curve, leaving out its last point so that the next piece can begin there.
pub fn bezier(from: Point, lead: Point, trail: Point, to: Point, steps: Size) -> List<Point> {
  List.filled_by(steps, i => {
    t = F64(i) / F64(steps)
    u = 1.0 - t
    from * (u * u * u) + lead * (3.0 * u * u * t) + trail * (3.0 * u * t * t) + to * (t * t * t)
  })
}

// A smooth curve through all of `stops`, in which stop `i` is point `i * steps`.
pub fn through(stops: [Point], steps: Size = 8) -> List<Point> {
  require not stops.is_empty()

  last = stops.size - 1
  var points = List<Point>()
  for i in 0..last {
    reach = distance(stops[i], stops[i + 1]) * 0.35
    lead = stops[i] + toward(stops[max(i - 1, 0)], stops[i + 1]) * reach
    trail = stops[i + 1] - toward(stops[i], stops[min(i + 2, last)]) * reach
    points.append(bezier(stops[i], lead, trail, stops[i + 1], steps))
  }

  points.push(stops[last])
  points
}

// How far along the curve each of its points is.
pub fn mileage(points: [Point]) -> List<F64> {
  var marks = List<F64>(), total = 0.0
  for i, here in points {
    if i > 0 { total += distance(points[i - 1], here) }
    marks.push(total)
  }

  marks
}

pub fn length(points: [Point]) -> F64 { mileage(points).last() else 0.0 }

// Points on the curve from its start, with `spacing` of curve between each and the next.
pub fn spaced(points: [Point], spacing: F64) -> List<Point> {
  require spacing > 0.0

  var found = List<Point>(), ahead = 0.0
  for i in 1..points.size {
    stride = distance(points[i - 1], points[i])
    while ahead < stride {
      found.push(points[i - 1].mix(points[i], ahead / stride))
      ahead += spacing
    }

    ahead -= stride
  }

  found
}
