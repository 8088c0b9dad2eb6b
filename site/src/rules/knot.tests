import ./body { Body }
import ./crossings { eight_code, gauss_code, simple_code }

test "the simple knot is a trefoil, and the figure eight is a figure eight" {
  expect gauss_code(Body.lay(Kind.simple.shape()).joints) == simple_code
  expect gauss_code(Body.lay(Kind.figure_eight.shape()).joints) == eight_code
}

test "a knot's length and span are those of its shape" {
  for kind in Kind.all {
    points = kind.shape().map(waypoint => waypoint.at)
    expect curve.length(points).round() == F64(kind.length)
    expect points[points.size - 1] - points[0] == point(F64(kind.span), 0.0)
  }
}
