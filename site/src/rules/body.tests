fn measured(body: Body) -> F64 {
  var total = 0.0
  for i in 1..body.joints.size { total += distance(body.joints[i - 1].at, body.joints[i].at) }

  total
}

// The furthest that any joint has moved.
pub fn biggest_move(before: Body, after: Body) -> F64 {
  var biggest = 0.0
  for i, joint in after.joints {
    biggest = max(biggest, distance(joint.at, before.joints[i].at))
  }

  biggest
}

fn lay_on(points: [Point]) -> Body { Body.lay(points.map(at => Waypoint { at })) }

test "the body turns a corner, and ends where its length runs out" {
  body = lay_on([point(0.0, 0.0), point(600.0, 0.0), point(600.0, 5000.0)])
  expect distance(body.joints[100].at, point(600.0, 0.0)) < 0.001
  expect distance(body.tip(), point(600.0, 1080.0)) < 0.001
}

test "a track that's too short is carried straight on" {
  expect distance(lay_on([point(0.0, 0.0), point(0.0, 10.0)]).tip(), point(0.0, 1680.0)) < 0.001
}

test "the body measures the same on any track" (rest: List<(F64, F64)>) {
  var points: List<Point> = [point(40.0, 70.0)]
  for (x, y) in rest { points.push(point(x, y)) }

  expect measured(lay_on(points)).is_near(1680.0, 1e-6)
}
