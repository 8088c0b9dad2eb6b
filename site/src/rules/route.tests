import ../shapes/plane { point }
import ./body
import ./posts { posts_at }

const mouth = point(500.0, 300.0)

// Any body that the route had no room for would stick straight out from its end, and flail.
test "the route stays longer than the body while the last post crosses the rosette" {
  (first, second, rosette) = (point(500.0, 420.0), point(600.0, 535.0), point(600.0, 690.0))
  var route = Route(mouth, posts_at(first, second, point(590.0, 690.0)), rosette)
  crossed = Route(mouth, posts_at(first, second, point(610.0, 690.0)), rosette)
  for _ in 0..400 {
    route.approach(crossed, 0.016)
    expect curve.length(route.points(6.0)) > F64(body.length)
  }

  expect curve.length(route.points(6.0)).is_near(curve.length(crossed.points(6.0)), 6.0)
}
