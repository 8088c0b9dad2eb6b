import ../shapes/plane { point }
import ./body
import ./posts { posts_at }

const mouth = point(500.0, 300.0)

// Any body that the route had no room for would stick straight out from its end, and flail.
test "the route stays longer than the body while the last post crosses the rosette" {
  (first, second, rosette) = (point(500.0, 420.0), point(600.0, 535.0), point(600.0, 690.0))
  var route = Route(mouth, posts_at(first, second, point(590.0, 690.0)), rosette)
  crossed = Route(mouth, posts_at(first, second, point(610.0, 690.0)), rosette)
  for _ in 0..400 {
    route.approach(crossed, 0.016)
    expect curve.length(route.points(6.0)) > F64(body.length)
  }

  expect curve.length(route.points(6.0)).is_near(curve.length(crossed.points(6.0)), 6.0)
}

test "the route keeps up with a post that's dragged at 500 units a second" {
  var winding = posts_at(point(200.0, 450.0), point(600.0, 800.0), point(900.0, 800.0))
  rosette = point(900.0, 600.0)
  var route = Route(mouth, winding, rosette)
  for x in 200..1000 by 8 {
    winding.move(0, point(F64(x), 450.0))
    goal = Route(mouth, winding, rosette)
    route.approach(goal, 0.016)

    // As the post passes under the mouth, the route also has to cross to its other side.
    lag = if 536 <= x < 800 { 40.0 + 72.0 } else { 40.0 }
    expect distance(route.stops[1].at, goal.stops[1].at) < lag
  }
}
