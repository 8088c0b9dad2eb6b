// The way that the body would lie if it had no knots: from the mouth, round the outside of each
// post, and then in a coil about the rosette that it's laying. The coil takes up any slack.
import math { pi }
import ../shapes/curve
import ../shapes/plane { Point, angle_of, distance, heading, toward }
import ./ground
import ./posts { Posts }

// How far the route passes from the middle of a post. The body cuts the corner a little.
const clearance = posts.radius + 17.0

const coil_radius = 168.0
const coil_quarters = 8

// The route passes through `at`, in the direction of `way`.
data Stop { at: Point, way: Point }
Stop is vector

pub type Route { stops: List<Stop> }

pub fn Route.new(mouth: Point, winding: Posts, rosette: Point) -> Route {
  coil = coil_stops(winding.places[posts.count - 1], rosette)
  var corners: List<Point> = [mouth]
  corners.extend(winding.places)
  corners.push(coil[0].at)

  var stops: List<Stop> = [Stop { at: mouth, way: neck_way(mouth, corners[1]) }]
  for i in 1..=posts.count {
    stops.push(round_post(corners[i - 1], corners[i], corners[i + 1]))
  }

  Route { stops: stops + coil }
}

// The neck leaves the picture downward, so that it hides as little of it as it can.
fn neck_way(mouth: Point, first_post: Point) -> Point {
  (toward(mouth, first_post) + heading(pi / 2.0)).normalize_or_zero()
}

fn round_post(from: Point, post: Point, to: Point) -> Stop {
  (arriving, leaving) = (toward(from, post), toward(post, to))
  way = (arriving + leaving).normalize() else arriving.perpendicular()
  side = if way.perpendicular().dot(arriving - leaving) < 0.0 { -1.0 } else { 1.0 }
  Stop { at: post + way.perpendicular() * (side * clearance), way }
}

fn coil_stops(last_post: Point, rosette: Point) -> List<Stop> {
  middle = ground.seabed.inset(coil_radius + 75.0).nearest(rosette)
  entry = angle_of(last_post - middle) - 1.3
  List.filled_by(coil_quarters, quarter => {
    angle = entry - F64(quarter) * pi / 2.0
    radius = coil_radius - 1.8 * F64(quarter * quarter)
    Stop { at: middle + heading(angle) * radius, way: heading(angle - pi / 2.0) }
  })
}

// Drifts toward another route, so that the body follows a change and never jumps. It keeps up
// closely with a post that's being dragged, while the head and the coil take their time.
pub fn Route.approach(edit self, goal: Route, seconds: F64) {
  for i, stop in goal.stops {
    rate = if i == 0 { 3.0 } else if i <= posts.count { 12.0 } else { 1.5 }
    @stops[i] += (stop - @stops[i]) * (1.0 - (-rate * seconds).exp())
  }
}

pub fn Route.mouth(self) -> Point { @stops[0].at }

pub fn Route.points(self, spacing: F64) -> List<Point> {
  var points = List<Point>()
  for i in 1..@stops.size {
    (from, to) = (@stops[i - 1], @stops[i])
    reach = min(distance(from.at, to.at) * 0.41, 130.0)
    points.append(
      curve.bezier(from.at, from.at + from.way * reach, to.at - to.way * reach, to.at, 32)
    )
  }

  curve.spaced(points, spacing)
}
