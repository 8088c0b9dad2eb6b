// The way that the body would lie if it had no knots: from the mouth, round the outside of each
// post, and then in a coil about the rosette that it's laying. The coil takes up any slack.
import json { Json }
import math { pi }
import ../shapes/curve
import ../shapes/plane { Point, angle_of, distance, heading, is_angle, toward, turn_between }
import ./ground
import ./posts { Posts }

// How far the route passes from the middle of a post. The body cuts the corner a little.
const clearance = posts.radius + 17.0

// How far from a stop its direction can pull the curve.
const longest_reach = 130.0

const coil_radius = 168.0
const coil_quarters = 8

// A post can leap, as it does when it's pushed through another. The route follows at no more than
// this many units a second.
const top_speed = 900.0

// A gap that only ever shrinks by a part of itself never closes, and the body would never rest. So
// one this small, which is far too small to be drawn, is closed at once.
const tiny_gap = 0.001

// The route passes through `at`, in the direction of `way`.
data Stop { at: Point, way: Point }
Stop is vector

// Turning a stop swings the curve on each side of it, so that counts as moving too.
fn Stop.gap_to(self, other: Stop) -> F64 {
  distance(@at, other.at) + distance(@way, other.way) * longest_reach
}

// The route joins the coil at the angle `entry` from its middle. A coil is only ever moved and
// turned, since if its stops each went their own way, it could shrink until the body didn't fit.
data Coil { middle: Point, entry: F64 }

// There's a stop for the mouth, and one for each post.
pub type Route { stops: List<Stop>, coil: Coil }
pub Route is Json

pub fn Route.is_in_range(self) -> Bool {
  @stops.size == posts.count + 1
    and @stops.all(stop => ground.seabed.holds(stop.at) and stop.way.length() < 1.001)
    and ground.seabed.holds(@coil.middle)
    and is_angle(@coil.entry)
}

pub fn Route.new(mouth: Point, winding: Posts, rosette: Point) -> Route {
  coil = coil_round(winding.places[posts.count - 1], rosette)
  var corners: List<Point> = [mouth]
  corners.extend(winding.places)
  corners.push(coil.stop(0).at)

  var stops: List<Stop> = [Stop { at: mouth, way: neck_way(mouth, corners[1]) }]
  for i in 1..=posts.count {
    stops.push(round_post(corners[i - 1], corners[i], corners[i + 1]))
  }

  Route { stops, coil }
}

// The neck leaves the picture downward, so that it hides as little of it as it can.
fn neck_way(mouth: Point, first_post: Point) -> Point {
  (toward(mouth, first_post) + heading(pi / 2.0)).normalize_or_zero()
}

fn round_post(from: Point, post: Point, to: Point) -> Stop {
  (arriving, leaving) = (toward(from, post), toward(post, to))
  way = (arriving + leaving).normalize() else arriving.perpendicular()
  side = if way.perpendicular().dot(arriving - leaving) < 0.0 { -1.0 } else { 1.0 }
  Stop { at: post + way.perpendicular() * (side * clearance), way }
}

fn coil_round(last_post: Point, rosette: Point) -> Coil {
  middle = ground.seabed.inset(coil_radius + 75.0).nearest(rosette)
  Coil { middle, entry: angle_of(last_post - middle) - 1.3 }
}

fn Coil.stop(self, quarter: Int) -> Stop {
  angle = @entry - F64(quarter) * pi / 2.0
  radius = coil_radius - 1.8 * F64(quarter * quarter)
  Stop { at: @middle + heading(angle) * radius, way: heading(angle - pi / 2.0) }
}

// Drifts toward another route, so that the body follows a change and never jumps. It keeps up
// closely with a post that's being dragged, while the head and the coil take their time.
pub fn Route.approach(edit self, goal: Route, seconds: F64) {
  gaps = List.filled_by(@stops.size, i => @stops[i].gap_to(goal.stops[i]))
  for i, stop in goal.stops {
    // Each post's move pulls the tail along, so the posts have to share one top speed.
    part = if i == 0 {
      closed(gaps[0], 3.0, seconds)
    } else {
      closed(gaps[1..].sum(), 12.0, seconds)
    }

    @stops[i] = if gaps[i] < tiny_gap { stop } else { @stops[i] + (stop - @stops[i]) * part }
  }

  @coil.approach(goal.coil, seconds)
}

fn Coil.approach(edit self, goal: Coil, seconds: F64) {
  turn = turn_between(@entry, goal.entry)
  gap = distance(@middle, goal.middle) + turn.abs() * coil_radius
  if gap < tiny_gap {
    self = goal
    return
  }

  part = closed(gap, 1.5, seconds)
  @middle = @middle.mix(goal.middle, part)
  @entry += turn * part
}

// The part of a gap that closes in a moment. It closes by `rate` times its size a second, but never
// at more than the top speed.
fn closed(gap: F64, rate: F64, seconds: F64) -> F64 {
  part = 1.0 - (-rate * seconds).exp()
  if gap * part > top_speed * seconds { top_speed * seconds / gap } else { part }
}

pub fn Route.mouth(self) -> Point { @stops[0].at }

pub fn Route.points(self, spacing: F64) -> List<Point> {
  stops = @stops + List.filled_by(coil_quarters, quarter => @coil.stop(quarter))
  var points = List<Point>()
  for i in 1..stops.size {
    (from, to) = (stops[i - 1], stops[i])
    reach = min(distance(from.at, to.at) * 0.41, longest_reach)
    points.append(
      curve.bezier(from.at, from.at + from.way * reach, to.at - to.way * reach, to.at, 32)
    )
  }

  curve.spaced(points, spacing)
}
