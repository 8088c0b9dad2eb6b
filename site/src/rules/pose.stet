// Splices knots into a route, to make the track that the body is laid on.
//
// A knot is set down whole, and is only ever moved and turned. So however the route bends, its
// crossings can't change. It's the body on either side of them that bends to meet it.
import math { tau }
import ../shapes/plane { Point, angle_of, ease, heading, point, turn_between }
import ./body { Body, Waypoint }
import ./knot { Tie }
import ./route { Route }
import ./train { Knot, fine }

const spacing = 6.0

// How much plain body on each side of a knot bends to meet it.
const lead = 60.0

// How far along the body a sharp bend is spread, to each side.
const rounding = 50.0

// Each end of a knot has at least this much body before its first crossing.
const stub = 24.0

// A body that cuts corners reaches further along its track, so the track runs this far past where
// the tip would be.
const overrun = 240.0

// The length of tail that swings.
const tail_length = 260.0

// How fast a knot can turn, in radians a second.
const top_spin = 10.0

// `seconds` drives the slow wave that runs down the body, and `lash` is how far to one side the
// tail's tip has swung.
pub data Sway { seconds: F64 = 0.0, lash: F64 = 0.0 }

// `bearings` has the angle at which each knot lies. A knot that has none lies along the route.
pub fn pose(route: Route, knots: [Knot], sway: Sway, bearings: [F64] = []) -> Body {
  (seats, tip) = seat_knots(knots, bearings)
  spine = swayed(Spine { points: route.points(spacing) }, sway, tip)
  Body.lay(from_head(rounded(splice(spine, seats, tip), seats)))
}

// The bearings after each knot has had a moment to turn toward the route. A knot that always lay
// along the route would spin right round in an instant, when its two ends met on a tight loop.
pub fn turned(route: Route, knots: [Knot], sway: Sway, bearings: [F64], seconds: F64) -> List<F64> {
  (seats, tip) = seat_knots(knots, bearings)
  spine = swayed(Spine { points: route.points(spacing) }, sway, tip)
  most = top_spin * seconds
  seats.sorted_by(seat => seat.number).map(seat => {
    goal = seat.route_angle(spine)
    bearing = seat.bearing else goal
    turn = turn_between(bearing, goal)

    // Adding the whole turn can miss the goal by a rounding, and then the knot would never rest.
    if turn.abs() <= most { goal } else { bearing + turn.clamp(-most, most) }
  })
}

// A curve whose points are `spacing` apart, and which runs straight on past both of its ends.
type Spine { points: List<Point> }

fn Spine.at(self, mile: F64) -> Point {
  i = (mile / spacing).floor().to_int_clamped(0, @points.size - 2)
  @points[i] + (@points[i + 1] - @points[i]) * (mile / spacing - F64(i))
}

fn swayed(spine: Spine, sway: Sway, tip: F64) -> Spine {
  points = List.filled_by(spine.points.size, i => {
    mile = F64(i) * spacing
    wave = 5.0 * ease(mile / 90.0) * (tau * (mile / 230.0 - sway.seconds * 0.35)).sin()
    lash = sway.lash * 2.0 * ease((mile - tip + tail_length) / (2.0 * tail_length))
    side = (spine.at(mile + 70.0) - spine.at(mile - 70.0)).perpendicular() / 140.0
    spine.points[i] + side * (wave + lash)
  })

  Spine { points }
}

// Where a knot sits. It begins `mile` along the spine, which is `along` along the body, and it's
// raised by `lift`, so that nothing else that lies there is threaded through it. `number` is the
// knot's place in the train.
type Seat { number: Int, tie: Tie, mile: F64, along: F64, lift: F64, bearing: F64? }

// Also gives the mile at which the body runs out. Each knot uses more body than it covers of the
// spine, and so draws in everything behind it.
fn seat_knots(knots: [Knot], bearings: [F64]) -> (List<Seat>, F64) {
  var seats = List<Seat>(), drawn_in = 0.0
  for i, number in List.filled_by(knots.size, n => n).sorted_by(n => knots[n].start) {
    (knot, bearing) = (knots[number], bearings.get(number))
    (along, length) = (F64(knot.start) / F64(fine), F64(knot.tie.length()))
    slack = 1.0 - knot.tie.span() / length
    past_head = (-along).clamp(0.0, length)
    mile = along - drawn_in + past_head * slack
    seats.push(Seat { number, tie: knot.tie, mile, along, lift: 2.0 * F64(i + 1), bearing })
    drawn_in += ((F64(body.length) - along).clamp(0.0, length) - past_head) * slack
  }

  (seats, F64(body.length) - drawn_in)
}

// Takes a point that's measured from the knot's middle to its place on the seabed.
fn Seat.place(self, spine: Spine, offset: Point) -> Point {
  (from, to) = (spine.at(@mile), spine.at(@mile + @tie.span()))
  middle = spine.at(@mile + @tie.span() / 2.0).mix(from.mix(to, 0.5), 0.2)
  middle + offset.rotate(heading(@bearing else @route_angle(spine)))
}

fn Seat.route_angle(self, spine: Spine) -> F64 {
  angle_of(spine.at(@mile + @tie.span()) - spine.at(@mile))
}

fn splice(spine: Spine, seats: [Seat], tip: F64) -> List<Waypoint> {
  var track = List<Waypoint>(), mile = -spacing, drawn_in = 0.0
  for seat in seats {
    (length, span) = (F64(seat.tie.length()), seat.tie.span())
    if seat.mile + span < -spacing or seat.mile > tip + overrun { continue }
    track.append(plain_stretch(spine, seats, mile, seat.mile, drawn_in))
    track.append(knotted_stretch(spine, seat))
    mile = seat.mile + span + spacing
    drawn_in = seat.along + length - seat.mile - span
  }

  track + plain_stretch(spine, seats, mile, tip + overrun, drawn_in)
}

fn knotted_stretch(spine: Spine, seat: Seat) -> List<Waypoint> {
  seat.tie.kind.shape().map(waypoint => Waypoint {
    at: seat.place(spine, waypoint.at * seat.tie.scale()),
    height: seat.lift + 0.9 * waypoint.height,
    along: seat.along + waypoint.along * F64(seat.tie.length()),
  })
}

fn plain_stretch(spine: Spine, seats: [Seat], from: F64, to: F64, drawn_in: F64) -> List<Waypoint> {
  List.filled_by(((to - from) / spacing).ceil().to_int_clamped(0, 10_000), i => {
    mile = from + F64(i) * spacing
    Waypoint { at: bent_toward_knots(spine, seats, mile), along: mile + drawn_in }
  })
}

fn bent_toward_knots(spine: Spine, seats: [Seat], mile: F64) -> Point {
  var at = spine.at(mile)
  for seat in seats {
    middle = seat.mile + seat.tie.span() / 2.0
    end = if mile < middle { seat.mile } else { seat.mile + seat.tie.span() }
    nearness = 1.0 - (mile - end).abs() / lead
    if nearness <= 0.0 { continue }
    at += (seat.place(spine, point(end - middle, 0.0)) - spine.at(end)) * ease(nearness)
  }

  at
}

// Takes the kinks out of a track, by averaging each point with those around it. That fades away
// toward the head, and toward the crossings of each knot, which are left just as they are.
fn rounded(track: [Waypoint], seats: [Seat]) -> List<Waypoint> {
  track.map(waypoint => {
    var leeway = waypoint.along / 2.0
    for seat in seats {
      leeway = min(leeway, seat.distance_from_crossings(waypoint.along))
    }

    if leeway <= 0.0 { return waypoint }
    shift = average_near(track, waypoint.along, min(2.0 * leeway, rounding)) - waypoint.at

    // On a hairpin, the whole shift would drag a knot's end back across one of its loops.
    Waypoint {
      ..waypoint,
      at: waypoint.at + shift.normalize_or_zero() * min(shift.length(), leeway / 2.0),
    }
  })
}

fn Seat.distance_from_crossings(self, along: F64) -> F64 {
  half = F64(@tie.length()) / 2.0
  (along - @along - half).abs() - half + stub
}

fn average_near(track: [Waypoint], along: F64, reach: F64) -> Point {
  var sum = point(0.0, 0.0)
  for i in -4..=4 { sum += waypoint_at(track, along + reach * F64(i) / 4.0).at }

  sum / 9.0
}

fn waypoint_at(track: [Waypoint], along: F64) -> Waypoint {
  next = track.partition_point(waypoint => waypoint.along <= along).clamp(1, track.size - 1)
  (before, after) = (track[next - 1], track[next])
  at = before.at.mix(after.at, (along - before.along) / (after.along - before.along))
  Waypoint { at, height: after.height, along }
}

// Cuts off whatever has slid past the head, which may leave the head partway through a knot.
fn from_head(track: [Waypoint]) -> List<Waypoint> {
  var kept = track.filter(waypoint => waypoint.along > 0.0)
  kept.insert(0, waypoint_at(track, 0.0))
  kept
}
