// Splices knots into a route, to make the track that the body is laid on.
//
// A knot is set down whole, and is only ever moved and turned. So however the route bends, its
// crossings can't change. It's the plain body on either side that bends to meet it.
import math { tau }
import ../shapes/plane { Point, ease, point, toward }
import ./body { Body, Mark }
import ./knot { Tie }
import ./route { Route }
import ./train { Knot, fine }

const spacing = 6.0

// How much plain body on each side of a knot bends to meet it.
const lead = 60.0

// How far along the body a sharp bend is spread, to each side.
const rounding = 39.0

// The length of tail that swings.
const tail_length = 260.0

// `seconds` drives the slow wave that runs down the body, and `lash` is how far to one side the
// tail's tip has swung.
pub data Sway { seconds: F64 = 0.0, lash: F64 = 0.0 }

pub fn pose(route: Route, knots: [Knot], sway: Sway) -> Body {
  (seats, tip) = seat_knots(knots)
  spine = swayed(Spine { points: route.points(spacing) }, sway, tip)
  Body.lay(from_head(splice(spine, seats, tip)))
}

// A curve whose points are `spacing` apart, and which runs straight on past both of its ends.
type Spine { points: List<Point> }

fn Spine.at(self, mile: F64) -> Point {
  i = (mile / spacing).floor().to_int_clamped(0, @points.size - 2)
  @points[i] + (@points[i + 1] - @points[i]) * (mile / spacing - F64(i))
}

fn swayed(spine: Spine, sway: Sway, tip: F64) -> Spine {
  points = List.filled_by(spine.points.size, i => {
    mile = F64(i) * spacing
    wave = 5.0 * ease(mile / 90.0) * (tau * (mile / 230.0 - sway.seconds * 0.35)).sin()
    lash = sway.lash * 2.0 * ease((mile - tip + tail_length) / (2.0 * tail_length))
    side = (spine.at(mile + 70.0) - spine.at(mile - 70.0)).perpendicular() / 140.0
    spine.points[i] + side * (wave + lash)
  })

  Spine { points }
}

// Where a knot sits. It begins `mile` along the spine, which is `along` along the body, and it's
// raised by `lift`, so that nothing else that lies there is threaded through it.
type Seat { tie: Tie, mile: F64, along: F64, lift: F64 }

// Also gives the mile at which the body runs out. Each knot uses more body than it covers of the
// spine, and so draws in everything behind it.
fn seat_knots(knots: [Knot]) -> (List<Seat>, F64) {
  var seats = List<Seat>(), drawn_in = 0.0
  for i, knot in knots.sorted_by(knot => knot.start) {
    (along, length) = (F64(knot.start) / F64(fine), F64(knot.tie.length()))
    slack = 1.0 - knot.tie.span() / length
    past_head = (-along).clamp(0.0, length)
    mile = along - drawn_in + past_head * slack
    seats.push(Seat { tie: knot.tie, mile, along, lift: 2.0 * F64(i + 1) })
    drawn_in += ((F64(body.length) - along).clamp(0.0, length) - past_head) * slack
  }

  (seats, F64(body.length) - drawn_in)
}

// Takes a point that's measured from the knot's middle to its place on the seabed.
fn Seat.place(self, spine: Spine, offset: Point) -> Point {
  way = toward(spine.at(@mile), spine.at(@mile + @tie.span()))
  spine.at(@mile + @tie.span() / 2.0) + offset.rotate(way)
}

fn splice(spine: Spine, seats: [Seat], tip: F64) -> List<Mark> {
  var track = List<Mark>(), mile = -spacing, drawn_in = 0.0
  for seat in seats {
    (length, span) = (F64(seat.tie.length()), seat.tie.span())
    if seat.mile + span < -spacing or seat.mile > tip + lead { continue }
    track.append(plain_stretch(spine, seats, mile, seat.mile, drawn_in))
    track.append(knotted_stretch(spine, seat))
    mile = seat.mile + span + spacing
    drawn_in = seat.along + length - seat.mile - span
  }

  track + plain_stretch(spine, seats, mile, tip + 2.0 * lead, drawn_in)
}

fn knotted_stretch(spine: Spine, seat: Seat) -> List<Mark> {
  seat.tie.kind.shape().map(mark => Mark {
    at: seat.place(spine, mark.at * seat.tie.scale()),
    height: seat.lift + 0.9 * mark.height,
    along: seat.along + mark.along * F64(seat.tie.length()),
  })
}

fn plain_stretch(spine: Spine, seats: [Seat], from: F64, to: F64, drawn_in: F64) -> List<Mark> {
  List.filled_by(((to - from) / spacing).ceil().to_int_clamped(0, 10_000), i => {
    mile = from + F64(i) * spacing
    reach = min(min(mile - from, to - mile), rounding)
    Mark { at: rounded(spine, seats, mile, reach), along: mile + drawn_in }
  })
}

// The average of the places within `reach`, which takes out any kink.
fn rounded(spine: Spine, seats: [Seat], mile: F64, reach: F64) -> Point {
  var sum = point(0.0, 0.0)
  for i in -3..=3 {
    sum += bent_toward_knots(spine, seats, mile + reach * F64(i) / 3.0)
  }

  sum / 7.0
}

fn bent_toward_knots(spine: Spine, seats: [Seat], mile: F64) -> Point {
  for seat in seats {
    from_middle = mile - seat.mile - seat.tie.span() / 2.0
    nearness = 1.0 - (from_middle.abs() - seat.tie.span() / 2.0) / lead
    if nearness > 0.0 {
      return spine.at(mile).mix(seat.place(spine, point(from_middle, 0.0)), ease(nearness))
    }
  }

  spine.at(mile)
}

// Cuts off whatever has slid past the head, which may leave the head partway through a knot.
fn from_head(track: [Mark]) -> List<Mark> {
  first = track.find_where(mark => mark.along > 0.0) else panic("a track covers the body")
  (before, after) = (track[first - 1], track[first])
  at = before.at.mix(after.at, -before.along / (after.along - before.along))
  var kept: List<Mark> = [Mark { at, height: after.height }]
  kept.extend(track[first..])
  kept
}
