// The three posts that the body winds around, and how they bend the tail's swing.
import json { Json }
import math { pi }
import ../shapes/plane { Area, Point, distance, point, toward }
import ./ground

pub const count = 3
pub const radius = 19.0

// Posts stay this far apart, which leaves a knot room to pass between them.
pub const least_gap = 150.0

// Posts keep far enough from the seabed's edges that most of a knot stays in sight as it goes
// round.
const yard = Area { left: 125.0, top: 419.0, right: 1075.0, bottom: 815.0 }

pub type Post = Int where 0 <= it < count

pub type Posts { pub readonly places: List<Point> }
  claim @places.size == count
  claim every place in @places { yard.holds(place) }

// Reading posts tests the claims above.
pub Posts is Json

pub fn Posts.new() -> Posts {
  Posts { places: [point(370.0, 455.0), point(580.0, 500.0), point(520.0, 665.0)] }
}

// Moves a post as near to `to` as it can go. It slides round a post that's in its way, and stays
// where it is if that would wedge it against another or push it off the floor.
pub fn Posts.move(edit self, post: Post, to: Point) {
  var place = yard.nearest(to)
  if @crowding(post, place) is some(other) {
    place = other + toward(other, place) * (least_gap + 0.01)
  }

  if yard.holds(place) and @crowding(post, place) is none { @places[post] = place }
}

pub fn Posts.are_apart(self) -> Bool {
  for post, place in @places {
    if @crowding(post, place) is not none { return false }
  }

  true
}

fn Posts.crowding(self, post: Post, place: Point) -> Point? {
  for i, other in @places {
    if i != post and distance(other, place) < least_gap { return other }
  }

  none
}

// The figure that the tail traces. `depth` and `curl` are percentages, and with no depth the
// petals flatten into plain ripples.
pub data Swing { aim: Point, petals: Int, depth: Int, curl: Int }

const aiming_ground = ground.floor.inset(130.0)

pub fn Swing.is_in_range(self) -> Bool {
  aiming_ground.holds(@aim) and 3 <= @petals <= 9 and 0 <= @depth <= 100 and 0 <= @curl <= 100
}

// A sharper bend at the first post gives more petals, a sharper one at the second makes them
// deeper, and a longer reach to the third curls them. All three steer the aim.
pub fn Posts.swing(self) -> Swing {
  (first, second, third) = (@places[0], @places[1], @places[2])
  Swing {
    aim: aiming_ground.nearest(third + toward(first, second) * 230.0),
    petals: 3 + notch(bend(ground.whale_middle, first, second), 0.25, 0.95, 6),
    depth: 10 * notch(bend(first, second, third), 0.12, 0.72, 10),
    curl: 10 * notch(distance(second, third), least_gap + 20.0, 470.0, 10),
  }
}

// How sharply a line turns at `corner`, from 0 for straight on to 1 for straight back.
fn bend(from: Point, corner: Point, to: Point) -> F64 {
  toward(from, corner).dot(toward(corner, to)).clamp(-1.0, 1.0).acos() / pi
}

// The nearest notch on a dial that reads 0 at `low` and `notches` at `high`.
fn notch(value: F64, low: F64, high: F64, notches: Size) -> Int {
  ((value - low) / (high - low) * F64(notches)).round().to_int_clamped(0, notches)
}
