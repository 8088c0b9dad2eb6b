// The hagfish's body is a chain of links of one length. Other code proposes a track for it to lie
// on, and whatever that track is, the body that's laid on it has the same length.
import ../shapes/plane { Point, distance, point }

pub const link_count = 280
pub const link_length = 6
pub const length = link_count * link_length

// A point of a track. Where a track crosses itself, the part with the greater `height` is on top.
// `along` is how far from the head the track means this point to be.
pub data Waypoint { at: Point, height: F64 = 0.0, along: F64 = 0.0 }

pub type Body { pub readonly joints: List<Waypoint> }
  claim @joints.size == link_count + 1
  claim every i in 1..@joints.size { is_link(@joints[i - 1].at, @joints[i].at) }

// Whether two points are 6 apart, but for rounding.
spec fn is_link(a: Point, b: Point) -> Bool {
  ((b.x - a.x) * (b.x - a.x) + (b.y - a.y) * (b.y - a.y) - 36.0).abs() <= 1e-6
}

// Puts the head at the start of the track, and lays the links along it until they run out.
pub fn Body.lay(track: [Waypoint]) -> Body {
  require not track.is_empty(), track[0].at.x.abs() <= 1e5, track[0].at.y.abs() <= 1e5

  var joints: List<Waypoint> = [track[0]], ahead = 0
  for i in 0..link_count {
    invariant joints[i].at.x.abs() <= 1e5 + 8.0 * F64(i)
    invariant joints[i].at.y.abs() <= 1e5 + 8.0 * F64(i)

    here = joints[i].at
    while ahead < track.size - 1 and distance(here, track[ahead].at) < F64(link_length) {
      ahead += 1
    }

    goal = one_link_away(here, track[max(ahead - 1, 0)], track[ahead])
    joints.push(Waypoint { ..goal, at: step(here, goal.at.x - here.x, goal.at.y - here.y) })
  }

  Body { joints }
}

// Goes one link in the direction of (x, y), or to the right if that's no direction.
fn step(from: Point, x: F64, y: F64) -> Point {
  require from.x.abs() <= 1e6, from.y.abs() <= 1e6
  claim is_link(from, result)
  claim (result.x - from.x).abs() <= 7.0 and (result.y - from.y).abs() <= 7.0

  (across, down) = unit(x, y)
  to = point(from.x + across * F64(link_length), from.y + down * F64(link_length))
  proof nearly_a_link(to.x - from.x, to.y - from.y, across, down)
  to
}

// Adding a link to a point rounds it, but by too little to matter.
proof fn nearly_a_link(x: F64, y: F64, across: F64, down: F64) {
  require across.abs() <= 1.1, down.abs() <= 1.1, x.abs() <= 7.0, y.abs() <= 7.0
  require (across * across + down * down - 1.0).abs() <= 1e-12
  require (x - across * 6.0).abs() <= 1e-8, (y - down * 6.0).abs() <= 1e-8
  claim (x * x + y * y - 36.0).abs() <= 1e-6
}

fn unit(x: F64, y: F64) -> (F64, F64) {
  claim (result.0 * result.0 + result.1 * result.1 - 1.0).abs() <= 1e-12
  claim result.0.abs() <= 1.1 and result.1.abs() <= 1.1

  if not (x.abs() <= 1e6 and y.abs() <= 1e6) { return (1.0, 0.0) }
  reach = (x * x + y * y).sqrt()
  if reach < 1e-6 { (1.0, 0.0) } else { (x / reach, y / reach) }
}

// The last place on the line through `near` and `far` that a link from `here` can reach. That's
// beyond `far` if the track is too short, so the rest of the body lies straight.
fn one_link_away(here: Point, near: Waypoint, far: Waypoint) -> Waypoint {
  stride = far.at - near.at
  offset = near.at - here
  a = stride.dot(stride)
  if a == 0.0 { return far }
  b = offset.dot(stride)
  c = offset.dot(offset) - F64(link_length * link_length)
  part = (max(b * b - a * c, 0.0).sqrt() - b) / a
  Waypoint {
    at: near.at + stride * part,
    height: near.height + (far.height - near.height) * part,
    along: near.along + (far.along - near.along) * part,
  }
}

pub fn Body.head(self) -> Point { @joints[0].at }

pub fn Body.tip(self) -> Point { @joints[link_count].at }

// The number of the first joint that's at least this far along the track, or else the tip's.
pub fn Body.joint_at(self, along: F64) -> Int {
  min(@joints.partition_point(joint => joint.along < along), link_count)
}

pub fn Body.point_at(self, along: F64) -> Point {
  next = max(@joint_at(along), 1)
  (before, after) = (@joints[next - 1], @joints[next])
  before.at.mix(after.at, ((along - before.along) / (after.along - before.along)).clamp(0.0, 1.0))
}

// The vector of length 1 that points toward the tail at a joint.
pub fn Body.direction_at(self, joint: Int) -> Point {
  plane.toward(@joints[max(joint - 1, 0)].at, @joints[min(joint + 1, link_count)].at)
}
