// Lays a mosaic as a Roman would: in courses that follow the lines of the drawing, most important
// first, with each tile then nipped to fit its neighbors.
import random
import ../rules/tile { Spot, Stone, Tile }
import ../shapes/curve
import ../shapes/plane { Point, angle_of, distance, heading, point }
import ../shapes/scatter { Scatter }

// A course is tried at this many places for each tile's width.
const tries = 4

pub type Paver { pitch: F64, laid: List<(Spot, Stone)> = [], middles: Scatter = Scatter() }

// `pitch` is the distance from one tile to the next.
pub fn Paver.new(pitch: F64) -> Paver { Paver { pitch } }

// Lays one tile if there's room for it, and says whether there was.
pub fn Paver.lay(edit self, spot: Spot, stone: Stone) -> ignorable Bool {
  if not @middles.has_room(spot.at, @pitch * 0.72) { return false }
  @middles.add(spot.at)
  @laid.push((spot, stone))
  true
}

// Lays tiles along a line, wherever there's room and `paint` gives a stone.
pub fn Paver.course(edit self, line: [Point], paint: fn(Point) -> Stone?) {
  // Stretching the course to a whole number of tiles lets a loop close without a gap.
  length = curve.length(line)
  places = curve.spaced(line, length / max((length / @pitch).round(), 1.0) / F64(tries))
  var i = 0
  while i + 1 < places.size {
    spot = Spot { at: places[i], angle: angle_of(places[i + 1] - places[max(i - 1, 0)]) }
    is_open = @middles.has_room(spot.at, @pitch * 0.72)
    i += if is_open and paint(spot.at) is some(stone) and @lay(spot, stone) { tries } else { 1 }
  }
}

pub fn Paver.finish(self) -> List<Tile> {
  var chance = random.new(7), tiles = List<Tile>()
  for (home, stone) in @laid {
    corners = @cut(home, slant: (chance.float() - 0.5) * 0.16)
    tiles.push(Tile { home, stone, shade: chance.below(3) - 1, corners })
  }

  tiles
}

// Starts from a slightly crooked square, and trims it back from each neighbor to leave a joint.
fn Paver.cut(self, spot: Spot, slant: F64) -> List<Point> {
  half = @pitch * 0.48
  square = [point(-half, -half), point(half, -half), point(half, half), point(-half, half)]
  var corners = square.map(corner => corner.rotate(heading(slant)))
  for neighbor in @middles.near(spot.at, @pitch * 1.3) {
    apart = distance(spot.at, neighbor)
    if apart == 0.0 { continue }
    way = ((neighbor - spot.at) / apart).rotate(heading(-spot.angle))
    corners = trim(corners, way, apart / 2.0 - @pitch * 0.05)
  }

  corners
}

// The part of a polygon that's no further than `limit` in the direction of `way`.
fn trim(corners: [Point], way: Point, limit: F64) -> List<Point> {
  var kept = List<Point>()
  for i, corner in corners {
    next = corners[(i + 1) % corners.size]
    (here, there) = (corner.dot(way) - limit, next.dot(way) - limit)
    if here <= 0.0 { kept.push(corner) }
    if here * there < 0.0 { kept.push(corner.mix(next, here / (here - there))) }
  }

  kept
}
