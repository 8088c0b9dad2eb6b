// A mosaic to be eaten, and the order in which the hagfish eats it.
import ../shapes/plane { Point, distance }
import ./tile { Tile }

// Two tiles touch, at a side or a corner, if their middles are no further apart than this.
const touching_gap = 16.5

// Left to itself, the hagfish works outward from the `soft_spots`.
pub data Picture { tiles: List<Tile>, soft_spots: List<Point> }

pub fn Picture.home(self, tile: Int) -> Point { @tiles[tile].home.at }

fn Picture.touches(self, tile: Int, other: Int) -> Bool {
  distance(@home(tile), @home(other)) <= touching_gap
}

// Where to bite next, among the tiles that are `left`. Nearness to the last bite counts too, so
// that the head doesn't dart to and fro across the hole.
pub fn Picture.next_site(self, left: [Int], last: Point, lure: Point?) -> Point {
  goals: List<Point> = if lure is some(place) { [place] } else { @soft_spots }
  sites = left.map(tile => @home(tile))
  sites.min_by(site => nearest_distance(site, goals) + 0.25 * distance(site, last)) else last
}

fn nearest_distance(from: Point, goals: [Point]) -> F64 {
  goals.map(goal => distance(from, goal)).min() else 0.0
}

// The `size` tiles that are nearest to `site`, or all that are left if that's fewer.
pub fn Picture.cluster(self, left: [Int], site: Point, size: Size) -> List<Int> {
  claim result.size == min(size, left.size)

  // It's all of one piece.
  claim every i in 1..result.size {
    any j in 0..i { @touches(result[i], result[j]) }
  }

  var nearest = left.sorted_by(tile => distance(@home(tile), site))
  nearest.truncate(size)
  nearest
}
