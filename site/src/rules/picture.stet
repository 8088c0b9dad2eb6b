// A mosaic to be eaten, and the order in which the hagfish eats it.
import ../shapes/plane { Point, distance }
import ./tile { Tile }

// Left to itself, the hagfish works outward from the `soft_spots`.
pub data Picture { tiles: List<Tile>, soft_spots: List<Point> }

pub fn Picture.home(self, tile: Int) -> Point { @tiles[tile].home.at }

// Where to bite next, among the tiles that are `left`. Nearness to the last bite counts too, so
// that the head doesn't dart to and fro across the hole.
pub fn Picture.next_site(self, left: [Int], last: Point, lure: Point?) -> Point {
  goals: List<Point> = if lure is some(place) { [place] } else { @soft_spots }
  sites = left.map(tile => @home(tile))
  sites.min_by(site => nearest_distance(site, goals) + 0.25 * distance(site, last)) else last
}

fn nearest_distance(from: Point, goals: [Point]) -> F64 {
  goals.map(goal => distance(from, goal)).min() else 0.0
}

// The `size` tiles that are nearest to `site`, or all that are left if that's fewer.
pub fn Picture.cluster(self, left: [Int], site: Point, size: Size) -> List<Int> {
  claim result.size == min(size, left.size)

  var nearest = left.sorted_by(tile => distance(@home(tile), site))
  nearest.truncate(size)
  nearest
}
