// A mosaic to be eaten, and the order in which the hagfish eats it.
import ../shapes/plane { Point, distance }
import ./tile { Tile }

// Two tiles touch, at a side or a corner, if their middles are no further apart than this.
const touching_gap = 16.5

// Left to itself, the hagfish works outward from the `soft_spots`.
pub data Picture { tiles: List<Tile>, soft_spots: List<Point> }

pub fn Picture.home(self, tile: Int) -> Point { @tiles[tile].home.at }

fn Picture.touches(self, tile: Int, other: Int) -> Bool {
  distance(@home(tile), @home(other)) <= touching_gap
}

// Where to bite next, among the tiles that are `left`. Nearness to the last bite counts too, so
// that the head doesn't dart to and fro across the hole.
pub fn Picture.next_site(self, left: [Int], last: Point, lure: Point?) -> Point {
  goals: List<Point> = if lure is some(place) { [place] } else { @soft_spots }
  sites = left.map(tile => @home(tile))
  sites.min_by(site => nearest_distance(site, goals) + 0.25 * distance(site, last)) else last
}

fn nearest_distance(from: Point, goals: [Point]) -> F64 {
  goals.map(goal => distance(from, goal)).min() else 0.0
}

// Starts from the tile that's nearest to `site`, and grows by the nearest that touches it.
pub fn Picture.cluster(self, left: [Int], site: Point, size: Size) -> List<Int> {
  claim every tile: Int { result.count_of(tile) <= left.count_of(tile) }

  // It's all of one piece.
  claim every i in 1..result.size {
    any j in 0..i { @touches(result[i], result[j]) }
  }

  // It has `size` tiles, unless that's more than the whole piece has.
  claim result.size <= size and result.is_empty() == (size == 0 or left.is_empty())
  claim result.size == size or every tile in left {
    result.has(tile) or not result.any(other => @touches(tile, other))
  }

  var rest = left.sorted_by(tile => distance(@home(tile), site)), piece = List<Int>()
  while piece.size < size {
    invariant every tile: Int {
      piece.count_of(tile) + rest.count_of(tile) == left.count_of(tile)
    }

    next = rest.find_where(tile => piece.is_empty() or piece.any(other => @touches(tile, other)))
      else break

    piece.push(rest.remove(next))
  }

  piece
}
