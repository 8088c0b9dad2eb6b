// A set of points, filed by where they are so that it's quick to find those near a place.
import ./plane { Point, distance }

const cell_size = 16.0

pub type Scatter { cells: Map<Int, List<Point>> }

pub fn Scatter.new() -> Scatter { Scatter { cells: Map() } }

pub fn Scatter.add(edit self, at: Point) {
  @cells.get_or_insert(cell(lane(at.x), lane(at.y)), []).push(at)
}

// The points that are less than `reach` from `at`.
pub fn Scatter.near(self, at: Point, reach: F64) -> List<Point> {
  var found = List<Point>()
  for column in lane(at.x - reach)..=lane(at.x + reach) {
    for row in lane(at.y - reach)..=lane(at.y + reach) {
      points = @cells.get(cell(column, row)) else continue
      for other in points {
        if distance(at, other) < reach { found.push(other) }
      }
    }
  }

  found
}

pub fn Scatter.has_room(self, at: Point, reach: F64) -> Bool { @near(at, reach).is_empty() }

fn lane(coordinate: F64) -> Int { (coordinate / cell_size).to_int_clamped(0, 999) }

fn cell(column: Int, row: Int) -> Int { row * 1000 + column }
