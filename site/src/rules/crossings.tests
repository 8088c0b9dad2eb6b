// Reads the overs and unders off a drawn line, knowing nothing of how it was made.
import ../shapes/plane { Point }
import ./body { Waypoint }

// These are the Gauss codes that any table of knots gives for the trefoil and the figure eight.
pub const simple_code = "O1 U2 O3 U1 O2 U3"
pub const eight_code = "O1 U2 O3 U4 O2 U1 O4 U3"

// Follows the line, numbering each crossing when it's first met, and noting whether the line goes
// over or under there.
pub fn gauss_code(line: [Waypoint]) -> Text {
  var numbers = Map<(Int, Int), Int>(), passes = List<Text>()
  for i in 1..line.size {
    for j in 1..line.size {
      if (i - j).abs() < 2 { continue }
      if not do_cross(line[i - 1].at, line[i].at, line[j - 1].at, line[j].at) { continue }
      number = numbers.get((min(i, j), max(i, j))) else (numbers.size + 1)
      numbers[(min(i, j), max(i, j))] = number
      passes.push(if line[i].height > line[j].height { "O{number}" } else { "U{number}" })
    }
  }

  passes.join(" ")
}

fn do_cross(a: Point, b: Point, c: Point, d: Point) -> Bool {
  is_left(a, b, c) != is_left(a, b, d) and is_left(c, d, a) != is_left(c, d, b)
}

fn is_left(from: Point, to: Point, at: Point) -> Bool { (to - from).cross(at - from) > 1e-7 }
