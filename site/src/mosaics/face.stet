// What lies under the whale: Thalassa, the sea herself, seen through a whale-shaped hole.
import math { pi }
import ../rules/tile { Spot, Stone, Tile }
import ../shapes/curve { sketch }
import ../shapes/plane { Point, point }
import ./paver { Paver }
import ./whale

const pitch = 7.0

// The right side of the face is drawn, measured from between the eyes, and the left is its mirror.
const middle = point(440.0, 200.0)
const eye_offset = 112.0

pub const eyes: List<Point> = [middle - point(eye_offset, 0.0), middle + point(eye_offset, 0.0)]

const upper_lid = sketch([(44, 12), (70, -20), (112, -33), (156, -20), (186, 2)])
const lower_lid = sketch([(185, 3), (156, 23), (114, 31), (76, 24), (45, 13)])
const socket = upper_lid + lower_lid
const brow = sketch([(34, -48), (70, -72), (124, -81), (174, -66), (208, -38)])
const nose = sketch([(32, -40), (19, -4), (18, 50), (27, 98)])
const nostril = sketch([(29, 92), (44, 114), (36, 130), (18, 129), (0, 139)])
const hairline = sketch([(150, -140), (212, -88), (238, -10), (232, 80), (198, 175)])

// The two openings that the irises move in.
pub const sockets: List<List<Point>> = both_sides(socket)

fn both_sides(line: [Point]) -> List<List<Point>> {
  [line.map(at => middle + point(-at.x, at.y)), line.map(at => middle + at)]
}

pub fn lay() -> List<Tile> {
  var paver = Paver(pitch)
  lay_band(edit paver, upper_lid, -0.5, [:jet, :umber, :ochre, :clay])
  lay_band(edit paver, lower_lid, -0.5, [:umber, :sand, :clay, :ochre])
  lay_whites(edit paver)
  lay_band(edit paver, brow, -0.1, [:umber, :umber, :ochre])
  lay_band(edit paver, nostril, -0.1, [:umber, :clay])
  lay_band(edit paver, nose, -0.1, [:ochre, :clay, :ochre])
  lay_band(edit paver, hairline, 0.1, [:umber, :clay, :clay, :ochre, :ochre])
  paver.course([middle + point(0.0, -14.0), middle + point(0.0, 119.0)], _ => :pearl)
  lay_band(edit paver, nose, 1.0, [:sand, :sand])
  lay_skin(edit paver)
  lay_hair(edit paver)
  paver.finish()
}

// Lays a course of each stone, starting `from` tiles to the right of a line and working away from
// it.
fn lay_band(edit paver: Paver, line: [Point], from: F64, stones: [Stone]) {
  for i, stone in stones {
    for side in both_sides(curve.beside(line, (from + from.sign() * F64(i)) * pitch)) {
      paver.course(side, at => under_whale(at, stone))
    }
  }
}

// This is set in from the whale's outline, so that no tile shows before it's uncovered.
pub const window = curve.beside(whale.outline, 4.0)

fn under_whale(at: Point, stone: Stone) -> Stone? {
  if curve.encloses(window, at) and curve.encloses(whale.outline, at) { stone } else { none }
}

fn lay_whites(edit paver: Paver) {
  for depth in 0..5 {
    for i, line in both_sides(curve.beside(socket, (F64(depth) + 0.5) * pitch)) {
      paver.course(line, at => if curve.encloses(sockets[i], at) { :pearl } else { none })
    }
  }
}

const face_outline: List<Point> = both_sides(hairline)[0] + both_sides(hairline)[1].reversed()

fn is_skin(at: Point) -> Bool { curve.encloses(face_outline, at) }

// The skin is laid in rings around the eyes, and is in shadow under the brows.
fn lay_skin(edit paver: Paver) {
  for ring in 0..22 {
    stone = if ring < 4 { Stone.ochre } else { Stone.sand }
    (wide, tall) = (80.0 + F64(ring) * pitch, 48.0 + F64(ring) * pitch)
    oval =
      curve.circle(point(0.0, 0.0), 1.0).map(at => point(eye_offset + at.x * wide, at.y * tall))
    for side in both_sides(oval) {
      paver.course(side, at => if is_skin(at) { under_whale(at, stone) } else { none })
    }
  }
}

const lock: List<Stone> = [:jet, :kelp, :kelp, :jade, :kelp, :jet, :umber, :clay, :gold, :umber]

// Her hair streams away on both sides, and right out into the whale's flukes.
fn lay_hair(edit paver: Paver) {
  for row in 0..62 {
    strand = List.filled_by(70, i => {
      x = 140.0 + 8.0 * F64(i)
      point(x, F64(row) * 7.6 - 200.0 - x * 0.1 + 15.0 * (x * pi / 85.0 + F64(row) * 0.06).sin())
    })

    for side in both_sides(strand) {
      paver.course(side, at => {
        if is_skin(at) { none } else { under_whale(at, lock[row % lock.size]) }
      })
    }
  }
}

pub const iris_radius = 31.0

// The iris of the first eye, looking straight ahead.
pub fn lay_iris() -> List<Tile> {
  fine_pitch = iris_radius / 5.5
  var paver = Paver(fine_pitch)
  for glint in [point(-7.0, -9.0), point(-12.0, -6.0)] {
    paver.lay(Spot { at: eyes[0] + glint, angle: 1.0 }, :pearl)
  }

  paver.lay(Spot { at: eyes[0], angle: 0.0 }, :jet)
  for ring, stone in [Stone.jet, Stone.jet, Stone.gold, Stone.jade, Stone.kelp] {
    paver.course(curve.circle(eyes[0], F64(ring + 1) * fine_pitch), _ => stone)
  }

  paver.finish()
}

// How far both irises move to look at something.
pub fn glance(at: Point) -> Point {
  away = at - middle
  pull = away / (away.length() + 160.0)
  point(pull.x * 30.0, pull.y * 11.0 - 3.0)
}
