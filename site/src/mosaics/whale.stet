// The mosaic that's eaten: a sperm whale, with its eye shut.
import ../rules/picture { Picture }
import ../rules/tile { Spot, Stone }
import ../shapes/curve { sketch }
import ../shapes/plane { Point, point }
import ./paver { Paver }

const pitch = 11.0

// Each tile is bedded in this much mortar, which hides what's beneath the joints.
pub const mortar_reach = 11.0

// This goes clockwise from the corner of the mouth. Each sketch ends at a sharp corner.
pub const outline: List<Point> = sketch([
  (290, 296), (190, 290), (116, 268), (92, 195), (106, 116), (170, 82), (300, 72), (450, 74),
  (590, 90), (680, 108), (735, 104),
])
  + sketch([(737, 106), (765, 142), (840, 182), (915, 194), (965, 176), (982, 146)])
  + sketch([(981, 144), (936, 128), (906, 98), (896, 62)])
  + sketch([(898, 62), (940, 76), (986, 78), (1014, 104)])
  + sketch([(1016, 104), (1050, 84), (1094, 88), (1136, 78)])
  + sketch([(1137, 80), (1118, 116), (1084, 140), (1040, 150)])
  + sketch([
    (1039, 152), (1022, 208), (964, 268), (864, 316), (730, 350), (570, 366), (420, 364),
    (290, 352), (190, 338), (150, 314),
  ])
  + sketch([(152, 312), (220, 309), (290, 298)])

const flipper: List<Point> = sketch([(492, 282), (540, 274), (600, 296), (650, 338)])
  + sketch([(648, 339), (580, 338), (520, 320), (492, 284)])

const smile = sketch([(290, 297), (335, 298), (372, 288)])
const eyelid = sketch([(372, 240), (388, 256), (412, 259), (434, 246)])

const barnacles: List<(F64, F64)> = [
  (150, 146), (215, 120), (272, 156), (338, 118), (404, 152), (470, 118), (536, 152), (604, 134),
  (668, 166), (730, 164),
]

pub fn lay(soft_spots: [Point]) -> Picture {
  var paver = Paver(pitch)
  lay_contour(edit paver, 0, _ => :gold)
  paver.course(smile, _ => :gold)
  lay_eye(edit paver)
  lay_flipper(edit paver)
  for (x, y) in barnacles {
    paver.lay(Spot { at: point(x, y), angle: 0.0 }, :gold)
    paver.course(curve.circle(point(x, y), pitch), _ => :pearl)
  }

  lay_waterline(edit paver)
  for depth in 1..16 { lay_contour(edit paver, depth, at => hide(at, depth)) }

  Picture { tiles: paver.finish(), soft_spots }
}

// Lays the course that's `depth` tiles in from the outline.
fn lay_contour(edit paver: Paver, depth: Int, paint: fn(Point) -> Stone) {
  line = curve.beside(outline, (F64(depth) + 0.5) * pitch)
  paver.course(line, at => within(outline, at, paint(at)))
}

fn within(shape: [Point], at: Point, stone: Stone) -> Stone? {
  if curve.encloses(shape, at) { stone } else { none }
}

fn lay_eye(edit paver: Paver) {
  paver.course(eyelid, _ => :lapis)
  paver.course(curve.beside(eyelid, -pitch), _ => :pearl)
  paver.course(curve.beside(eyelid, pitch), _ => :pearl)
}

fn lay_flipper(edit paver: Paver) {
  for depth in 0..4 {
    stone = if depth == 0 { Stone.gold } else { Stone.lapis }
    paver.course(
      curve.beside(flipper, (F64(depth) + 0.1) * pitch),
      at => within(flipper, at, stone),
    )
  }
}

// A golden wave parts the dark back from the flank.
fn waterline(x: F64) -> F64 { 196.0 + max(x - 560.0, 0.0) * 0.09 + 11.0 * (x / 21.0).sin() }

fn lay_waterline(edit paver: Paver) {
  wave = List.filled_by(215, i => point(100.0 + 4.0 * F64(i), waterline(100.0 + 4.0 * F64(i))))
  paver.course(wave, at => within(outline, at, :gold))
  paver.course(curve.beside(wave, pitch), at => within(outline, at, :turquoise))
  paver.course(curve.beside(wave, -pitch), at => within(outline, at, :lapis))
}

// The belly is pale, with a pleat in every third course.
fn hide(at: Point, depth: Int) -> Stone {
  if at.y < waterline(at.x) { return :lapis }
  is_belly = at.y > 286.0 - max(at.x - 640.0, 0.0) * 0.12
  if is_belly and depth % 3 != 0 { :pearl } else { :turquoise }
}
