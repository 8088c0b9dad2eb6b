// The dim mosaic that the whale is set in. It never changes.
import ../rules/ground
import ../rules/tile { Stone, Tile }
import ../shapes/curve
import ../shapes/plane { Area, Point, point }
import ./paver { Paver }
import ./whale

const pitch = 13.0

pub fn lay() -> List<Tile> {
  var paver = Paver(pitch)
  lay_border(edit paver)
  for depth in 0..2 {
    halo = curve.beside(whale.outline, -(F64(depth) + 0.5) * pitch)
    paver.course(halo, at => outside_whale(at, :night))
  }

  for row in 2..71 {
    stone = if row % 6 == 0 { Stone.slate } else { Stone.silt }
    paver.course(swell(F64(row) * pitch), at => outside_whale(at, stone))
  }

  paver.finish()
}

fn outside_whale(at: Point, stone: Stone) -> Stone? {
  if at.y < ground.floor.top and curve.encloses(whale.outline, at) { none } else { stone }
}

fn swell(y: F64) -> List<Point> {
  List.filled_by(76, i => point(37.0 + 15.0 * F64(i), y + 9.0 * (F64(i) / 3.6 + y / 150.0).sin()))
}

fn lay_border(edit paver: Paver) {
  for depth, stone in [Stone.night, Stone.bronze, Stone.night] {
    frame = ground.seabed.inset((F64(depth) + 0.5) * pitch)

    // This goes in ahead of the innermost course, so that its bronze meets that of the sides.
    if depth == 2 {
      lay_floor_border(edit paver, frame.left, frame.right + pitch)
    }

    for side in sides(frame) { paver.course(side, _ => stone) }
  }
}

// Rosettes are cut off at the top of the floor, so the same three courses run across there.
fn lay_floor_border(edit paver: Paver, left: F64, right: F64) {
  for depth, stone in [Stone.night, Stone.bronze, Stone.night] {
    y = ground.floor.top - F64(depth) * pitch
    paver.course([point(left, y), point(right, y)], _ => stone)
  }
}

fn sides(area: Area) -> List<List<Point>> {
  corners = [
    point(area.left, area.top), point(area.right, area.top),
    point(area.right, area.bottom), point(area.left, area.bottom),
  ]

  List.filled_by(4, i => [corners[i], corners[(i + 1) % 4]])
}
