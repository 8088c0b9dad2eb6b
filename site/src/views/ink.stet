// Turns shapes into the text of SVG paths.
import ../rules/tile { Shade, Spot, Stone, Tile }
import ../shapes/plane { Point, heading }

fn tenths(value: F64) -> F64 { (value * 10.0).round() / 10.0 }

pub fn pair(at: Point) -> Text { "{tenths(at.x)} {tenths(at.y)}" }

pub fn line(points: [Point]) -> Text { "M{points.map(pair).join(" ")}" }

pub fn polygon(points: [Point]) -> Text { "{line(points)}Z" }

// Thousands of tiles would be slow as elements of their own, so those of one color share a path.
pub data Patch { key id: Int, stone: Stone, shade: Shade, path: Text = "" }

pub fn Patch.lightness(self) -> Int { @stone.lightness + @shade * (1 + @stone.lightness / 16) }

pub fn add_tile(edit patches: List<Patch>, tile: Tile, spot: Spot, scale: F64 = 1.0) {
  id = Int(tile.stone) * 3 + tile.shade
  at = patches.find_where(patch => patch.id == id) else patches.size
  if at == patches.size {
    patches.push(Patch { id, stone: tile.stone, shade: tile.shade })
  }

  turn = heading(spot.angle) * scale
  patches[at].path.add(polygon(tile.corners.map(corner => spot.at + corner.rotate(turn))))
}

// The tiles where they were first laid.
pub fn at_home(tiles: [Tile]) -> List<Patch> {
  var patches = List<Patch>()
  for tile in tiles { add_tile(edit patches, tile, tile.home) }

  patches
}

// With a round cap on its stroke, this is a dot at each point.
pub fn dots(points: [Point]) -> Text { points.map(at => "M{pair(at)}h0").join("") }
