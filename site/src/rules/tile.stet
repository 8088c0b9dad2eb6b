import ../shapes/plane { Point }

// The palette. The whale is made of the first four, the seabed of the next four, and the face that
// lies beneath mostly of the rest.
pub table Stone | hue: Int | saturation: Int | lightness: Int {
  lapis         | 222      | 54              | 47
  turquoise     | 181      | 44              | 43
  pearl         | 44       | 42              | 83
  gold          | 39       | 68              | 55
  silt          | 203      | 38              | 11
  slate         | 196      | 36              | 14
  night         | 215      | 45              | 8
  bronze        | 48       | 20              | 22
  sand          | 31       | 52              | 66
  ochre         | 25       | 48              | 55
  clay          | 16       | 48              | 41
  umber         | 10       | 42              | 21
  jet           | 250      | 22              | 7
  kelp          | 158      | 34              | 24
  jade          | 150      | 40              | 42
}

// Where a tile lies, and how it's turned, in radians.
pub data Spot { at: Point, angle: F64 }

// `corners` are measured from the tile's middle, as they'd be at an angle of 0. No two pieces of a
// stone are quite alike, so each has a `shade`.
pub data Tile { home: Spot, stone: Stone, shade: Shade = 0, corners: List<Point> = [] }

pub type Shade = Int where -1 <= it <= 1
