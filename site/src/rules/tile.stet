import ../shapes/plane { Point }

// What the whale is made of.
pub type Stone = lapis | turquoise | pearl | gold

// Where a tile lies, and how it's turned, in radians.
pub data Spot { at: Point, angle: F64 }

// `corners` are measured from the tile's middle, as they'd be at an angle of 0.
pub data Tile { home: Spot, stone: Stone, corners: List<Point> = [] }
