// The figures that tiles settle into. A rosette grows outward a ring at a time: first a heart, then
// rings of petals, and last the ripples that spread from it. Each ring takes its shape from the
// pattern at the moment that it's begun, so a rosette is a record of how the engine was tuned.
import math { pi, tau }
import ../shapes/curve
import ../shapes/plane { Point, angle_of, heading, point }
import ./knot { Kind }
import ./posts { Posts, Swing }
import ./tile { Spot }
import ./tuning { Slime, thickest_slime }

const petal_rings = 6
const ripple_rings = 2

// The distance from one tile of a ring to the next.
const pitch = 11.0

// `spread` is extra room between rings. Tiles that are `on_point` lie as diamonds. `posts` are
// those that gave the swing, which the page hasn't always recorded.
pub data Pattern { swing: Swing, spread: F64, on_point: Bool, posts: Posts? = none }

// Each notch of slime spreads the rings by this much.
const spread_step = 0.3

pub fn spread_for(slime: Slime) -> F64 { F64(slime) * spread_step }

pub fn Pattern.slime(self) -> Slime {
  (@spread / spread_step).round().to_int_clamped(1, thickest_slime)
}

pub fn Pattern.kind(self) -> Kind {
  if @on_point { :figure_eight } else { :simple }
}

// Whether the dials and posts could have given this.
pub fn Pattern.is_in_range(self) -> Bool {
  if @posts is some(posts) and not (posts.are_apart() and posts.swing() == @swing) { return false }
  @swing.is_in_range() and @spread == spread_for(@slime())
}

// A ring runs at `radius` between its petals, and rises `height` further out at their tips.
data Outline { radius: F64 = 0.0, height: F64 = 0.0, petals: Int = 1, turn: F64 = 0.0 }

// `aim` is where the tail was aiming when the rosette was begun.
pub type Rosette {
  pub readonly middle: Point,
  pub readonly aim: Point,
  pub readonly is_on_mark: Bool,
  rings: Int = 0,
  edge: Outline = Outline {},
}

pub fn Rosette.new(middle: Point, aim: Point, is_on_mark: Bool = false) -> Rosette {
  Rosette { middle, aim, is_on_mark }
}

pub fn Rosette.reach(self) -> F64 { @edge.radius + @edge.height + pitch }

pub fn Rosette.is_finished(self) -> Bool { @rings >= petal_rings + ripple_rings }

// All the spots of a ring, filled or not, and the pattern that was set when it was begun.
pub data Ring { spots: List<Spot>, pattern: Pattern }

// The spots of a ring that match one another: the same place on both sides of every petal.
pub type Wreath = List<Spot>

// Adds a ring, and gives its wreaths from the roots of the petals to their tips.
pub fn Rosette.grow(edit self, pattern: Pattern) -> List<Wreath> {
  (tilt, spacing) = if pattern.on_point { (pi / 4.0, pitch * 1.1) } else { (0.0, pitch) }
  @rings += 1
  if @rings > 1 {
    @edge = if @rings <= petal_rings { @next_petals(pattern) } else { @next_ripple(pattern) }
  }

  wreaths = if @rings == 1 { heart() } else { @edge.wreaths(spacing) }
  wreaths.map(wreath => wreath.map(spot => Spot {
    at: @middle + spot.at,
    angle: spot.angle + tilt,
  }))
}

fn heart() -> List<Wreath> {
  angles = List.filled_by(6, i => F64(i) * tau / 6.0)
  [
    angles.map(angle => Spot { at: heading(angle) * pitch, angle }),
    [Spot { at: point(0.0, 0.0), angle: 0.0 }],
  ]
}

fn Rosette.next_petals(self, pattern: Pattern) -> Outline {
  swing = pattern.swing

  // Petals nest in those of the ring before only if there are as many of them, and they're as deep.
  depth = F64(swing.depth) / 100.0 * min(3.3 / F64(swing.petals), 0.62)
  nesting = if swing.petals == @edge.petals { min(@edge.height, @edge.radius * depth) } else { 0.0 }
  radius = max(@edge.radius + @edge.height - nesting, pitch) + pitch + 0.6 + pattern.spread
  turn = @edge.turn + F64(swing.curl) / 100.0 * 0.5 / F64(swing.petals)
  Outline { radius, height: radius * depth, petals: swing.petals, turn }
}

fn Rosette.next_ripple(self, pattern: Pattern) -> Outline {
  Outline {
    radius: @reach() + 1.0 + pattern.spread,
    height: F64(pattern.swing.depth) / 100.0 * 6.0,
    petals: pattern.swing.petals * 2,
    turn: @edge.turn,
  }
}

fn Outline.wreaths(self, spacing: F64) -> List<Wreath> {
  petal = @first_petal(spacing)
  var wreaths = List.filled((petal.size + 1) / 2, List<Spot>())
  for number in 0..@petals {
    turn = F64(number) * tau / F64(@petals)
    for i, spot in petal {
      turned = Spot { at: spot.at.rotate(heading(turn)), angle: spot.angle + turn }
      wreaths[min(i, petal.size - 1 - i)].push(turned)
    }
  }

  wreaths
}

// Shares the petal's edge out evenly, and puts a spot in the middle of each share.
fn Outline.first_petal(self, spacing: F64) -> List<Spot> {
  edge = List.filled_by(33, i => @point(F64(i) / 32.0))
  count = (curve.length(edge) / spacing + 0.2).to_int_clamped(1, 1000)
  halves = curve.spaced(edge, curve.length(edge) / F64(2 * count)) + [edge[32]]
  List.filled_by(count, i => {
    Spot { at: halves[2 * i + 1], angle: angle_of(halves[2 * i + 2] - halves[2 * i]) }
  })
}

// The point that's `part` of the way round the first petal.
fn Outline.point(self, part: F64) -> Point {
  angle = @turn - pi / 2.0 + (part - 0.5) * tau / F64(@petals)
  heading(angle) * (@radius + @height * (part * pi).sin().abs().pow(1.4))
}
