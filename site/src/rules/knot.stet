// The knots that the hagfish can tie, and the shape of each.
import json { Json }
import ../shapes/curve
import ../shapes/plane { point }
import ./body { Waypoint }

// At its smallest, a knot is tied from `length` of body, and covers `span` of ground.
pub table Kind | label: Str     | length: Int | span: Int {
  simple       | "Simple"       | 382         | 128
  figure_eight | "Figure eight" | 477         | 152
}

// The last two columns say how many tiles each kind of knot pries out.
pub table Girth | label: Str | percent: Int | simple_bite: Int | eight_bite: Int {
  snug          | "Snug"     | 100          | 1                | 3
  plump         | "Plump"    | 108          | 5                | 9
  stout         | "Stout"    | 117          | 12               | 20
  vast          | "Vast"     | 130          | 24               | 36
}

pub data Tie is Json { kind: Kind, girth: Girth }

pub fn Tie.scale(self) -> F64 { F64(@girth.percent) / 100.0 }

pub fn Tie.length(self) -> Int { @kind.length * @girth.percent / 100 }

pub fn Tie.span(self) -> F64 { F64(@kind.span) * @scale() }

pub fn Tie.bite(self) -> Int {
  match @kind {
    :simple => @girth.simple_bite
    :figure_eight => @girth.eight_bite
  }
}

// The smallest knot pries a single tile, and a bigger one of the same kind always pries more.
claim Tie { kind: :simple, girth: :snug }.bite() == 1

claim every kind: Kind {
  every small: Girth {
    every big: Girth {
      if small.percent < big.percent {
        Tie { kind, girth: small }.bite() < Tie { kind, girth: big }.bite()
      }
    }
  }
}

// Swapping a simple knot for a figure eight always pries more too.
claim every girth: Girth {
  Tie { kind: :simple, girth }.bite() < Tie { kind: :figure_eight, girth }.bite()
}

// A knot's diagram is a list of stops from the head's end to the tail's. A crossing is a place
// that's listed twice, once as `over` and once as `under`.
table Level | height: F64 {
  over      | 1.0
  under     | -1.0
  flat      | 0.0
}

const simple_diagram: List<(F64, F64, Level)> = [
  (-64, 0, :flat), (-43, 2, :over), (-23, -8, :over), (-11, -23, :flat),
  (0, -37, :under), (20, -49, :under), (38, -41, :flat), (38, -22, :over),
  (23, -8, :over), (0, 1, :flat), (-23, -8, :under), (-38, -22, :under),
  (-38, -41, :flat), (-20, -49, :over), (0, -37, :over), (11, -23, :flat),
  (23, -8, :under), (43, 2, :under), (64, 0, :flat),
]

const eight_diagram: List<(F64, F64, Level)> = [
  (-76, 0, :flat), (-52, 2, :over), (-31, -2, :flat), (-13, -17, :under),
  (10, -30, :under), (38, -26, :flat), (52, -2, :over), (47, 21, :over),
  (31, 28, :flat), (13, 17, :under), (0, 0, :flat), (-13, -17, :over),
  (-31, -28, :flat), (-47, -21, :under), (-52, 2, :under), (-38, 26, :flat),
  (-10, 30, :over), (13, 17, :over), (31, 2, :flat), (52, -2, :under),
  (76, 0, :flat),
]

const simple_shape = trace_diagram(simple_diagram)
const eight_shape = trace_diagram(eight_diagram)

// The knot at its smallest, lying along the x axis with its middle at 0. `along` runs from 0 to 1.
pub fn Kind.shape(self) -> [Waypoint] {
  match self {
    :simple => simple_shape
    :figure_eight => eight_shape
  }
}

fn trace_diagram(stops: [(F64, F64, Level)]) -> List<Waypoint> {
  steps = 5
  points = curve.through(stops.map(((x, y, _)) => point(x, y)), steps: steps)
  mileage = curve.mileage(points)
  List.filled_by(points.size, i => {
    from = stops[i / steps].2.height
    to = stops[min(i / steps + 1, stops.size - 1)].2.height
    height = from + (to - from) * F64(i % steps) / F64(steps)
    Waypoint { at: points[i], height, along: mileage[i] / mileage[mileage.size - 1] }
  })
}
