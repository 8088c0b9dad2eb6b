import math { tau }
import ../shapes/plane { heading, point }
import ./posts { Swing }

const aim = point(600.0, 650.0)

fn pattern_of(petals: Int, depth: Int, at: Point = aim) -> Pattern {
  Pattern { swing: Swing { aim: at, petals, depth, curl: 0 }, spread: 2.0, on_point: false }
}

// The fifth ring of a rosette whose first four had another pattern.
fn fifth_ring(first: Pattern, then: Pattern) -> List<Spot> {
  var floor = Floor()
  for _ in 0..4 { _ = floor.begin_ring(first) }

  floor.begin_ring(then)
}

// How many times a ring swings out past its middle distance from the aim.
fn petals_in(ring: [Spot]) -> Int {
  radii = ring.map(spot => distance(spot.at, aim))
  (low, high) = (radii.min() else 0.0, radii.max() else 0.0)
  if high - low < 1.0 { return 0 }
  var petals = 0
  for i, radius in radii {
    if radius < (low + high) / 2.0 <= radii[(i + 1) % radii.size] { petals += 1 }
  }

  petals
}

test "a ring has the petals that were set when it was begun" {
  petals = each(3..10)
  expect petals_in(fifth_ring(pattern_of(5, 70), pattern_of(petals, 70))) == petals
}

test "with no depth, a ring is a round ripple" {
  expect petals_in(fifth_ring(pattern_of(5, 70), pattern_of(5, 0))) == 0
}

test "a rosette looks the same when it's turned by one petal" {
  spots = Floor().forecast(pattern_of(6, 60))
  for spot in spots {
    turned = aim + (spot.at - aim).rotate(heading(tau / 6.0))
    expect spots.any(other => distance(other.at, turned) < 0.01)
  }
}

test "each stone keeps to a ring of its own" {
  var floor = Floor()
  for _ in 0..7 {
    expect distance(floor.settle(:gold, pattern_of(5, 0)).at, aim) < 12.0
    expect distance(floor.settle(:lapis, pattern_of(5, 0)).at, aim) > 20.0
  }
}

test "tiles settle just where the forecast said" {
  var floor = Floor()
  for spot in Floor().forecast(pattern_of(7, 50)) {
    expect floor.settle(:pearl, pattern_of(7, 50)) == spot
  }
}

test "a nudge to the aim keeps the rosette, and a big move begins another" {
  var floor = Floor()
  _ = floor.settle(:gold, pattern_of(5, 50))
  expect floor.rosette_for(point(640.0, 650.0)).middle == aim
  expect floor.settle(:lapis, pattern_of(5, 50, at: point(250.0, 600.0))).at == point(250.0, 600.0)
}
