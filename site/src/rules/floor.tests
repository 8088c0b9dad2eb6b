import math { tau }
import ../shapes/plane { angle_of, heading, point }
import ./knot { Tie }
import ./posts { Post, Posts, Swing }
import ./rosette { spread_for }
import ./tuning { Slime, Tuning }

const aim = point(600.0, 650.0)

fn pattern_of(petals: Int, depth: Int, at: Point = aim) -> Pattern {
  Pattern {
    swing: Swing { aim: at, petals, depth, curl: 0 },
    spread: spread_for(7),
    on_point: false,
  }
}

// The fifth ring of a rosette whose first four had another pattern.
fn fifth_ring(first: Pattern, then: Pattern) -> List<Spot> {
  var floor = Floor()
  for _ in 0..4 { _ = floor.begin_ring(first) }

  spots_of(floor.begin_ring(then)).sorted_by(spot => angle_of(spot.at - aim))
}

// How many times a ring swings out past its middle distance from the aim.
fn petals_in(ring: [Spot]) -> Int {
  radii = ring.map(spot => distance(spot.at, aim))
  (low, high) = (radii.min() else 0.0, radii.max() else 0.0)
  if high - low < 1.0 { return 0 }
  var petals = 0
  for i, radius in radii {
    if radius < (low + high) / 2.0 <= radii[(i + 1) % radii.size] { petals += 1 }
  }

  petals
}

test "a ring has the petals that were set when it was begun" {
  petals = each(3..10)
  expect petals_in(fifth_ring(pattern_of(5, 70), pattern_of(petals, 70))) == petals
}

test "with no depth, a ring is a round ripple" {
  expect petals_in(fifth_ring(pattern_of(5, 70), pattern_of(5, 0))) == 0
}

test "a rosette looks the same when it's turned by one petal" {
  spots = Floor().forecast(pattern_of(6, 60))
  for spot in spots {
    turned = aim + (spot.at - aim).rotate(heading(tau / 6.0))
    expect spots.any(other => distance(other.at, turned) < 0.01)
  }
}

test "pale and dark stones keep to rings of their own" {
  var floor = Floor()
  for _ in 0..7 {
    expect distance(floor.settle(:gold, pattern_of(5, 0)).at, aim) < 12.0
    expect distance(floor.settle(:lapis, pattern_of(5, 0)).at, aim) > 20.0
  }
}

type WhaleStone = Int where 0 <= it < 4

test "matching spots get the same stone, whatever order the stones come in" (
  stones: [WhaleStone; 60],
) {
  var floor = Floor(), laid = List<(Point, Int)>()
  for stone in stones {
    laid.push((floor.settle(Stone.all[stone], pattern_of(6, 60)).at, stone))
  }

  for (at, stone) in laid {
    turned = aim + (at - aim).rotate(heading(tau / 6.0))
    expect laid.all(other => distance(other.0, turned) > 0.01 or other.1 == stone)
  }
}

test "tiles settle just where the forecast said" {
  var floor = Floor(), unfilled = Floor().forecast(pattern_of(7, 50))
  for left in reverse 0..unfilled.size {
    spot = floor.settle(:pearl, pattern_of(7, 50))
    unfilled.retain(other => other != spot)
    expect unfilled.size == left
  }
}

test "a nudge to the aim keeps the rosette, and a big move begins another" {
  var floor = Floor()
  _ = floor.settle(:gold, pattern_of(5, 50))
  expect floor.rosette_for(point(640.0, 650.0)).middle == aim
  expect floor.settle(:lapis, pattern_of(5, 50, at: point(250.0, 600.0))).at == point(250.0, 600.0)
}

test "thicker slime spreads the rings, and a figure eight lays its tiles as diamonds" {
  plain = Floor().forecast(Tuning { slime: 1 }.pattern())
  slimy = Floor().forecast(Tuning { slime: 10 }.pattern())
  eights = Floor().forecast(Tuning { tie: Tie { kind: :figure_eight, girth: :snug } }.pattern())
  middle = Tuning {}.pattern().swing.aim
  expect distance(slimy[slimy.size - 1].at, middle)
    > distance(plain[plain.size - 1].at, middle) + 15.0
  expect eights[0].angle - plain[0].angle == tau / 8.0
}

test "a floor that's laid again is the same, with the same spots and open rings" (
  bites: List<([WhaleStone; 12], Slime, Post, u8, u8)>,
) {
  var floor = Floor(), tuning = Tuning {}, stones = List<Stone>(), spots = List<Spot>()
  for (bite, slime, post, x, y) in bites {
    tuning.slime = slime
    tuning.posts.move(post, point(F64(x) * 4.7, 400.0 + F64(y) * 2.0))
    for stone in bite {
      stones.push(Stone.all[stone])
      spots.push(floor.settle(Stone.all[stone], tuning.pattern()))
    }
  }

  expect Floor.lay_again(stones, floor.spells, floor.plans) == (floor, spots)
}

test "a floor isn't laid from spells that no tail could have gone through" {
  first = Spell { from: 0, pattern: pattern_of(5, 50) }
  expect Floor.lay_again([:gold, :gold], [first], []) is not none
  for spells in [
    List<Spell>(),
    [Spell { ..first, from: 1 }],
    [first, Spell { from: 1, pattern: pattern_of(6, 50) }],
    [Spell { from: 0, pattern: pattern_of(0, 50) }],
    [Spell { from: 0, pattern: pattern_of(5, 101) }],
    [Spell { from: 0, pattern: pattern_of(5, 50, at: point(600.0, 200.0)) }],
    [Spell { from: 0, pattern: Pattern { ..first.pattern, spread: 2.0 } }],
    [Spell { from: 0, pattern: Pattern { ..first.pattern, posts: Posts() } }],
  ] {
    expect Floor.lay_again([:gold, :gold], spells, []) is none
  }
}

// The middle of each rosette that has been begun.
pub fn middles(floor: Floor) -> List<Point> {
  var found = floor.earlier.map(rosette => rosette.middle)
  if floor.latest is some(latest) { found.push(latest.middle) }

  found
}

// The same floor, with the ids that its marks would have if no others had ever been set.
pub fn with_fresh_ids(floor: Floor) -> Floor {
  var fresh = Floor { ..floor, marks: Marks() }
  for at in floor.marks.places() { expect fresh.marks.set(at, []) is none }

  fresh
}

test "a mark keeps its id as it's moved and as earlier ones go, and no id is given twice" {
  var floor = Floor()
  for x in [200.0, 600.0, 1000.0] { expect floor.set_mark(point(x, 600.0)) is none }

  ids = floor.marks.waiting.map(mark => mark.id)
  floor.remove_mark(2)
  _ = floor.begin_ring(pattern_of(5, 50))
  floor.move_mark(0, point(700.0, 700.0))
  expect floor.set_mark(point(1000.0, 600.0)) is none
  [moved, newest] = floor.marks.waiting else panic("two marks should wait")
  expect Set.of(ids).size == 3 and moved.id == ids[1] and not ids.has(newest.id)
}

test "a mark is set right up to each limit, and refused just past it" {
  var floor = Floor()
  _ = floor.settle(:gold, pattern_of(5, 50))
  expect floor.set_mark(point(300.0, 600.0)) is none
  for (x, y, answer) in [
    (106.0, 460.0, none), (105.9, 460.0, some(Refusal.near_edge)), (106.0, 459.9, :near_edge),
    (1094.0, 834.0, none), (1094.1, 834.0, :near_edge), (1094.0, 834.1, :near_edge),
    (420.0, 600.0, none), (419.9, 600.0, :near_mark),
    // The heart's spot at (611, 650) is only promised.
    (671.0, 650.0, none), (670.9, 650.0, :near_spot),
  ] {
    var trial = copy floor
    expect trial.set_mark(point(x, y)) == answer
    expect (trial == floor) == (answer is not none)
  }
}

test "a mark is moved right up to each limit, and no further" {
  var floor = Floor()
  _ = floor.settle(:gold, pattern_of(5, 50))
  (first, last) = (point(300.0, 600.0), point(1000.0, 600.0))
  for place in [first, point(480.0, 780.0), last] { expect floor.set_mark(place) is none }

  for (to, reached) in [
    ((481.0, 780.0), (481.0, 780.0)),
    ((106.0, 460.0), (106.0, 460.0)), ((-500.0, 100.0), (106.0, 460.0)),
    ((1094.0, 834.0), (1094.0, 834.0)), ((700.0, 900.0), (700.0, 834.0)),
    ((420.0, 600.0), (420.0, 600.0)), ((350.0, 600.0), (420.01, 600.0)),
    // The heart's spot at (611, 650) is only promised.
    ((671.0, 650.0), (671.0, 650.0)), ((630.0, 650.0), (671.01, 650.0)),
    // There's no room between the last mark and the edge, and no way off its very middle.
    ((1090.0, 600.0), (480.0, 780.0)), ((1000.0, 600.0), (480.0, 780.0)),
  ] {
    var trial = copy floor
    trial.move_mark(1, point(to.0, to.1))
    places = trial.marks.places()
    expect distance(places[1], point(reached.0, reached.1)) < 1e-9
    expect places == [first, places[1], last]
  }
}

test "a mark that's drawn round a rosette, too near it, slides along the rim" {
  pattern = pattern_of(each(3, 6, 9), each(0, 100))
  var floor = Floor()
  for _ in 0..5 { _ = floor.begin_ring(pattern) }

  spots = floor.rings.flat_map(ring => ring.spots)
  reach = spots.map(spot => distance(spot.at, aim)).max() else panic("no spots")
  expect floor.set_mark(point(900.0, 650.0)) is none
  for degrees in 0..360 by 3 {
    to = aim + heading(F64(degrees) * tau / 360.0) * (reach + 20.0)
    floor.move_mark(0, to)
    mark = floor.marks.places()[0]
    expect spots.all(spot => distance(spot.at, mark) >= 60.0) and distance(mark, to) < 41.0
  }
}

test "a mark's rosette has its whole heart, however near an earlier one has grown" {
  pattern = pattern_of(each(3, 6, 9), each(0, 100))
  for away in 60..220 by 4 {
    var floor = Floor()
    mark = aim + point(F64(away), 0.0)
    _ = floor.begin_ring(pattern)
    if floor.set_mark(mark) is not none { continue }
    for _ in 1..8 { _ = floor.begin_ring(pattern) }

    expect floor.rings.all(ring => ring.spots.all(spot => distance(spot.at, mark) >= 60.0))
    heart = spots_of(floor.begin_ring(pattern))
    expect heart.size == 7 and heart[6].at == mark and floor.marks.places() == []

    // The next ring is in the clearing too, so it's as whole as one on an empty floor.
    var alone = Floor()
    _ = alone.begin_ring(pattern)
    expect spots_of(floor.begin_ring(pattern)).size == spots_of(alone.begin_ring(pattern)).size
  }
}

test "the posts can draw the tail from a rosette again once the marks are gone, but not from a mark's" {
  (mark, far) = (point(1000.0, 600.0), point(250.0, 600.0))
  var floor = Floor()
  _ = floor.begin_ring(pattern_of(5, 50))
  _ = floor.set_mark(mark)
  expect floor.rosette_for(far).middle == aim and floor.focus(far) == aim
  floor.remove_mark(0)
  expect floor.rosette_for(far).middle == far

  _ = floor.set_mark(mark)
  floor.move_on()
  _ = floor.begin_ring(pattern_of(5, 50))
  for _ in 1..8 {
    expect floor.focus(far) == mark
    _ = floor.begin_ring(pattern_of(5, 50, at: far))
  }

  expect middles(floor) == [aim, mark] and floor.rosette_for(far).middle == far
}

test "Move on with no mark begins a rosette on open floor, and with no rosette does nothing" {
  var floor = Floor()
  floor.move_on()
  for _ in 0..2 { _ = floor.begin_ring(pattern_of(5, 50)) }

  expect middles(floor) == [aim]
  floor.move_on()
  _ = floor.begin_ring(pattern_of(5, 50))
  expect middles(floor).size == 2 and distance(middles(floor)[1], aim) > 100.0
}

test "a floor isn't laid from plans that no visitor could have made" {
  spells: List<Spell> = [Spell { from: 0, pattern: pattern_of(5, 50) }]
  sound = Plan { rings: 1, marks: [point(200.0, 600.0)], has_moved_on: false }
  expect Floor.lay_again([:gold, :gold], spells, [sound])?.0.marks.places() == sound.marks
  for plans in [
    List.filled(2, sound),
    [sound, Plan { ..sound, rings: 0 }],
    [Plan { ..sound, rings: 2 }],
    [Plan { ..sound, marks: [point(50.0, 600.0)] }],
    [Plan { ..sound, marks: [point(640.0, 650.0)] }],
    [Plan { ..sound, marks: [point(200.0, 600.0), point(300.0, 600.0)] }],
    [Plan { ..sound, marks: List.filled_by(7, i => point(150.0 + 130.0 * F64(i), 470.0)) }],
  ] {
    expect Floor.lay_again([:gold, :gold], spells, plans) is none
  }
}

test "setting, moving and removing marks over and over doesn't swell what's kept" {
  var floor = Floor()
  for _ in 0..100 {
    _ = floor.set_mark(aim)
    floor.move_mark(0, point(200.0, 600.0))
    floor.remove_mark(0)
  }

  expect floor.plans.size == 1
}
