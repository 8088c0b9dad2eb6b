import ../shapes/plane { distance, point }
import ./body { biggest_move }
import ./crossings { eight_code, gauss_code, simple_code }
import ./knot { Kind }
import ./posts { Post, Posts, posts_at }

const mouth = point(500.0, 200.0)

fn route_round(posts: Posts) -> Route { Route(mouth, posts, posts.swing().aim) }

// The overs and unders of the part of the body that a knot is tied in.
pub fn code_of(animal: Body, knot: Knot) -> Text {
  (from, to) = (F64(knot.start / fine), F64(knot.end() / fine))
  gauss_code(animal.joints.filter(joint => from <= joint.along <= to))
}

pub fn code_for(kind: Kind) -> Str {
  if kind == :simple { simple_code } else { eight_code }
}

test "with no knots, the body starts at the mouth and touches each post" {
  animal = pose(route_round(Posts()), [], Sway {})
  expect distance(animal.head(), mouth) < 0.01
  for post in Posts().places {
    nearest = animal.joints.map(joint => distance(joint.at, post)).min() else 0.0
    expect 22.0 < nearest < 36.0
  }
}

type Start = Int where 0 <= it <= 950

test "a knot has its overs and unders wherever it is, and wherever the posts are" (
  tie: Tie,
  start: Start,
  moves: List<(Post, u8, u8)>,
  seconds: u8,
) {
  var posts = Posts()
  for (post, x, y) in moves { posts.move(post, point(F64(x) * 4.7, 400.0 + F64(y) * 2.0)) }

  knot = Knot { tie, start: start * fine }
  animal = pose(route_round(posts), [knot], Sway { seconds: F64(seconds), lash: 20.0 })
  expect code_of(animal, knot) == code_for(tie.kind)
}

// Whether any joint jumps as a knot slides between two places. A knot's outer loop swings round a
// post much faster than the knot slides, so a big move is halved until it's small or is a jump.
fn jumps(route: Route, tie: Tie, from: Int, to: Int, small: F64) -> Bool {
  before = pose(route, [Knot { tie, start: from }], Sway {})
  after = pose(route, [Knot { tie, start: to }], Sway {})
  for i, joint in after.joints {
    if distance(joint.at, before.joints[i].at) > small {
      middle = (from + to) / 2
      return to - from <= 1
        or jumps(route, tie, from, middle, small)
        or jumps(route, tie, middle, to, small)
    }
  }

  false
}

test "a knot slides on at one end and off at the other without a jump" {
  tie = Tie { kind: each(Kind.simple, Kind.figure_eight), girth: :vast }
  route = route_round(Posts())
  for start in -700..1760 by 4 {
    expect not jumps(route, tie, start * fine, (start + 4) * fine, 3.0)
  }
}

test "a knot slides onto the tail without a jump, where a zigzag lets the tail reach further" {
  route = route_round(posts_at(point(830.0, 810.0), point(420.0, 430.0), point(430.0, 610.0)))
  tie = Tie { kind: :figure_eight, girth: :vast }

  // A link can slip across so sharp a corner, which lets out up to two links of tail at once.
  for start in 1680..1800 {
    expect not jumps(route, tie, start * fine, (start + 1) * fine, 12.0)
  }
}

test "a knot keeps its overs and unders round a hairpin that's turning inside out" {
  tie = Tie { kind: each(Kind.simple, Kind.figure_eight), girth: :snug }
  var route = route_round(posts_at(point(300.0, 590.0), point(900.0, 600.0), point(460.0, 610.0)))
  flipped = route_round(posts_at(point(300.0, 610.0), point(900.0, 600.0), point(460.0, 590.0)))
  for _ in 0..8 {
    route.approach(flipped, 0.017)
    for start in 800..1100 by 6 {
      knot = Knot { tie, start: start * fine }
      expect code_of(pose(route, [knot], Sway {}), knot) == code_for(tie.kind)
    }
  }
}

test "a knot turns and doesn't spin, as the route under it is pulled through a loop" {
  (post, to, start) = each((0, point(700.0, 800.0), 540), (1, point(200.0, 500.0), 500))
  knot = Knot { tie: Tie { kind: :simple, girth: :stout }, start: start * fine }
  var route = route_round(Posts()), moved = Posts()
  moved.move(post, to)

  var bearings = turned(route, [knot], Sway {}, [], 0.0), before = pose(route, [knot], Sway {})
  for _ in 0..400 {
    route.approach(route_round(moved), 0.016)
    bearings = turned(route, [knot], Sway {}, bearings, 0.016)
    after = pose(route, [knot], Sway {}, bearings: bearings)
    expect biggest_move(before, after) < 60.0
    expect code_of(after, knot) == simple_code
    before = after
  }

  // In the end, it lies along the route again.
  expect biggest_move(before, pose(route, [knot], Sway {})) < 0.01
}
