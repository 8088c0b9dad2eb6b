import random
import ../shapes/plane { distance, point }
import ./body { biggest_move }
import ./crossings { eight_code, gauss_code, simple_code }
import ./knot { Girth, Kind }
import ./posts { Post, Posts, posts_at }
import ./train { Stroke, Train }

const mouth = point(500.0, 200.0)

pub fn route_round(posts: Posts) -> Route { Route(mouth, posts, posts.swing().aim) }

// The overs and unders of the part of the body that a knot is tied in.
pub fn code_of(animal: Body, knot: Knot) -> Text {
  (from, to) = (F64(knot.start / fine), F64(knot.end() / fine))
  gauss_code(animal.joints.filter(joint => from <= joint.along <= to))
}

pub fn code_for(kind: Kind) -> Str {
  if kind == :simple { simple_code } else { eight_code }
}

// Checks a knot's overs and unders on the body's line. A knot that's partly off one end has to have
// just the crossings of the part that's on. Either will do for one that's right at the end.
pub fn expect_crossings(line: [Waypoint], knot: Knot) {
  (from, to) = (F64(knot.start / fine), F64(knot.end() / fine))
  tip = line[line.size - 1].along
  code = gauss_code(line.filter(joint => from <= joint.along <= to))
  if 0.0 <= from and to <= tip {
    expect code == code_for(knot.tie.kind)
    return
  }

  allowed = [-9.0, 0.0, 9.0].map(slack => {
    gauss_code(
      knot.tie.kind.shape()
        .filter(waypoint => slack <= from + waypoint.along * (to - from) <= tip - slack)
    )
  })

  expect allowed.has(code)
}

// Ties a knot of every kind and size, as close as they'll go, and slides them right along the body.
pub fn parade(stroke: Stroke) -> List<List<Knot>> {
  ties = Girth.all.flat_map(girth => Kind.all.map(kind => Tie { kind, girth }))
  var passing = Train(stroke), moments = List<List<Knot>>()
  while passing.knots.size < ties.size or not passing.has_run_off() {
    if ties.get(passing.knots.size) is some(tie) { passing.tie(tie) }
    moments.push(passing.knots)
    passing.slide(13 * fine)
  }

  moments
}

test "with no knots, the body starts at the mouth and touches each post" {
  animal = pose(route_round(Posts()), [], Sway {})
  expect distance(animal.head(), mouth) < 0.01
  for post in Posts().places {
    nearest = animal.joints.map(joint => distance(joint.at, post)).min() else 0.0
    expect 22.0 < nearest < 36.0
  }
}

type Start = Int where -620 <= it <= body.length

test "a knot has its overs and unders wherever it is, and wherever the posts are" (
  tie: Tie,
  start: Start,
  moves: List<(Post, u8, u8)>,
  seconds: u8,
) {
  var posts = Posts()
  for (post, x, y) in moves { posts.move(post, point(F64(x) * 4.7, 400.0 + F64(y) * 2.0)) }

  knot = Knot { tie, start: start * fine }
  animal = pose(route_round(posts), [knot], Sway { seconds: F64(seconds), lash: 20.0 })
  expect_crossings(animal.joints, knot)

  // Here even the longest knot is wholly on the body.
  if 0 <= start <= 950 { expect code_of(animal, knot) == code_for(tie.kind) }
}

fn scattered_posts(edit rng: random.Rng) -> Posts {
  var posts = Posts()
  for post in 0..3 {
    posts.move(post, point(1200.0 * rng.float(), 400.0 + 450.0 * rng.float()))
  }

  posts
}

test "every knot of a train has its overs and unders from end to end, however it's turned" {
  var rng = random.new(each(1, 2, 3))
  for knots in parade(each(Stroke.prying, Stroke.wiping)) {
    var route = route_round(scattered_posts(edit rng))
    route.approach(route_round(scattered_posts(edit rng)), rng.float())
    sway = Sway { seconds: 10.0 * rng.float(), lash: 240.0 * rng.float() - 120.0 }
    bearings = List.filled_by(rng.below(2) * knots.size, _ => tau * rng.float())
    animal = pose(route, knots, sway, bearings: bearings)
    for knot in knots { expect_crossings(animal.joints, knot) }
  }
}

test "the rest of the body lies wholly over a knot or under it, and is never threaded through" {
  for knots in parade(each(Stroke.prying, Stroke.wiping)) {
    joints = pose(route_round(Posts()), knots, Sway {}).joints
    for knot in knots {
      (from, to) = (F64(knot.start / fine), F64(knot.end() / fine))
      heights = joints.filter(joint => from <= joint.along <= to).map(joint => joint.height)
      (some(low), some(high)) = (heights.min(), heights.max()) else continue

      // The body rises to each knot, and comes down again, within a link of its end.
      others = joints.filter(
        joint => not (from <= joint.along <= to) and knots.all(other => {
          min(
            (joint.along - F64(other.start / fine)).abs(),
            (joint.along - F64(other.end() / fine)).abs(),
          ) > 6.0
        })
      )

      expect others.all(joint => joint.height < low or joint.height > high)
    }
  }
}

// Whether any joint jumps as a knot slides between two places. A knot's outer loop swings round a
// post much faster than the knot slides, so a big move is halved until it's small or is a jump.
fn jumps(route: Route, tie: Tie, from: Int, to: Int, small: F64) -> Bool {
  before = pose(route, [Knot { tie, start: from }], Sway {})
  after = pose(route, [Knot { tie, start: to }], Sway {})
  for i, joint in after.joints {
    if distance(joint.at, before.joints[i].at) > small {
      middle = (from + to) / 2
      return to - from <= 1
        or jumps(route, tie, from, middle, small)
        or jumps(route, tie, middle, to, small)
    }
  }

  false
}

test "a knot slides on at one end and off at the other without a jump" {
  tie = Tie { kind: each(Kind.simple, Kind.figure_eight), girth: :vast }
  route = route_round(Posts())
  for start in -700..1760 by 4 {
    expect not jumps(route, tie, start * fine, (start + 4) * fine, 3.0)
  }
}

test "a knot slides onto the tail without a jump, where a zigzag lets the tail reach further" {
  route = route_round(posts_at(point(830.0, 810.0), point(420.0, 430.0), point(430.0, 610.0)))
  tie = Tie { kind: :figure_eight, girth: :vast }

  // A link can slip across so sharp a corner, which lets out up to two links of tail at once.
  for start in 1680..1800 {
    expect not jumps(route, tie, start * fine, (start + 1) * fine, 12.0)
  }
}

test "no joint moves as a knot is tied or let go at the head, wherever the posts are" {
  var rng = random.new(each(1, 2, 3))
  stroke = each(Stroke.prying, Stroke.wiping)
  for _ in 0..200 {
    var route = route_round(scattered_posts(edit rng))
    route.approach(route_round(scattered_posts(edit rng)), rng.float())
    sway = Sway { seconds: 10.0 * rng.float(), lash: 240.0 * rng.float() - 120.0 }

    var passing = Train(stroke)
    passing.tie(Tie { kind: Kind.all[rng.below(2)], girth: Girth.all[rng.below(4)] })
    while stroke == :prying and not passing.has_run_off() { passing.slide(fine) }

    knotted = pose(route, passing.knots, sway, bearings: [tau * rng.float()])
    expect biggest_move(pose(route, [], sway), knotted) < 0.01
  }
}

test "a knot keeps its overs and unders round a hairpin that's turning inside out" {
  tie = Tie { kind: each(Kind.simple, Kind.figure_eight), girth: :snug }
  var route = route_round(posts_at(point(300.0, 590.0), point(900.0, 600.0), point(460.0, 610.0)))
  flipped = route_round(posts_at(point(300.0, 610.0), point(900.0, 600.0), point(460.0, 590.0)))
  for _ in 0..8 {
    route.approach(flipped, 0.017)
    for start in 800..1100 by 6 {
      knot = Knot { tie, start: start * fine }
      expect code_of(pose(route, [knot], Sway {}), knot) == code_for(tie.kind)
    }
  }
}

test "a knot turns and doesn't spin, as the route under it is pulled through a loop" {
  (post, to, start) = each((0, point(700.0, 800.0), 540), (1, point(200.0, 500.0), 500))
  knot = Knot { tie: Tie { kind: :simple, girth: :stout }, start: start * fine }
  var route = route_round(Posts()), moved = Posts()
  moved.move(post, to)

  var bearings = turned(route, [knot], Sway {}, [], 0.0), before = pose(route, [knot], Sway {})
  for _ in 0..400 {
    route.approach(route_round(moved), 0.016)
    bearings = turned(route, [knot], Sway {}, bearings, 0.016)
    after = pose(route, [knot], Sway {}, bearings: bearings)
    expect biggest_move(before, after) < 60.0
    expect code_of(after, knot) == simple_code
    before = after
  }

  // In the end, it lies along the route again.
  expect biggest_move(before, pose(route, [knot], Sway {})) < 0.01
}
