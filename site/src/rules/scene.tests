import random
import ../mosaics/whale
import ../shapes/plane { Area, point, toward }
import ./body { biggest_move }
import ./floor { middles, with_fresh_ids }
import ./knot { Girth, Kind, Tie }
import ./pose { expect_crossings }
import ./posts { Post }
import ./tile { Stone, Tile }
import ./tuning { KnotCount, Slime }

// 21 columns and 10 rows of tiles.
pub fn slab() -> Picture {
  homes = Area { left: 400.0, top: 150.0, right: 600.0, bottom: 240.0 }.grid(10.0)
  tiles = List.filled_by(homes.size, i => {
    Tile { home: Spot { at: homes[i], angle: 0.0 }, stone: Stone.all[i % 4] }
  })

  Picture { tiles, soft_spots: [point(500.0, 200.0)] }
}

test "a plump knot pries the tile at the soft spot, and its four neighbors" {
  (picture, tuning) = (slab(), Tuning { tie: Tie { kind: :simple, girth: :plump }, knots: 1 })
  var scene = Scene(picture, tuning)
  scene.advance(6000, tuning)
  homes = scene.engine.ledger.loads[0].map(tile => (picture.home(tile).x, picture.home(tile).y))
  expect homes == [(500.0, 190.0), (490.0, 200.0), (500.0, 200.0), (510.0, 200.0), (500.0, 210.0)]
}

test "a knot that finishes one scrap of the picture leaves a distant scrap alone" {
  tiles = [100.0, 110.0, 900.0, 910.0].map(x => Tile {
    home: Spot { at: point(x, 200.0), angle: 0.0 },
    stone: :gold,
  })

  var scene = Scene(Picture { tiles, soft_spots: [point(100.0, 200.0)] }, Tuning {})
  scene.advance(6000, Tuning { knots: 1 })
  expect scene.engine.ledger.loads == [[0, 1]]
}

test "a lure draws the mouth to the tile that's nearest to it" {
  var tuning = Tuning { tie: Tie { kind: :simple, girth: :snug }, knots: 1 }
  var scene = Scene(slab(), tuning)
  tuning.lure = point(300.0, 100.0)
  scene.advance(6000, tuning)
  expect scene.engine.ledger.loads[0] == [0]
}

type Change = tie(Tie) | knots(KnotCount) | slime(Slime) | drag(Post, u8, u8) | lure(u8)

fn make(change: Change, edit tuning: Tuning) {
  match change {
    :tie(tie) => tuning.tie = tie
    :knots(count) => tuning.knots = count
    :slime(slime) => tuning.slime = slime
    :drag(post, x, y) => tuning.posts.move(post, point(F64(x) * 4.7, 400.0 + F64(y) * 2.0))
    :lure(x) => tuning.lure = point(F64(x) * 4.7, 100.0)
  }
}

test "knots keep their overs and unders in the middle of any change" (changes: [Change; 8]) {
  var tuning = Tuning {}
  var scene = Scene(slab(), tuning)
  for change in changes {
    make(change, edit tuning)
    for ms in [30, 60, 200, 1200] {
      scene.advance(ms, tuning)
      animal = scene.body()
      for knot in scene.engine.train.knots { expect_crossings(animal.joints, knot) }
    }
  }
}

// Drags a post straight to a place, at `stride` to a frame of 16 ms, and then waits half a second.
// Gives the furthest that any joint moved in one frame.
pub fn biggest_move_in_drag(
  edit scene: Scene,
  edit tuning: Tuning,
  post: Post,
  to: Point,
  stride: F64,
) -> F64 {
  var pointer = tuning.posts.places[post], before = scene.body(), biggest = 0.0
  for _ in 0..(distance(pointer, to) / stride).to_int_clamped() + 32 {
    pointer += toward(pointer, to) * min(stride, distance(pointer, to))
    tuning.posts.move(post, pointer)
    scene.advance(16, tuning)
    after = scene.body()
    biggest = max(biggest, biggest_move(before, after))
    before = after
  }

  biggest
}

// With the posts still, a knot that swings round one moves a joint up to 27 units in a frame.
test "the body doesn't jump in 200 smooth drags" {
  var rng = random.new(each(1, 2, 3, 4, 5, 6, 7, 8)), tuning = Tuning {}
  var scene = Scene(slab(), tuning)
  for _ in 0..25 {
    to = point(1200.0 * rng.float(), 400.0 + 450.0 * rng.float())
    expect biggest_move_in_drag(edit scene, edit tuning, rng.below(3), to, 8.0) < 75.0
  }
}

// The last of these flings folds the route so tightly that the tip reaches 300 units further along
// it than usual, just as a knot is passing there.
test "a knot that's off the tail doesn't whip a tip that has been flung out to meet it" {
  var rng = random.new(1), tuning = Tuning {}, biggest = 0.0
  var scene = Scene(whale.lay([]), tuning)
  for _ in 0..116 {
    (post, to) = (rng.below(3), point(1200.0 * rng.float(), 400.0 + 450.0 * rng.float()))
    biggest = max(biggest, biggest_move_in_drag(edit scene, edit tuning, post, to, 2000.0))
  }

  expect biggest < 75.0
}

// Generated values lean toward small numbers, which would crowd the posts into one corner.
fn any_change(edit rng: random.Rng) -> Change {
  match rng.below(8) {
    0 => :tie(Tie { kind: Kind.all[rng.below(2)], girth: Girth.all[rng.below(4)] })
    1 => :knots(1 + rng.below(5))
    2 => :slime(1 + rng.below(10))
    3 => :lure(u8(rng.below(256)))
    else => :drag(rng.below(3), u8(rng.below(256)), u8(rng.below(256)))
  }
}

// A post that's flung across the floor whips the tail, so this looks closely enough to tell a quick
// move from a jump.
test "the body doesn't jump in any millisecond, through 400 sudden changes" {
  var rng = random.new(each(1, 2, 3, 4, 5, 6, 7, 8)), tuning = Tuning {}
  var scene = Scene(slab(), tuning)
  for _ in 0..50 {
    var before = scene.body()
    make(any_change(edit rng), edit tuning)
    is_paused = rng.below(4) == 0
    for _ in 0..100 {
      if is_paused { scene.follow_posts(1, tuning) } else { scene.advance(1, tuning) }
      after = scene.body()
      expect biggest_move(before, after) < 25.0
      before = after
    }

    scene.advance(rng.below(600), tuning)
  }
}

test "the tail's swing narrows gradually when the petals are flattened at a stroke" {
  var tuning = Tuning {}
  var scene = Scene(slab(), tuning)
  scene.advance(750, tuning)  // The tail is now at the end of a swing.
  before = scene.body()
  expect scene.posture.sweep.is_near(33.0, 1e-9)

  tuning.posts.move(2, point(790.0, 545.0))
  scene.follow_posts(1, tuning)
  expect biggest_move(before, scene.body()) < 3.0
  scene.follow_posts(500, tuning)
  expect scene.posture.sweep.is_near(12.0, 1e-9)
}

test "knots come round to lie along the route, even while the engine is paused" {
  var tuning = Tuning {}
  var scene = Scene(slab(), tuning)
  scene.advance(2500, tuning)
  tuning.posts.move(1, point(200.0, 700.0))
  for _ in 0..100 { scene.follow_posts(100, tuning) }

  relaxed = pose(scene.posture.route, scene.engine.train.knots, sway(2500, scene.posture.sweep, []))
  expect biggest_move(scene.body(), relaxed) < 0.01
}

// The page keeps each change of a paused body, however small, so nearly still isn't enough.
test "after any change, a pause comes to a dead stop within 30 seconds, and comes back stopped" {
  set_time_limit(120s)
  var rng = random.new(each(1, 2, 3, 4, 5, 6, 7, 8)), tuning = Tuning {}
  var scene = Scene(whale.lay([]), tuning)
  for _ in 0..25 {
    make(any_change(edit rng), edit tuning)
    scene.advance(rng.below(8000), tuning)
    for _ in 0..rng.below(4) { make(any_change(edit rng), edit tuning) }

    if rng.below(4) == 0 {
      _ = scene.set_mark(point(1200.0 * rng.float(), 400.0 + 500.0 * rng.float()))
      scene.move_on()
    }

    frame_ms = [7, 16, 33, 250][rng.below(4)]
    for _ in 0..30_000 / frame_ms { scene.follow_posts(frame_ms, tuning) }

    stopped = scene.memo()
    var recalled = scene.read_back()
    for ms in [0, 1, 16, 17, 250] {
      scene.follow_posts(ms, tuning)
      recalled.follow_posts(ms, tuning)
      expect scene.memo() == stopped and recalled.body() == scene.body()
    }
  }
}

test "through random changes, each of the whale's tiles lands on a spot of its own" {
  var rng = random.new(each(1, 2, 3, 4)), tuning = Tuning {}
  var scene = Scene(whale.lay([]), tuning)
  for _ in 0..5000 {
    if scene.landed() == 1818 { break }
    make(any_change(edit rng), edit tuning)
    scene.advance(rng.below(8000), tuning)
  }

  expect scene.engine.ledger.floor.sorted() == List.filled_by(1818, tile => tile)
  expect scene.landed() == 1818
  for i, throw in scene.throws {
    expect scene.throws[..i].all(other => distance(other.to.at, throw.to.at) >= 8.5)
  }
}

// The tiles that can be reached from a place by stepping from neighbor to neighbor. The whale's are
// laid 11 apart, so no step may be long enough to skip one.
fn piece_at(place: Point, picture: Picture, tiles: [Int]) -> List<Int> {
  var piece = tiles.filter(tile => picture.home(tile) == place)
  for _ in tiles {
    piece = tiles.filter(tile => piece.any(other => are_neighbors(picture, tile, other)))
  }

  piece
}

fn are_neighbors(picture: Picture, a: Int, b: Int) -> Bool {
  distance(picture.home(a), picture.home(b)) <= 1.5 * 11.0
}

test "every bite of the whale is one piece at the mouth, and is full unless the piece ran out" {
  var rng = random.new(each(1, 2, 3)), tuning = Tuning {}
  picture = whale.lay([point(500.0, 200.0)])
  var scene = Scene(picture, tuning)
  while not scene.engine.ledger.picture.is_empty() {
    (site, braced, left) = (scene.site, scene.engine.braced(), scene.engine.ledger.picture.size)
    scene.steer(20, tuning, point(600.0, 650.0))
    scene.step(20, tuning)
    if scene.engine.ledger.picture.size == left { continue }

    load = scene.engine.ledger.loads.last() else panic("the tiles should be on the animal")
    bite = braced?.tie.bite() else panic("only a braced knot should pry")
    expect distance(scene.body().head(), site) < 40.0
    expect piece_at(site, picture, load) == load and load.size <= bite
    for tile in scene.engine.ledger.picture {
      expect load.size == bite or not load.any(other => are_neighbors(picture, tile, other))
    }

    make(any_change(edit rng), edit tuning)
  }
}

test "a press reads the ring of the nearest tile that has landed, from up to 30 units away" {
  var scene = Scene(slab(), Tuning {})
  while scene.throws.is_empty() { scene.advance(20, Tuning {}) }

  first = scene.throws[0].to
  expect scene.ring_near(first.at) is none
  while scene.landed() == 0 { scene.advance(20, Tuning {}) }

  expect scene.landed() == 1 and scene.ring_near(first.at + point(0.0, 30.1)) is none
  expect scene.ring_near(first.at + point(0.0, 29.9))?.spots.has(first) == true

  scene.advance(60_000, Tuning {})
  for throw in scene.throws[..scene.landed()] {
    expect scene.ring_near(throw.to.at + point(3.0, 0.0))?.spots.has(throw.to) == true
  }
}

test "through random changes, each ring says what was set when it was begun, even after a return" {
  var rng = random.new(each(1, 2, 3)), tuning = Tuning {}, makers = List<Tuning>()
  var scene = Scene(whale.lay([]), tuning)
  while scene.landed() < 1818 {
    make(any_change(edit rng), edit tuning)
    scene.advance(rng.below(8000), tuning)
    while makers.size < scene.floor.rings.size { makers.push(tuning) }
  }

  rings = scene.read_back().floor.rings
  expect rings == scene.floor.rings and rings.size > 20
  for i, ring in rings {
    (said, maker) = (ring.pattern, makers[i])
    expect said.swing == maker.posts.swing() and said.posts == maker.posts
    expect said.kind() == maker.tie.kind and said.slime() == maker.slime
  }

  for throw in scene.throws { expect rings.count(ring => ring.spots.has(throw.to)) == 1 }
}

fn Scene.read_back(self) -> Scene {
  memo = json.try_decode<Memo>(json.encode(@memo())) else panic("the memo should be read")
  Scene.recall(@picture, memo) else panic("the scene should be recalled")
}

// A recalled scene differs only in the journeys of the tiles that had landed before the last, and
// in its marks' ids.
fn expect_same(recalled: Scene, scene: Scene) {
  recent = max(scene.landed() - Int(scene.landed() == scene.throws.size), 0)
  expect Scene { ..recalled, throws: scene.throws, floor: with_fresh_ids(recalled.floor) }
    == Scene { ..scene, floor: with_fresh_ids(scene.floor) }
  expect recalled.throws.map(throw => throw.to) == scene.throws.map(throw => throw.to)
  expect recalled.throws[recent..] == scene.throws[recent..]
  expect recalled.landed() == scene.landed() and recalled.body() == scene.body()
}

test "a scene that's recalled after each random change goes on just as one that never was" {
  set_time_limit(120s)
  var rng = random.new(each(1, 2, 3)), tuning = Tuning {}
  var scene = Scene(whale.lay([point(500.0, 200.0)]), tuning)
  var recalled = scene.read_back()
  while scene.landed() < 1818 {
    make(any_change(edit rng), edit tuning)
    (is_paused, ms) = (rng.below(4) == 0, rng.below(8000))
    if is_paused {
      scene.follow_posts(ms, tuning)
      recalled.follow_posts(ms, tuning)
    } else {
      scene.advance(ms, tuning)
      recalled.advance(ms, tuning)
    }

    recalled = recalled.read_back()
    expect_same(recalled, scene)
  }
}

test "a scene is recalled in every frame of two whole cycles" {
  tuning = Tuning { tie: Tie { kind: :figure_eight, girth: :vast }, knots: 5, slime: 10 }
  var scene = Scene(slab(), tuning)
  while scene.landed() < 210 {
    scene.advance(64, tuning)
    expect_same(scene.read_back(), scene)
  }
}

test "a memo isn't recalled if its floor would come out differently, or it's of another picture" {
  var scene = Scene(slab(), Tuning {})
  scene.advance(30_000, Tuning {})
  var memo = scene.memo()
  expect Scene.recall(slab(), memo) is not none and Scene.recall(whale.lay([]), memo) is none
  memo.spells[0].pattern.swing.petals += 1
  expect Scene.recall(slab(), memo) is none
}

// This is README.md's rule for a mark's room, written apart from the code, with a plain list for
// the marks.
fn may_mark(at: Point, waiting: [Point], scene: Scene) -> Bool {
  spots = scene.throws.map(throw => throw.to) + scene.floor.promised()
  waiting.size < 6
    and 106.0 <= at.x <= 1094.0
    and 460.0 <= at.y <= 834.0
    and spots.all(spot => distance(spot.at, at) >= 60.0)
    and waiting.all(other => distance(other, at) >= 120.0)
}

// A mark goes just where it's sent if it could have been set there, and never where it couldn't.
fn move_any_mark(edit scene: Scene, edit waiting: List<Point>, edit rng: random.Rng) {
  index = rng.below(waiting.size)
  from = waiting.remove(index)
  to = from + point(rng.float() - 0.5, rng.float() - 0.5) * [30.0, 300.0, 1500.0][rng.below(3)]
  scene.move_mark(index, to)
  at = scene.floor.marks.places()[index]
  expect (at == to) == may_mark(to, waiting, scene)
  expect may_mark(at, waiting, scene) and distance(at, to) <= distance(from, to)
  waiting.insert(index, at)
}

test "through random marks, moves and returns, marks are used in order and every tile lands" {
  set_time_limit(300s)
  var rng = random.new(each(1, 2, 3, 4)), tuning = Tuning {}, waiting = List<Point>(), used = 0
  var scene = Scene(whale.lay([]), tuning)
  for _ in 0..5000 {
    if scene.landed() == 1818 { break }
    (laid, promised, engine) = (scene.throws, scene.floor.promised(), scene.engine)
    if not waiting.is_empty() and rng.below(2) == 0 {
      move_any_mark(edit scene, edit waiting, edit rng)
    }

    match rng.below(8) {
      0 | 1 => scene.move_on()
      2 if not waiting.is_empty() => {
        index = rng.below(waiting.size)
        scene.remove_mark(index)
        _ = waiting.remove(index)
      }
      else => {
        at = point(1200.0 * rng.float(), 400.0 + 500.0 * rng.float())
        is_allowed = may_mark(at, waiting, scene)
        expect (scene.set_mark(at) is none) == is_allowed
        if is_allowed { waiting.push(at) }
      }
    }

    expect scene.throws == laid and scene.floor.promised() == promised and scene.engine == engine
    if rng.below(8) == 0 { expect_same(scene.read_back(), scene) }

    make(any_change(edit rng), edit tuning)
    (rosettes, rings) = (middles(scene.floor).size, scene.floor.rings.size)
    scene.advance(rng.below(4000), tuning)
    for middle in middles(scene.floor)[rosettes..] {
      if waiting.is_empty() { break }
      expect middle == waiting.remove(0)
      heart = scene.floor.rings[rings..].first_where(ring => ring.spots.any(it => it.at == middle))
      expect heart?.spots.size == 7
      used += 1
    }

    expect scene.floor.marks.places() == waiting
    for spot in scene.floor.rings[rings..].flat_map(ring => ring.spots) {
      expect waiting.all(mark => distance(spot.at, mark) >= 60.0)
    }
  }

  expect scene.landed() == 1818 and used > 6
  expect scene.set_mark(point(600.0, 650.0)) == :all_laid
  expect_same(scene.read_back(), scene)
  for i, throw in scene.throws {
    expect scene.throws[..i].all(other => distance(other.to.at, throw.to.at) >= 8.5)
  }
}

test "the floor holds the whole whale, even with Move on after every bite" {
  set_time_limit(120s)
  tuning = Tuning { tie: Tie { kind: :figure_eight, girth: :plump }, knots: 5, slime: 10 }
  var scene = Scene(whale.lay([]), tuning)
  while scene.landed() < 1818 {
    scene.move_on()
    scene.advance(250, tuning)
  }

  expect middles(scene.floor).size > 100
  expect_same(scene.read_back(), scene)
}
