// Keeps a scene between visits, and checks what comes back for damage. This is a part of
// scene.stet, since no other module may make a scene from its fields.
part of scene

// A scene as it's kept between visits. It has to be quick to write while tiles are landing, so it
// leaves out the floor's spots, which are worked out again, and the journeys that are over.
pub data Memo is Json {
  engine: Engine,
  spells: List<Spell>,
  plans: List<Plan> = [],
  // This shows whether the floor has been laid again as it was.
  fingerprint: F64,
  // Those of the tiles that are adrift, or else of the last to land, since the tail whips after it.
  journeys: List<Journey>,
  now_ms: Int,
  pried_ms: Int,
  site: Point,
  lure: Point?,
  route: Route,
  bearings: List<F64>,
  sweep: F64,
}

// No page runs for 30,000 years, so a time beyond this is damaged.
const latest_ms = 1_000_000_000_000_000

pub fn Scene.memo(self) -> Memo {
  claim identical(result.engine, @engine) and result.now_ms == @now_ms

  recent = @throws[min(@landed(), max(@throws.size - 1, 0))..]
  Memo {
    engine: @engine,
    spells: @floor.spells,
    plans: @floor.plans,
    fingerprint: fingerprint(@engine.ledger.floor, @throws),
    journeys: recent.map(throw => throw.journey),
    now_ms: @now_ms,
    pried_ms: @pried_ms,
    site: @site,
    lure: @lure,
    route: @posture.route,
    bearings: @posture.bearings,
    sweep: @posture.sweep,
  }
}

fn fingerprint(tiles: [Int], throws: [Throw]) -> F64 {
  var sum = 0.0
  for i, throw in throws {
    sum += F64(tiles[i] + 1) * (throw.to.at.x + 3.0 * throw.to.at.y + 7.0 * throw.to.angle)
  }

  sum
}

// Gives none for a memo that isn't of this picture, or that has been damaged.
pub fn Scene.recall(picture: Picture, memo: Memo) -> Scene? {
  claim if result is some(scene) {
    identical(scene.picture, picture)
      and identical(scene.engine, memo.engine)
      and scene.now_ms == memo.now_ms
  }

  laid = memo.engine.ledger.floor
  if memo.engine.ledger.total != picture.tiles.size or not memo.is_in_range(picture) { return none }
  stones = laid.map(tile => picture.tiles[tile].stone)
  (floor, spots) = try Floor.lay_again(stones, memo.spells, memo.plans)

  over = laid.size - memo.journeys.size
  throws = List.filled_by(laid.size, i => Throw {
    to: spots[i],
    journey: if i < over { long_ago(spots[i], i, over) } else { memo.journeys[i - over] },
  })

  if fingerprint(laid, throws) != memo.fingerprint { return none }
  Scene {
    picture,
    engine: memo.engine,
    floor,
    throws,
    now_ms: memo.now_ms,
    pried_ms: memo.pried_ms,
    site: memo.site,
    lure: memo.lure,
    posture: Posture { route: memo.route, bearings: memo.bearings, sweep: memo.sweep },
  }
}

// Stands in for journey `i` of the `count` that were over, and so weren't kept. Tiles have to land
// in order, and before any whose journey was kept. No kept time is below 0, so these land a
// millisecond apart, from -count up to -1, and are all thrown just before the first of them lands.
fn long_ago(spot: Spot, i: Int, count: Int) -> Journey {
  Journey { from: spot.at, rank: 0, thrown_ms: -count - 1, lands_ms: i - count }
}

// A scene that comes back has each tile and knot where it was, and no time has passed. A tile that
// had landed isn't adrift again.
pub proof fn comes_back(scene: Scene) {
  claim if Scene.recall(scene.picture, scene.memo()) is some(back) {
    identical(back.engine, scene.engine)
      and back.now_ms == scene.now_ms
      and every i, throw in scene.throws {
        (back.throws[i].journey.lands_ms <= back.now_ms) == (throw.journey.lands_ms <= scene.now_ms)
      }
  }
}

fn Memo.is_in_range(self, picture: Picture) -> Bool {
  ledger = @engine.ledger
  @engine.is_in_range()
    and 0 <= @pried_ms <= @now_ms <= latest_ms
    and @journeys.size <= ledger.floor.size
    and @journeys.all(journey => journey.is_in_range(@now_ms, ledger.total))
    and land_in_order(@journeys)
    and ground.seabed.holds(@site)
    and (ledger.picture.is_empty() or ledger.picture.any(tile => picture.home(tile) == @site))
    and @route.is_in_range()
    and @bearings.size == @engine.train.knots.size
    and @bearings.all(is_angle)
    and 0.0 <= @sweep <= 50.0
}

// The tail may be out of view, but never by the body's whole length.
fn Journey.is_in_range(self, now_ms: Int, tiles: Size) -> Bool {
  ground.seabed.inset(-F64(body.length)).holds(@from)
    and 0 <= @rank < tiles
    and 0 <= @thrown_ms <= now_ms
    and @thrown_ms + drift_ms <= @lands_ms <= @thrown_ms + drift_ms + tiles * patter_ms
}

fn land_in_order(journeys: [Journey]) -> Bool {
  claim result == every i in 1..journeys.size { journeys[i - 1].lands_ms < journeys[i].lands_ms }

  for i in 1..journeys.size {
    if journeys[i - 1].lands_ms >= journeys[i].lands_ms { return false }
  }

  true
}
