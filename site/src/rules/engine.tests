import ./knot { Tie }
import ./ledger { Tally }
import ./tuning { KnotCount, Slime }

const one_by_one = Tuning { tie: Tie { kind: :simple, girth: :snug }, knots: 1 }
const greedy = Tuning { tie: Tie { kind: :figure_eight, girth: :vast }, knots: 3, slime: 10 }

fn Engine.tick(edit self, tuning: Tuning, has_grip: Bool = true) {
  @step(
    20,
    tuning,
    has_grip,
    (picture, bite) => picture[..min(bite, picture.size)].map(tile => tile),
  )
}

// Gives how many milliseconds it took.
fn Engine.run_until(edit self, tuning: Tuning, is_done: fn(Engine) -> Bool) -> Int {
  for ticks in 0..100_000 {
    if is_done(self) { return ticks * 20 }
    @tick(tuning)
  }

  panic("the engine has stalled")
}

test "one knot climbs and pops one tile, and a second wipes it off the tip" {
  var engine = Engine(5)
  _ = engine.run_until(one_by_one, it => it.braced() is not none)
  expect engine.ledger.tally() == Tally { in_picture: 5, on_animal: 0, on_floor: 0 }

  _ = engine.run_until(one_by_one, it => it.wiper(0) is not none)
  expect engine.ledger.tally() == Tally { in_picture: 4, on_animal: 1, on_floor: 0 }

  _ = engine.run_until(one_by_one, it => it.train.stroke == :prying)
  expect engine.ledger.tally() == Tally { in_picture: 4, on_animal: 0, on_floor: 1 }
}

test "three vast figure eights pry three clusters in a stroke" {
  var engine = Engine(100)
  _ = engine.run_until(greedy, it => it.train.stroke == :wiping)
  expect engine.ledger.loads.map(load => load.size) == [36, 36, 28]
}

test "a knot that was tied before a swap pries its own bite" {
  var engine = Engine(100)
  _ = engine.run_until(one_by_one, it => it.train.knots.any(knot => not knot.is_off()))
  _ = engine.run_until(greedy, it => it.train.stroke == :wiping)
  expect engine.ledger.loads.map(load => load.size) == [1, 36, 36]
}

test "a knot climbs 1,766 units, faster in thicker slime" {
  var thin = Engine(5), thick = Engine(5)
  expect thin.run_until(Tuning { slime: 1 }, it => it.braced() is not none) == 7680
  expect thick.run_until(Tuning { slime: 10 }, it => it.braced() is not none) == 2060
}

test "nothing gives until the mouth has a grip" {
  var engine = Engine(5)
  for _ in 0..1000 { engine.tick(one_by_one, has_grip: false) }

  expect engine.braced() is not none and engine.ledger.picture.size == 5
}

test "however it's tuned on the way, every tile ends up on the floor" (
  spells: List<(Tie, KnotCount, Slime, u8)>,
) {
  var engine = Engine(90)
  for (tie, knots, slime, ticks) in spells {
    for _ in 0..Int(ticks) * 3 { engine.tick(Tuning { tie, knots, slime }) }
  }

  _ = engine.run_until(greedy, it => it.is_all_flicked() and it.train.knots.is_empty())
  expect engine.ledger.floor.sorted() == List.filled_by(90, tile => tile)
}

fn Engine.expect_read_back(self) {
  expect @is_in_range() and json.try_decode<Engine>(json.encode(self)) == self
}

test "however it's tuned on the way, an engine is read back as it was" (
  spells: List<(Tie, KnotCount, Slime, u8)>,
) {
  var engine = Engine(90)
  for (tie, knots, slime, ticks) in spells {
    for _ in 0..Int(ticks) * 3 { engine.tick(Tuning { tie, knots, slime }) }

    engine.expect_read_back()
  }
}

test "an engine is read back when each knot was tied as late as it could be" {
  var engine = Engine(500)
  for knots in 1..=most_knots {
    engine.tick(Tuning { ..greedy, knots })
    _ = engine.run_until(Tuning { ..greedy, knots }, it => it.train.has_run_off())
  }

  expect engine.train.knots.size == most_knots and engine.train.knots[0].start < -10_000 * fine
  engine.expect_read_back()
}
