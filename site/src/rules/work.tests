import random
import ../mosaics/whale
import ../shapes/plane { point }
import ../testing/samples { finished_work }
import ./knot { Tie }
import ./scene { slab }

const greedy = Tuning {
  tie: Tie { kind: :figure_eight, girth: :vast },
  knots: 3,
  slime: 10,
  lure: point(420.0, 160.0),
}

// Work that has been under way for this long, in which the pattern has been changed once. One
// mark has been used, and another waits.
fn work_after(ms: Size) -> Work {
  var scene = Scene(slab(), Tuning {})
  _ = scene.set_mark(point(250.0, 740.0))
  _ = scene.set_mark(point(1000.0, 520.0))
  scene.advance(15_000, Tuning {})
  scene.advance(ms, greedy)
  Work { scene: scene.memo(), tuning: greedy, pace: :hurried, has_been_adjusted: true }
}

// At the first of these moments a knot is braced, and at the second tiles are adrift.
const prying_ms = 3600
const wiping_ms = 9600

fn is_read(text: Str) -> Bool { Work.read(text, slab()) is not none }

test "work is read back as it was written" {
  work = work_after(each(prying_ms, wiping_ms))
  expect work.scene.engine.ledger.loads.size > 0 and work.scene.engine.train.knots.size > 1
  expect work.scene.engine.braced() is not none or work.scene.journeys.size > 10
  expect work.scene.plans.size == 1
  expect Work.read(work.write(), slab())?.0 == work
}

test "work that's cut short anywhere isn't read" {
  text = work_after(prying_ms).write()
  for size in 0..text.size by 7 { expect not is_read(text.first_bytes(size)) }
}

test "work isn't read if a dial, a post or the lure is where it can't be" {
  (sound, damaged) = each(
    (`"slime":10`, `"slime":11`),
    (`"slime":10`, `"slimy":10`),
    (`"knots":3`, `"knots":0`),
    (`"x":370`, `"x":37`),
    (`"x":370`, `"x":570`),
    (`"x":420`, `"x":4200`),
    (`"hurried"`, `"frantic"`),
  )

  work = work_after(prying_ms)
  (before, tuning) = work.write().cut_text(`"tuning"`)
  rest = tuning else panic("the work should have a tuning")
  expect is_read(before + `"tuning"` + rest)
  expect not is_read(before + `"tuning"` + rest.replace(sound, damaged))
}

// Where each number in some JSON begins and ends.
fn numbers_in(text: Str) -> List<(Int, Int)> {
  var found = List<(Int, Int)>()
  for from in 1..text.size {
    if text[from - 1] is ':' | ',' | '[' and text[from] is '0'..='9' | '-' {
      found.push((from, text.bytes.skip(from, number_bytes)))
    }
  }

  found
}

const number_bytes = ascii_set("0123456789+-.eE")

// Runs work as the page would, with all that the page asks of it in order to draw it.
fn expect_it_finishes(work: Work, take scene: Scene) {
  for frame in 0..100 {
    if frame < 3 {
      expect scene.body().joints.all(joint => joint.at.is_finite())
      _ = (scene.loosened(), scene.floor.forecast(work.tuning.pattern()))
    }

    scene.advance(if frame < 3 { 16 } else { 5000 }, Tuning { ..work.tuning, tie: greedy.tie })
    if scene.landed() == 210 { return }
  }

  panic("the hagfish has stalled")
}

test "with any one number damaged, work is either refused or runs to the end" {
  set_time_limit(120s)
  text = work_after(each(prying_ms, wiping_ms)).write()
  damage = each(
    "0",
    "1",
    "-1",
    "5",
    "600",
    "-19000000",
    "999999999999",
    "9223372036854775807",
    "-9223372036854775808",
    "1e300",
    "-1e300",
    "1e999",
    "null",
    "[]",
  )

  for (from, to) in numbers_in(text) {
    if Work.read(text[..from] + damage + text[to..], slab()) is some((work, scene)) {
      expect_it_finishes(work, scene)
    }
  }
}

// Numbers that are swapped about look sound far more often than made-up ones do.
test "with several numbers swapped about, work is either refused or runs to the end" {
  set_time_limit(120s)
  var rng = random.new(1), runs = 0
  sound = work_after(each(prying_ms, wiping_ms)).write()
  for _ in 0..600 {
    var text = sound
    for _ in 0..3 {
      numbers = numbers_in(text).filter(((from, _)) => text[..from].contains(`"train"`))
      (old_one, new_one) = (numbers[rng.below(numbers.size)], numbers[rng.below(numbers.size)])
      text = text[..old_one.0] + text[new_one.0..new_one.1] + text[old_one.1..]
    }

    if Work.read(text, slab()) is some((work, scene)) {
      expect_it_finishes(work, scene)
      runs += 1
    }
  }

  expect runs > 10
}

// A kept floor is laid again by today's code. So if this fails after a change to the whale, the
// rosettes or the floor, that change would cost visitors their work. Don't just mend the sample.
test "a floor that has already been kept is still laid as it was" {
  expect Work.read(finished_work(), whale.lay([]))?.1.landed() == 1818
}
