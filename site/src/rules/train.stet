// The knots of one stroke of the engine. They're tied at one end of the body, slide along it
// together, and come undone only by running off the other end.
import json { Json }
import ./body
import ./knot { Tie }

// Places along the body are in thousandths of a unit, so that sliding is exact.
pub const fine = 1000

// The plain body that's left between one knot and the next.
pub const gap = 130 * fine

// A knot starts and finishes this far beyond the body's ends, so that it never jumps into view.
const margin = 120 * fine

pub type Stroke = prying | wiping
pub Stroke is Json

// `start` is how far the knot's nearer end is from the head.
pub data Knot is Json { tie: Tie, start: Int }

pub fn Knot.end(self) -> Int { @start + @tie.length() * fine }

// The knots are in the order that they were tied, and stay listed after they've run off.
pub type Train { pub readonly stroke: Stroke, pub readonly knots: List<Knot> }
  // No knot ever runs into another, which would tangle their crossings.
  claim every i in 1..@knots.size { is_behind(@stroke, @knots[i], @knots[i - 1]) }
  // However `is_behind` spaces them, no stretch of the body is in two knots.
  claim every later in 0..@knots.size {
    every earlier in 0..later { are_apart(@knots[earlier], @knots[later]) }
  }

spec fn are_apart(a: Knot, b: Knot) -> Bool {
  a.start + a.tie.length() * fine < b.start or b.start + b.tie.length() * fine < a.start
}

fn is_behind(stroke: Stroke, knot: Knot, leader: Knot) -> Bool {
  match stroke {
    :prying => knot.start >= leader.end() + gap
    :wiping => knot.end() + gap <= leader.start
  }
}

pub fn Train.new(stroke: Stroke) -> Train { Train { stroke, knots: [] } }

// Even if each knot of a stroke is tied as late as it can be, the first never gets this far.
const furthest = 20_000 * fine

pub Train is StandIn {
  fn stand_in(self) -> (Stroke, List<Knot>) { (@stroke, @knots) }

  fn from_stand_in(take kept: (Stroke, List<Knot>)) -> Train? {
    (stroke, knots) = kept
    var train = Train(stroke)
    for knot in knots {
      if knot.start < -furthest or knot.start > furthest { return none }
      has_come_on = match stroke {
        :prying => knot.start <= body.length * fine + margin
        :wiping => knot.end() >= -margin
      }

      if not has_come_on { return none }
      if train.knots.last() is some(leader) and not is_behind(stroke, knot, leader) { return none }
      train.knots.push(knot)
    }

    train
  }
}

// Whether none of the knot is on the body.
pub fn Knot.is_off(self) -> Bool { @end() <= 0 or @start >= body.length * fine }

// How far a knot has come since it first touched the body. It climbs from the tail to pry, and runs
// down from the head to wipe.
pub spec fn Train.come(self, knot: Knot) -> Int {
  match @stroke {
    :prying => body.length * fine - knot.start
    :wiping => knot.start + knot.tie.length() * fine
  }
}

// How far a knot has to go before the last of it leaves the body.
pub spec fn Train.to_go(self, knot: Knot) -> Int {
  (body.length + knot.tie.length()) * fine - @come(knot)
}

// Whether knot `i` is the same knot in both, and has gone forward by `least` to `most`.
pub spec fn has_slid(before: Train, after: Train, i: Int, least: Int, most: Int) -> Bool {
  0 <= i < min(before.knots.size, after.knots.size)
    and after.stroke == before.stroke
    and after.knots[i].tie == before.knots[i].tie
    and least <= after.come(after.knots[i]) - before.come(before.knots[i]) <= most
}

// Whether the knots have done nothing but slide forward, by `most` or less. So one can only have
// gone by running off the far end, and only have appeared by coming on at the near one.
pub spec fn only_slid(before: Train, after: Train, most: Int) -> Bool {
  (every i, knot in before.knots {
    before.to_go(knot) <= most or has_slid(before, after, i, 0, most)
  })
    and (every i, knot in after.knots {
      after.come(knot) <= most or has_slid(before, after, i, 0, most)
    })
}

// Starts a knot off the end of the body, unless the one before is still in the way.
pub fn Train.tie(edit self, tie: Tie) {
  claim @stroke == old @stroke and old @knots.size <= @knots.size <= old @knots.size + 1
  claim every i, knot in old @knots { @knots[i] == knot }
  claim every i in old @knots.size..@knots.size { @knots[i].tie == tie and @knots[i].is_off() }
  claim every i in old @knots.size..@knots.size { @come(@knots[i]) <= 0 }

  start = match @stroke {
    :prying => body.length * fine + margin
    :wiping => -tie.length() * fine - margin
  }

  knot = Knot { tie, start }
  if @knots.last() is some(leader) and not is_behind(@stroke, knot, leader) { return }
  @knots.push(knot)
}

pub fn Train.slide(edit self, distance: Size) {
  claim @stroke == old @stroke and @knots.size == old @knots.size
  claim every i in 0..@knots.size { has_slid(old self, self, i, distance, distance) }

  shift = if @stroke == :prying { -distance } else { distance }
  @knots = @knots.map(knot => Knot { ..knot, start: knot.start + shift })
}

// Whether every knot has run right off the far end.
pub fn Train.has_run_off(self) -> Bool {
  claim if result { @knots.all(knot => knot.is_off()) }

  match @stroke {
    :prying => @knots.all(knot => knot.end() <= -margin)
    :wiping => @knots.all(knot => knot.start >= body.length * fine + margin)
  }
}
