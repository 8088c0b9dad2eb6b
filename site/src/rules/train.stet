// The knots of one stroke of the engine. They're tied at one end of the body, slide along it
// together, and come undone only by running off the other end.
import ./body
import ./knot { Tie }

// Places along the body are in thousandths of a unit, so that sliding is exact.
pub const fine = 1000

// The plain body that's left between one knot and the next.
pub const gap = 130 * fine

// A knot starts and finishes this far beyond the body's ends, so that it never jumps into view.
const margin = 120 * fine

pub type Stroke = prying | wiping

// `start` is how far the knot's nearer end is from the head.
pub data Knot { tie: Tie, start: Int }

pub fn Knot.end(self) -> Int { @start + @tie.length() * fine }

// The knots are in the order that they were tied, and stay listed after they've run off.
pub type Train { pub readonly stroke: Stroke, pub readonly knots: List<Knot> }
  // No knot ever runs into another, which would tangle their crossings.
  claim every i in 1..@knots.size { is_behind(@stroke, @knots[i], @knots[i - 1]) }

fn is_behind(stroke: Stroke, knot: Knot, leader: Knot) -> Bool {
  match stroke {
    :prying => knot.start >= leader.end() + gap
    :wiping => knot.end() + gap <= leader.start
  }
}

pub fn Train.new(stroke: Stroke) -> Train { Train { stroke, knots: [] } }

// Whether none of the knot is on the body.
pub fn Knot.is_off(self) -> Bool { @end() <= 0 or @start >= body.length * fine }

// Starts a knot off the end of the body, unless the one before is still in the way.
pub fn Train.tie(edit self, tie: Tie) {
  claim @stroke == old @stroke and old @knots.size <= @knots.size <= old @knots.size + 1
  claim every i, knot in old @knots { @knots[i] == knot }
  claim every i in old @knots.size..@knots.size { @knots[i].tie == tie and @knots[i].is_off() }

  start = match @stroke {
    :prying => body.length * fine + margin
    :wiping => -tie.length() * fine - margin
  }

  knot = Knot { tie, start }
  if @knots.last() is some(leader) and not is_behind(@stroke, knot, leader) { return }
  @knots.push(knot)
}

pub fn Train.slide(edit self, distance: Size) {
  claim @stroke == old @stroke and @knots.size == old @knots.size
  claim every i, knot in old @knots {
    @knots[i].tie == knot.tie and (@knots[i].start - knot.start).abs() == distance
  }

  shift = if @stroke == :prying { -distance } else { distance }
  @knots = @knots.map(knot => Knot { ..knot, start: knot.start + shift })
}

// Whether every knot has run right off the far end.
pub fn Train.has_run_off(self) -> Bool {
  claim if result { @knots.all(knot => knot.is_off()) }

  match @stroke {
    :prying => @knots.all(knot => knot.end() <= -margin)
    :wiping => @knots.all(knot => knot.start >= body.length * fine + margin)
  }
}
