// The hagfish's two strokes. In the first, knots climb from the tail, and each braces at the neck
// and pries a load of tiles. In the second, a knot runs back down for each load and flicks it off.
import json { Json }
import ./body
import ./knot { Girth }
import ./ledger { Ledger }
import ./train { Knot, Train, fine, has_slid, only_slid }
import ./tuning { Tuning, most_knots, speed }

// A climbing knot braces this far from the head.
const neck = 34 * fine

// How long a knot has to strain before the tiles give.
pub const strain_ms = 650

// Each collar of slime is pushed along this far ahead of its knot.
pub const collar_lead = 14 * fine

pub type Engine {
  pub readonly ledger: Ledger,
  pub readonly train: Train,
  // How many of this stroke's knots have pried or flicked their load.
  worked: Int,
  pub readonly strained_ms: Int,
}
  claim 0 <= @worked <= @train.knots.size
  claim 0 <= @strained_ms < strain_ms
  // The animal only carries what this stroke's knots have pried, so no load is ever left behind.
  claim if @train.stroke == :prying { @ledger.loads.size == @worked }
  // Every knot that's on its way down has a load to wipe.
  claim if @train.stroke == :wiping { @train.knots.size - @worked <= @ledger.loads.size }

// Reading an engine tests the claims above.
pub Engine is Json

// Whether it has no more knots or loads than a stroke can, and no load that isn't a bite.
pub fn Engine.is_in_range(self) -> Bool {
  @train.knots.size <= most_knots
    and @ledger.loads.size <= most_knots
    and @ledger.loads.all(load => 1 <= load.size <= Girth.vast.eight_bite)
}

pub fn Engine.new(tiles: Size) -> Engine {
  Engine { ledger: Ledger(tiles), train: Train(:prying), worked: 0, strained_ms: 0 }
}

// Whether the last tile has left the tail. It may still be adrift, until `Scene.is_all_laid`.
pub fn Engine.is_all_flicked(self) -> Bool {
  @ledger.picture.is_empty() and @ledger.loads.is_empty()
}

// The knot that's pressed against the picture, if any. The others wait while it works.
pub fn Engine.braced(self) -> Knot? {
  knot = try @train.knots.get(@worked)
  is_braced = @train.stroke == :prying and knot.start <= neck and not @ledger.picture.is_empty()
  if is_braced { knot } else { none }
}

// How far the knots are sure to slide before one has to brace. With nothing to brace for, that's
// further than any of them has to go.
pub spec fn Engine.free_run(self) -> Int {
  tail = body.length * fine
  if @train.stroke == :wiping or @ledger.picture.is_empty() { return 2 * tail }
  if @worked < @train.knots.size {
    min(@train.knots[@worked].start, tail) - neck
  } else {
    tail - neck
  }
}

// Whether each knot has slid the whole `distance`, unless it had less than that to go, or a knot
// had to brace on the way.
pub spec fn kept_pace(before: Engine, after: Engine, distance: Int) -> Bool {
  every i, knot in before.train.knots {
    if distance < before.train.to_go(knot) and distance < before.free_run() {
      has_slid(before.train, after.train, i, distance, distance)
        and after.free_run() >= before.free_run() - distance
    }
  }
}

// The knot that's wiping one of the ledger's loads, if it's been tied yet.
pub fn Engine.wiper(self, load: Size) -> Knot? {
  if @train.stroke == :wiping { @train.knots.get(@worked + load) } else { none }
}

// Runs for a moment. A braced knot only strains while the mouth `has_grip`, and then it pries what
// `choose` gives it for the size of its bite.
pub fn Engine.step(
  edit self,
  ms: u8,
  tuning: Tuning,
  has_grip: Bool,
  choose: fn([Int], Int) -> List<Int>,
) {
  claim @ledger.total == old @ledger.total

  claim (old @ledger.floor) == @ledger.floor[..old @ledger.floor.size]

  // Tiles only leave the picture while the mouth has a grip, and the next knot is at the neck.
  claim @ledger.picture == old @ledger.picture
    or (has_grip
      and @train.stroke == :prying
      and old @worked < @train.knots.size
      and @train.knots[old @worked].start <= neck)

  // They only reach the floor as the oldest load, once its knot has wiped it to the tip.
  claim @ledger.floor == old @ledger.floor
    or (@train.stroke == :wiping
      and old @worked < @train.knots.size
      and not old @ledger.loads.is_empty()
      and @ledger.floor == old @ledger.floor + old @ledger.loads[0]
      and @train.come(@train.knots[old @worked]) + collar_lead >= body.length * fine)

  // No knot jumps, turns back, or comes or goes partway along the body.
  claim only_slid(old @train, @train, speed(tuning.slime) * ms)

  // Whatever the tuning says now, each that hasn't run off is still the same knot. They all wait
  // while one is braced, and otherwise go at just the slime's speed.
  spec distance = if old @braced() is none { speed(tuning.slime) * ms } else { 0 }
  claim every i, knot in old @train.knots {
    (old @train).to_go(knot) <= 0 or has_slid(old @train, @train, i, distance, distance)
  }

  // Unlike the claim above, this one also holds over a run of many steps.
  claim kept_pace(old self, self, speed(tuning.slime) * ms)

  if @wants_knot(tuning) { @train.tie(tuning.tie) } else if @train.has_run_off() { @turn_round() }

  if @braced() is some(knot) {
    if not has_grip { return }
    if @strained_ms + ms < strain_ms {
      @strained_ms += ms
    } else {
      @pry(choose(@ledger.picture, knot.tie.bite()))
    }
  } else {
    @train.slide(speed(tuning.slime) * ms)
    @flick_if_due()
  }
}

fn Engine.wants_knot(self, tuning: Tuning) -> Bool {
  match @train.stroke {
    :prying => @train.knots.size < tuning.knots and not @ledger.picture.is_empty()
    :wiping => @train.knots.size - @worked < @ledger.loads.size
  }
}

fn Engine.turn_round(edit self) {
  @train = Train(if @ledger.loads.is_empty() { :prying } else { :wiping })
  @worked = 0
}

fn Engine.pry(edit self, tiles: [Int]) {
  proved require @braced() is not none

  @ledger.pry(tiles)
  @worked += 1
  @strained_ms = 0
}

fn Engine.flick_if_due(edit self) {
  knot = @wiper(0) else return
  if knot.end() + collar_lead < body.length * fine { return }
  @ledger.shed()
  @worked += 1
}

// Two runs of the engine, one after the other, keep the same rules as one longer run.
pub proof fn runs_add_up(first: Engine, second: Engine, third: Engine, near: Int, further: Int) {
  require near >= 0, only_slid(first.train, second.train, near), kept_pace(first, second, near)
  require further >= 0,
    only_slid(second.train, third.train, further),
    kept_pace(second, third, further)
  claim only_slid(first.train, third.train, near + further)
  claim kept_pace(first, third, near + further)
}
