// The whole seabed as time passes. This gives the engine a body to work with, and finds a place on
// the floor for each tile that it flicks.
import json { Json }
import ../shapes/plane { Point, distance, is_angle }
import ./body { Body }
import ./engine { Engine, kept_pace, runs_add_up }
import ./floor { Floor, Plan, Spell, keeps_rings }
import ./marks { Refusal, keeps_others }
import ./picture { Picture }
import ./pose { Sway, pose, turned }
import ./rosette { Ring }
import ./route { Route }
import ./tile { Spot }
import ./train { Knot, only_slid }
import ./tuning { Tuning, speed }
import ./ground

part memo

// The longest time that's simulated in one go.
const step_ms = 20

// A tile is adrift for at least this long, and those of a cluster land one after another.
const drift_ms = 1100
const patter_ms = 35

// How fast the tail's swing can widen or narrow, in units a second.
const sweep_speed = 60.0

// A press this near to a tile that has landed picks out its ring.
const reading_reach = 30.0

// A tile's way down from the tail's tip. `rank` is its place in its load.
pub data Journey { from: Point, rank: Int, thrown_ms: Int, lands_ms: Int }

// A tile that has been flicked. Its spot is apart from its journey, since spots aren't kept.
pub data Throw { to: Spot, journey: Journey }

// How the animal lies.
data Posture {
  route: Route,
  // The angle at which each of the train's knots lies.
  bearings: List<F64>,
  // How far the tail swings to each side.
  sweep: F64,
}

pub type Scene {
  pub readonly picture: Picture,
  pub readonly engine: Engine,
  pub readonly floor: Floor,
  // These are in the same order as the ledger's floor.
  pub readonly throws: List<Throw>,
  pub readonly now_ms: Int,
  pub readonly pried_ms: Int,
  // Where the mouth is heading, and the lure that this was chosen for.
  pub readonly site: Point,
  lure: Point?,
  posture: Posture,
}
  // The tiles that the ledger accounts for are the picture's, and it's always the same picture.
  claim @engine.ledger.total == @picture.tiles.size
  claim every pub method { identical(@picture, old @picture) }
  // Every tile that has left the animal has a spot on the floor.
  claim @throws.size == @engine.ledger.floor.size
  claim every throw in @throws { ground.floor.holds(throw.to.at) }
  // Tiles land in the order that they were thrown, which `landed` relies on.
  claim every i in 1..@throws.size {
    @throws[i - 1].journey.lands_ms < @throws[i].journey.lands_ms
  }
  // The floor never gives a tile back or moves one, and one that has landed never drifts again.
  claim every pub method { @now_ms >= old @now_ms and keeps_floor(old self, self) }
  // Only the passing of time can touch a knot or a tile.
  claim every pub method except [advance] { identical(@engine, old @engine) }
  // No ring is ever changed, and only the passing of time can touch a gold dot.
  claim every pub method { keeps_rings(old @floor.rings, @floor.rings) }
  claim every pub method except [advance] { identical(@floor.promised(), old @floor.promised()) }

// Whether each tile that was on the floor still is, with the same spot and the same way down to it.
spec fn keeps_floor(before: Scene, after: Scene) -> Bool {
  before.throws.size <= after.throws.size and every i, tile in before.engine.ledger.floor {
    after.engine.ledger.floor[i] == tile and identical(after.throws[i], before.throws[i])
  }
}

pub fn Scene.new(picture: Picture, tuning: Tuning) -> Scene {
  claim identical(result.picture, picture)
  claim result.engine.ledger.picture.size == picture.tiles.size

  engine = Engine(picture.tiles.size)
  site = picture.next_site(engine.ledger.picture, tuning.posts.places[0], tuning.lure)
  route = Route(site, tuning.posts, tuning.posts.swing().aim)
  Scene {
    picture,
    engine,
    floor: Floor(),
    throws: [],
    now_ms: 0,
    pried_ms: 0,
    site,
    lure: tuning.lure,
    posture: Posture { route, bearings: [], sweep: sweep_for(tuning) },
  }
}

pub fn Scene.advance(edit self, ms: Size, tuning: Tuning) {
  // Whatever the tuning says now, each knot stays the same knot, and only slides forward.
  claim only_slid(old @engine.train, @engine.train, speed(tuning.slime) * ms)

  // It goes at just the slime's speed, unless it runs off the end or a knot has to brace.
  claim kept_pace(old @engine, @engine, speed(tuning.slime) * ms)

  // Finding this can mean searching the floor, so it isn't done for each step.
  rosette = @floor.focus(tuning.posts.swing().aim)
  spec pace = speed(tuning.slime)
  for done in 0..ms by step_ms {
    // The steps so far add up to one slide.
    invariant only_slid(old @engine.train, @engine.train, pace * done)

    // None of them has lost any ground.
    invariant kept_pace(old @engine, @engine, pace * done)

    spec before = @engine
    slice = u8(min(ms - done, step_ms))
    @steer(slice, tuning, rosette)
    @step(slice, tuning)
    proof runs_add_up(old @engine, before, @engine, pace * done, pace * slice)
  }

  @turn_knots(ms)
}

// Lets the body catch up with the posts, without running the engine.
pub fn Scene.follow_posts(edit self, ms: Size, tuning: Tuning) {
  @steer(ms, tuning, @floor.focus(tuning.posts.swing().aim))
  @turn_knots(ms)
}

fn Scene.turn_knots(edit self, ms: Size) {
  swaying = sway(@now_ms, @posture.sweep, @throws)
  @posture.bearings =
    turned(@posture.route, @engine.train.knots, swaying, @posture.bearings, F64(ms) / 1000.0)
}

fn Scene.steer(edit self, ms: Size, tuning: Tuning, rosette: Point) {
  mouth = if @engine.ledger.picture.is_empty() { ground.resting_place } else { @site }
  @posture.route.approach(Route(mouth, tuning.posts, rosette), F64(ms) / 1000.0)
  most = sweep_speed * F64(ms) / 1000.0
  @posture.sweep += (sweep_for(tuning) - @posture.sweep).clamp(-most, most)
}

fn Scene.step(edit self, ms: u8, tuning: Tuning) {
  claim only_slid(old @engine.train, @engine.train, speed(tuning.slime) * ms)
  claim kept_pace(old @engine, @engine, speed(tuning.slime) * ms)
  claim keeps_floor(old self, self)

  @now_ms += ms
  left = @engine.ledger.picture.size
  @run_engine(ms, tuning)
  has_pried = @engine.ledger.picture.size < left
  if has_pried { @pried_ms = @now_ms }
  if has_pried or @lure != tuning.lure {
    @lure = tuning.lure
    @site = @picture.next_site(@engine.ledger.picture, @site, @lure)
  }
}

fn Scene.run_engine(edit self, ms: u8, tuning: Tuning) {
  site = @site
  has_grip = distance(@posture.route.mouth(), site) < 5.0
  @engine.step(ms, tuning, has_grip, (tiles, bite) => @picture.cluster(tiles, site, bite))
  flicked = @engine.ledger.floor[@throws.size..]
  if flicked.is_empty() { return }

  // `body` needs a whole scene, and this isn't one until the flicked tiles have their spots.
  tip = @posture.body(@engine.train.knots, @now_ms, @throws).tip()
  for rank, tile in flicked {
    to = @floor.settle(@picture.tiles[tile].stone, tuning.pattern())
    lands_ms = max(@now_ms + drift_ms, (@throws.last()?.journey.lands_ms else 0) + patter_ms)
    @throws.push(Throw { to, journey: Journey { from: tip, rank, thrown_ms: @now_ms, lands_ms } })
  }
}

// This doesn't read the tuning, so no change can move the body until some time has passed.
pub fn Scene.body(self) -> Body { @posture.body(@engine.train.knots, @now_ms, @throws) }

fn Posture.body(self, knots: [Knot], now_ms: Int, throws: [Throw]) -> Body {
  pose(@route, knots, sway(now_ms, @sweep, throws), bearings: @bearings)
}

// The tail swings wider for deeper petals.
fn sweep_for(tuning: Tuning) -> F64 { 12.0 + 0.3 * F64(tuning.posts.swing().depth) }

// The tail swings from side to side, and whips after each flick.
fn sway(now_ms: Int, sweep: F64, throws: [Throw]) -> Sway {
  seconds = F64(now_ms) / 1000.0
  var lash = sweep * (seconds * 2.1).sin()
  if throws.last() is some(throw) {
    since = F64(now_ms - throw.journey.thrown_ms) / 1000.0
    lash += 120.0 * (-since * 4.0).exp() * (since * 11.0).sin()
  }

  Sway { seconds, lash }
}

// How many of the throws have landed. They land in order.
pub fn Scene.landed(self) -> Int {
  claim every i, throw in @throws { (i < result) == (throw.journey.lands_ms <= @now_ms) }

  @throws.partition_point(throw => throw.journey.lands_ms <= @now_ms)
}

// Whether the last tile has landed, which finishes the floor. That's a second or more after
// `Engine.is_all_flicked`.
pub fn Scene.is_all_laid(self) -> Bool { @landed() == @engine.ledger.total }

// Gives the reason if the mark isn't set.
pub fn Scene.set_mark(edit self, at: Point) -> Refusal? {
  if @is_all_laid() { :all_laid } else { @floor.set_mark(at) }
}

pub fn Scene.move_mark(edit self, index: Int, to: Point) {
  claim keeps_others(old @floor.marks.places(), @floor.marks.places(), index)

  @floor.move_mark(index, to)
}

pub fn Scene.remove_mark(edit self, index: Int) { @floor.remove_mark(index) }

pub fn Scene.move_on(edit self) { @floor.move_on() }

// The ring of the nearest tile that has landed, if that's within reach.
pub fn Scene.ring_near(self, at: Point) -> Ring? {
  nearest = try @throws[..@landed()].min_by(throw => distance(throw.to.at, at))
  if distance(nearest.to.at, at) > reading_reach { return none }
  @floor.rings.first_where(ring => ring.spots.has(nearest.to))
    else panic("a tile only settles in a ring")
}

// The tiles that the braced knot is about to pry.
pub fn Scene.loosened(self) -> List<Int> {
  knot = @engine.braced() else return []
  @picture.cluster(@engine.ledger.picture, @site, knot.tie.bite())
}
