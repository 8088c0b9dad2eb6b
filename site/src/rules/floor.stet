// Decides where each discarded tile settles. Tiles come off the whale in no useful order, so
// they're sorted as they land: pale stones and dark ones go to separate rings, and within a ring
// each wreath is of one stone. That keeps a rosette symmetrical in color as well as in shape.
import ../shapes/plane { Point, distance }
import ../shapes/scatter { Scatter }
import ./ground
import ./marks { Marks, Refusal, is_clear_of, keeps_others }
import ./rosette { Pattern, Ring, Rosette, Wreath }
import ./tile { Spot, Stone }

// The middles of two tiles are never closer than this.
const elbow_room = 8.5

// A new rosette wants this much open floor around its middle.
const wanted_room = 100.0

// A rosette is left as it is once the tail's aim has moved this far, unless a mark holds it.
const loyalty = 110.0

type Tone = pale | dark

fn tone_of(stone: Stone) -> Tone {
  if stone.lightness > 50 { :pale } else { :dark }
}

// Rings were begun to `pattern` once `from` tiles had settled, and until the next spell.
pub data Spell { from: Size, pattern: Pattern }

// How a visitor left the marks and Move on, once so many `rings` had been begun. They only matter
// as a ring is begun, so however often they're changed, there's at most one of these to a ring.
pub data Plan { rings: Size, marks: List<Point>, has_moved_on: Bool }

pub type Floor {
  settled: Size = 0,
  // These and the order of the stones are all that it takes to lay the same floor again.
  pub readonly spells: List<Spell> = [],
  pub readonly plans: List<Plan> = [],
  // These are in the order that they were begun.
  pub readonly rings: List<Ring> = [],
  earlier: List<Rosette> = [],
  latest: Rosette? = none,
  // Whether the latest rosette is to get no more rings.
  has_moved_on: Bool = false,
  pub readonly marks: Marks = Marks(),
  // The wreaths that no stone has begun, of the pale ring and the dark one, with the next one last.
  spare: Map<Tone, List<Wreath>> = Map(),
  // The unfilled spots of each stone's wreath.
  waiting: Map<Stone, Wreath> = Map(),
  // All the spots of all the rings, filled or not.
  taken: Scatter = Scatter(),
}
  claim every _, wreath in @waiting { is_on_floor(wreath) }
  claim every _, ring in @spare {
    every wreath in ring { is_on_floor(wreath) }
  }
  // No ring has a spot within 60 units of a waiting mark.
  claim every ring in @rings { keeps_clear(ring.spots, @marks.places()) }
  // Once a ring has been begun, neither its spots nor what it says ever change.
  claim every pub method { keeps_rings(old @rings, @rings) }
  // Only a tile's settling touches a gold dot, or begins a ring.
  claim every pub method except [settle] {
    identical(@waiting, old @waiting)
      and identical(@spare, old @spare)
      and identical(@rings, old @rings)
  }

spec fn keeps_clear(spots: [Spot], places: [Point]) -> Bool {
  every spot in spots {
    every mark in places { distance(spot.at, mark) >= 60.0 }
  }
}

pub spec fn keeps_rings(before: [Ring], after: [Ring]) -> Bool {
  before.size <= after.size and every i, ring in before { identical(after[i], ring) }
}

spec fn is_on_floor(wreath: [Spot]) -> Bool {
  every spot in wreath { ground.floor.holds(spot.at) }
}

pub fn Floor.new() -> Floor { Floor {} }

// Lays a floor again just as it grew, and gives each stone's spot too. So whatever this is given,
// it only makes a floor that the tail could have laid.
pub fn Floor.lay_again(stones: [Stone], spells: [Spell], plans: [Plan]) -> (Floor, List<Spot>)? {
  claim if result is some((_, spots)) { spots.size == stones.size and is_on_floor(spots) }

  if not spells.all(spell => spell.pattern.is_in_range()) { return none }
  var floor = Floor(), spots = List<Spot>()
  for i, stone in stones {
    spell = try spells.last_where(spell => spell.from <= i)
    floor.follow(plans)
    spots.push(floor.settle(stone, spell.pattern))
  }

  floor.follow(plans)
  if floor.spells == spells and floor.plans == plans { (floor, spots) } else { none }
}

// Makes the next of the plans again, if it's due. A mark that's refused is left out of the record,
// which then won't match.
fn Floor.follow(edit self, plans: [Plan]) {
  plan = plans.get(@plans.size) else return
  if plan.rings != @rings.size { return }
  @marks = Marks()
  for mark in plan.marks { _ = @set_mark(mark) }

  @has_moved_on = plan.has_moved_on
  @record_plan()
}

pub fn Floor.settle(edit self, stone: Stone, pattern: Pattern) -> Spot {
  claim ground.floor.holds(result.at)

  // Any ring that this begins says that it was made by this pattern.
  claim every i in old @rings.size..@rings.size { identical(@rings[i].pattern, pattern) }

  // A ring may have no room at all, but a new rosette's heart always has some.
  loop {
    invariant every i in old @rings.size..@rings.size { identical(@rings[i].pattern, pattern) }

    if @waiting.get_or_insert(stone, []).pop() is some(spot) {
      @settled += 1
      return spot
    }

    if @spare.get_or_insert(tone_of(stone), []).pop() is some(wreath) {
      @waiting[stone] = wreath
    } else {
      if @spells.last()?.pattern != pattern { @spells.push(Spell { from: @settled, pattern }) }
      ring = @begin_ring(pattern)
      @spare[tone_of(stone)] = ring
    }
  }
}

fn Floor.begin_ring(edit self, pattern: Pattern) -> List<Wreath> {
  claim every wreath in result { is_on_floor(wreath) }
  claim @rings.size == old @rings.size + 1 and identical(@rings[old @rings.size].pattern, pattern)

  // A new rosette begins on the first mark and uses it up. No other ring uses one.
  spec was_growing = old @growing(pattern.swing.aim) is not none
  spec marked = old @marks.places()
  claim if was_growing or marked.is_empty() {
    identical(@marks, old @marks)
  } else {
    @latest?.middle == marked[0] and @latest?.is_on_mark == true and @marks.places() == marked[1..]
  }

  // Its last ring or Move on ends a rosette. Nothing else does while a mark waits, or if it began
  // on one.
  claim if old @latest is some(last) and not last.is_finished() and not old @has_moved_on {
    if last.is_on_mark or not marked.is_empty() {
      was_growing and identical(@latest?.middle, some(last.middle))
    }
  } else {
    not was_growing
  }

  var rosette = @rosette_for(pattern.swing.aim)
  if @growing(pattern.swing.aim) is none {
    if @latest is some(latest) { @earlier.push(latest) }
    if rosette.is_on_mark { @marks.remove(0) }
    @has_moved_on = false
  }

  var ring = List<Wreath>()
  for wreath in rosette.grow(pattern) {
    invariant every done in ring { keeps_clear(done, @marks.places()) }

    ring.push(@reserve(wreath, rosette))
  }

  @latest = rosette
  @rings.push(Ring { spots: spots_of(ring), pattern })
  ring
}

// Takes those of the spots that are open, and gives them.
fn Floor.reserve(edit self, spots: [Spot], rosette: Rosette) -> Wreath {
  claim is_on_floor(result) and keeps_clear(result, @marks.places())

  var reserved = List<Spot>()
  for spot in spots {
    if not @is_open(spot.at, rosette) { continue }
    @taken.add(spot.at)
    reserved.push(spot)
  }

  reserved
}

// A ring breaks off where it meets an earlier rosette, as a ripple does at a rock. On a crowded
// floor a rosette may have to begin inside another, and then it fills whatever gaps it finds there.
// It breaks off at a mark's clearing too, which is all kept for that mark's own rosette.
fn Floor.is_open(self, at: Point, rosette: Rosette) -> Bool {
  middle = rosette.middle
  is_in_own_clearing = rosette.is_on_mark and not is_clear_of(middle, at)
  ground.floor.holds(at)
    and @taken.has_room(at, elbow_room)
    and @marks.waiting.all(mark => is_clear_of(mark.at, at))
    and (is_in_own_clearing
      or @earlier.all(other => clearance(other, at) >= 0.0 or clearance(other, middle) < 0.0))
}

fn clearance(rosette: Rosette, at: Point) -> F64 { distance(at, rosette.middle) - rosette.reach() }

// The rosette that the next ring would go to.
pub fn Floor.rosette_for(self, aim: Point) -> Rosette {
  if @growing(aim) is some(rosette) { return rosette }
  if @marks.waiting.first() is some(mark) { return Rosette(mark.at, aim, is_on_mark: true) }
  Rosette(@open_site(aim), aim)
}

// The latest rosette, unless it's finished, or the tail is to leave it.
fn Floor.growing(self, aim: Point) -> Rosette? {
  latest = try @latest
  is_held = latest.is_on_mark or not @marks.waiting.is_empty() or is_aimed_at(latest, aim)
  if is_held and not latest.is_finished() and not @has_moved_on { latest } else { none }
}

fn is_aimed_at(rosette: Rosette, aim: Point) -> Bool { distance(rosette.aim, aim) < loyalty }

// The nearest place to `aim` that has room for a rosette, or else the roomiest that's left.
fn Floor.open_site(self, aim: Point) -> Point {
  if @room_at(aim) >= wanted_room { return aim }
  sites = ground.floor.grid(18.0)
    .filter(site => { @room_at(site) > 0.0 or @taken.has_room(site, elbow_room) })

  sites.min_by(site => (-min(@room_at(site), wanted_room), distance(site, aim)))
    else panic("the floor has room for several whales")
}

fn Floor.room_at(self, at: Point) -> F64 {
  edges = ground.floor
  var room =
    min(min(at.x - edges.left, edges.right - at.x), min(at.y - edges.top, edges.bottom - at.y))
  for rosette in @earlier { room = min(room, clearance(rosette, at)) }

  if @latest is some(latest) { min(room, clearance(latest, at)) } else { room }
}

// The middle of the rosette that the tail coils round. It stays by a finished one until the next
// is begun, unless its aim is moved.
pub fn Floor.focus(self, aim: Point) -> Point {
  if @latest is some(latest) and is_aimed_at(latest, aim) { return latest.middle }
  @rosette_for(aim).middle
}

// Gives the reason if the mark isn't set.
pub fn Floor.set_mark(edit self, at: Point) -> Refusal? {
  spec is_bare = every ring in old @rings {
    every spot in ring.spots { distance(spot.at, at) >= 60.0 }
  }

  claim (result is none) == (is_bare and (old @marks).has_room_for(at))
  claim if result is none {
    @marks.places() == old @marks.places() + [at]
  } else {
    identical(self, old self)
  }

  if @marks.set(at, @rings) is some(refusal) { return refusal }
  @record_plan()
  none
}

pub fn Floor.move_mark(edit self, index: Int, to: Point) {
  require 0 <= index < @marks.waiting.size
  claim keeps_others(old @marks.places(), @marks.places(), index)

  // It goes just where it's sent if there's room, and otherwise no further from there than it was.
  spec is_bare = every ring in old @rings {
    every spot in ring.spots { distance(spot.at, to) >= 60.0 }
  }

  spec was = (old @marks.places())[index]
  claim if is_bare and (old @marks).has_room_to_move(index, to) { @marks.places()[index] == to }
  claim identical(@marks.places()[index], was)
    or distance(@marks.places()[index], to) <= distance(was, to)

  // The floor is laid again from its plans, so the latest has to have the marks as they're left.
  claim @plans.last() is some(plan)
    and plan.rings == @rings.size
    and identical(plan.marks, @marks.places())

  @marks.move(index, to, @rings)
  @record_plan()
}

pub fn Floor.remove_mark(edit self, index: Int) {
  claim @marks.places() == (old @marks.places())[..index] + (old @marks.places())[index + 1..]

  @marks.remove(index)
  @record_plan()
}

// Ends the growing rosette. Its open rings are still filled.
pub fn Floor.move_on(edit self) {
  claim identical(@marks, old @marks) and every aim: Point { @growing(aim) is none }

  @has_moved_on = true
  @record_plan()
}

fn Floor.record_plan(edit self) {
  if @plans.last()?.rings == @rings.size { _ = @plans.pop() }
  @plans.push(Plan { rings: @rings.size, marks: @marks.places(), has_moved_on: @has_moved_on })
}

// The unfilled spots of the rings that have been begun. No change of pattern moves these.
pub fn Floor.promised(self) -> List<Spot> {
  spots_of(@waiting.values()) + @spare.values().flat_map(ring => spots_of(ring))
}

// The rings that would finish the next rosette, if the pattern stayed as it is.
pub fn Floor.forecast(self, pattern: Pattern) -> List<Spot> {
  var future = copy self
  var wreaths = future.begin_ring(pattern)
  while future.latest is some(latest) and not latest.is_finished() {
    wreaths.append(future.begin_ring(pattern))
  }

  spots_of(wreaths)
}

fn spots_of(wreaths: [Wreath]) -> List<Spot> { wreaths.flat_map(wreath => wreath) }
