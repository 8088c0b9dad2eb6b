// Decides where each discarded tile settles. Every ring is of one stone, so a tile joins the ring
// that its stone has begun, or else begins the next ring of the rosette that the tail is aiming at.
import ../shapes/plane { Point, distance }
import ../shapes/scatter { Scatter }
import ./ground
import ./rosette { Pattern, Rosette }
import ./tile { Spot, Stone }

// The middles of two tiles are never closer than this.
const elbow_room = 8.5

// A new rosette wants this much open floor around its middle.
const wanted_room = 100.0

// A rosette is left as it is once the tail's aim has moved this far.
const loyalty = 110.0

pub type Floor {
  earlier: List<Rosette> = [],
  latest: Rosette? = none,
  // The unfilled spots of each stone's ring, with the next one last.
  waiting: Map<Stone, List<Spot>> = Map(),
  // All the spots of all the rings, filled or not.
  taken: Scatter = Scatter(),
}

pub fn Floor.new() -> Floor { Floor {} }

pub fn Floor.settle(edit self, stone: Stone, pattern: Pattern) -> Spot {
  // A ring may have no room at all, but a new rosette's heart always has some.
  loop {
    if @waiting.get_or_insert(stone, []).pop() is some(spot) { return spot }
    ring = @begin_ring(pattern)
    @waiting[stone] = ring.reversed()
  }
}

fn Floor.begin_ring(edit self, pattern: Pattern) -> List<Spot> {
  var rosette = @rosette_for(pattern.swing.aim), ring = List<Spot>()
  if @latest is some(latest) and latest != rosette { @earlier.push(latest) }
  for spot in rosette.grow(pattern) {
    if @is_open(spot.at, rosette.middle) {
      @taken.add(spot.at)
      ring.push(spot)
    }
  }

  @latest = rosette
  ring
}

// A ring breaks off where it meets an earlier rosette, as a ripple does at a rock. On a crowded
// floor a rosette may have to begin inside another, and then it fills whatever gaps it finds there.
fn Floor.is_open(self, at: Point, middle: Point) -> Bool {
  ground.floor.holds(at)
    and @taken.has_room(at, elbow_room)
    and @earlier.all(other => clearance(other, at) >= 0.0 or clearance(other, middle) < 0.0)
}

fn clearance(rosette: Rosette, at: Point) -> F64 { distance(at, rosette.middle) - rosette.reach() }

// The rosette that the next ring would go to.
pub fn Floor.rosette_for(self, aim: Point) -> Rosette {
  if @latest is some(latest) and not latest.is_finished() and distance(latest.aim, aim) < loyalty {
    return latest
  }

  Rosette(@open_site(aim), aim)
}

// The nearest place to `aim` that has room for a rosette, or else the roomiest that's left.
fn Floor.open_site(self, aim: Point) -> Point {
  if @room_at(aim) >= wanted_room { return aim }
  sites = ground.floor.grid(18.0)
    .filter(site => { @room_at(site) > 0.0 or @taken.has_room(site, elbow_room) })

  sites.min_by(site => (-min(@room_at(site), wanted_room), distance(site, aim)))
    else panic("the floor has room for several whales")
}

fn Floor.room_at(self, at: Point) -> F64 {
  edges = ground.floor
  var room =
    min(min(at.x - edges.left, edges.right - at.x), min(at.y - edges.top, edges.bottom - at.y))
  for rosette in @earlier { room = min(room, clearance(rosette, at)) }

  if @latest is some(latest) { min(room, clearance(latest, at)) } else { room }
}

// The spots that rings have set aside for this stone.
pub fn Floor.waiting_for(self, stone: Stone) -> List<Spot> { @waiting.get(stone) else [] }

// The rings that would finish the next rosette, if the pattern stayed as it is.
pub fn Floor.forecast(self, pattern: Pattern) -> List<Spot> {
  var future = copy self
  var spots = future.begin_ring(pattern)
  while future.latest is some(latest) and not latest.is_finished() {
    spots.append(future.begin_ring(pattern))
  }

  spots
}
