// The places where a visitor has asked for rosettes to begin.
import ../shapes/plane { Point, distance, toward }
import ./ground
import ./rosette { Ring }

const most = 6

// A mark has this much bare floor all round it, for as long as it waits.
pub const clearing = 60.0

const least_gap = 120.0
const marking_ground = ground.floor.inset(clearing)

// Sliding off one tile can bring a mark up against the next, so it may take several tries.
const most_slides = 12

pub type Refusal = too_many | near_edge | near_mark | near_spot | all_laid

// A mark's number changes when an earlier one goes, so whatever has hold of it goes by its id. Ids
// aren't kept between visits, and begin again on a new floor.
pub data Mark { key id: Int, at: Point }

// These are in the order that they were set.
pub type Marks { pub readonly waiting: List<Mark>, next_id: Int = 0 }
  claim @waiting.size <= 6
  claim every mark in @waiting { 106.0 <= mark.at.x <= 1094.0 and 460.0 <= mark.at.y <= 834.0 }
  claim every later, mark in @waiting {
    every earlier in 0..later { distance(@waiting[earlier].at, mark.at) >= 120.0 }
  }

pub fn Marks.new() -> Marks { Marks { waiting: [] } }

pub fn Marks.places(self) -> List<Point> {
  claim result.size == @waiting.size
  claim every i, mark in @waiting { identical(result[i], mark.at) }

  @waiting.map(mark => mark.at)
}

pub spec fn Marks.has_room_for(self, at: Point) -> Bool {
  @waiting.size < 6
    and 106.0 <= at.x <= 1094.0
    and 460.0 <= at.y <= 834.0
    and every other in @waiting { distance(other.at, at) >= 120.0 }
}

// Whether no spot of any ring is within 60 units.
spec fn is_bare(at: Point, rings: [Ring]) -> Bool {
  every ring in rings {
    every spot in ring.spots { distance(spot.at, at) >= 60.0 }
  }
}

// Gives the reason if the mark isn't set.
pub fn Marks.set(edit self, at: Point, rings: [Ring]) -> Refusal? {
  claim (result is none) == ((old self).has_room_for(at) and is_bare(at, rings))
  claim if result is none { @places() == old @places() + [at] } else { identical(self, old self) }

  if @waiting.size >= most { return :too_many }
  if @crowding(@waiting.size, at, rings) is some(refusal) { return refusal }
  @waiting.push(Mark { id: @next_id, at })
  @next_id += 1
  none
}

pub spec fn Marks.has_room_to_move(self, index: Int, to: Point) -> Bool {
  106.0 <= to.x <= 1094.0 and 460.0 <= to.y <= 834.0 and every i, other in @waiting {
    (if i < index { distance(other.at, to) >= 120.0 })
      and (if i > index { distance(to, other.at) >= 120.0 })
  }
}

// Whether every mark but one is just where it was, with the same number.
pub spec fn keeps_others(before: [Point], after: [Point], index: Int) -> Bool {
  after.size == before.size and every i, at in before { i == index or identical(after[i], at) }
}

// Moves a mark to `to`, or else slides it round the spots and marks that are in its way. It stays
// where it is if that would wedge it, or bring it no nearer.
pub fn Marks.move(edit self, index: Int, to: Point, rings: [Ring]) {
  at = @room_near(index, to, rings) else return
  if distance(at, to) <= distance(@waiting[index].at, to) { @waiting[index].at = at }
}

fn Marks.room_near(self, index: Int, to: Point, rings: [Ring]) -> Point? {
  claim if result is some(at) { @crowding(index, at, rings) is none }
  claim if @crowding(index, to, rings) is none { identical(result, some(to)) }

  if @crowding(index, to, rings) is none { return to }
  obstacles = @obstacles(index, rings)
  var at = marking_ground.nearest(to)
  for _ in 0..most_slides {
    if @crowding(index, at, rings) is none { return at }
    at = marking_ground.nearest(slid(at, obstacles))
  }

  none
}

// Why the mark with this index has no room at a place, or none if it has. This decides for a new
// mark and a moved one alike, and the first reason that applies is the one that the panel gives.
fn Marks.crowding(self, index: Int, at: Point, rings: [Ring]) -> Refusal? {
  claim (result is none) == (@has_room_to_move(index, at) and is_bare(at, rings))

  if not marking_ground.holds(at) { return :near_edge }
  for i, other in @waiting {
    // The prover doesn't know that a distance is the same both ways, so it's from the earlier mark.
    gap = if i < index { distance(other.at, at) } else { distance(at, other.at) }
    if i != index and not (gap >= least_gap) { return :near_mark }
  }

  if not rings.all(ring => ring.spots.all(spot => is_clear_of(at, spot.at))) { return :near_spot }
  none
}

// The spots and the other marks, each with how far this mark has to keep from it.
fn Marks.obstacles(self, index: Int, rings: [Ring]) -> List<(Point, F64)> {
  var obstacles = rings.flat_map(ring => ring.spots.map(spot => (spot.at, clearing)))
  for i, other in @waiting {
    if i != index { obstacles.push((other.at, least_gap)) }
  }

  obstacles
}

// The nearest place that's just clear of whatever crowds `at` most.
fn slid(at: Point, obstacles: [(Point, F64)]) -> Point {
  (worst, gap) = obstacles.min_by(((place, room)) => distance(place, at) - room) else return at
  worst + toward(worst, at) * (gap + 0.01)
}

pub fn Marks.remove(edit self, index: Int) { _ = @waiting.remove(index) }

pub fn is_clear_of(mark: Point, spot: Point) -> Bool { distance(spot, mark) >= clearing }
