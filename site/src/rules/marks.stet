// The places where a visitor has asked for rosettes to begin.
import ../shapes/plane { Point, distance }
import ./ground

const most = 6

// A mark has this much bare floor all round it, for as long as it waits.
pub const clearing = 60.0

const least_gap = 120.0
const marking_ground = ground.floor.inset(clearing)

pub type Refusal = too_many | near_edge | near_mark | near_spot | finished

// These are in the order that they were set.
pub type Marks { pub readonly places: List<Point> }

pub fn Marks.new() -> Marks { Marks { places: [] } }

// Gives the reason if the mark isn't set. The floor has to see that no spot is in its clearing.
pub fn Marks.set(edit self, at: Point) -> Refusal? {
  if @places.size >= most { return :too_many }
  if not marking_ground.holds(at) { return :near_edge }
  if not @places.all(other => distance(other, at) >= least_gap) { return :near_mark }
  @places.push(at)
  none
}

pub fn Marks.remove(edit self, index: Int) { _ = @places.remove(index) }

pub fn is_clear_of(mark: Point, spot: Point) -> Bool { distance(spot, mark) >= clearing }
