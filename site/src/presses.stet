// What a press on the floor finds and does, whether it's the pointer's or the keyboard cursor's.
import ./rules/ground
import ./rules/marks { Mark }
import ./shapes/plane { Point, distance }
import ./world

// A press on a mark removes it, so it has to be within this share of the reach to a post.
const mark_share = 0.7

// How many presses have had each kind of answer. The panel may have been scrolled past an answer,
// so its view watches the count, which changes even when the answer is the same as the last.
pub var readings = 0
pub var refusals = 0

pub fn mark_near(at: Point, reach: F64) -> Mark? {
  if world.is_all_laid { return none }
  world.waiting_marks.first_where(mark => distance(mark.at, at) <= reach * mark_share)
}

// A press that has missed the marks goes to a tile, and then bare floor.
pub fn press_floor(at: Point) {
  if world.scene.ring_near(at) is some(ring) {
    world.pick(ring)
    @readings += 1
  } else if ground.floor.holds(at) {
    world.set_mark(at)
    if world.refusal is not none { @refusals += 1 }
  }
}
