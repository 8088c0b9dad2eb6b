// What the visitor's pointer is doing on the seabed.
import ./mosaics/whale
import ./rules/ground
import ./rules/posts { Post }
import ./shapes/curve
import ./shapes/plane { Point, distance, point }
import ./world

// A press this near to a post takes hold of it. A finger is given more room than a mouse.
pub const mouse_reach = 36.0
const finger_reach = 72.0

// A press on a mark removes it, so it has to be nearer.
const mark_share = 0.7

// `offset` is from the pointer to the post's middle, so that the post doesn't jump when it's taken.
data Grip { pointer: Int, post: Post, offset: Point }

var grips: List<Grip> = []

// Where a mouse is, while it's over the seabed.
pub var hovering: Point? = none

// The browser's own hover would linger where a finger had been.
pub fn is_pointing_at(place: Point) -> Bool {
  @hovering is some(at) and distance(place, at) <= mouse_reach
}

pub fn is_holding(post: Post) -> Bool { @grips.any(grip => grip.post == post) }

pub live is_dragging = not @grips.is_empty()

// The event gives pixels on the screen, and the seabed may be drawn at any size.
fn place_of(event: PointerEvent) -> Point {
  point(event.x, event.y) * (ground.seabed.right / event.width)
}

pub fn press(event: PointerEvent) {
  if event.button != 0 { return }
  release(event)
  at = place_of(event)
  reach = if event.touch { finger_reach } else { mouse_reach }
  places = world.tuning.posts.places
  post = places.find_where(place => distance(place, at) <= reach and not world.is_all_laid) else {
    if curve.encloses(whale.outline, at) { world.lure_to(at) } else { press_floor(at, reach) }
    return
  }

  if not is_holding(post) {
    @grips.push(Grip { pointer: event.id, post, offset: places[post] - at })
  }
}

// A press that has missed the posts goes to a mark, then a tile, and then bare floor.
pub fn press_floor(at: Point, reach: F64) {
  mark = world.marked_places.find_where(place => distance(place, at) <= reach * mark_share)
  if mark is some(index) and not world.is_all_laid {
    world.remove_mark(index)
  } else if world.scene.ring_near(at) is some(ring) {
    world.pick(ring)
  } else if ground.floor.holds(at) {
    world.set_mark(at)
  }
}

pub fn move(event: PointerEvent) {
  if not event.touch { @hovering = place_of(event) }
  if @grips.first_where(grip => grip.pointer == event.id) is some(grip) {
    world.move_post(grip.post, place_of(event) + grip.offset)
  }
}

pub fn release(event: PointerEvent) { @grips.retain(grip => grip.pointer != event.id) }

// The posts fade once the floor is finished, even one that's being held.
task let_go {
  run while world.is_all_laid

  @grips.clear()
}

pub fn leave() { @hovering = none }
