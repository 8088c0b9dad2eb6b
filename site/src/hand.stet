// What the visitor's pointer is doing on the seabed.
import ./mosaics/whale
import ./presses
import ./rules/ground
import ./rules/posts { Post }
import ./shapes/curve
import ./shapes/plane { Point, distance, point }
import ./world

// A press this near to a post takes hold of it. A finger is given more room than a mouse.
pub const mouse_reach = 36.0
const finger_reach = 72.0

// A press becomes a drag once the pointer has been more than this many pixels from where it began.
const press_slack = 6.0

pub type Piece = post(Post) | mark(id: Int)

// `offset` is from the pointer to the piece's middle, so that it doesn't jump when it's taken.
data Grip { pointer: Int, piece: Piece, offset: Point, first_pixel: Point, is_drag: Bool = false }

var grips: List<Grip> = []

// Where a mouse is, while it's over the seabed.
pub var hovering: Point? = none

// The browser's own hover would linger where a finger had been.
pub fn is_pointing_at(place: Point) -> Bool {
  @hovering is some(at) and distance(place, at) <= mouse_reach
}

pub fn is_holding(piece: Piece) -> Bool { @grips.any(grip => grip.piece == piece) }

pub live is_dragging = not @grips.is_empty()

// The event gives pixels on the screen, and the seabed may be drawn at any size.
fn place_of(event: PointerEvent) -> Point {
  point(event.x, event.y) * (ground.seabed.right / event.width)
}

fn pixel_of(event: PointerEvent) -> Point { point(event.client_x, event.client_y) }

fn Grip.has_strayed(self, event: PointerEvent) -> Bool {
  @is_drag or distance(pixel_of(event), @first_pixel) > press_slack
}

// A press goes to a post, then a mark, then the whale or the floor.
pub fn press(event: PointerEvent) {
  if event.button != 0 { return }
  cancel(event)
  at = place_of(event)
  reach = if event.touch { finger_reach } else { mouse_reach }
  places = world.tuning.posts.places
  post_near = places.find_where(place => distance(place, at) <= reach and not world.is_all_laid)
  if post_near is some(post) {
    take_hold(event, :post(post), places[post])
  } else if presses.mark_near(at, reach) is some(mark) {
    take_hold(event, :mark(mark.id), mark.at)
  } else if curve.encloses(whale.outline, at) {
    world.lure_to(at)
  } else {
    presses.press_floor(at)
  }
}

fn take_hold(event: PointerEvent, piece: Piece, middle: Point) {
  if is_holding(piece) { return }
  offset = middle - place_of(event)
  @grips.push(Grip { pointer: event.id, piece, offset, first_pixel: pixel_of(event) })
}

pub fn move(event: PointerEvent) {
  if not event.touch { @hovering = place_of(event) }
  held = @grips.find_where(grip => grip.pointer == event.id) else return
  @grips[held].is_drag = @grips[held].has_strayed(event)
  to = place_of(event) + @grips[held].offset
  match @grips[held].piece {
    :post(post) => world.move_post(post, to)
    :mark(id) => world.move_mark(id, to)
  }
}

pub fn release(event: PointerEvent) {
  grip = @grips.first_where(it => it.pointer == event.id) else return
  if grip.piece is :mark(id) and not grip.has_strayed(event) { world.remove_mark(id) }
  cancel(event)
}

// Lets go without removing anything.
pub fn cancel(event: PointerEvent) { @grips.retain(grip => grip.pointer != event.id) }

// A mark may be used up or cleared while it's held, and after Start over another may get its id.
// The posts and marks all fade once the floor is finished.
task let_go {
  restart on world.waiting_marks, world.is_all_laid

  if world.is_all_laid { @grips.clear() }
  @grips.retain(grip => match grip.piece {
    :post(_) => true
    :mark(id) => world.index_of_mark(id) is not none
  })
}

pub fn leave() { @hovering = none }
