// The keyboard's cursor on the floor.
import ../hand
import ../keys { finely_nudged }
import ../presses
import ../rules/ground
import ../shapes/plane { Point, point }
import ../world
import ./handles { KeyHandle, Label }

// This does for the keyboard what a press on the floor does. It stays once the floor is finished,
// since rings can still be read.
pub view FloorCursor() {
  var at = point(600.0, 650.0)

  fn take_key(event: KeyEvent) {
    if finely_nudged(@at, event) is some(to) {
      @at = ground.floor.nearest(to)
    } else if event.key is "Enter" | " " {
      event.prevent_default()

      // A key that's held would set a mark and remove it by turns.
      if not event.repeat { press(@at) }
    }
  }

  <KeyHandle
    class="floor-cursor"
    at={@at}
    tabindex="0"
    aria-label="A place on the floor. The arrow keys move it, finely with Shift. Enter sets or removes a mark there, or reads a ring."
    on.keydown={take_key(event)}
  >
    <circle r="24"/>
    <path d="M-32 0h14M32 0h-14M0-32v14M0 32v-14"/>
    <Label y="52">"Enter to press"</Label>
  </KeyHandle>
}

// The cursor passes under posts, and can't drag, so it removes a mark at once.
fn press(at: Point) {
  if presses.mark_near(at, hand.mouse_reach) is some(mark) {
    world.remove_mark(mark.id)
  } else {
    presses.press_floor(at)
  }
}
