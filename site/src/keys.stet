// The arrow keys, which move whatever has the focus on the seabed.
import ./shapes/plane { Point, point }

const key_step = 15.0

// Where an arrow key takes something. Any other key is left to the browser.
pub fn nudged(from: Point, event: KeyEvent, step: F64 = key_step) -> Point? {
  way = match event.key {
    "ArrowLeft" => point(-1.0, 0.0)
    "ArrowRight" => point(1.0, 0.0)
    "ArrowUp" => point(0.0, -1.0)
    "ArrowDown" => point(0.0, 1.0)
    else => return none
  }

  event.prevent_default()
  from + way * step
}

// The same, but Shift moves it a unit at a time.
pub fn finely_nudged(from: Point, event: KeyEvent) -> Point? {
  nudged(from, event, step: if event.shift { 1.0 } else { key_step })
}
