// What the handles of the posts, the lure, the marks and the cursor have in common.
import ../shapes/plane { Point }
import ../world
import ./ink

// A handle can't have the focus once it has begun to fade.
pub live tab_stop: Int? = if world.is_all_laid { none } else { 0 }

// This is only for the keyboard, so it shows while it has the focus, and lets the pointer through.
pub view KeyHandle(at: Point, children: view(), ...g) {
  <g transform="translate({ink.pair(at)})" role="application" ...>children()</g>
}

pub view Label(children: view(), ...text) {<text ...>children()</text>}
