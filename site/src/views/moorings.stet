// The posts, the keyboard's handles, and the dots on the floor that show what the tail will lay.
import ../hand
import ../rules/ground
import ../rules/posts { Post, Swing }
import ../shapes/plane { Point, point }
import ../world
import ./ink

const key_step = 15.0

// A handle can't have the focus once it has begun to fade.
live tab_stop: Int? = if world.is_all_laid { none } else { 0 }

// Each post is the stump of a fluted column. The hagfish passes over these.
pub view Stumps() {
  for post, at in world.tuning.posts.places key post {
    <g transform="translate({ink.pair(at)})">
      <circle class="shadow" cx="5" cy="8" r={posts.radius + 1.0}/>
      <circle class="marble" r={posts.radius}/>
      <circle class="flutes" r={posts.radius - 1.0} pathLength="14"/>
      <circle class="boss" r="9"/>
      <path
        class="arrows"
        d="M0-7l2.6 3.4h-5.2zM0 7l2.6-3.4h-5.2zM-7 0l3.4 2.6v-5.2zM7 0l-3.4 2.6v-5.2z"
      />
    </g>
  }
}

// These are on top of everything, so that a post can always be taken hold of.
pub view Handles() {
  for post, at in world.tuning.posts.places key post {
    <g
      class="post"
      class.pointed-at={hand.is_pointing_at(at)}
      class.held={hand.is_holding(:post(post))}
      transform="translate({ink.pair(at)})"
      tabindex={@tab_stop}
      role="application"
      aria-label="Post {post + 1}, {effect(post, world.pattern.swing)}. The arrow keys move it."
      on.keydown={nudge_post(post, event)}
    >
      <circle r={hand.mouse_reach}/>
      <text y="56">{effect(post, world.pattern.swing)}</text>
    </g>
  }
}

pub fn effects(swing: Swing) -> Text {
  List.filled_by(posts.count, post => effect(post, swing)).join(", ")
}

fn effect(post: Post, swing: Swing) -> Text {
  match post {
    0 => "{swing.petals} petals"
    1 if swing.depth == 0 => "flat ripples"
    1 => "{swing.depth}% deep"
    else => "{swing.curl}% curl"
  }
}

// Where an arrow key takes something. Any other key is left to the browser.
fn nudged(from: Point, event: KeyEvent, step: F64 = key_step) -> Point? {
  way = match event.key {
    "ArrowLeft" => point(-1.0, 0.0)
    "ArrowRight" => point(1.0, 0.0)
    "ArrowUp" => point(0.0, -1.0)
    "ArrowDown" => point(0.0, 1.0)
    else => return none
  }

  event.prevent_default()
  from + way * step
}

fn finely_nudged(from: Point, event: KeyEvent) -> Point? {
  nudged(from, event, step: if event.shift { 1.0 } else { key_step })
}

fn nudge_post(post: Post, event: KeyEvent) {
  if nudged(world.tuning.posts.places[post], event) is some(to) { world.move_post(post, to) }
}

// Gold dots mark the rest of each ring that's been begun, and pale ones the rings to come.
pub view Forecast() {
  live floor = world.scene.floor

  <path
    class="forecast"
    class.bright={hand.is_dragging}
    d={ink.dots(world.pale_dots.map(spot => spot.at))}
  />
  <path class="promised" d={ink.dots(@floor.promised().map(spot => spot.at))}/>
}

pub view Lure() {
  if world.tuning.lure is some(at) and world.can_be_lured {
    <circle class="lure" cx={at.x} cy={at.y} r="9"/>
  }
}

// This does for the keyboard what a press on the whale does. It starts out at the mouth.
pub view LureHandle() {
  live at = world.tuning.lure else world.scene.site

  <g
    class="lure-handle"
    transform="translate({ink.pair(@at)})"
    tabindex={@tab_stop}
    role="application"
    aria-label="Where the hagfish eats. The arrow keys move it."
    on.keydown={if nudged(@at, event) is some(to) { world.lure_to(ground.whale.nearest(to)) }}
  >
    <circle r="24"/>
    <text y="44">"eat here"</text>
  </g>
}

// These do for the keyboard what dragging a mark does. They're apart from the marks' drawing, which
// has to be under the posts' handles but comes after them in the order of Tab.
pub view MarkHandles() {
  for i, mark in world.waiting_marks {
    <g
      class="mark-handle"
      transform="translate({ink.pair(mark.at)})"
      tabindex={@tab_stop}
      role="application"
      aria-label="Mark {i + 1}. The arrow keys move it, finely with Shift."
      on.keydown={nudge_mark(mark.id, event)}
    >
      <circle r="34"/>
    </g>
  }
}

fn nudge_mark(id: Int, event: KeyEvent) {
  mark = world.waiting_marks.first_where(it => it.id == id) else return
  if finely_nudged(mark.at, event) is some(to) { world.move_mark(id, to) }
}

// This does for the keyboard what a press on the floor does. It stays once the floor is finished,
// since rings can still be read.
pub view FloorCursor() {
  var at = point(600.0, 650.0)

  fn take_key(event: KeyEvent) {
    if finely_nudged(@at, event) is some(to) {
      @at = ground.floor.nearest(to)
    } else if event.key is "Enter" | " " {
      event.prevent_default()

      // A key that's held would set a mark and remove it by turns.
      if not event.repeat { hand.press_by_key(@at) }
    }
  }

  <g
    class="floor-cursor"
    transform="translate({ink.pair(@at)})"
    tabindex="0"
    role="application"
    aria-label="A place on the floor. The arrow keys move it, finely with Shift. Enter sets or removes a mark there, or reads a ring."
    on.keydown={take_key(event)}
  >
    <circle r="24"/>
    <path d="M-32 0h14M32 0h-14M0-32v14M0 32v-14"/>
    <text y="52">"Enter to press"</text>
  </g>
}
