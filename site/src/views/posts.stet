// The three posts, and the handles by which they're moved.
import ../hand
import ../keys { nudged }
import ../rules/posts { Post }
import ../world
import ./handles { Label }
import ./ink
import ./wording { effect }

// Each post is the stump of a fluted column. The hagfish passes over these.
pub view Stumps() {
  for post, at in world.tuning.posts.places key post {
    <g transform="translate({ink.pair(at)})">
      <circle class="shadow" cx="5" cy="8" r={posts.radius + 1.0}/>
      <circle class="marble" r={posts.radius}/>
      <circle class="flutes" r={posts.radius - 1.0} pathLength="14"/>
      <circle class="boss" r="9"/>
      <path
        class="arrows"
        d="M0-7l2.6 3.4h-5.2zM0 7l2.6-3.4h-5.2zM-7 0l3.4 2.6v-5.2zM7 0l-3.4 2.6v-5.2z"
      />
    </g>
  }
}

// These are on top of everything, so that a post can always be taken hold of.
pub view PostHandles() {
  for post, at in world.tuning.posts.places key post {
    <g
      class="post"
      class.pointed-at={hand.is_pointing_at(at)}
      class.held={hand.is_holding(:post(post))}
      transform="translate({ink.pair(at)})"
      tabindex={handles.tab_stop}
      role="application"
      aria-label="Post {post + 1}, {effect(post, world.pattern.swing)}. The arrow keys move it."
      on.keydown={nudge_post(post, event)}
    >
      <circle r={hand.mouse_reach}/>
      <Label y="56">{effect(post, world.pattern.swing)}</Label>
    </g>
  }
}

fn nudge_post(post: Post, event: KeyEvent) {
  if nudged(world.tuning.posts.places[post], event) is some(to) { world.move_post(post, to) }
}
