// Everything that a visitor can adjust. The engine only reads this, so no control can reach a knot
// that's already tied, or a tile.
import ../shapes/plane { Point }
import ./knot { Tie }
import ./posts { Posts }
import ./rosette { Pattern, spread_for }

pub const thickest_slime = 10
pub const most_knots = 5

pub type Slime = Int where 1 <= it <= thickest_slime
pub type KnotCount = Int where 1 <= it <= most_knots

pub data Tuning {
  tie: Tie = Tie { kind: :simple, girth: :stout },
  knots: KnotCount = 2,
  slime: Slime = 4,
  posts: Posts = Posts(),
  // Where the hagfish has been asked to eat.
  lure: Point? = none,
}

// How fast knots slide, in units a second.
pub fn speed(slime: Slime) -> Size { 160 + 70 * slime }

claim every thin: Slime {
  every thick: Slime {
    if thin < thick { 0 < speed(thin) < speed(thick) }
  }
}

pub fn Tuning.pattern(self) -> Pattern {
  Pattern {
    swing: @posts.swing(),
    spread: spread_for(@slime),
    on_point: @tie.kind == :figure_eight,
    posts: @posts,
  }
}

// Goes back to the posts, the kind of knot and the slime that gave a pattern, if they were
// recorded.
pub fn Tuning.repeating(self, pattern: Pattern) -> Tuning? {
  Tuning {
    ..self,
    posts: try pattern.posts,
    tie: Tie { ..@tie, kind: pattern.kind() },
    slime: pattern.slime(),
  }
}

// Whatever has been changed since, the posts, the kind of knot and the slime come back exactly, and
// the other dials and the lure stay.
pub proof fn repeats(then: Tuning, now: Tuning) {
  claim then.pattern().kind() == then.tie.kind and then.pattern().slime() == then.slime
  claim now.repeating(then.pattern()) is some(back)
    and identical(back.posts, then.posts)
    and back.tie == Tie { kind: then.tie.kind, girth: now.tie.girth }
    and back.slime == then.slime
    and back.knots == now.knots
    and identical(back.lure, now.lure)

  // Rounding leaves the spread well within half a notch of its slime.
  prove (then.pattern().spread / 0.3 - F64(then.slime)).abs() <= 0.001
}
