// How the settings are put into words, on the posts, by the dials and in a ring's reading.
import ../rules/body
import ../rules/posts { Post, Swing }
import ../rules/tuning { Slime, speed }

pub fn effects(swing: Swing) -> Text {
  List.filled_by(posts.count, post => effect(post, swing)).join(", ")
}

pub fn effect(post: Post, swing: Swing) -> Text {
  match post {
    0 => "{swing.petals} petals"
    1 if swing.depth == 0 => "flat ripples"
    1 => "{swing.depth}% deep"
    else => "{swing.curl}% curl"
  }
}

pub fn climbing_time(slime: Slime) -> Text {
  seconds = F64(body.length) / F64(speed(slime))
  "{seconds.to_fixed(1)} s from tail to head"
}
