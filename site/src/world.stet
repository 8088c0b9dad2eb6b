// The page's state: how the hagfish is tuned, and how far it has got.
import ./mosaics/face
import ./mosaics/whale
import ./rules/posts { Post }
import ./rules/scene { Scene }
import ./rules/tuning { Tuning }
import ./shapes/plane { Point }

pub live picture = whale.lay(face.eyes)

pub var tuning = Tuning {}
pub var scene = Scene(@picture, @tuning)

// The scene changes in every frame. These seldom do, so a view that reads them is seldom redrawn.
pub live ledger = @scene.engine.ledger
pub live throws = @scene.throws
pub live landed = @scene.landed()
pub live is_finished = @scene.engine.is_finished()
pub live pattern = @tuning.pattern()

pub live body = @scene.body(@tuning)

task run {
  var last_frame = (await Window.next_frame()).to_int_clamped()
  loop {
    now = (await Window.next_frame()).to_int_clamped()

    // A hidden tab gets no frames, so a long gap counts as a short one.
    @scene.advance((now - last_frame).clamp(0, 250), @picture, @tuning)
    last_frame = now
  }
}

pub fn retune(tuning: Tuning) { @tuning = tuning }

pub fn move_post(post: Post, to: Point) { @tuning.posts.move(post, to) }
