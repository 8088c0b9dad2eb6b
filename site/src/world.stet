// The page's state: how the hagfish is tuned, and how far it has got.
import router
import ./mosaics/face
import ./mosaics/whale
import ./rules/picture { Picture }
import ./rules/posts { Post }
import ./rules/scene { Scene }
import ./rules/tuning { Tuning }
import ./rules/work { Pace }
import ./shapes/plane { Point, point }

// How many tiles are on the floor when the page opens.
const head_start = 96

// This only stands in until `open` has run, which is before anything is drawn.
const no_scene = Scene(Picture { tiles: [], soft_spots: [] }, Tuning {})

pub var tuning = Tuning {}
pub var scene = no_scene

pub var pace: Pace = if Window.matches_media("(prefers-reduced-motion: reduce)") {
  :still
} else {
  :slow
}

// The scene changes in every frame. These seldom do, so a view that reads them is seldom redrawn.
pub live picture = @scene.picture
pub live ledger = @scene.engine.ledger
pub live throws = @scene.throws
pub live landed = @scene.landed()
pub live is_finished = @scene.engine.is_finished()
pub live is_all_laid = @landed == @ledger.total
pub live pattern = @tuning.pattern()

pub live body = @scene.body()

var is_open = false

// This is a task, and not the scene's first value, because nothing can call a task. So app.stet can
// claim that the opening scene is only made here.
task open {
  run while not @is_open

  @is_open = true
  @scene = opening_scene(whale.lay(face.eyes))
}

// The page opens on work that's under way: a rosette has been begun, and the next few bites will
// reach an eye.
fn opening_scene(picture: Picture) -> Scene {
  claim identical(result.picture, picture)

  beside_eye = Tuning { lure: face.eyes[1] + point(105.0, 10.0) }
  var opening = Scene(picture, beside_eye)

  // Long strides are cheaper, and only the last stroke has to be stopped just as it ends.
  while opening.engine.ledger.picture.size > picture.tiles.size - head_start {
    opening.advance(1000, beside_eye)
  }

  while opening.throws.size < head_start or opening.engine.train.stroke == :wiping {
    opening.advance(100, beside_eye)
  }

  opening
}

task run {
  var last_frame = (await Window.next_frame()).to_int_clamped()
  loop {
    now = (await Window.next_frame()).to_int_clamped()

    // A hidden tab gets no frames, so a long gap counts as a short one.
    ms = (now - last_frame).clamp(0, 250)
    last_frame = now
    if @pace == :still {
      @scene.follow_posts(ms, @tuning)
    } else {
      @scene.advance(ms * @pace.rate, @tuning)
    }
  }
}

// The floor remembers an adjustment that's been undone, so this never turns false again.
var has_been_tuned = false

task notice_tuning {
  run while @tuning != Tuning {}

  @has_been_tuned = true
}

task guard_the_floor {
  run while @has_been_tuned

  await router.ask_before_leaving("Leave, and lose your rosettes?")
}

pub fn set_pace(pace: Pace) { @pace = pace }

// Puts the whale back whole. The posts and the dials stay as they are.
pub fn start_over() {
  @tuning.lure = none
  @scene = Scene(@picture, @tuning)
}

pub fn retune(tuning: Tuning) { @tuning = tuning }

pub fn move_post(post: Post, to: Point) { @tuning.posts.move(post, to) }

pub fn lure_to(place: Point) { @tuning.lure = place }
