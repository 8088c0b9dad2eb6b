// The page's state: how the hagfish is tuned, and how far it has got.
import router
import storage
import ./keeper
import ./mosaics/face
import ./mosaics/whale
import ./rules/body { Body }
import ./rules/floor { Ring }
import ./rules/marks { Refusal }
import ./rules/picture { Picture }
import ./rules/posts { Post }
import ./rules/rosette { Pattern }
import ./rules/scene { Scene }
import ./rules/tuning { Tuning }
import ./rules/work { Pace, Work }
import ./shapes/plane { Point, point }

// How many tiles are on the floor when a first visit opens.
const head_start = 96

// The longest that a running page goes without being kept.
const keeping_interval = 1s

// This only stands in until `open` has run, which is before anything is drawn.
const no_scene = Scene(Picture { tiles: [], soft_spots: [] }, Tuning {})

pub var tuning = Tuning {}
pub var scene = no_scene
pub var pace = Pace.slow
pub var was_unreadable = false

// The ring that's being read. This isn't part of the work, so it isn't kept.
pub var picked_ring: Ring? = none

// Why the last press on the floor set no mark.
pub var refusal: Refusal? = none

// A mark's number changes when an earlier one goes, so whatever has hold of it goes by its id.
pub data Mark { key id: Int, at: Point }

// Marks are only used up from the front, so the last of these are the ids of those that wait.
var mark_ids: List<Int> = []
var next_mark_id = 0

// The floor remembers an adjustment that's been undone, so this never turns false again.
var has_been_tuned = false

// The scene changes in every frame. These seldom do, so a view that reads them is seldom redrawn.
pub live picture = @scene.picture
pub live ledger = @scene.engine.ledger
pub live throws = @scene.throws
pub live landed = @scene.landed()
pub live is_finished = @scene.engine.is_finished()
pub live is_all_laid = @landed == @ledger.total
live marked_places = @scene.floor.marks.places

pub live waiting_marks = List.filled_by(@marked_places.size, i => {
  Mark { id: @mark_ids[@mark_ids.size - @marked_places.size + i], at: @marked_places[i] }
})

pub live pattern = @tuning.pattern()

pub live body = @scene.body()

// This is a task, and not the scene's first value, because nothing can call a task. So app.stet can
// claim that only this makes the opening scene or brings back kept work.
task open {
  run while not keeper.has_opened

  whole = whale.lay(face.eyes)
  earlier = keeper.open()
  if earlier is some(text) and Work.read(text, whole) is some((kept, recalled)) {
    @scene = recalled
    @tuning = kept.tuning
    @pace = kept.pace
    @has_been_tuned = kept.has_been_tuned
    for _ in 0..@marked_places.size { add_mark_id() }
  } else {
    @scene = opening_scene(whole)
    @was_unreadable = earlier is not none
  }

  if Window.matches_media("(prefers-reduced-motion: reduce)") { @pace = :still }
}

// A first visit opens on work that's under way: a rosette has been begun, and the next few bites
// will reach an eye.
fn opening_scene(picture: Picture) -> Scene {
  claim identical(result.picture, picture)

  beside_eye = Tuning { lure: face.eyes[1] + point(105.0, 10.0) }
  var opening = Scene(picture, beside_eye)

  // Long strides are cheaper, and only the last stroke has to be stopped just as it ends.
  while opening.engine.ledger.picture.size > picture.tiles.size - head_start {
    opening.advance(1000, beside_eye)
  }

  while opening.throws.size < head_start or opening.engine.train.stroke == :wiping {
    opening.advance(100, beside_eye)
  }

  opening
}

task run {
  var last_frame = (await Window.next_frame()).to_int_clamped()
  loop {
    now = (await Window.next_frame()).to_int_clamped()

    // A hidden tab gets no frames, so a long gap counts as a short one.
    ms = (now - last_frame).clamp(0, 250)
    last_frame = now
    if @pace == :still {
      @scene.follow_posts(ms, @tuning)
    } else {
      @scene.advance(ms * @pace.rate, @tuning)
    }
  }
}

task notice_tuning {
  run while @tuning != Tuning {}

  @has_been_tuned = true
}

// This runs as the page opens, too.
task take_over {
  restart on @tuning

  keeper.take_over()
}

// Another tab may have taken over, or written once more before it heard that this one had.
live other_tabs = storage.watch(keeper.key_prefix, on.outside_change: keep())

// In a pause, the body still has to settle round the posts.
live paused_body: Body? = if @pace == :still { @body } else { none }

// A tab can go without warning, so each of these changes is kept before it's drawn.
task keep_up {
  restart on @tuning, @pace, @landed, @paused_body

  loop {
    keep()
    await sleep(keeping_interval)
  }
}

fn keep() {
  keeper.keep(Work {
    scene: @scene.memo(),
    tuning: @tuning,
    pace: @pace,
    has_been_tuned: @has_been_tuned,
  })
}

task guard_the_floor {
  run while @has_been_tuned and keeper.standing != :kept

  await router.ask_before_leaving("Leave, and lose your rosettes?")
}

pub fn set_pace(pace: Pace) { @pace = pace }

// Puts the whale back whole, and clears the floor and its marks. The posts and the dials stay as
// they are.
pub fn start_over() {
  @tuning.lure = none
  @scene = Scene(@picture, @tuning)
  pick(none)
  keeper.take_over()
  keep()
}

// An adjustment that may leave the tuning as it was has to take over for itself.
fn note_adjustment() {
  @has_been_tuned = true
  @refusal = none
  keeper.take_over()
  keep()
}

pub fn repeat(pattern: Pattern) {
  @tuning = @tuning.repeating(pattern) else return
  note_adjustment()
}

pub fn retune(tuning: Tuning) { @tuning = tuning }

pub fn move_post(post: Post, to: Point) { @tuning.posts.move(post, to) }

// The lure isn't drawn once the last tile has been flicked, and a change that can't be seen mustn't
// take over from another tab.
pub fn lure_to(place: Point) {
  if not @is_finished { @tuning.lure = place }
}

pub fn set_mark(at: Point) {
  @refusal = @scene.set_mark(at)
  if @refusal is not none { return }
  add_mark_id()
  note_adjustment()
}

fn add_mark_id() {
  @mark_ids.push(@next_mark_id)
  @next_mark_id += 1
}

// Gives none for a mark that has been used up or removed.
pub fn index_of_mark(id: Int) -> Int? { @waiting_marks.find_where(mark => mark.id == id) }

pub fn move_mark(id: Int, to: Point) {
  index = index_of_mark(id) else return
  from = @marked_places[index]
  @scene.move_mark(index, to)
  if @marked_places[index] != from { note_adjustment() }
}

pub fn remove_mark(id: Int) {
  index = index_of_mark(id) else return
  @scene.remove_mark(index)
  @mark_ids.retain(other => other != id)
  note_adjustment()
}

// This only shows in the pale dots, so it's no adjustment unless they're drawn and it changes them.
pub fn move_on() {
  before = @scene.floor.forecast(@pattern)
  @scene.move_on()
  if not @is_finished and @scene.floor.forecast(@pattern) != before {
    note_adjustment()
  } else {
    keep()
  }
}

pub fn pick(ring: Ring?) {
  @picked_ring = ring
  @refusal = none
}
