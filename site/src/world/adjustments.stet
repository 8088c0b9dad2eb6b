// What counts as an adjustment, and what follows from one.
//
// An adjustment is a change that the visitor makes to the work, and can see. It makes this tab's
// work the one that's kept, which may cost another tab its floor. So a press that shows nothing
// isn't one, and nor is reading a ring or changing the pace. Use these is the one exception: it
// counts even when the settings are already the ring's.
part of world

// Each of these takes over from any other tab. Start over does so without being an adjustment, so
// it never makes the browser ask before the page is left. `tuning` is a dial, a post or the lure,
// and the panel's reason for setting no mark is meant to stay while those are changed.
table Change | is_adjustment: Bool | clears_refusal: Bool {
  tuning     | true                | false
  marks      | true                | true
  move_on    | true                | true
  use_these  | true                | true
  start_over | false               | true
}

// The floor remembers an adjustment that's been undone, so this never turns false again.
pub var has_been_adjusted = false

fn note(change: Change) {
  if change.is_adjustment { @has_been_adjusted = true }
  if change.clears_refusal { @refusal = none }
  keeper.take_over()
  keeper.keep_at_once()
}

pub fn retune(tuning: Tuning) {
  if tuning == @tuning { return }
  @tuning = tuning
  note(:tuning)
}

pub fn move_post(post: Post, to: Point) {
  var moved = copy @tuning
  moved.posts.move(post, to)
  retune(moved)
}

pub fn lure_to(place: Point) {
  if @can_be_lured { retune(Tuning { ..@tuning, lure: place }) }
}

pub fn set_mark(at: Point) {
  @refusal = @scene.set_mark(at)
  if @refusal is none { note(:marks) }
}

pub fn move_mark(id: Int, to: Point) {
  index = index_of_mark(id) else return
  from = @waiting_marks[index].at
  @scene.move_mark(index, to)
  if @waiting_marks[index].at != from { note(:marks) }
}

pub fn remove_mark(id: Int) {
  index = index_of_mark(id) else return
  @scene.remove_mark(index)
  note(:marks)
}

// This only shows in the pale dots. The floor records it even if they stay as they were.
pub fn move_on() {
  before = @pale_dots
  @scene.move_on()
  if @pale_dots != before { note(:move_on) } else { keeper.keep_at_once() }
}

pub fn use_these(pattern: Pattern) {
  @tuning = @tuning.repeating(pattern) else return
  note(:use_these)
}

// Puts the whale back whole, and clears the lure, the floor and its marks. The posts and the dials
// stay as they are.
pub fn start_over() {
  @tuning.lure = none
  @scene = Scene(@picture, @tuning)
  @picked_ring = none
  note(:start_over)
}
