// Keeps this tab's work in the browser, for as long as it's this tab's turn.
import page
import router
import storage
import ./rules/body { Body }
import ./rules/work { Work }
import ./world

const key_prefix = "hagfish/"

// The work is all under one key, so that it's replaced whole, and two tabs can't mix theirs.
const work_key = "{key_prefix}work"

// This holds the ticket of the tab whose turn it is.
const turn_key = "{key_prefix}turn"

// The longest that a running page goes without being kept.
const keeping_interval = 1s

pub type Standing = kept | refused | displaced

pub var standing = Standing.kept

// This is here so that no other file can set it back, and have the page open a second time.
pub var has_opened = false

var ticket = ""

// Whose turn it was when this tab last took over. Storage may be too full to say so at once.
var ousted: Text? = none

// Gives what an earlier visit kept. The tab that was opened last has the turn.
pub fn open() -> Text? {
  @has_opened = true
  take_over()
  Storage.get(:local, work_key)
}

// Makes it this tab's turn, from the next `keep` on.
pub fn take_over() {
  @ticket = page.uuid()
  @ousted = Storage.get(:local, turn_key)
}

// In a pause, the body still has to settle round the posts.
live paused_body: Body? = if world.pace == :still { world.body } else { none }

// A tab can go without warning, so each of these changes is kept before it's drawn.
task keep_up {
  run while @has_opened
  restart on world.pace, world.landed, @paused_body

  loop {
    keep()
    await sleep(keeping_interval)
  }
}

// Has any other change kept before it's drawn.
pub fn keep_at_once() { keep_up.restart() }

// Another tab may have taken over, or written once more before it heard that this one had.
live other_tabs = storage.watch(key_prefix, on.outside_change: keep())

task guard_the_floor {
  run while world.has_been_adjusted and @standing != :kept

  await router.ask_before_leaving("Leave, and lose your rosettes?")
}

fn keep() {
  turn = Storage.get(:local, turn_key)
  if turn is not none and turn != @ticket and turn != @ousted {
    @standing = :displaced
    return
  }

  // Writing a turn that's already ours could undo another tab's taking over.
  has_turn = turn == @ticket or Storage.set(:local, turn_key, @ticket)
  @standing = if has_turn and Storage.set(:local, work_key, current_work().write()) {
    :kept
  } else {
    :refused
  }
}

fn current_work() -> Work {
  Work {
    scene: world.scene.memo(),
    tuning: world.tuning,
    pace: world.pace,
    has_been_adjusted: world.has_been_adjusted,
  }
}
