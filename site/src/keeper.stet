// Keeps this tab's work in the browser, for as long as it's this tab's turn.
import page
import ./rules/work { Work }

pub const key_prefix = "hagfish/"

// The work is all under one key, so that it's replaced whole, and two tabs can't mix theirs.
const work_key = "{key_prefix}work"

// This holds the ticket of the tab whose turn it is.
const turn_key = "{key_prefix}turn"

pub type Standing = kept | refused | displaced

pub var standing = Standing.kept

// This is here so that no other file can set it back, and have the page open a second time.
pub var has_opened = false

var ticket = ""

// Whose turn it was when this tab last took over. Storage may be too full to say so at once.
var ousted: Text? = none

// Gives what an earlier visit kept.
pub fn open() -> Text? {
  @has_opened = true
  Storage.get(:local, work_key)
}

// Makes it this tab's turn, from the next `keep` on.
pub fn take_over() {
  @ticket = page.uuid()
  @ousted = Storage.get(:local, turn_key)
}

pub fn keep(work: Work) {
  turn = Storage.get(:local, turn_key)
  if turn is not none and turn != @ticket and turn != @ousted {
    @standing = :displaced
    return
  }

  // Writing a turn that's already ours could undo another tab's taking over.
  has_turn = turn == @ticket or Storage.set(:local, turn_key, @ticket)
  @standing = if has_turn and Storage.set(:local, work_key, work.write()) {
    :kept
  } else {
    :refused
  }
}
