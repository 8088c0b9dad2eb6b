// The marks on the floor, their handles, and the part of the panel that goes with them.
import icons { Icon }
import ../hand
import ../keys { finely_nudged }
import ../presses
import ../rules/marks { Refusal }
import ../world
import ./handles { KeyHandle }
import ./ink

// These are over the hagfish, which may be paused on one, so they're hollow to hide little of it.
pub view Marks() {
  for i, mark in world.waiting_marks {
    <g
      class="mark"
      class.held={hand.is_holding(:mark(mark.id))}
      transform="translate({ink.pair(mark.at)})"
      role="img"
      aria-label="Mark {i + 1}"
    >
      <circle class="clearing" r={marks.clearing}/>
      <circle class="token" r="17"/>
      <text>{i + 1}</text>
    </g>
  }
}

// These do for the keyboard what dragging a mark does. They're apart from the marks' drawing, which
// has to be under the posts' handles but comes after them in the order of Tab.
pub view MarkHandles() {
  for i, mark in world.waiting_marks {
    <KeyHandle
      class="mark-handle"
      at={mark.at}
      tabindex={handles.tab_stop}
      aria-label="Mark {i + 1}. The arrow keys move it, finely with Shift."
      on.keydown={nudge_mark(mark.id, event)}
    >
      <circle r="34"/>
    </KeyHandle>
  }
}

fn nudge_mark(id: Int, event: KeyEvent) {
  mark = world.waiting_marks.first_where(it => it.id == id) else return
  if finely_nudged(mark.at, event) is some(to) { world.move_mark(id, to) }
}

table reason(refusal: Refusal) -> Str {
  :too_many  => "Six marks were already waiting, so none was set."
  :near_edge => "That's too near an edge of the floor for a mark."
  :near_mark => "That's too near another mark."
  :near_spot => "That's too near a tile or a gold dot for a mark."
  :all_laid  => "The floor is finished, so no more marks can be set."
}

fn advice() -> Text {
  if world.is_all_laid { return "Every tile has been laid." }
  match world.waiting_marks.size {
    0 => "Press bare floor to mark where a rosette will grow."
    1 => "1 mark is waiting. Drag it, or press it to remove it."
    else => "{world.waiting_marks.size} marks are waiting. Drag one, or press it to remove it."
  }
}

pub view Planning() {
  task show_refusal {
    run while presses.refusals > 0
    restart on presses.refusals

    Window.scroll_into_view("planning")
  }

  <section id="planning" class="planning" aria-label="Marks">
    <p role="status" class.refused={world.refusal is not none}>
      if world.refusal is some(refusal) { {reason(refusal)} } else { {advice()} }
    </p>
    <button class="small" disabled={world.is_all_laid} on.click={world.move_on()}>
      <Icon name={icons.skip_forward}/>"Move on"
    </button>
  </section>
}
