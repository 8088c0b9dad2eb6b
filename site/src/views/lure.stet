// The lure, which shows where on the whale the hagfish has been asked to eat.
import ../keys { nudged }
import ../rules/ground
import ../world
import ./handles { KeyHandle, Label }

pub view Lure() {
  if world.tuning.lure is some(at) and world.can_be_lured {
    <circle class="lure" cx={at.x} cy={at.y} r="9"/>
  }
}

// This does for the keyboard what a press on the whale does. It starts out at the mouth.
pub view LureHandle() {
  live at = world.tuning.lure else world.scene.site

  <KeyHandle
    class="lure-handle"
    at={@at}
    tabindex={handles.tab_stop}
    aria-label="Where the hagfish eats. The arrow keys move it."
    on.keydown={if nudged(@at, event) is some(to) { world.lure_to(ground.whale.nearest(to)) }}
  >
    <circle r="24"/>
    <Label y="44">"eat here"</Label>
  </KeyHandle>
}
