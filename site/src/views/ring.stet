// The ring that's being read: its tiles on the floor, and what made it in the panel.
import icons { Icon }
import ../presses
import ../rules/rosette { Ring }
import ../rules/tuning { thickest_slime }
import ../world
import ./ink
import ./mosaics
import ./tiles { Tiles }
import ./wording

// The rest of the floor is dimmed, and these are drawn over it. Tiles join them as they land.
pub view PickedOut(ring: Ring) {
  live thrown = throws_into(ring)

  if not world.is_all_flicked {
    <path class="picked-spots" d={ink.dots(ring.spots.map(it => it.at))}/>
  }
  <Tiles class="picked" patches={mosaics.settled_patches(@thrown.filter(i => i < world.landed))}/>
}

fn throws_into(ring: Ring) -> List<Int> {
  ring.spots.filter_map(spot => world.throws.find_where(throw => throw.to == spot))
}

// This is there even when it's empty, so that a screen reader hears what's added to it.
pub view Reading() {
  task show_reading {
    run while presses.readings > 0
    restart on presses.readings

    Window.scroll_into_view("reading")
  }

  <div id="reading" class="reading" role="status" tabindex="-1">
    if world.picked_ring?.pattern is some(pattern) {
      <h2>"This ring"</h2>
      if pattern.posts is not none {
        <button class="small" on.click={world.use_these(pattern)}>"Use these"</button>
      }
      <button class="ghost icon small" aria-label="Close the reading" on.click={world.pick(none)}>
        <Icon name={icons.x}/>
      </button>
      <dl>
        <dt>"Posts"</dt>
        <dd>{wording.effects(pattern.swing)}</dd>
        <dt>"Knot"</dt>
        <dd>{pattern.kind().label}</dd>
        <dt>"Slime"</dt>
        <dd>"{pattern.slime()} of {thickest_slime}, {wording.climbing_time(pattern.slime())}"</dd>
      </dl>
    }
  </div>
}
