// The dots on the floor that show what the tail will lay.
import ../hand
import ../world
import ./ink

// Gold dots mark the rest of each ring that's been begun, and pale ones the rings to come.
pub view Dots() {
  <path
    class="forecast"
    class.bright={hand.is_dragging}
    d={ink.dots(world.pale_dots.map(spot => spot.at))}
  />
  <path class="promised" d={ink.dots(world.gold_dots.map(spot => spot.at))}/>
}
