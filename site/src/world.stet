// The page's state: how the hagfish is tuned, and how far it has got. Its parts open the page, run
// the frames and make the visitor's adjustments.
import ./keeper
import ./mosaics/face
import ./mosaics/whale
import ./rules/marks { Refusal }
import ./rules/picture { Picture }
import ./rules/posts { Post }
import ./rules/rosette { Pattern, Ring }
import ./rules/scene { Scene }
import ./rules/tile { Spot }
import ./rules/tuning { Tuning }
import ./rules/work { Pace, Work }
import ./shapes/plane { Point, point }

part world/opening, world/frames, world/adjustments

// This only stands in until `open` has run, which is before anything is drawn.
const no_scene = Scene(Picture { tiles: [], soft_spots: [] }, Tuning {})

pub var tuning = Tuning {}
pub var scene = no_scene
pub var pace = Pace.slow

// The ring that's being read. This isn't part of the work, so it isn't kept.
pub var picked_ring: Ring? = none

// Why the last press on the floor set no mark.
pub var refusal: Refusal? = none

// The scene changes in every frame. These seldom do, so a view that reads them is seldom redrawn.
pub live picture = @scene.picture
pub live ledger = @scene.engine.ledger
pub live throws = @scene.throws
pub live landed = @scene.landed()
live floor = @scene.floor
pub live waiting_marks = @scene.floor.marks.waiting

// The last tile leaves the tail, drifts for a while, and then lands, which finishes the floor.
pub live is_all_flicked = @scene.engine.is_all_flicked()
pub live is_all_laid = @scene.is_all_laid()

pub live pattern = @tuning.pattern()

// The lure and the dots go once the last tile has been flicked.
pub live can_be_lured = not @is_all_flicked
pub live pale_dots: List<Spot> = if @is_all_flicked { [] } else { @floor.forecast(@pattern) }
pub live gold_dots: List<Spot> = if @is_all_flicked { [] } else { @floor.promised() }

pub live body = @scene.body()

// Gives none for a mark that has been used up or removed.
pub fn index_of_mark(id: Int) -> Int? { @waiting_marks.find_where(mark => mark.id == id) }

pub fn pick(ring: Ring?) {
  @picked_ring = ring
  @refusal = none
}
