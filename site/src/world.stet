// The page's state: how the hagfish is tuned, and how far it has got. Its parts open the page, run
// the frames and make the visitor's adjustments.
import ./keeper
import ./mosaics/face
import ./mosaics/whale
import ./rules/marks { Refusal }
import ./rules/picture { Picture }
import ./rules/posts { Post }
import ./rules/rosette { Pattern, Ring }
import ./rules/scene { Scene }
import ./rules/tile { Spot }
import ./rules/tuning { Tuning }
import ./rules/work { Pace, Work }
import ./shapes/plane { Point, point }

part world/opening, world/frames, world/adjustments

// This only stands in until `open` has run, which is before anything is drawn.
const no_scene = Scene(Picture { tiles: [], soft_spots: [] }, Tuning {})

pub var tuning = Tuning {}
pub var scene = no_scene
pub var pace = Pace.slow

// The ring that's being read. This isn't part of the work, so it isn't kept.
pub var picked_ring: Ring? = none

// Why the last press on the floor set no mark.
pub var refusal: Refusal? = none

// A mark's number changes when an earlier one goes, so whatever has hold of it goes by its id.
pub data Mark { key id: Int, at: Point }

// Marks are only used up from the front, so the last of these are the ids of those that wait.
var mark_ids: List<Int> = []
var next_mark_id = 0

// The scene changes in every frame. These seldom do, so a view that reads them is seldom redrawn.
pub live picture = @scene.picture
pub live ledger = @scene.engine.ledger
pub live throws = @scene.throws
pub live landed = @scene.landed()
pub live is_finished = @scene.engine.is_finished()
pub live is_all_laid = @landed == @ledger.total
live floor = @scene.floor
live marked_places = @scene.floor.marks.places

pub live waiting_marks = List.filled_by(@marked_places.size, i => {
  Mark { id: @mark_ids[@mark_ids.size - @marked_places.size + i], at: @marked_places[i] }
})

pub live pattern = @tuning.pattern()

// The lure and the dots go once the last tile has been flicked.
pub live can_be_lured = not @is_finished
pub live pale_dots: List<Spot> = if @is_finished { [] } else { @floor.forecast(@pattern) }

pub live body = @scene.body()

fn add_mark_id() {
  @mark_ids.push(@next_mark_id)
  @next_mark_id += 1
}

// Gives none for a mark that has been used up or removed.
pub fn index_of_mark(id: Int) -> Int? { @waiting_marks.find_where(mark => mark.id == id) }

pub fn pick(ring: Ring?) {
  @picked_ring = ring
  @refusal = none
}
