// Opens the page, on the work that was kept or else as on a first visit.
part of world

// How many tiles are on the floor when a first visit opens.
const head_start = 96

pub var was_unreadable = false

// This is a task, and not the scene's first value, because nothing can call a task. So app.stet can
// claim that only this makes the opening scene or brings back kept work.
task open {
  run while not keeper.has_opened

  whole = whale.lay(face.eyes)
  earlier = keeper.open()
  if earlier is some(text) and Work.read(text, whole) is some((kept, recalled)) {
    @scene = recalled
    @tuning = kept.tuning
    @pace = kept.pace
    @has_been_adjusted = kept.has_been_adjusted or kept.tuning != Tuning {}
  } else {
    @scene = opening_scene(whole)
    @was_unreadable = earlier is not none
  }

  if Window.matches_media("(prefers-reduced-motion: reduce)") { @pace = :still }
}

// A first visit opens on work that's under way: a rosette has been begun, and the next few bites
// will reach an eye.
fn opening_scene(picture: Picture) -> Scene {
  claim identical(result.picture, picture)

  beside_eye = Tuning { lure: face.eyes[1] + point(105.0, 10.0) }
  var opening = Scene(picture, beside_eye)

  // Long strides are cheaper, and only the last stroke has to be stopped just as it ends.
  while opening.engine.ledger.picture.size > picture.tiles.size - head_start {
    opening.advance(1000, beside_eye)
  }

  while opening.throws.size < head_start or opening.engine.train.stroke == :wiping {
    opening.advance(100, beside_eye)
  }

  opening
}
