// All that's kept from one visit to the next.
import json { Json }
import ./ground
import ./picture { Picture }
import ./scene { Memo, Scene }
import ./tuning { Tuning }

pub table Pace | label: Str | rate: Size {
  still        | "Pause"    | 0
  slow         | "Run"      | 1
  hurried      | "Hurry"    | 4
}

pub data Work { scene: Memo, tuning: Tuning, pace: Pace, has_been_adjusted: Bool }

Work is Json {
  is_saved = true
  has_been_adjusted as "has_been_tuned"
}

pub fn Work.write(self) -> Text { json.encode(self) }

// Gives the work and its scene, or none if any of it can't be read or breaks a rule.
pub fn Work.read(text: Str, picture: Picture) -> (Work, Scene)? {
  claim if result is some((work, scene)) {
    identical(scene.picture, picture) and identical(scene.engine, work.scene.engine)
  }

  work = json.decode_strict<Work>(text) catch _ { return none }
  if work.tuning.lure is some(lure) and not ground.seabed.holds(lure) { return none }
  if not work.tuning.posts.are_apart() { return none }
  scene = try Scene.recall(picture, work.scene)
  (work, scene)
}
