import ./rules/scene { biggest_move_in_drag }

test "the body doesn't jump when the first post is dragged through the second" {
  var dials = Tuning {}, opened = opening_scene(whale.lay(face.eyes))
  opened.advance(1000, dials)
  expect biggest_move_in_drag(edit opened, edit dials, 0, point(700.0, 500.0), 8.0) < 60.0
}

// The fingerprint is that of the floor which the page laid before it had marks.
test "a first visit that's left alone lays the floor that it always has" {
  var visit = opening_scene(whale.lay(face.eyes))
  while visit.landed() < 1818 { visit.advance(1000, Tuning {}) }

  expect visit.memo().fingerprint == 4269003977.65759
}
