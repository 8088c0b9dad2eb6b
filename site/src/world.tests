import ./rules/scene { biggest_move_in_drag }

test "the body doesn't jump when the first post is dragged through the second" {
  whole = whale.lay(face.eyes)
  var dials = Tuning {}, opened = opening_scene(whole)
  opened.advance(1000, whole, dials)
  expect biggest_move_in_drag(edit opened, whole, edit dials, 0, point(700.0, 500.0), 8.0) < 60.0
}
