import ./rules/scene { biggest_move_in_drag }

test "the body doesn't jump when the first post is dragged through the second" {
  var dials = Tuning {}, opened = opening_scene(whale.lay(face.eyes))
  opened.advance(1000, dials)
  expect biggest_move_in_drag(edit opened, edit dials, 0, point(700.0, 500.0), 8.0) < 60.0
}
