test "a course is laid a pitch apart, and gives way to one that it crosses" {
  var paver = Paver(10.0)
  paver.course([point(120.0, 100.0), point(120.0, 110.0)], _ => :gold)
  paver.course([point(100.0, 100.0), point(150.0, 100.0)], _ => :lapis)
  expect paver.finish().map(tile => tile.home.at.x) == [120.0, 100.0, 110.0, 127.5, 137.5]
}

test "crowded tiles are cut so that they don't touch" {
  var paver = Paver(10.0)
  paver.lay(Spot { at: point(100.0, 100.0), angle: 0.0 }, :gold)
  paver.lay(Spot { at: point(108.0, 100.0), angle: 0.0 }, :gold)
  tiles = paver.finish()
  expect tiles[0].corners.all(corner => corner.x < 4.0)
  expect tiles[1].corners.all(corner => corner.x > -4.0)
}
