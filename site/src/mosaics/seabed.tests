test "an unbroken band of bronze runs along the top of the floor, and none lies on the floor" {
  bronze = lay().filter(tile => tile.stone == :bronze).map(tile => tile.home.at)
  band = bronze.filter(at => 380.0 < at.y < 394.0)
  for x in 20..=1180 { expect band.any(at => (at.x - F64(x)).abs() <= 7.0) }

  expect not bronze.any(at => ground.floor.holds(at))
}
