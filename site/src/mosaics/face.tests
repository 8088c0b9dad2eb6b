import ../shapes/scatter { Scatter }

test "all of the face is under the whale" {
  var cover = Scatter()
  for tile in whale.lay([]).tiles { cover.add(tile.home.at) }

  for tile in lay() { expect not cover.has_room(tile.home.at, whale.mortar_reach) }
}

test "the pupils stay in their sockets, wherever they look" (x: i16, y: i16) {
  for i, eye in eyes {
    expect curve.encloses(sockets[i], eye + glance(point(F64(x), F64(y))))
  }
}
