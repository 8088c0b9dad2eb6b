import ../rules/floor { Floor }
import ../rules/ground
import ../rules/posts { Swing }
import ../rules/rosette { Pattern }
import ../shapes/scatter { Scatter }

// Settles the whole whale, checking that each tile gets a place of its own on the floor.
fn settle_whale(pattern_for: fn(Int) -> Pattern) {
  var floor = Floor(), settled = Scatter()
  for i, tile in lay([]).tiles {
    at = floor.settle(tile.stone, pattern_for(i)).at
    expect ground.floor.holds(at) and settled.has_room(at, 8.5)
    settled.add(at)
  }
}

test "the floor holds the whole whale, even in the most wasteful pattern" {
  swing = Swing { aim: point(600.0, 650.0), petals: each(3, 9), depth: 100, curl: 100 }
  settle_whale(_ => Pattern { swing, spread: 3.0, on_point: true })
}

test "the floor holds the whole whale, even if nothing is ever left alone" {
  settle_whale(i => {
    aim = point(176.0 + F64(i * 37 % 848), 530.0 + F64(i * 11 % 234))
    swing = Swing { aim, petals: 3 + i % 7, depth: i % 11 * 10, curl: i % 3 * 50 }
    Pattern { swing, spread: F64(i % 4), on_point: i % 2 == 0 }
  })
}
