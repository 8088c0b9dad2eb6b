pub fn posts_at(first: Point, second: Point, third: Point) -> Posts {
  Posts { places: [first, second, third] }
}

test "posts in a straight line from the whale give plain ripples" {
  swing = posts_at(point(500.0, 420.0), point(500.0, 580.0), point(500.0, 740.0)).swing()
  expect swing == Swing { aim: point(500.0, 764.0), petals: 3, depth: 0, curl: 0 }
}

test "two right angles and a long reach give a curled rosette" {
  swing = posts_at(point(500.0, 420.0), point(700.0, 420.0), point(700.0, 740.0)).swing()
  expect swing == Swing { aim: point(930.0, 740.0), petals: 5, depth: 60, curl: 50 }
}

test "a post that's pushed into another stops short of it" {
  var posts = posts_at(point(200.0, 500.0), point(600.0, 500.0), point(900.0, 800.0))
  posts.move(0, point(590.0, 500.0))
  expect distance(posts.places[0], point(450.0, 500.0)) < 0.1
  posts.move(0, point(600.0, 500.0))
  expect distance(posts.places[0], point(450.0, 500.0)) < 0.1
}

test "posts keep apart wherever they're dragged" (moves: List<(Post, u8, u8)>) {
  var posts = Posts()
  for (post, x, y) in moves {
    posts.move(post, point(F64(x) * 6.0 - 100.0, F64(y) * 4.0))
    for i in 0..count {
      expect distance(posts.places[i], posts.places[(i + 1) % count]) >= least_gap
    }
  }
}
