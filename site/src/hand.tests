import test_tabs { BrowserTab, css, wait }
import ./testing/driving { drag, go_down, handle, open_page, water }
import ./testing/screen {
  dots_of, drawn_body, pieces, places_of, post_places, swing_shown, tiles_in,
}

with test_tabs

// A pointer lands on whole pixels, which are a little larger than the seabed's units.
fn is_at(tab: BrowserTab, post: Int, x: F64, y: F64) -> Bool {
  distance(post_places(tab)[post], point(x, y)) < 2.0
}

test "a post follows a drag from where it was taken, and stays where it's let go" {
  tab = open_page()
  drag(tab, (380.0, 460.0), (210.0, 605.0))
  tab.point_at(water(), 100.0, 800.0)
  expect is_at(tab, 0, 200.0, 600.0)
}

test "the body follows a dragged post, and is as long as ever on the way" {
  pace = each("Run", "Pause")
  tab = open_page()
  tab.click(pace)
  drag(tab, (370.0, 455.0), (200.0, 600.0))
  for _ in 0..4 {
    wait(250ms)
    expect curve.length(drawn_body(tab)).is_near(1680.0, 1.0)
  }

  expect drawn_body(tab).any(joint => distance(joint, point(200.0, 600.0)) < 40.0)
}

test "the arrow keys move a post, but not off the floor" {
  tab = open_page()
  tab.focus(handle(1))
  tab.press("left")
  for _ in 0..6 { tab.press("up") }

  expect post_places(tab)[0] == point(355.0, 419.0)
}

test "two fingers drag two posts, and an interruption lets go of both" {
  tab = open_page()
  tab.finger_down(water(), 370.0, 455.0, finger: 1)
  tab.finger_down(water(), 580.0, 500.0, finger: 2)
  tab.finger_move(water(), 200.0, 500.0, finger: 1)
  tab.finger_move(water(), 800.0, 500.0, finger: 2)
  expect is_at(tab, 0, 200.0, 500.0) and is_at(tab, 1, 800.0, 500.0)
  expect tab.count(css(".post.held")) == 2
  tab.cancel_touch()
  expect tab.count(css(".post.held")) == 0
}

test "a post's label only shows while it's pointed at, held or focused" {
  tab = open_page()
  labels = css(".post text")
  expect tab.texts(labels) == [] and swing_shown(tab) == "6 petals, 70% deep, 0% curl"
  tab.press("tab")
  expect tab.texts(labels) == ["6 petals"]
  tab.focus("Pause")
  tab.point_at(water(), 580.0, 500.0)
  expect tab.texts(labels) == ["70% deep"]

  // The pointer goes further than the post can.
  go_down(tab, 520.0, 665.0)
  tab.point_at(water(), 520.0, 930.0)
  expect tab.texts(labels) == ["50% curl"]
  tab.pointer_up()
  expect tab.texts(labels) == []
}

test "posts in a row promise round ripples, and tiles then land on the dots" {
  set_time_limit(120s)
  tab = open_page()
  wait(1s)  // The page opens with a few tiles still adrift.
  drag(tab, (370.0, 455.0), (850.0, 800.0))
  drag(tab, (520.0, 665.0), (500.0, 800.0))
  drag(tab, (580.0, 500.0), (675.0, 800.0))
  expect swing_shown(tab) == "7 petals, flat ripples, 0% curl"

  // The tail aims 230 beyond the last post, and keeps 130 from the floor's edge.
  // The seventh dot is the middle of the heart.
  dots = dots_of(tab, ".forecast")
  expect distance(dots[6], point(270.0, 764.0)) < 3.0
  radii = dots[dots.size - 40..].map(dot => distance(dot, dots[6]))
  expect radii.all(radius => radius.is_near(radii[0], 0.5))

  // The rings that were open are finished first. Four cycles lay 96 tiles.
  (promised, earlier) = (dots_of(tab, ".promised"), tiles_in(tab, ".settled"))
  wait(60s)
  landed = tiles_in(tab, ".settled").filter(tile => not earlier.has(tile))
  on_forecast = landed.count(tile => dots.any(dot => distance(dot, tile) < 4.0))
  on_promised = landed.count(tile => promised.any(dot => distance(dot, tile) < 4.0))
  expect landed.size == 96 and on_forecast + on_promised == 96 and on_forecast > 24
}

test "the eyes under the whale follow the pointer" {
  tab = open_page()
  tab.point_at(water(), 60.0, 200.0)
  expect places_of(tab, ".iris")[0].x < -15.0
  tab.point_at(water(), 1100.0, 200.0)
  expect places_of(tab, ".iris")[0].x > 15.0
}

test "a press on the whale lures the hagfish there, and a press on the floor doesn't" {
  tab = open_page()
  drag(tab, (1000.0, 800.0), (1000.0, 800.0))
  expect tab.count(css(".lure")) == 0

  drag(tab, (850.0, 260.0), (850.0, 260.0))
  expect tab.count(css(".lure")) == 1
  expect tiles_in(tab, ".in-picture").any(tile => distance(tile, point(850.0, 260.0)) < 12.0)
  wait(6s)
  expect not tiles_in(tab, ".in-picture").any(tile => distance(tile, point(850.0, 260.0)) < 12.0)
}

test "the keyboard alone can choose where the hagfish eats" {
  tab = open_page()
  for _ in 0..4 {
    tab.press("tab")
    tab.press("right")
  }

  expect tab.count(css(".lure")) == 1
}

// Presses whichever arrow leads toward a place, until the lure is there.
fn steer_lure(tab: BrowserTab, to: Point) {
  for _ in 0..100 {
    way = to - lure_place(tab)
    if max(way.x.abs(), way.y.abs()) <= 8.0 { return }
    if way.x.abs() > way.y.abs() {
      tab.press(if way.x < 0.0 { "left" } else { "right" })
    } else {
      tab.press(if way.y < 0.0 { "up" } else { "down" })
    }
  }

  panic("the lure should get there")
}

fn lure_place(tab: BrowserTab) -> Point {
  numbers = ["cx", "cy"].map(name => tab.attribute(css(".lure"), name) else "")
  pieces("M{numbers.join(" ")}")[0][0]
}

test "the arrow keys can have the whale eaten at its furthest point in any direction" {
  set_time_limit(120s)
  tab = open_page()
  tab.type("Slime", "10")
  tab.press_in(css(".lure-handle"), "right")
  for way in [point(-1.0, 0.0), point(0.0, 1.0), point(1.0, 0.0), point(0.0, -1.0)] {
    goal = tiles_in(tab, ".in-picture").max_by(tile => tile.dot(way)) else panic("no whale")
    steer_lure(tab, goal)
    wait(11s)
    expect not tiles_in(tab, ".in-picture").has(goal)
  }
}
