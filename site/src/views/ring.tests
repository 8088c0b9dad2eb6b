import test_tabs { BrowserTab, becomes_true, css, wait }
import ../rules/body
import ../rules/train { Knot, fine }
import ../shapes/plane { Point, distance, point }
import ../testing/driving { drag, open_page, open_paused, press_at, start_over }
import ../testing/samples { finished_work, kept_before_marks }
import ../testing/screen { dots_of, first_reading, post_places, ring_read, tiles_in }
import ../testing/stored { kept, open_on }

with test_tabs

test "a press picks out a tile's whole ring, and reads what made it and not what's set now" {
  set_time_limit(120s)
  tab = open_page()
  wait(1s)
  tab.click("Pause")
  tab.click("Figure eight")
  tab.type("Slime", "10")
  drag(tab, (520.0, 665.0), (900.0, 700.0))
  expect ring_read(tab) == [] and tab.count(css(".picked")) == 0

  press_at(tab, 745.0, 713.0)
  heart = tiles_in(tab, ".picked")
  expect ring_read(tab) == first_reading
  expect heart.size == 7 and heart.all(tile => distance(tile, point(745.0, 713.0)) < 14.0)

  // This is the tip of a petal of the second ring, which reaches 33 units out.
  press_at(tab, 745.0, 684.0)
  petals = tiles_in(tab, ".picked")
  expect petals.size == 18
  expect petals.all(tile => 20.0 < distance(tile, point(745.0, 713.0)) < 35.0)
}

test "a press goes to a post ahead of the tile under it, and dragging one doesn't end a reading" {
  set_time_limit(120s)
  tab = open_paused()
  drag(tab, (520.0, 665.0), (745.0, 713.0))
  drag(tab, (745.0, 713.0), (900.0, 700.0))
  expect ring_read(tab) == []
  press_at(tab, 745.0, 713.0)
  drag(tab, (900.0, 700.0), (520.0, 665.0))
  expect ring_read(tab) == first_reading
}

type Ending = escape | close | start_over

test "Escape, the close button and Start over each end a reading" {
  set_time_limit(120s)
  tab = open_paused()
  for ending in Ending.all {
    press_at(tab, 745.0, 713.0)
    expect ring_read(tab) == first_reading and tab.count(css(".dimmed")) == 1
    match ending {
      :escape => tab.press("escape")
      :close => tab.click("Close the reading")
      :start_over => start_over(tab)
    }

    expect ring_read(tab) == [] and tab.count(css(".picked, .dimmed")) == 0
  }
}

test "the rings of a finished floor can be read, by the pointer or the keyboard" {
  set_time_limit(120s)
  tab = open_on(finished_work(), "tab")
  press_at(tab, 745.0, 713.0)
  expect ring_read(tab)[0] == "6 petals, 70% deep, 30% curl"
  expect tiles_in(tab, ".picked").size == 7

  tab.press("escape")
  tab.focus(css(".floor-cursor"))
  for key in List.filled(10, "right") + List.filled(4, "down") + ["enter"] { tab.press(key) }

  expect ring_read(tab)[0] == "6 petals, 70% deep, 30% curl"
}

test "Use these puts back the posts, the kind of knot and the slime, and nothing else" {
  set_time_limit(120s)
  tab = open_paused()
  posts = post_places(tab)
  tab.click("Figure eight")
  for (dial, notch) in [("Knot size", "4"), ("Knots", "3"), ("Slime", "10")] {
    tab.type(dial, notch)
  }

  // The first post can't go back by itself, since the third has taken its place.
  drag(tab, (370.0, 455.0), (200.0, 750.0))
  drag(tab, (520.0, 665.0), (370.0, 455.0))
  press_at(tab, 850.0, 260.0)
  tab.click("Run")
  expect becomes_true(10s, () => kept(tab).scene.engine.train.knots.any(is_eight_on_body))
  tab.click("Pause")
  before = kept(tab)

  press_at(tab, 745.0, 713.0)
  expect ring_read(tab) == first_reading
  tab.click("Use these")
  expect post_places(tab) == posts and tab.is_checked("Simple")
  expect ["Knot size", "Knots", "Slime"].map(dial => tab.value(dial)) == ["4", "3", "4"]
  expect kept(tab).tuning.lure == before.tuning.lure and before.tuning.lure is not none
  expect kept(tab).scene.engine == before.scene.engine

  tab.click("Run")
  wait(500ms)
  (was, now) = (before.scene.engine.train.knots[1], kept(tab).scene.engine.train.knots[1])
  expect is_eight_on_body(was) and now.tie == was.tie
}

fn is_eight_on_body(knot: Knot) -> Bool {
  knot.tie.kind == :figure_eight and knot.end() < body.length * fine
}

test "rings from before the posts were recorded are read without Use these, and new ones offer it" {
  set_time_limit(120s)
  tab = open_on(kept_before_marks, "tab")
  press_at(tab, 745.0, 713.0)
  expect ring_read(tab) == first_reading and not tab.is_visible("Use these")

  // The posts and dials are left as they were kept, so only the record of them is new.
  coming = dots_of(tab, ".forecast")
  tab.click("Hurry")
  expect becomes_true(60s, () => tile_on(tab, coming) is not none)
  tile = tile_on(tab, coming) else panic("a tile should be in a new ring")
  tab.reload()
  press_at(tab, tile.x, tile.y)
  expect ring_read(tab)[0] == "6 petals, flat ripples, 70% curl" and tab.is_visible("Use these")
  press_at(tab, 745.0, 713.0)
  expect ring_read(tab) == first_reading and not tab.is_visible("Use these")
}

fn tile_on(tab: BrowserTab, dots: [Point]) -> Point? {
  tiles_in(tab, ".settled").first_where(tile => dots.any(dot => distance(dot, tile) < 3.0))
}

test "on a laptop, a reading leaves Pause in view, and Pause doesn't hide a dial that has the focus" {
  set_time_limit(120s)
  tab = open_page()
  tab.resize(1280, 640)
  press_at(tab, 745.0, 713.0)
  pause = tab.bounding_box("Pause")
  expect ring_read(tab) == first_reading and pause.y + pause.height <= 640.0
  tab.focus("Use these")
  for _ in 0..5 { tab.press("tab") }

  expect tab.is_focused("Slime")
  expect tab.bounding_box("Slime").y + tab.bounding_box("Slime").height <= pause.y
}
