import test_tabs { BrowserTab, becomes_true, css, wait }
import ../shapes/plane { point }
import ../testing/driving {
  drag, finish_whale, go_down, open_page, press_at, set_greedy, start_over, water,
}
import ../testing/screen { figures, is_clear, post_places, said }

with test_tabs

test "the hagfish and posts fade from a finished floor, even in a pause, until it's started over" {
  set_time_limit(120s)
  tab = open_page()
  posts = post_places(tab)
  finish_whale(tab)
  tab.click("Pause")
  expect tab.count(css(".fading .hagfish")) == 1 and tab.count(css(".fading .post")) == 3
  expect tab.count(css(".stage [tabindex]")) == 1 and tab.count(css(".floor-cursor[tabindex]")) == 1
  wait(3.5s)
  expect is_clear(tab)

  // This is where the first post was.
  drag(tab, (370.0, 455.0), (200.0, 600.0))

  start_over(tab)
  expect tab.is_visible(css(".stage .hagfish")) and tab.count(css(".fading")) == 0
  expect post_places(tab) == posts and tab.count(css(".stage [tabindex]")) == 5
}

test "nothing fades while a tile is adrift, and a post that's held is let go as the last lands" {
  set_time_limit(120s)
  tab = open_page()
  posts = post_places(tab)
  set_greedy(tab)
  expect becomes_true(60s, () => figures(tab)[2] == 1818)
  tab.click("Pause")
  wait(4s)
  expect tab.count(css(".drifting path")) > 0 and tab.count(css(".fading")) == 0

  tab.click("Run")
  go_down(tab, 370.0, 455.0)
  expect tab.count(css(".post.held")) == 1
  wait(6s)
  tab.point_at(water(), 200.0, 600.0)
  tab.pointer_up()
  start_over(tab)
  expect post_places(tab) == posts
}

test "the dots and the lure go as the last tile is flicked, and the rest only once it has landed" {
  set_time_limit(120s)
  tab = open_page()
  set_greedy(tab)
  expect becomes_true(60s, () => figures(tab)[2] == 1818)
  tab.click("Pause")
  expect tab.count(css(".drifting path")) > 0
  expect tab.is_visible("The whale is gone. She was awake all along.")
  press_at(tab, 600.0, 200.0)
  expect tab.count(css(".forecast, .promised, .lure")) == 0
  drag(tab, (370.0, 455.0), (300.0, 600.0))
  expect post_places(tab)[0] == point(300.0, 600.0) and tab.is_enabled("Move on")
  expect said(tab) == "Press bare floor to mark where a rosette will grow."

  tab.click("Run")
  expect becomes_true(10s, () => tab.count(css(".drifting path")) == 0)
  expect said(tab) == "Every tile has been laid." and tab.is_disabled("Move on")
}
