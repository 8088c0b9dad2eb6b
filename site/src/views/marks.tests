import test_tabs { BrowserTab, becomes_true, css, wait }
import ../shapes/plane { Point, distance, point }
import ../testing/driving {
  drag, finish_whale, open_page, open_paused, press_at, set_greedy, start_over, water,
}
import ../testing/screen {
  are_round, dots_of, figures, first_reading, is_clear, marks_shown, post_places, ring_read, said,
  swing_shown, tiles_in,
}
import ../testing/stored { kept }

with test_tabs

test "marks are set, refused, removed and numbered again" {
  set_time_limit(120s)
  tab = open_paused()
  for (x, y) in [(800.0, 430.0), (250.0, 836.0)] {
    press_at(tab, x, y)
    expect said(tab) == "That's too near an edge of the floor for a mark."
      and marks_shown(tab) == []
  }

  press_at(tab, 107.0, 833.0)
  expect marks_shown(tab) == ["1 at 107, 833"]
  expect said(tab) == "1 mark is waiting. Drag it, or press it to remove it."
  press_at(tab, 107.0, 833.0)
  expect marks_shown(tab) == []
  press_at(tab, 865.0, 713.0)
  expect said(tab) == "That's too near a tile or a gold dot for a mark."

  for (x, y) in [(120.0, 480.0), (120.0, 620.0), (120.0, 760.0), (260.0, 620.0), (260.0, 760.0)] {
    press_at(tab, x, y)
  }

  press_at(tab, 360.0, 760.0)
  expect said(tab) == "That's too near another mark."
  press_at(tab, 1060.0, 480.0)
  press_at(tab, 1060.0, 760.0)
  expect said(tab) == "Six marks were already waiting, so none was set."
  press_at(tab, 120.0, 620.0)
  expect marks_shown(tab)
    == ["1 at 120, 480", "2 at 120, 760", "3 at 260, 620", "4 at 260, 760", "5 at 1060, 480"]
  expect said(tab) == "5 marks are waiting. Drag one, or press it to remove it."
}

test "removing a mark takes over from another tab, and is kept" {
  set_time_limit(120s)
  first = open_paused()
  press_at(first, 250.0, 740.0)
  press_at(first, 1000.0, 520.0)
  second = open_page()
  expect marks_shown(second) == ["1 at 250, 740", "2 at 1000, 520"]
  press_at(first, 250.0, 740.0)
  second.reload()
  expect marks_shown(second) == ["1 at 1000, 520"]
}

test "a finger sets and removes a mark, and a press goes to a post ahead of it" {
  set_time_limit(120s)
  tab = open_paused()
  tab.finger_down(water(), 250.0, 740.0)
  tab.finger_up()
  drag(tab, (520.0, 665.0), (250.0, 740.0))
  drag(tab, (250.0, 740.0), (520.0, 665.0))
  expect marks_shown(tab) == ["1 at 250, 740"]
  tab.finger_down(water(), 290.0, 740.0)
  tab.finger_up()
  expect marks_shown(tab) == []
}

test "while a mark waits, the posts reshape the pale dots and don't draw them away" {
  set_time_limit(120s)
  tab = open_paused()
  press_at(tab, 250.0, 740.0)
  before = dots_of(tab, ".forecast")
  drag(tab, (520.0, 665.0), (900.0, 700.0))
  expect swing_shown(tab) == "6 petals, flat ripples, 70% curl"
  expect are_round(dots_of(tab, ".forecast"), 745.0, 713.0) and dots_of(tab, ".forecast") != before
  press_at(tab, 250.0, 740.0)
  expect are_round(dots_of(tab, ".forecast"), 1024.0, 748.0)
}

test "the pale dots near a mark go, and come back when it's removed" {
  set_time_limit(120s)
  tab = open_paused()
  before = dots_of(tab, ".forecast")
  press_at(tab, 915.0, 713.0)
  clear = before.filter(dot => distance(dot, point(915.0, 713.0)) >= 60.0)
  expect dots_of(tab, ".forecast") == clear and clear.size < before.size
  press_at(tab, 915.0, 713.0)
  expect dots_of(tab, ".forecast") == before
}

test "Move on leaves the gold dots and sends the pale ones to the mark, even after a reload" {
  set_time_limit(120s)
  tab = open_paused()
  gold = dots_of(tab, ".promised")
  press_at(tab, 250.0, 740.0)
  for _ in 0..2 { tab.click("Move on") }

  pale = dots_of(tab, ".forecast")
  expect are_round(pale, 250.0, 740.0)
  for _ in 0..2 {
    expect dots_of(tab, ".promised") == gold and dots_of(tab, ".forecast") == pale
    expect marks_shown(tab) == ["1 at 250, 740"]
    tab.reload()
  }

  tab.click("Hurry")
  expect becomes_true(30s, () => tab.count(css(".mark")) == 0)
  wait(5s)
  tiles = tiles_in(tab, ".settled")
  expect tiles.any(tile => distance(tile, point(250.0, 740.0)) < 3.0)
  expect tiles.any(tile => gold.any(dot => distance(dot, tile) < 3.0))
}

test "the second mark shows as 1 once the first has been used, and Start over clears it" {
  set_time_limit(120s)
  tab = open_paused()
  press_at(tab, 250.0, 740.0)
  press_at(tab, 1000.0, 520.0)
  expect marks_shown(tab) == ["1 at 250, 740", "2 at 1000, 520"]
  set_greedy(tab)
  expect becomes_true(30s, () => tab.count(css(".mark")) < 2)
  expect marks_shown(tab) == ["1 at 1000, 520"]
  start_over(tab)
  expect marks_shown(tab) == [] and kept(tab).scene.plans == []
}

test "a finished floor still tells what made a mark's rosette, and Use these outlasts Start over" {
  set_time_limit(180s)
  tab = open_paused()
  press_at(tab, 250.0, 740.0)
  drag(tab, (520.0, 665.0), (900.0, 700.0))
  posts = post_places(tab)
  set_greedy(tab)
  expect becomes_true(30s, () => tab.count(css(".mark")) == 0)
  drag(tab, (900.0, 700.0), (520.0, 665.0))
  finish_whale(tab)
  tab.type("Slime", "1")
  tab.reload()

  press_at(tab, 250.0, 740.0)
  expect figures(tab) == [0, 0, 1818]
  expect ring_read(tab)
    == ["6 petals, flat ripples, 70% curl", "Figure eight", "10 of 10, 2.0 s from tail to head"]
  tab.click("Use these")
  start_over(tab)
  expect post_places(tab) == posts and tab.value("Slime") == "10"
  expect marks_shown(tab) == [] and ring_read(tab) == []
}

test "when the last tile lands, marks fade and can't be pressed, and Move on is disabled" {
  set_time_limit(180s)
  tab = open_page()
  set_greedy(tab)
  expect becomes_true(60s, () => figures(tab)[2] == 1818)
  tab.click("Pause")

  // This is about the only bare floor that's left.
  press_at(tab, 924.0, 830.0)
  expect marks_shown(tab) == ["1 at 924, 830"] and tab.is_enabled("Move on")

  tab.click("Hurry")
  expect becomes_true(5s, () => tab.count(css(".fading .mark")) == 1)
  wait(3.5s)
  expect is_clear(tab) and tab.is_disabled("Move on")
  press_at(tab, 924.0, 830.0)
  expect said(tab) == "The floor is finished, so no more marks can be set."
  tab.reload()
  expect is_clear(tab) and tab.is_disabled("Move on")
  start_over(tab)
  expect marks_shown(tab) == [] and tab.is_enabled("Move on")
}

test "a saved picture shows no marks, and no ring picked out" {
  set_time_limit(120s)
  tab = open_paused()
  tab.click("Save picture")
  press_at(tab, 250.0, 740.0)
  press_at(tab, 745.0, 713.0)
  expect marks_shown(tab).size == 1 and ring_read(tab).size == 3
  tab.click("Save picture")
  expect tab.downloads()[1].text() == tab.downloads()[0].text()
}

fn press_keys(tab: BrowserTab, presses: [(Str, Int)]) {
  for (key, times) in presses {
    for _ in 0..times { tab.press(key) }
  }
}

test "the keyboard alone can set and remove a mark, move on, read a ring and use it" {
  set_time_limit(120s)
  tab = open_page()
  wait(1s)
  press_keys(tab, [("tab", 5), ("left", 20), ("shift+down", 2), ("enter", 1)])
  expect marks_shown(tab) == ["1 at 300, 652"]
  tab.press("space")
  expect marks_shown(tab) == []

  tab.key_down("enter")
  tab.key_repeat("enter")
  tab.key_up("enter")
  press_keys(tab, [("tab", 1), ("enter", 1)])
  expect marks_shown(tab).size == 1 and are_round(dots_of(tab, ".forecast"), 300.0, 652.0)

  tab.type("Slime", "9")
  tab.focus(css(".floor-cursor"))
  press_keys(tab, [("right", 30), ("down", 4), ("enter", 1)])
  expect ring_read(tab) == first_reading and tiles_in(tab, ".picked").size == 7
  press_keys(tab, [("tab", 2), ("enter", 1)])
  expect tab.value("Slime") == "4"
  press_keys(tab, [("tab", 1), ("enter", 1), ("tab", 1)])
  expect ring_read(tab) == [] and tab.is_focused("Simple")
}

test "of several reasons for setting no mark, the panel gives the count, an edge, a mark, then a dot" {
  set_time_limit(120s)
  tab = open_paused()
  press_at(tab, 915.0, 713.0)
  press_at(tab, 865.0, 713.0)
  expect said(tab) == "That's too near another mark."
  press_at(tab, 120.0, 760.0)
  press_at(tab, 70.0, 760.0)
  expect said(tab) == "That's too near an edge of the floor for a mark."

  for (x, y) in [(120.0, 480.0), (120.0, 620.0), (260.0, 620.0), (260.0, 760.0), (70.0, 700.0)] {
    press_at(tab, x, y)
  }

  expect said(tab) == "Six marks were already waiting, so none was set."
}

test "a reading outlasts a press outside the floor, and a new mark" {
  set_time_limit(120s)
  tab = open_paused()
  for (x, y) in [(250.0, 740.0), (745.0, 713.0), (20.0, 700.0), (1000.0, 520.0)] {
    press_at(tab, x, y)
  }

  expect marks_shown(tab) == ["1 at 250, 740", "2 at 1000, 520"] and ring_read(tab) == first_reading
}
