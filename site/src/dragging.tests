// Moving a mark on the page.
import test_tabs { BrowserTab, becomes_true, css, open_blank_tab, wait }
import ./shapes/plane { point }
import ./testing/driving {
  drag, go_down, handle, mark_handle, open_marked, open_page, open_paused, press_at, set_greedy,
  start_over, water,
}
import ./testing/screen {
  are_round, displaced, dots_of, figures, marks_shown, notices, post_places, ring_read,
}
import ./testing/stored { kept }

with test_tabs

test "a dragged mark keeps its number, moves no other, and is kept, running or paused" {
  set_time_limit(120s)
  tab = open_marked([(250.0, 740.0), (1000.0, 520.0)])
  tab.click(each("Pause", "Run"))
  drag(tab, (250.0, 740.0), (200.0, 600.0))
  for _ in 0..2 {
    expect marks_shown(tab) == ["1 at 200, 600", "2 at 1000, 520"]
    tab.reload()
  }

  drag(tab, (1000.0, 520.0), (1200.0, 200.0))
  expect marks_shown(tab) == ["1 at 200, 600", "2 at 1094, 460"]
}

test "a mark doesn't jump when it's taken hold of, and stays where it's let go" {
  set_time_limit(120s)
  tab = open_marked([(250.0, 740.0)])
  go_down(tab, 260.0, 745.0)
  expect marks_shown(tab) == ["1 at 250, 740"]
  tab.point_at(water(), 160.0, 645.0)
  tab.pointer_up()
  tab.point_at(water(), 300.0, 800.0)
  expect marks_shown(tab) == ["1 at 150, 640"]
}

test "a press removes a mark when it's let go, and a drag doesn't even if it comes back" {
  set_time_limit(120s)
  tab = open_marked([(250.0, 740.0)])
  go_down(tab, 250.0, 740.0)
  expect marks_shown(tab) == ["1 at 250, 740"]
  tab.point_at(water(), 253.7, 740.0)  // This is 3 pixels.
  tab.pointer_up()
  expect marks_shown(tab) == []

  press_at(tab, 250.0, 740.0)
  go_down(tab, 250.0, 740.0)
  for x in [290.0, 250.0] { tab.point_at(water(), x, 740.0) }

  tab.pointer_up()
  expect marks_shown(tab) == ["1 at 250, 740"]
}

test "a press may stray 6 pixels and no more, at any size of seabed" {
  set_time_limit(120s)
  tab = open_paused()
  tab.resize(each(1280, 390), 800)
  pixel = 1200.0 / tab.bounding_box(water()).width
  for (across, down, left) in [(5.9, 0.0, 0), (4.0, 4.0, 0), (5.0, 5.0, 1)] {
    press_at(tab, 250.0, 740.0)
    go_down(tab, 250.0, 740.0)
    tab.point_at(water(), 250.0 + across * pixel, 740.0 + down * pixel)
    tab.pointer_up()
    expect marks_shown(tab).size == left
  }
}

test "a mark is taken from 25 units off by a mouse and 50 by a finger, but a post comes first" {
  set_time_limit(120s)
  tab = open_marked([(250.0, 740.0)])
  drag(tab, (277.0, 740.0), (277.0, 700.0))
  tab.finger_down(water(), 302.0, 740.0)
  tab.finger_move(water(), 302.0, 700.0)
  tab.finger_up()
  expect marks_shown(tab) == ["1 at 250, 740"]

  drag(tab, (274.0, 740.0), (274.0, 700.0))
  tab.finger_down(water(), 299.0, 700.0)
  tab.finger_move(water(), 299.0, 660.0)
  tab.finger_up()
  expect marks_shown(tab) == ["1 at 250, 660"]

  posts = post_places(tab)
  drag(tab, (250.0, 660.0), (520.0, 665.0))
  drag(tab, (520.0, 665.0), (400.0, 800.0))
  expect marks_shown(tab) == ["1 at 520, 665"] and post_places(tab) != posts
}

test "the pale dots follow a mark while it's held, and both come back" {
  set_time_limit(120s)
  tab = open_marked([(250.0, 740.0)])
  tab.click("Move on")
  go_down(tab, 250.0, 740.0)
  tab.point_at(water(), 300.0, 650.0)
  pale = dots_of(tab, ".forecast")
  expect are_round(pale, 300.0, 650.0)
  tab.pointer_up()
  tab.reload()
  expect marks_shown(tab) == ["1 at 300, 650"] and dots_of(tab, ".forecast") == pale
}

test "the pale dots that broke off at a mark are whole again once it's dragged away" {
  set_time_limit(120s)
  tab = open_paused()
  whole = dots_of(tab, ".forecast")
  press_at(tab, 915.0, 713.0)
  expect dots_of(tab, ".forecast").size < whole.size
  drag(tab, (915.0, 713.0), (1050.0, 713.0))
  expect marks_shown(tab) == ["1 at 1050, 713"] and dots_of(tab, ".forecast") == whole
}

test "on a phone, a finger drags a mark without scrolling, a tap removes it, and a cancel doesn't" {
  set_time_limit(120s)
  tab = open_blank_tab()
  tab.add_touch_screen()
  tab.resize(390, 600)
  tab.set_frame_rate(4)
  tab.set_reduced_motion(true)
  tab.visit("/")
  panel = tab.bounding_box(css(".panel"))
  tab.finger_down(water(), 250.0, 740.0)
  tab.finger_up()
  tab.finger_down(water(), 250.0, 740.0)
  tab.finger_move(water(), 200.0, 600.0)
  tab.finger_up()
  expect marks_shown(tab) == ["1 at 200, 600"] and tab.bounding_box(css(".panel")) == panel

  tab.finger_down(water(), 200.0, 600.0)
  expect tab.count(css(".mark.held")) == 1
  tab.cancel_touch()
  expect marks_shown(tab) == ["1 at 200, 600"] and tab.count(css(".mark.held")) == 0
  tab.finger_down(water(), 200.0, 600.0)
  tab.finger_up()
  expect marks_shown(tab) == []
}

test "dragging a mark takes over from another tab, and just holding it doesn't" {
  set_time_limit(120s)
  first = open_marked([(250.0, 740.0)])
  second = open_page()
  go_down(first, 250.0, 740.0)
  expect notices(first) == [displaced] and notices(second) == []
  first.point_at(water(), 200.0, 600.0)
  first.pointer_up()
  expect notices(first) == [] and notices(second) == [displaced]
  expect marks_shown(open_page()) == ["1 at 200, 600"]
}

test "fingers keep to their own marks when another removes an earlier one" {
  set_time_limit(120s)
  tab = open_marked([(250.0, 740.0), (1000.0, 520.0), (1000.0, 780.0)])
  tab.finger_down(water(), 1000.0, 520.0, finger: 1)
  tab.finger_down(water(), 1000.0, 780.0, finger: 2)

  // A mark that's already held takes no notice of another finger.
  for (x, y) in [(250.0, 740.0), (1020.0, 520.0)] {
    tab.finger_down(water(), x, y, finger: 3)
    tab.finger_up(finger: 3)
  }

  tab.finger_move(water(), 900.0, 500.0, finger: 1)
  tab.finger_move(water(), 1050.0, 700.0, finger: 2)
  for finger in 1..=2 { tab.finger_up(finger: finger) }

  expect marks_shown(tab) == ["1 at 900, 500", "2 at 1050, 700"]
}

type Sequel = first_dragged | first_let_go | second_dragged | second_let_go

test "when mark 1 is used up, a pointer that holds it or the next moves or removes no other" {
  set_time_limit(300s)
  sequel = each(Sequel.all)
  tab = open_marked([(250.0, 740.0), (1000.0, 520.0), (1000.0, 780.0)])
  tab.click("Move on")
  set_greedy(tab)
  is_first = sequel is :first_dragged | :first_let_go
  if is_first { go_down(tab, 250.0, 740.0) } else { go_down(tab, 1000.0, 520.0) }
  expect tab.count(css(".mark")) == 3
  expect becomes_true(30s, () => tab.count(css(".mark")) == 2)
  expect tab.count(css(".forecast.bright")) == Int(not is_first)
  if sequel is :first_dragged | :second_dragged { tab.point_at(water(), 150.0, 500.0) }
  tab.pointer_up()

  expect ring_read(tab) == []
    and marks_shown(tab) == match sequel {
      :first_dragged | :first_let_go => ["1 at 1000, 520", "2 at 1000, 780"]
      :second_dragged => ["1 at 150, 500", "2 at 1000, 780"]
      :second_let_go => ["1 at 1000, 780"]
    }
}

test "Tab reaches the marks in order, between the lure and the cursor, and the arrows move one" {
  set_time_limit(120s)
  tab = open_marked([(250.0, 740.0), (1000.0, 520.0)])
  tab.focus(handle(1))
  (lure, cursor) = (css(".lure-handle"), css(".floor-cursor"))
  for stop in [handle(2), handle(3), lure, mark_handle(1), mark_handle(2), cursor] {
    tab.press("tab")
    expect tab.is_focused(stop)
  }

  for key in ["shift+tab", "left", "left", "shift+down"] { tab.press(key) }

  expect tab.is_focused(mark_handle(2))
  for _ in 0..2 {
    expect marks_shown(tab) == ["1 at 250, 740", "2 at 970, 521"]
    tab.reload()
  }
}

test "the focus stays with its mark when an earlier one is used up, and passes to no other" {
  set_time_limit(240s)
  number = each(1, 2)
  tab = open_marked([(250.0, 740.0), (1000.0, 520.0), (1000.0, 780.0)])
  tab.click("Move on")
  set_greedy(tab)
  tab.focus(mark_handle(number))
  expect tab.count(css(".mark")) == 3
  expect becomes_true(30s, () => tab.count(css(".mark")) == 2)
  tab.press("left")
  expect marks_shown(tab) == ["1 at {if number == 2 { 985 } else { 1000 }}, 520", "2 at 1000, 780"]
}

test "a mark that's held or has the focus as the last tile lands can't be moved or removed" {
  set_time_limit(180s)
  tab = open_page()
  set_greedy(tab)
  expect becomes_true(60s, () => figures(tab)[2] == 1818)

  // This is about the only bare floor that's left.
  press_at(tab, 924.0, 830.0)
  go_down(tab, 924.0, 830.0)
  tab.focus(mark_handle(1))
  plans = kept(tab).scene.plans
  expect tab.count(css(".mark.held")) == 1
  expect becomes_true(5s, () => tab.count(css(".fading .mark")) == 1)
  expect tab.count(css(".mark-handle[tabindex]")) == 0
  tab.press("shift+down")
  tab.point_at(water(), 924.0, 833.0)
  tab.pointer_up()
  expect marks_shown(tab) == ["1 at 924, 830"] and kept(tab).scene.plans == plans
}

test "after Start over and a removal, Shift moves the right mark by a unit, but a post by 15" {
  set_time_limit(120s)
  tab = open_marked([(250.0, 740.0), (1000.0, 520.0)])
  press_at(tab, 850.0, 260.0)
  expect tab.count(css(".mark, .lure")) == 3
  start_over(tab)
  expect tab.count(css(".mark, .lure")) == 0

  for (x, y) in [(1000.0, 520.0), (250.0, 740.0), (1000.0, 780.0), (250.0, 740.0)] {
    press_at(tab, x, y)
  }

  tab.press_in(mark_handle(2), "shift+left")
  expect marks_shown(tab) == ["1 at 1000, 520", "2 at 999, 780"]
  tab.press_in(handle(1), "shift+left")
  expect post_places(tab)[0] == point(355.0, 455.0)
}

test "a finger that holds a mark through Start over has no hold on the next one that's set" {
  set_time_limit(120s)
  tab = open_marked([(250.0, 740.0)])
  tab.finger_down(water(), 250.0, 740.0, finger: 1)
  tab.press_in("Start over", "enter")
  tab.press_in("Mend it", "enter")
  tab.finger_down(water(), 1000.0, 520.0, finger: 2)
  tab.finger_up(finger: 2)
  expect tab.count(css(".mark.held, .forecast.bright")) == 0
  if each(true, false) { tab.finger_move(water(), 200.0, 600.0, finger: 1) }
  tab.finger_up(finger: 1)
  expect marks_shown(tab) == ["1 at 1000, 520"]
}
