// What counts as an adjustment, and what follows from one.
import test_tabs { BrowserTab, css }
import ./testing/driving { Adjustment, adjust, drag, open_page, open_paused, press_at, start_over }
import ./testing/screen { displaced, notices, said }

with test_tabs

fn is_refusing(tab: BrowserTab) -> Bool {
  said(tab) == "That's too near an edge of the floor for a mark."
}

test "a refusal outlasts a dial, a post, the lure and a Move on that changes nothing" {
  set_time_limit(120s)
  tab = open_paused()
  press_at(tab, 70.0, 700.0)
  tab.type("Slime", "9")
  drag(tab, (370.0, 455.0), (355.0, 455.0))
  press_at(tab, 850.0, 260.0)
  expect is_refusing(tab) and tab.count(css(".lure")) == 1
  tab.press("escape")
  expect not is_refusing(tab)

  for is_second in [false, true] {
    press_at(tab, 70.0, 700.0)
    expect is_refusing(tab)
    tab.click("Move on")
    expect is_refusing(tab) == is_second
  }

  start_over(tab)
  expect not is_refusing(tab)
}

test "of the adjustments, only a mark, Move on and Use these clear a refusal" {
  set_time_limit(120s)
  tab = open_paused()
  press_at(tab, 745.0, 713.0)
  press_at(tab, 70.0, 700.0)
  for adjustment in [Adjustment.nothing, :kind, :size, :knots, :slime, :post, :lure] {
    adjust(tab, adjustment)
    expect is_refusing(tab)
  }

  tab.click("Use these")
  expect not is_refusing(tab)

  // These set a mark, move it and remove it.
  for (from, to) in [(250.0, 250.0), (250.0, 200.0), (200.0, 200.0)] {
    press_at(tab, 70.0, 700.0)
    expect is_refusing(tab)
    drag(tab, (from, 740.0), (to, 740.0))
    expect not is_refusing(tab)
  }
}

test "Start over doesn't make work adjusted, and doesn't forget that it was" {
  set_time_limit(120s)
  tab = open_paused()
  for is_marked in [false, true] {
    tab.set_storage_full(false)
    if is_marked {
      for _ in 0..2 { press_at(tab, 250.0, 740.0) }
    }

    tab.set_storage_full(true)
    start_over(tab)
    tab.reload()
    expect tab.browser_messages().has("Leave site?") == is_marked
  }
}

test "a second Move on and a reading don't take over, but Use these does, though it changes nothing" {
  set_time_limit(120s)
  first = open_paused()
  press_at(first, 250.0, 740.0)
  first.click("Move on")
  second = open_page()
  first.click("Move on")
  press_at(first, 745.0, 713.0)
  expect notices(first) == [displaced] and notices(second) == []
  first.click("Use these")
  expect notices(first) == [] and notices(second) == [displaced]
}
