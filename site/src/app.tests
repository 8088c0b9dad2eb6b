import test_tabs { becomes_true, css, wait }
import ./reading { drawn, figures, open_page }

with test_tabs

test "through a whole cycle, each tile is drawn once, and where the panel says that it is" {
  tab = open_page()
  expect tab.is_visible("All 1,818 tiles")
  before = figures(tab)
  for _ in 0..15 {
    wait(1s)
    expect drawn(tab) == figures(tab)
    expect figures(tab).sum() == 1818
  }

  // Two stout simple knots take twelve tiles each.
  expect figures(tab) == [before[0] - 24, 0, before[2] + 24]
}

test "the caption follows the strokes" {
  tab = open_page()
  expect tab.texts(css(".activity")) == ["A knot climbs from the tail."]
  expect becomes_true(5s, () => tab.is_visible("A knot braces against the picture."))
  expect figures(tab)[1] == 0
  expect becomes_true(5s, () => tab.is_visible("A knot wipes the catch down to the tip."))
  expect figures(tab)[1] == 24
}
