import test_tabs { BrowserTab, becomes_true, css, wait }
import ../rules/crossings { gauss_code }
import ../testing/driving { open_page }
import ../testing/screen { drawn_body, figures }

with test_tabs

fn wait_for_wiping(tab: BrowserTab) {
  expect becomes_true(40s, () => tab.is_visible("A knot wipes the catch down to the tip."))
}

// The first knot is tied as the page opens, so only the second stroke is wholly as the dials say.
fn second_catch(tab: BrowserTab) -> Int {
  wait_for_wiping(tab)
  expect becomes_true(40s, () => tab.is_visible("A knot climbs from the tail."))
  wait_for_wiping(tab)
  figures(tab)[1]
}

fn crossings_drawn(tab: BrowserTab) -> Int {
  gauss_code(drawn_body(tab).map(at => Waypoint { at })).words().list().size / 2
}

test "the smallest simple knot pops one tile" {
  tab = open_page()
  tab.type("Knot size", "1")
  tab.type("Knots", "1")
  expect tab.texts(css(".dial small"))
    == ["Snug, pries 1 tile", "1 to a stroke", "3.8 s from tail to head"]
  expect second_catch(tab) == 1
}

test "five vast figure eights pry what the dials say" {
  set_time_limit(120s)
  tab = open_page()
  tab.click("Figure eight")
  tab.type("Knot size", "4")
  tab.type("Knots", "5")
  expect tab.is_visible("Vast, pries 36 tiles")
  expect second_catch(tab) == 180
}

test "a swap leaves the climbing knot as it is, and the next is a figure eight" {
  tab = open_page()
  tab.type("Knots", "1")
  wait(2s)
  expect crossings_drawn(tab) == 3

  tab.click("Figure eight")
  wait(1s)
  expect crossings_drawn(tab) == 3
  expect tab.is_visible("Changes with the next one tied")

  wait_for_wiping(tab)
  wait(1.75s)
  expect crossings_drawn(tab) == 4
  expect not tab.is_visible("Changes with the next one tied")
}

test "a knot takes as long to climb as the slime's dial says" {
  // The extra time is the knot's run-up to the tail.
  (notch, reading, time) = each(("1", "7.3", 7.3s + 0.4s), ("10", "2.0", 2s + 0.1s))
  tab = open_page()
  tab.type("Slime", notch)
  expect tab.is_visible("{reading} s from tail to head")
  wait(time - 300ms)
  expect tab.is_visible("A knot climbs from the tail.")
  wait(700ms)
  expect tab.is_visible("A knot braces against the picture.")
}
