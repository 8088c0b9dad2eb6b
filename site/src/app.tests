import test_tabs { BoundingBox, BrowserTab, becomes_true, css, wait }
import ./rules/body { Waypoint }
import ./rules/crossings { gauss_code, simple_code }
import ./shapes/plane { distance, point }
import ./testing/driving { Adjustment, adjust, counts, finish_whale, handle, open_page, press_at }
import ./testing/screen {
  are_round, colors_drawn, dots_of, drawn, drawn_body, each_match, figures, first_reading, paths_in,
  pieces, ring_read, said, tiles_in,
}

with test_tabs

test "through a whole cycle, each tile is drawn once, and where the panel says that it is" {
  set_time_limit(120s)
  tab = open_page()
  expect tab.is_visible("All 1,818 tiles")
  before = figures(tab)
  for _ in 0..15 {
    wait(1s)
    expect drawn(tab) == figures(tab)
    expect figures(tab).sum() == 1818
  }

  // Two stout simple knots take twelve tiles each.
  expect figures(tab) == [before[0] - 24, 0, before[2] + 24]
}

test "a first visit goes as README.md says" {
  set_time_limit(120s)
  tab = open_page()
  expect figures(tab) == [1722, 0, 96]
  wait(15s)
  expect figures(tab) == [1698, 0, 120]
  tab.click("Pause")

  press_at(tab, 745.0, 713.0)
  expect tiles_in(tab, ".picked").size == 7 and ring_read(tab) == first_reading
  tab.press("escape")
  press_at(tab, 250.0, 740.0)
  expect said(tab).starts_with("1 mark is waiting.")
  tab.click("Move on")
  expect are_round(dots_of(tab, ".forecast"), 250.0, 740.0)

  tab.click("Hurry")
  wait(30s)
  expect tiles_in(tab, ".settled").any(tile => distance(tile, point(250.0, 740.0)) < 14.0)
}

test "tiles keep their colors all the way to the floor" {
  set_time_limit(120s)
  tab = open_page()
  colors = colors_drawn(tab)
  expect colors.size == 12
  for _ in 0..4 {
    wait(4.25s)
    expect colors_drawn(tab) == colors
  }
}

test "the bar is shared out as the figures are" {
  tab = open_page()
  wait(8s)
  for (place, tiles) in [("picture", 1698), ("animal", 24), ("floor", 96)] {
    expect tab.attribute(css(".shares .{place}"), "style") == "flex-grow: {tiles};"
  }
}

test "the caption follows the strokes" {
  tab = open_page()
  expect tab.texts(css(".activity")) == ["A knot climbs from the tail."]
  expect becomes_true(5s, () => tab.is_visible("A knot braces against the picture."))
  expect figures(tab)[1] == 0
  expect becomes_true(5s, () => tab.is_visible("A knot wipes the catch down to the tip."))
  expect figures(tab)[1] == 24
}

// The body's joints, each with the turn at which the page paints the link that leads to it.
fn painted_body(tab: BrowserTab) -> List<Waypoint> {
  var joints = drawn_body(tab).map(at => Waypoint { at })
  for turn, flank in each_match(tab, ".stage .hagfish > .flank") {
    edge = pieces(tab.attribute(css(flank), "d") else "")[0]
    for i in 1..edge.size / 2 {
      middle = edge[i].mix(edge[edge.size - 1 - i], 0.5)
      before = edge[i - 1].mix(edge[edge.size - i], 0.5)
      for j in 1..joints.size {
        if distance(joints[j].at, middle) < 1.2 and distance(joints[j - 1].at, before) < 1.2 {
          joints[j].height = F64(turn)
        }
      }
    }
  }

  joints
}

test "a knot is painted with its overs and unders while everything is changed around it" {
  set_time_limit(120s)
  tab = open_page()
  tab.type("Knots", "1")
  wait(1.5s)
  tab.click("Figure eight")
  tab.type("Knot size", "1")
  tab.type("Slime", "1")
  tab.focus(handle(2))
  for _ in 0..12 {
    tab.press("right")
    wait(250ms)
    expect gauss_code(painted_body(tab)) == simple_code
  }
}

test "the seabed and the controls fit the screen" {
  (width, height) = each((1280, 800), (390, 800), (800, 390))
  tab = open_page()
  tab.resize(width, height)
  stage = tab.bounding_box(css(".stage"))
  expect stage.width >= 390.0 and stage.y + stage.height <= F64(height)
  expect not stage.overlaps(tab.bounding_box(css(".dials")))
  expect not tab.overflows_horizontally(css("html, .panel"))
}

test "in a small window, tabbing back to a dial brings it out from under the seabed" {
  tab = open_page()
  tab.resize(512, 400)
  tab.focus("Start over")
  for _ in 0..6 { tab.press("shift+tab") }

  expect tab.is_focused("Knots")
  expect not tab.bounding_box("Knots").overlaps(tab.bounding_box(css(".tank")))
}

test "whichever control has the focus can be seen, going either way, in any shape of window" {
  set_time_limit(120s)
  (width, height) = each((320, 256), (390, 600), (880, 720), (800, 390))
  tab = open_page()
  tab.resize(width, height)
  tab.focus("Simple")
  for key in List.filled(8, "tab") + List.filled(8, "shift+tab") {
    tab.press(key)
    control = tab.bounding_box(css(".panel :focus"))
    middle = BoundingBox { ..control, y: control.y + control.height / 2.0, height: 1.0 }
    expect 0.0 <= middle.y <= F64(height) and not middle.overlaps(tab.bounding_box(css(".tank")))
  }
}

test "no tile goes missing when things are pressed at random" {
  set_time_limit(120s)
  tab = open_page()
  tab.run_random_steps(30)
  expect drawn(tab).sum() == 1818
}

test "carried tiles ride on the body, and move toward the tail as they're wiped" {
  tab = open_page()
  tab.type("Knots", "1")
  expect becomes_true(10s, () => tab.is_visible("A knot wipes the catch down to the tip."))
  var last_joint = 0
  for _ in 0..3 {
    wait(1s)
    tiles = tiles_in(tab, ".carried")
    joint = drawn_body(tab).find_last_where(at => tiles.all(tile => distance(tile, at) < 26.0))
    expect tiles.size == 12 and (joint else 0) > last_joint + 40
    last_joint = joint else 0
  }
}

test "the browser asks before a reload wipes out a shaped rosette that isn't being kept" {
  tab = open_page()
  tab.set_storage_full(true)
  tab.click("Figure eight")
  tab.click("Hurry")
  wait(4s)
  expect figures(tab)[2] > 96
  tab.reload()
  expect tab.browser_messages() == ["Leave site?"]
}

test "a page that isn't being kept asks before it's left after any adjustment, and only then" {
  set_time_limit(300s)
  adjustment = each(Adjustment.all)
  tab = open_page()
  tab.set_storage_full(true)
  adjust(tab, adjustment)
  wait(500ms)
  tab.reload()
  expect tab.browser_messages().has("Leave site?") == counts(adjustment)
}

test "pressing the face between its eyes takes no tile back from a finished floor" {
  set_time_limit(120s)
  tab = open_page()
  finish_whale(tab)
  floor = paths_in(tab, ".settled")
  press_at(tab, 440.0, 200.0)
  wait(2s)
  expect figures(tab) == [0, 0, 1818] and drawn(tab) == [0, 0, 1818]
  expect paths_in(tab, ".settled") == floor
}
