// Helpers that read the page back, as numbers and shapes.
import test_tabs { BrowserTab, becomes_true, css, open_tab }
import ./shapes/plane { Point, point }

// Every frame has to be simulated, so these tests use few.
pub fn open_page(browser: Str = "tab") -> BrowserTab {
  tab = open_tab("/", browser: browser)
  tab.set_frame_rate(4)
  tab
}

// Five vast figure eights in the thickest slime, at Hurry, eat the whale in under a minute.
pub fn set_greedy(tab: BrowserTab) {
  tab.click("Figure eight")
  for (dial, notch) in [("Knot size", "4"), ("Knots", "5"), ("Slime", "10")] {
    tab.type(dial, notch)
  }

  tab.click("Hurry")
}

// Returns just as the last tile lands.
pub fn finish_whale(tab: BrowserTab) {
  set_greedy(tab)
  expect becomes_true(60s, () => figures(tab)[2] == 1818 and tab.count(css(".drifting path")) == 0)
}

pub fn press_at(tab: BrowserTab, x: F64, y: F64) {
  tab.point_at(css("#water"), x, y)
  tab.pointer_down()
  tab.pointer_up()
}

pub fn drag(tab: BrowserTab, from: (F64, F64), to: (F64, F64)) {
  tab.point_at(css("#water"), from.0, from.1)
  tab.pointer_down()
  tab.point_at(css("#water"), to.0, to.1)
  tab.pointer_up()
}

// The handle of a post, counting from 1.
pub fn handle(number: Int) -> Text { css(".post:nth-child({number} of .post)") }

// What the panel says that the posts are set to.
pub fn swing_shown(tab: BrowserTab) -> Text { tab.texts(css(".swing small"))[0] }

// What the panel says of the ring that's picked out.
pub fn ring_read(tab: BrowserTab) -> List<Text> { tab.texts(css(".reading dd")) }

// The panel's figures for the picture, the animal and the floor.
pub fn figures(tab: BrowserTab) -> List<Int> {
  tab.texts(css(".account dd"))
    .map(text => text.replace(",", "").to_int() else panic("not a number"))
}

// The `d` of each path that's a child of a match. The matches have to be siblings.
pub fn paths_in(tab: BrowserTab, group: Str) -> List<Text> {
  var paths = List<Text>()
  for parent in each_match(tab, group) {
    for path in each_match(tab, "{parent} > path") {
      paths.push(tab.attribute(css(path), "d") else "")
    }
  }

  paths
}

// A selector for each match of one whose matches are siblings.
pub fn each_match(tab: BrowserTab, selector: Str) -> List<Text> {
  total = tab.count(css(selector))
  var found = List<Text>(), child = 0
  while found.size < total {
    child += 1
    one = "{selector}:nth-child({child})"
    if tab.count(css(one)) == 1 { found.push(one) }
  }

  found
}

// The points of each piece of a path.
pub fn pieces(path: Str) -> List<List<Point>> {
  path.split('M').list()[1..].map(piece => {
    words = piece.replace("Z", "").replace("h0", "").split(' ').list()
    numbers = words.map(word => word.to_float() else panic("not a number"))
    List.filled_by(numbers.size / 2, i => point(numbers[2 * i], numbers[2 * i + 1]))
  })
}

pub fn dots_of(tab: BrowserTab, selector: Str) -> List<Point> {
  pieces(tab.attribute(css(selector), "d") else "").map(dot => dot[0])
}

// About where each tile of a group is drawn.
pub fn tiles_in(tab: BrowserTab, group: Str) -> List<Point> {
  paths_in(tab, group).flat_map(path => pieces(path)).map(corners => {
    var sum = point(0.0, 0.0)
    for corner in corners { sum += corner }

    sum / F64(corners.size)
  })
}

// How many tiles are drawn in the picture, on the animal, and on or above the floor.
pub fn drawn(tab: BrowserTab) -> List<Int> {
  on_floor = tiles_in(tab, ".settled").size + tiles_in(tab, ".drifting").size
  [tiles_in(tab, ".in-picture").size, tiles_in(tab, ".carried").size, on_floor]
}

// The line down the middle of the hagfish, from its head to its tail.
pub fn drawn_body(tab: BrowserTab) -> List<Point> {
  pieces(tab.attribute(css(".stage .hagfish .slime"), "d") else "")[0]
}

// How many tiles of each color are drawn, wherever they are.
pub fn colors_drawn(tab: BrowserTab) -> Map<Text, Int> {
  var counts = Map<Text, Int>()
  for group in [".in-picture", ".carried", ".drifting", ".settled"] {
    for path in each_match(tab, group).flat_map(parent => each_match(tab, "{parent} > path")) {
      tiles = pieces(tab.attribute(css(path), "d") else "").size
      counts.get_or_insert(tab.attribute(css(path), "fill") else "", 0) += tiles
    }
  }

  counts
}
