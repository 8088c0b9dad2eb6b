// Helpers that read back what the page shows, as words, numbers and shapes. None changes anything.
import test_tabs { BrowserTab, css }
import ../shapes/plane { Point, distance, point }

pub const unreadable = "Your earlier work couldn't be read, so this is a fresh start."
pub const refused = "This work isn't being kept, since the browser's storage is full or turned off."
pub const displaced = "This work isn't being kept, since another tab has taken over. Move a dial or a post to keep it instead."

pub fn notices(tab: BrowserTab) -> List<Text> { tab.texts(css(".notices p")) }

// What the panel says about marks.
pub fn said(tab: BrowserTab) -> Text { tab.texts(css(".planning p"))[0] }

// What the panel says that the posts are set to.
pub fn swing_shown(tab: BrowserTab) -> Text { tab.texts(css(".swing small"))[0] }

// What the panel says of the ring that's picked out.
pub fn ring_read(tab: BrowserTab) -> List<Text> { tab.texts(css(".reading dd")) }

// What it says of a ring that was begun as the page first opens.
pub const first_reading: List<Text> = [
  "6 petals, 70% deep, 0% curl",
  "Simple",
  "4 of 10, 3.8 s from tail to head",
]

// The panel's figures for the picture, the animal and the floor.
pub fn figures(tab: BrowserTab) -> List<Int> {
  tab.texts(css(".account dd"))
    .map(text => text.replace(",", "").to_int() else panic("not a number"))
}

// The `d` of each path that's a child of a match. The matches have to be siblings.
pub fn paths_in(tab: BrowserTab, group: Str) -> List<Text> {
  var paths = List<Text>()
  for parent in each_match(tab, group) {
    for path in each_match(tab, "{parent} > path") {
      paths.push(tab.attribute(css(path), "d") else "")
    }
  }

  paths
}

// A selector for each match of one whose matches are siblings.
pub fn each_match(tab: BrowserTab, selector: Str) -> List<Text> {
  total = tab.count(css(selector))
  var found = List<Text>(), child = 0
  while found.size < total {
    child += 1
    one = "{selector}:nth-child({child})"
    if tab.count(css(one)) == 1 { found.push(one) }
  }

  found
}

// The points of each piece of a path.
pub fn pieces(path: Str) -> List<List<Point>> {
  path.split('M').list()[1..].map(piece => {
    words = piece.replace("Z", "").replace("h0", "").split(' ').list()
    numbers = words.map(word => word.to_float() else panic("not a number"))
    List.filled_by(numbers.size / 2, i => point(numbers[2 * i], numbers[2 * i + 1]))
  })
}

// Where each match of a selector has been moved to. The matches have to be siblings.
pub fn places_of(tab: BrowserTab, selector: Str) -> List<Point> {
  each_match(tab, selector).map(one => {
    transform = tab.attribute(css(one), "transform") else ""
    pieces(transform.replace("translate(", "M").replace(")", ""))[0][0]
  })
}

pub fn post_places(tab: BrowserTab) -> List<Point> { places_of(tab, ".post") }

// The number that each mark shows, and its place to the nearest unit.
pub fn marks_shown(tab: BrowserTab) -> List<Text> {
  (numbers, places) = (tab.texts(css(".mark")), places_of(tab, ".mark"))
  List.filled_by(places.size, i => "{numbers[i]} at {places[i].x.round()}, {places[i].y.round()}")
}

pub fn dots_of(tab: BrowserTab, selector: Str) -> List<Point> {
  pieces(tab.attribute(css(selector), "d") else "").map(dot => dot[0])
}

pub fn are_round(dots: [Point], x: F64, y: F64) -> Bool {
  dots.size > 100 and dots.all(dot => distance(dot, point(x, y)) < 150.0)
}

// About where each tile of a group is drawn.
pub fn tiles_in(tab: BrowserTab, group: Str) -> List<Point> {
  paths_in(tab, group).flat_map(path => pieces(path)).map(corners => {
    var sum = point(0.0, 0.0)
    for corner in corners { sum += corner }

    sum / F64(corners.size)
  })
}

// How many tiles are drawn in the picture, on the animal, and on or above the floor.
pub fn drawn(tab: BrowserTab) -> List<Int> {
  on_floor = tiles_in(tab, ".settled").size + tiles_in(tab, ".drifting").size
  [tiles_in(tab, ".in-picture").size, tiles_in(tab, ".carried").size, on_floor]
}

// The line down the middle of the hagfish, from its head to its tail.
pub fn drawn_body(tab: BrowserTab) -> List<Point> {
  pieces(tab.attribute(css(".stage .hagfish .slime"), "d") else "")[0]
}

// How many tiles of each color are drawn, wherever they are.
pub fn colors_drawn(tab: BrowserTab) -> Map<Text, Int> {
  var counts = Map<Text, Int>()
  for group in [".in-picture", ".carried", ".drifting", ".settled"] {
    for path in each_match(tab, group).flat_map(parent => each_match(tab, "{parent} > path")) {
      tiles = pieces(tab.attribute(css(path), "d") else "").size
      counts.get_or_insert(tab.attribute(css(path), "fill") else "", 0) += tiles
    }
  }

  counts
}

// Whether nothing at all is drawn over the mosaics. The cursor only shows while it has the focus.
pub fn is_clear(tab: BrowserTab) -> Bool {
  tab.count(css("#water > :not(.loosened, .floor-cursor:not(:focus))")) == 0
    and tab.attribute(css(".loosened"), "d") == ""
}
