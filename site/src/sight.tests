// What the panel has for the visitor comes into view, wherever it has been scrolled to.
import random
import test_tabs { BrowserTab, css, wait }
import ./keeper { Standing }
import ./testing/driving { handle, open_page, water }
import ./testing/screen { displaced, first_reading, notices, refused, ring_read, unreadable }
import ./testing/stored { displace }

with test_tabs

fn open_phone() -> BrowserTab {
  tab = open_page()
  tab.resize(390, 664)
  tab
}

// The seabed and the buttons may stay put while the rest of the panel scrolls behind them. A
// browser scrolls by whole pixels, so an edge can be out by half of one.
fn is_in_sight(tab: BrowserTab, target: Str, height: Int = 664) -> Bool {
  box = tab.bounding_box(target)
  -0.5 <= box.y
    and box.y + box.height <= F64(height) + 0.5
    and not tab.bounding_boxes(css(".tank, .buttons")).any(cover => box.overlaps(cover))
}

fn scroll(tab: BrowserTab, pixels: F64) { tab.scroll_by(css(".panel"), 0.0, pixels) }

fn scroll_down(tab: BrowserTab) {
  scroll(tab, 2000.0)
  expect not is_in_sight(tab, css(".planning p"))
}

test "on a phone, word of another tab comes into view once, and leaves the focus alone" {
  set_time_limit(120s)
  tab = open_phone()
  tab.focus("Run")
  scroll_down(tab)
  tab.hide()
  _ = open_page()
  tab.show()
  wait(250ms)
  expect notices(tab) == [displaced] and is_in_sight(tab, css(".notices p"))
  expect tab.is_focused("Run")

  scroll_down(tab)
  before = tab.bounding_box("Run")
  wait(10s)
  expect tab.bounding_box("Run") == before and not is_in_sight(tab, css(".notices p"))
}

test "on a phone, word that storage is full comes into view, and goes when there's room" {
  set_time_limit(120s)
  tab = open_phone()
  tab.click(each("Run", "Pause"))
  scroll_down(tab)
  tab.set_storage_full(true)
  wait(1.5s)
  expect notices(tab) == [refused] and is_in_sight(tab, css(".notices p"))
  tab.set_storage_full(false)
  wait(1.5s)
  expect notices(tab) == []
}

// In the first two the whole page scrolls, and in the others just the panel does.
const windows = [(390, 664), (512, 400), (800, 390), (1280, 600)]

// The post stays in view, so taking over with it scrolls nothing.
fn bring_about(tab: BrowserTab, standing: Standing) {
  tab.set_storage_full(false)
  if standing == :displaced {
    displace(tab)
  } else {
    tab.set_storage_full(standing == :refused)
    tab.press("left")
  }

  wait(1.5s)
}

test "each notice comes into view as it appears, and only then, in any shape of window" {
  set_time_limit(180s)
  (width, height) = each(windows)
  tab = open_page()
  tab.resize(width, height)
  tab.click("Pause")
  scroll(tab, 2000.0)
  displace(tab)
  tab.reload()
  wait(250ms)
  expect notices(tab) == [unreadable] and is_in_sight(tab, css(".notices p"), height: height)

  // This goes from each standing to each of the others.
  tab.focus(handle(1))
  for i, standing in [Standing.refused, :displaced, :kept, :displaced, :refused, :kept] {
    scroll(tab, if i % 3 == 0 { -2000.0 } else { 2000.0 })
    bring_about(tab, standing)
    expect tab.is_focused(handle(1))
    if standing != :kept {
      notice = if standing == :refused { refused } else { displaced }
      expect is_in_sight(tab, css(".notices p", text: notice), height: height)
    }

    scroll(tab, 2000.0)
    before = tab.bounding_box(css(".dials"))
    wait(3s)
    expect tab.bounding_box(css(".dials")) == before
  }
}

// A step that's aimed at the seabed would first scroll the page to its top, as no finger does.
fn tap_at(tab: BrowserTab, x: F64, y: F64) {
  (seabed, page) = (tab.bounding_box(water()), tab.bounding_box(css("main")))
  scale = seabed.width / 1200.0
  tab.finger_down(css("main"), seabed.x - page.x + x * scale, seabed.y - page.y + y * scale)
  tab.finger_up()
}

test "on a phone, a second refusal for the same reason comes into view" {
  set_time_limit(120s)
  tab = open_phone()
  tab.click("Pause")
  tap_at(tab, 70.0, 700.0)
  scroll_down(tab)
  tap_at(tab, 1130.0, 600.0)
  expect is_in_sight(tab, css("p", text: "That's too near an edge of the floor for a mark."))
}

test "on a phone, a first reading is within the window, and clear of the seabed" {
  set_time_limit(120s)
  tab = open_page()
  tab.resize(390, 600)
  tab.click("Pause")
  tab.finger_down(water(), 745.0, 713.0)
  tab.finger_up()
  box = tab.bounding_box(css(".reading"))
  expect box.y + box.height <= 600.0 and not box.overlaps(tab.bounding_box(css(".tank")))
}

test "on a phone, tapping the ring that's being read brings its reading back into view" {
  set_time_limit(120s)
  tab = open_phone()
  tab.click("Pause")
  tap_at(tab, 745.0, 713.0)
  scroll_down(tab)
  expect not is_in_sight(tab, css(".reading"))
  tap_at(tab, 745.0, 713.0)
  expect ring_read(tab) == first_reading and is_in_sight(tab, css(".reading"))
}

// Two of the refusals have the same reason. The key is pressed near an edge too.
table Question | place: (F64, F64)? | answer: Str {
  left_edge    | (70.0, 700.0)      | ".planning .refused"
  right_edge   | (1130.0, 600.0)    | ".planning .refused"
  gold_dot     | (865.0, 713.0)     | ".planning .refused"
  key          | none               | ".planning .refused"
  heart        | (745.0, 713.0)     | ".reading"
  petal        | (745.0, 684.0)     | ".reading"
}

test "every refusal and reading comes into view, whatever came before, in any shape of window" {
  set_time_limit(180s)
  (width, height) = each(windows)
  var rng = random.new(width), questions = Question.all.map(question => question)
  rng.shuffle(edit questions)
  tab = open_page()
  tab.resize(width, height)
  wait(1s)
  tab.click("Pause")
  tab.focus(css(".floor-cursor"))
  for _ in 0..14 { tab.press("up") }

  for question in questions {
    for pixels in [2000.0, -2000.0, 2000.0] {
      if question.place is none { tab.focus(css(".floor-cursor")) }
      scroll(tab, pixels)
      if question.place is some((x, y)) { tap_at(tab, x, y) } else { tab.press("enter") }
      expect is_in_sight(tab, css(question.answer), height: height)
    }
  }
}
