// Helpers that open the page, and do what a visitor does.
import test_tabs { BrowserTab, becomes_true, css, open_blank_tab, open_tab, wait }
import ./screen { figures }

// Every frame has to be simulated, so these tests use few.
pub fn open_page(browser: Str = "tab") -> BrowserTab {
  tab = open_tab("/", browser: browser)
  tab.set_frame_rate(4)
  tab
}

pub fn open_paused() -> BrowserTab {
  tab = open_page()
  tab.click("Pause")
  tab
}

// A first visit, paused, with marks at these places.
pub fn open_marked(places: [(F64, F64)]) -> BrowserTab {
  tab = open_paused()
  for (x, y) in places { press_at(tab, x, y) }

  tab
}

// This opens paused before any time has passed.
pub fn open_with_less_motion() -> BrowserTab {
  tab = open_blank_tab()
  tab.set_reduced_motion(true)
  tab.set_frame_rate(4)
  tab.visit("/")
  tab
}

pub fn water() -> Text { css("#water") }

// The handle of a post, counting from 1.
pub fn handle(number: Int) -> Text { css(".post:nth-child({number} of .post)") }

pub fn mark_handle(number: Int) -> Text {
  "Mark {number}. The arrow keys move it, finely with Shift."
}

pub fn go_down(tab: BrowserTab, x: F64, y: F64) {
  tab.point_at(water(), x, y)
  tab.pointer_down()
}

pub fn press_at(tab: BrowserTab, x: F64, y: F64) {
  go_down(tab, x, y)
  tab.pointer_up()
}

pub fn drag(tab: BrowserTab, from: (F64, F64), to: (F64, F64)) {
  go_down(tab, from.0, from.1)
  tab.point_at(water(), to.0, to.1)
  tab.pointer_up()
}

pub fn start_over(tab: BrowserTab) {
  tab.click("Start over")
  tab.click("Mend it")
}

// Five vast figure eights in the thickest slime, at Hurry, eat the whale in under a minute.
pub fn set_greedy(tab: BrowserTab) {
  tab.click("Figure eight")
  for (dial, notch) in [("Knot size", "4"), ("Knots", "5"), ("Slime", "10")] {
    tab.type(dial, notch)
  }

  tab.click("Hurry")
}

// Returns just as the last tile lands.
pub fn finish_whale(tab: BrowserTab) {
  set_greedy(tab)
  expect becomes_true(60s, () => figures(tab)[2] == 1818 and tab.count(css(".drifting path")) == 0)
}

pub type Adjustment =
  | nothing
  | kind
  | size
  | knots
  | slime
  | post
  | lure
  | undone
  | reading
  | use_these
  | mark
  | refused_mark
  | move_on

// A change of pace, a reading and a mark that's refused aren't really adjustments.
pub fn counts(adjustment: Adjustment) -> Bool {
  adjustment is not (:nothing | :reading | :refused_mark)
}

pub fn adjust(tab: BrowserTab, adjustment: Adjustment) {
  match adjustment {
    :nothing => tab.click("Pause")
    :kind => tab.click("Figure eight")
    :size => tab.type("Knot size", "1")
    :knots => tab.type("Knots", "5")
    :slime => tab.type("Slime", "9")
    :post => tab.press_in(handle(1), "left")
    :lure => press_at(tab, 850.0, 260.0)
    :reading => press_at(tab, 745.0, 713.0)
    // These are what's already set.
    :use_these => {
      press_at(tab, 745.0, 713.0)
      tab.click("Use these")
    }
    :mark => press_at(tab, 250.0, 740.0)
    :refused_mark => press_at(tab, 800.0, 430.0)
    :move_on => tab.click("Move on")
    :undone => {
      tab.click("Figure eight")
      wait(1s)
      tab.click("Simple")
    }
  }
}
