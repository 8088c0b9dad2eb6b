// Helpers that read and write what's kept in the browser.
import json
import test_tabs { BrowserTab, open_blank_tab }
import ../rules/work { Work }

// These are spelled out again, since visitors' browsers already hold work under them.
pub const work_key = "hagfish/work"
pub const turn_key = "hagfish/turn"

pub fn kept_text(tab: BrowserTab) -> Text {
  tab.stored(:local, work_key) else panic("the work should be kept")
}

pub fn kept(tab: BrowserTab) -> Work { json.decode<Work>(kept_text(tab)) }

// Opens the page in a browser of its own, in which only this has been kept.
pub fn open_on(text: Str, browser: Str) -> BrowserTab {
  tab = open_blank_tab(browser: browser)
  tab.store(:local, work_key, text)
  tab.set_frame_rate(4)
  tab.visit("/")
  tab
}

// Does what another tab does as it takes over, with a new ticket each time. This tab hears nothing,
// and what's kept isn't work that could be read.
pub fn displace(tab: BrowserTab) {
  tab.store(:local, turn_key, "after {tab.stored(:local, turn_key) else ""}", is_heard: false)
  tab.store(:local, work_key, "another tab's", is_heard: false)
}
