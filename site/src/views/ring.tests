import test_tabs { BrowserTab, css, wait }
import ../keeper { kept_before_marks, open_on }
import ../reading { drag, open_page, press_at, ring_read, tiles_in }
import ../rules/work { finished_work }
import ../shapes/plane { distance, point }

with test_tabs

pub const first_reading: List<Text> = [
  "6 petals, 70% deep, 0% curl",
  "Simple",
  "4 of 10, 3.8 s from tail to head",
]

test "a press picks out a tile's whole ring, and reads what made it and not what's set now" {
  tab = open_page()
  wait(1s)
  tab.click("Pause")
  tab.click("Figure eight")
  tab.type("Slime", "10")
  drag(tab, (520.0, 665.0), (900.0, 700.0))
  expect ring_read(tab) == [] and tab.count(css(".picked")) == 0

  press_at(tab, 745.0, 713.0)
  heart = tiles_in(tab, ".picked")
  expect ring_read(tab) == first_reading
  expect heart.size == 7 and heart.all(tile => distance(tile, point(745.0, 713.0)) < 14.0)

  // This is the tip of a petal of the second ring, which reaches 33 units out.
  press_at(tab, 745.0, 684.0)
  petals = tiles_in(tab, ".picked")
  expect petals.size == 18
  expect petals.all(tile => 20.0 < distance(tile, point(745.0, 713.0)) < 35.0)
}

test "a press goes to a post ahead of the tile under it, and dragging one doesn't end a reading" {
  tab = open_page()
  tab.click("Pause")
  drag(tab, (520.0, 665.0), (745.0, 713.0))
  drag(tab, (745.0, 713.0), (900.0, 700.0))
  expect ring_read(tab) == []
  press_at(tab, 745.0, 713.0)
  drag(tab, (900.0, 700.0), (520.0, 665.0))
  expect ring_read(tab) == first_reading
}

type Ending = escape | close | start_over

test "Escape, the close button and Start over each end a reading" {
  set_time_limit(120s)
  tab = open_page()
  tab.click("Pause")
  for ending in Ending.all {
    press_at(tab, 745.0, 713.0)
    expect ring_read(tab) == first_reading and tab.count(css(".dimmed")) == 1
    match ending {
      :escape => tab.press("escape")
      :close => tab.click("Close the reading")
      :start_over => {
        tab.click("Start over")
        tab.click("Mend it")
      }
    }

    expect ring_read(tab) == [] and tab.count(css(".picked, .dimmed")) == 0
  }
}

test "the rings of a finished floor can be read" {
  tab = open_on(finished_work(), "tab")
  press_at(tab, 745.0, 713.0)
  expect ring_read(tab)[0] == "6 petals, 70% deep, 30% curl"
  expect tiles_in(tab, ".picked").size == 7
}

test "on a phone, a reading comes into view wherever the panel has been scrolled to" {
  tab = open_page()
  tab.resize(390, 600)
  tab.click("Pause")
  tab.finger_down(css("#water"), 745.0, 713.0)
  tab.finger_up()
  box = tab.bounding_box(css(".reading"))
  expect box.y + box.height <= 600.0 and not box.overlaps(tab.bounding_box(css(".tank")))
}
