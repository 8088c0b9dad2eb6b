import codec
import sha256
import test_tabs { becomes_true, css, open_blank_tab, wait }
import ../testing/driving { open_page, open_paused, open_with_less_motion, set_greedy, start_over }
import ../testing/screen { colors_drawn, drawn, figures }

with test_tabs

test "Pause holds the work, and Hurry does the work of 14 seconds in a quarter of the time" {
  tab = open_paused()
  wait(20s)
  expect figures(tab) == [1722, 0, 96]
  tab.click("Hurry")
  wait(3.5s)
  expect figures(tab) == [1698, 0, 120]
}

test "the page opens paused for someone who has asked for less motion" {
  tab = open_with_less_motion()
  expect tab.attribute("Pause", "aria-pressed") == "true"
}

test "starting over asks first, and then takes back even the tiles that are being carried" {
  tab = open_page()
  expect becomes_true(10s, () => figures(tab)[1] == 24)
  tab.click("Start over")
  tab.click("Cancel")
  expect figures(tab) == [1698, 24, 96]

  start_over(tab)
  expect figures(tab) == [1818, 0, 0] and drawn(tab) == [1818, 0, 0]
  wait(14s)
  expect figures(tab) == [1794, 0, 24]
}

test "the whole whale ends up on the floor" {
  set_time_limit(120s)
  tab = open_page()
  set_greedy(tab)
  expect tab.count(css(".forecast")) == 1
  wait(50s)
  expect tab.is_visible("The whale is gone. She was awake all along.")
  expect figures(tab) == [0, 0, 1818] and drawn(tab) == [0, 0, 1818]
  expect tab.count(css(".forecast")) == 0
}

fn saved_group(file: Str, group: Str) -> Text {
  file.lines().first_where(line => line.starts_with("<g id=\"{group}\">")) else ""
}

// How many tiles a saved picture has in one of its groups.
fn tiles_saved(file: Str, group: Str) -> Int {
  saved_group(file, group).bytes.count(byte => byte == 'Z')
}

test "a saved picture has the tiles of the whale and of the floor" {
  tab = open_page()
  wait(15s)
  tab.click("Save picture")
  [file] = tab.downloads() else panic("there should be one download")
  expect file.name == "hagfish-mosaic.svg"
  expect tiles_saved(file.text(), "whale") == 1698 and tiles_saved(file.text(), "floor") == 120
}

test "a picture that's saved while tiles are being carried has all 1,818" {
  tab = open_page()
  expect becomes_true(10s, () => figures(tab)[1] == 24)
  tab.click("Save picture")
  file = tab.downloads()[0].text()
  expect tiles_saved(file, "whale") + tiles_saved(file, "floor") == 1818
}

// How many tiles of one color a saved picture has, in the whale and on the floor together.
fn saved_in_color(file: Str, fill: Str) -> Int {
  groups = saved_group(file, "whale") + saved_group(file, "floor")
  paths = groups.split('<').list().filter(path => path.contains(fill.replace(" ", ", ")))
  paths.sum(path => path.bytes.count(byte => byte == 'Z'))
}

test "at any point in a cycle, a saved picture has as many tiles of each color as the page" {
  set_time_limit(120s)
  tab = open_page()
  colors = colors_drawn(tab)
  tab.click("Figure eight")
  tab.type("Knots", "3")
  tab.click("Hurry")
  for save in 0..10 {
    wait(500ms)
    tab.click("Save picture")
    file = tab.downloads()[save].text()
    expect tiles_saved(file, "floor") == figures(tab)[2]
    for fill, tiles in colors { expect saved_in_color(file, fill) == tiles }
  }
}

test "a picture that's saved before any time has passed is the same file that it always was" {
  tab = open_with_less_motion()
  tab.click("Save picture")
  file = tab.downloads()[0].body
  expect file.size == 922_415
  expect codec.hex(sha256.sha256(file))
    == "0546db43539558955d96df3f840bb8ab19e7f8b1afb8d25abadc30bc502b5b49"
}
