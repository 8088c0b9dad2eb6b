import json
import random
import test_tabs { BrowserTab, becomes_true, css, open_blank_tab, role, wait }
import ./mosaics/whale
import ./rules/knot { Tie }
import ./rules/scene { Scene }
import ./rules/tuning { Tuning }
import ./shapes/plane { Point }
import ./testing/driving {
  Adjustment, adjust, counts, drag, finish_whale, handle, open_page, open_paused,
  open_with_less_motion, press_at, set_greedy, start_over,
}
import ./testing/samples { finished_work, kept_before_marks }
import ./testing/screen {
  displaced, drawn, drawn_body, figures, is_clear, marks_shown, notices, paths_in, post_places,
  refused, tiles_in, unreadable,
}
import ./testing/stored { displace, kept, kept_text, open_on }

with test_tabs

fn drifting(tab: BrowserTab) -> Int { tab.count(css(".drifting path")) }

fn is_pace(tab: BrowserTab, pace: Str) -> Bool { tab.attribute(pace, "aria-pressed") == "true" }

fn settings(tab: BrowserTab) -> (List<Text>, Bool, List<Point>, List<Text?>) {
  has_lure = tab.count(css(".lure")) == 1
  lure = if has_lure { ["cx", "cy"].map(name => tab.attribute(css(".lure"), name)) } else { [] }
  (tab.texts(css(".dial small")), tab.is_checked("Figure eight"), post_places(tab), lure)
}

// The body, and every tile and open spot, as they're drawn.
fn drawing(tab: BrowserTab) -> List<Text?> {
  tiles = [".in-picture", ".carried", ".drifting", ".settled"].flat_map(it => paths_in(tab, it))
  lines = [".stage .hagfish .slime", ".promised", ".forecast", ".loosened"]
  tiles.map(path => some(path)) + lines.map(line => tab.attribute(css(line), "d"))
}

test "with nothing kept, the page opens 96 tiles in, with no notice" {
  tab = open_page()
  expect figures(tab) == [1722, 0, 96] and notices(tab) == []
}

test "a paused page comes back exactly, and ends as one that was never reloaded" {
  set_time_limit(120s)
  tabs = [open_page(), open_page(browser: "other")]
  expect becomes_true(10s, () => tabs.all(tab => figures(tab) == [1698, 24, 96]))
  for tab in tabs { tab.click("Pause") }

  wait(1s)
  before = drawing(tabs[0])
  tabs[0].reload()
  expect tabs[0].browser_messages() == [] and notices(tabs[0]) == []
  expect is_pace(tabs[0], "Pause") and figures(tabs[0]) == [1698, 24, 96]
  expect drawing(tabs[0]) == before

  for tab in tabs { set_greedy(tab) }

  wait(50s)
  expect drawn(tabs[0]) == [0, 0, 1818]
  expect paths_in(tabs[0], ".settled") == paths_in(tabs[1], ".settled")
}

test "a tab that goes without warning comes back with its settings, and each tile that landed" {
  set_time_limit(120s)
  tab = open_page()
  set_greedy(tab)
  drag(tab, (520.0, 665.0), (300.0, 760.0))
  press_at(tab, 1000.0, 130.0)
  expect becomes_true(30s, () => figures(tab)[2] >= 700 and tiles_in(tab, ".settled").size >= 700)

  // The first tab is still open, so it has had no chance to tidy up.
  (landed, was, text) = (tiles_in(tab, ".settled"), settings(tab), kept_text(tab))
  later = open_on(text, "later")
  expect settings(later) == was and was.3.size == 2 and is_pace(later, "Hurry")
  expect tiles_in(later, ".settled") == landed and drawn(later).sum() == 1818
}

test "in every frame, what's kept has each tile that has landed, and is at most a second old" {
  set_time_limit(120s)
  tab = open_page()
  tab.set_frame_rate(20)
  tab.click("Hurry")
  opened_ms = kept(tab).scene.now_ms
  for frame in 1..=80 {
    wait(50ms)
    memo = kept(tab).scene
    adrift = memo.journeys.count(journey => journey.lands_ms > memo.now_ms)
    expect memo.engine.ledger.floor.size - adrift == tiles_in(tab, ".settled").size
    expect memo.now_ms - opened_ms >= 4 * (frame * 50 - 1100)
  }

  expect tiles_in(tab, ".settled").size == 120
}

test "while the body follows a post in a pause, what's kept is what's drawn" {
  tab = open_paused()
  still = drawn_body(tab)
  for _ in 0..8 { tab.press_in(handle(1), "left") }

  wait(250ms)
  before = drawing(tab)
  expect drawn_body(tab) != still and drawing(open_on(kept_text(tab), "later")) == before
}

// Counts the frames of the next ten seconds in which the work is written. A write drops the space.
fn writes_in_ten_seconds(tab: BrowserTab) -> Int {
  var writes = 0
  for _ in 0..40 {
    tab.store(:local, work_key, "{kept_text(tab)} ", is_heard: false)
    wait(250ms)
    if not kept_text(tab).ends_with(" ") { writes += 1 }
  }

  writes
}

type Pause = first_visit | reloaded | post_dragged

test "after 30 seconds, a page that opened paused writes its work once a second" {
  set_time_limit(120s)
  tab = open_with_less_motion()
  for pause in Pause.all {
    match pause {
      :first_visit => {}
      :reloaded => tab.reload()
      :post_dragged => drag(tab, (370.0, 455.0), (300.0, 600.0))
    }

    wait(30s)
    expect 1 <= writes_in_ten_seconds(tab) <= 11
  }
}

test "a paused page that's reloaded before its body has settled comes back as it was last drawn" {
  set_time_limit(120s)
  tab = open_paused()
  tab.set_frame_rate(60)
  (still, posts) = (drawn_body(tab), post_places(tab))
  drag(tab, (370.0, 455.0), (300.0, 600.0))
  wait(100ms)
  before = (drawing(tab), post_places(tab))
  expect drawn_body(tab) != still and post_places(tab) != posts
  tab.reload()
  expect (drawing(tab), post_places(tab)) == before
}

test "no time passes while the page is closed" {
  tab = open_page()
  expect becomes_true(10s, () => figures(tab) == [1698, 24, 96])
  wait(1s)
  tab.close()
  wait(1h)
  later = open_page()
  wait(1s)
  expect figures(later) == [1698, 24, 96] and is_pace(later, "Run")
}

test "someone who has asked for less motion comes back to their work paused" {
  tab = open_page()
  tab.click("Hurry")
  wait(4s)
  tab.set_reduced_motion(true)
  tab.reload()
  expect is_pace(tab, "Pause") and figures(tab)[2] == 120
}

test "a finished floor comes back finished and clear, until it's started over" {
  set_time_limit(120s)
  tab = open_page()
  posts = post_places(tab)
  finish_whale(tab)
  wait(5s)
  floor = paths_in(tab, ".settled")
  for is_asked in [false, true] {
    if is_asked {
      tab.click("Start over")
      tab.click("Cancel")
    }

    expect is_clear(tab)
    tab.reload()
    expect is_clear(tab) and figures(tab) == [0, 0, 1818] and paths_in(tab, ".settled") == floor
  }

  tab.click("Pause")
  start_over(tab)
  tab.reload()
  expect figures(tab) == [1818, 0, 0] and drawn(tab) == [1818, 0, 0]
  expect tab.is_visible(css(".stage .hagfish")) and post_places(tab) == posts
  expect tab.browser_messages() == []
}

type Damage = halved | emptied | tile_twice | strange_tile | extra_tile | tangled

fn damaged(text: Str, damage: Damage) -> Text {
  engine = json.decode<Work>(text).scene.engine
  (first, laid) = (engine.ledger.picture[0], engine.ledger.floor[0])
  knots = engine.train.knots
  match damage {
    :halved => text.first_bytes(text.size / 2)
    :emptied => ""
    :tile_twice => text.replace("\"picture\":[{first},", "\"picture\":[{laid},")
    :strange_tile => text.replace("\"picture\":[{first},", "\"picture\":[1818,")
    :extra_tile => text.replace("\"picture\":[", "\"picture\":[1818,")
    :tangled => text.replace("\"start\":{knots[1].start}", "\"start\":{knots[0].start + 9000}")
  }
}

test "none of any damaged work is used, and the panel says that it couldn't be read" {
  set_time_limit(120s)
  tab = open_page()
  tab.type("Slime", "9")
  expect becomes_true(10s, () => figures(tab)[1] == 12)
  tab.click("Pause")
  text = kept_text(tab)
  expect notices(open_on(text, "sound")) == []

  for damage in Damage.all {
    later = open_on(damaged(text, damage), damage.name)
    expect figures(later) == [1722, 0, 96] and notices(later) == [unreadable]
    expect later.value("Slime") == "4" and is_pace(later, "Run")
    later.reload()
    expect notices(later) == []
    later.close()
  }
}

test "with storage full, the hagfish works on, the panel says so, and the browser asks" {
  tab = open_page()
  tab.set_storage_full(true)
  tab.type("Slime", "9")
  expect notices(tab) == [refused]
  wait(10s)
  expect figures(tab)[2] == 120 and notices(tab) == [refused]
  tab.reload()
  expect tab.browser_messages() == ["Leave site?"]
}

test "once storage has room again, even a paused page is kept, and the browser doesn't ask" {
  tab = open_paused()
  tab.set_storage_full(true)
  tab.type("Slime", "9")
  wait(5s)
  tab.set_storage_full(false)
  wait(1.5s)
  expect notices(tab) == []
  tab.reload()
  expect tab.browser_messages() == [] and tab.value("Slime") == "9"
}

test "a second tab opens on the first's floor, and its work is kept while the first runs on" {
  set_time_limit(120s)
  first = open_page()
  set_greedy(first)
  expect becomes_true(20s, () => figures(first)[2] >= 300 and drifting(first) == 0)
  second = open_page()
  expect paths_in(second, ".settled") == paths_in(first, ".settled")

  second.type("Slime", "1")
  second.click("Pause")
  (paused_at, floor) = (figures(second), paths_in(second, ".settled"))
  expect becomes_true(20s, () => figures(first)[2] >= 500 and drifting(first) == 0)
  expect first.value("Slime") == "10" and is_pace(first, "Hurry") and notices(first) == [displaced]
  expect figures(second) == paused_at and notices(second) == []

  second.close()
  wait(2s)
  first.close()
  third = open_page()
  expect third.value("Slime") == "1" and is_pace(third, "Pause") and notices(third) == []
  expect figures(third) == paused_at and paths_in(third, ".settled") == floor
}

test "any adjustment takes over from another tab, and changes nothing that it shows" {
  set_time_limit(300s)
  adjustment = each(Adjustment.all)
  first = open_page()
  second = open_page()
  second.click("Pause")
  start_over(second)
  was = settings(second)
  expect notices(first) == [displaced]

  adjust(first, adjustment)
  wait(250ms)
  expect figures(first) == [1722, 0, 96]
  expect figures(second) == [1818, 0, 0] and settings(second) == was
  (keeping, other) = if counts(adjustment) { (first, second) } else { (second, first) }
  expect notices(keeping) == [] and notices(other) == [displaced]
  later = open_on(kept_text(first), "later")
  expect figures(later) == figures(keeping) and settings(later) == settings(keeping)
}

test "Start over takes over from another tab, whose adjusted page then asks before it's left" {
  first = open_page()
  second = open_page()
  second.type("Slime", "9")
  start_over(first)
  expect notices(first) == [] and notices(second) == [displaced]
  expect figures(second) == [1722, 0, 96]
  second.reload()
  expect second.browser_messages() == ["Leave site?"]
  expect figures(second) == [1818, 0, 0] and second.value("Slime") == "4"
}

test "a write that crosses with a tab's taking over is put right at once" {
  first = open_page()
  stale = kept_text(first)
  second = open_page()
  second.click("Pause")
  second.type("Slime", "9")
  second.store(:local, work_key, stale)
  expect kept(second).tuning.slime == 9 and second.value("Slime") == "9"
}

test "a tab that didn't hear of another's taking over still leaves its work alone" {
  tab = open_page()
  tab.store(:local, turn_key, "another tab's", is_heard: false)
  tab.store(:local, work_key, "another tab's", is_heard: false)
  wait(3s)
  expect kept_text(tab) == "another tab's" and notices(tab) == [displaced]
}

test "a tab that opened while storage was full takes over once there's room" {
  first = open_page()
  first.set_storage_full(true)
  second = open_blank_tab()
  second.set_storage_full(true)
  second.set_frame_rate(4)
  second.visit("/")
  expect notices(second) == [refused]
  for tab in [first, second] { tab.set_storage_full(false) }

  wait(1.5s)
  expect notices(second) == [] and notices(first) == [displaced]
}

test "no adjustment of a finished floor brings in the work that another tab has kept" {
  set_time_limit(120s)
  first = open_on(finished_work(), "tab")
  floor = paths_in(first, ".settled")
  second = open_page()
  for adjustment in [Adjustment.lure, :kind, :size, :knots, :slime, :nothing] {
    start_over(second)
    expect notices(first) == [displaced]
    adjust(first, adjustment)
    wait(1s)
    expect figures(first) == [0, 0, 1818] and paths_in(first, ".settled") == floor
  }
}

// Gives a tab with a finished floor, once another has kept a newer one and been closed.
fn finished_and_displaced() -> BrowserTab {
  first = open_page()
  finish_whale(first)
  second = open_page()
  second.click("Pause")
  start_over(second)
  press_at(second, 250.0, 740.0)
  second.close()
  first
}

test "a press on the face of a finished floor leaves another tab's newer floor kept" {
  set_time_limit(180s)
  first = finished_and_displaced()
  press_at(first, 600.0, 200.0)
  wait(2s)
  expect notices(first) == [displaced]
  later = open_page()
  expect figures(later) == [1818, 0, 0] and marks_shown(later) == ["1 at 250, 740"]
}

test "a dial still takes over on a finished floor" {
  set_time_limit(180s)
  first = finished_and_displaced()
  first.type("Slime", "9")
  expect notices(first) == []
  later = open_page()
  expect figures(later) == [0, 0, 1818] and later.value("Slime") == "9"
}

type Progress = untouched | growing | between_rosettes | all_pried | all_flicked | all_laid

fn has_reached(scene: Scene, progress: Progress) -> Bool {
  match progress {
    :untouched => true
    :growing => scene.floor.rings.size >= 2
    :between_rosettes => scene.floor.rings.size >= 8
    :all_pried => scene.engine.ledger.picture.is_empty()
    :all_flicked => scene.throws.size == 1818
    :all_laid => scene.landed() == 1818
  }
}

fn paused_work(progress: Progress) -> Text {
  tuning = Tuning { tie: Tie { kind: :simple, girth: :vast }, knots: 5, slime: 10 }
  var scene = Scene(whale.lay([]), tuning)
  while not has_reached(scene, progress) { scene.advance(100, tuning) }

  Work { scene: scene.memo(), tuning, pace: :still, has_been_adjusted: true }.write()
}

// All that a paused page shows of what a visitor has asked for.
fn choices_shown(tab: BrowserTab) -> List<Text?> {
  shapes = [(".lure", "cx"), (".lure", "cy"), (".forecast", "d")]
    .filter(((shape, _)) => tab.count(css(shape)) == 1)
    .map(((shape, name)) => tab.attribute(css(shape), name))

  shapes + tab.texts(css(".dials small, .mark")).map(text => some(text))
}

// The second press of a pair is the likelier to change nothing.
fn expect_only_seen_presses_take_over(tab: BrowserTab, press: fn()) {
  for _ in 0..2 {
    displace(tab)
    before = choices_shown(tab)
    press()
    has_taken_over = kept_text(tab) != "another tab's"
    expect not has_taken_over or choices_shown(tab) != before
  }
}

// Use these and Start over are left out, since they always take over.
test "at any stage of the work, a press that shows nothing never replaces another tab's" {
  set_time_limit(180s)
  progress = each(Progress.all)
  var rng = random.new(Int(progress))
  tab = open_on(paused_work(progress), "tab")
  for button in ["Pause", "Simple", "Move on"] {
    if tab.is_disabled(button) { continue }
    expect_only_seen_presses_take_over(tab, () => tab.click(button))
  }

  // These are the first post, and a place in each twelfth of the seabed.
  places = [(370, 455)]
    + List.filled_by(12, i => (i % 4 * 300 + rng.below(300), i / 4 * 310 + rng.below(310)))

  for (x, y) in places {
    expect_only_seen_presses_take_over(tab, () => press_at(tab, F64(x), F64(y)))
  }
}

test "work that was kept before there were marks opens with every tile in its spot" {
  tab = open_on(kept_before_marks, "tab")
  expect notices(tab) == [] and figures(tab) == [917, 0, 901]

  // This is the sum that the page which kept it gave.
  var sum = 0.0
  for i, at in tiles_in(tab, ".settled") { sum += F64(i + 1) * (at.x + 3.0 * at.y) }

  expect sum == 1063797739.8649212
}
