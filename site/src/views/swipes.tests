import test_tabs { BrowserTab, css }
import ../helpers { cut_spans, go_to, go_to_entry, open_phone, sample_cuts }

with test_tabs

const slider = ".slider"
const first_handle = ".edge:nth-child(1 of .edge)"

// Scrolls this point of the target to the middle of the screen, which leaves room for a swipe.
fn center(tab: BrowserTab, target: Str, y: F64) {
  tab.scroll_by(css("html"), 0.0, tab.bounding_box(target).y + y - 400.0)
}

// Puts a finger on the target, `along` of the way across it, and moves it to each of the points,
// which are measured from there. Returns how far down the page has scrolled meanwhile.
fn slide(tab: BrowserTab, selector: Str, along: F64, points: [(F64, F64)]) -> F64 {
  target = css(selector)
  size = tab.bounding_box(target)
  (x, y) = (size.width * along, size.height / 2.0)
  center(tab, target, y)
  tab.finger_down(target, x, y)
  top = tab.bounding_box(target).y
  for (right, down) in points { tab.finger_move(target, x + right, y + down) }
  top - tab.bounding_box(target).y
}

fn swipe(tab: BrowserTab, selector: Str, along: F64, points: [(F64, F64)]) -> F64 {
  scrolled = slide(tab, selector, along, points)
  tab.finger_up()
  scrolled
}

fn open_dispute_on_phone() -> BrowserTab {
  tab = open_phone()
  go_to_entry(tab, "Disputes", "Slide injury claim")
  tab
}

fn hold(tab: BrowserTab) -> Text { "{tab.value("Range 1 from")}–{tab.value("Range 1 to")}" }

test "a swipe up from a range's slider scrolls, and leaves the hold as it was" {
  set_time_limit(120s)
  tab = open_dispute_on_phone()
  for along in [0.3, 0.55, 0.57, 0.9] {
    expect swipe(tab, slider, along, [(0.0, -200.0)]) > 150.0
    expect hold(tab) == "0:48:00–0:55:00" and cut_spans(tab) == sample_cuts
    expect tab.is_disabled("Undo")
  }
}

test "a swipe up from the strip's handle scrolls, and leaves the stretch as it was" {
  tab = open_phone()
  go_to(tab, "Stretches")
  expect swipe(tab, first_handle, 0.5, [(12.0, -200.0)]) > 150.0
  expect tab.texts(css(".entry small"))[0] == "0:00:00–0:05:00" and tab.is_disabled("Undo")
}

// What a finger might move: the answers, the day on the board and the playhead.
fn state(tab: BrowserTab) -> List<Text> {
  [tab.stored(:local, "dossier") else "nothing saved"]
    + tab.texts(css("#subject, figcaption"))
    + [tab.value("Playhead"), tab.value("Look ahead")]
}

test "a swipe up or down scrolls and changes nothing, whichever control it starts on" {
  set_time_limit(180s)
  (step, entry, area) = each(
    ("Recording", "", "#board"),
    ("Recording", "", ":is(.sidebar, #policy)"),
    ("Stretches", "Evacuation drill", "#interview"),
    ("Films", "Welcome to Northfield", "#interview"),
  )
  tab = open_phone()
  if not entry.is_empty() { go_to_entry(tab, step, entry) }
  before = state(tab)
  main = tab.bounding_box(css("main"))
  controls = css("{area} :is(input, button, [role=img], .edge)")
  for index, box in tab.bounding_boxes(controls) {
    (x, y) = (box.x - main.x + box.width * 0.3, box.y - main.y + box.height / 2.0)
    right = [0.0, 6.0, 50.0][index % 3] * (if x < 195.0 { 1.0 } else { -1.0 })
    is_at_foot = y > main.height - 500.0
    down = if index % 2 == 1 or is_at_foot { 60.0 } else { -60.0 }
    center(tab, css("main"), y)
    tab.finger_down(css("main"), x, y)
    top = tab.bounding_box(css("main")).y
    tab.finger_move(css("main"), x + right, y + down)
    tab.finger_up()
    expect state(tab) == before
    expect (tab.bounding_box(css("main")).y - top) / down > 0.3
  }
}

test "a finger that goes sideways first drags the slider to the end, as one step of Undo" {
  tab = open_dispute_on_phone()
  expect swipe(tab, slider, 0.62, [(30.0, -20.0), (60.0, -150.0), (130.0, 0.0)]) == 0.0
  expect hold(tab) == "0:48:00–1:30:00"
  tab.click("Undo")
  expect hold(tab) == "0:48:00–0:55:00" and tab.is_disabled("Undo")
}

test "a swipe that sets off with a little roll to the side still scrolls" {
  tab = open_dispute_on_phone()
  _ = swipe(tab, each(slider, first_handle), 0.62, [(10.0, 0.0), (10.0, -200.0)])
  expect cut_spans(tab) == sample_cuts and tab.is_disabled("Undo")
}

test "after a scroll, the keys and a tap still move the slider" {
  tab = open_dispute_on_phone()
  _ = swipe(tab, slider, 0.9, [(0.0, -100.0)])
  tab.press_in("End of range 1", "right")
  expect hold(tab) == "0:48:00–0:55:01"
  _ = swipe(tab, slider, 0.995, [])
  expect hold(tab) == "0:48:00–1:30:00"
}

test "a drag of the slider that's interrupted puts the range back" {
  tab = open_dispute_on_phone()
  _ = slide(tab, slider, 0.62, [(130.0, 0.0)])
  expect hold(tab) == "0:48:00–1:30:00"
  tab.cancel_touch()
  expect hold(tab) == "0:48:00–0:55:00"
}

test "a finger drags the strip's handle sideways, however short the way" {
  (minutes, end) = each((2.0, "0:07:00"), (10.0, "0:15:00"))
  tab = open_phone()
  go_to(tab, "Stretches")
  minute = tab.bounding_box(css(".strip")).width / 90.0
  _ = swipe(tab, first_handle, 0.5, [(minutes * minute, 0.0)])
  expect tab.texts(css(".entry small"))[0] == "0:00:00–{end}"
}

test "a finger still drags the playhead, the chart and Look ahead" {
  (control, moved) =
    each((".ruler", "Playhead"), (".skyline", "Playhead"), (".controls input", "Look ahead"))
  tab = open_phone()
  _ = swipe(tab, control, 0.9, [(40.0, 0.0)])
  expect tab.value(moved) == tab.attribute(moved, "max")
}
