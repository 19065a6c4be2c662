import test_tabs { css, open_tab, role, wait }
import ../helpers { answer, enter, ranges, totals }

with test_tabs

test "the answers are still there after a reload" {
  tab = open_tab("/")
  tab.type("Title", "Tape 9")
  enter(tab, "Size in GB, if known", "45")
  tab.reload()
  expect tab.texts(css("#subject")) == ["Tape 9, as of 1 Mar 2027"]
  expect totals(tab)[3] == "19 GB"
}

test "the day of the recording moves the clocks that start from it" {
  tab = open_tab("/")
  tab.type("Recorded on", "2026-03-01")
  expect ranges(tab)[0] == "0:00:00–0:05:00 Keep 1 Mar 2027"
  tab.type("Recorded on", "2026-02-28")
  expect ranges(tab)[0] == "0:00:00–0:05:00 Delete 28 Feb 2027"
}

test "a blank, half-typed or mistyped date lets nothing go" {
  typed = each("", "0020-05-12", "1016-05-12")
  tab = open_tab("/")
  tab.type("Recorded on", typed)
  expect tab.value("Recorded on") == typed
  expect answer(tab) == "KEEP: Not yet. First say when it was recorded."
  expect tab.is_visible("A year before 1900 counts as no date.") == (typed == "1016-05-12")
}

test "added time is kept until someone says what it shows" {
  tab = open_tab("/")
  enter(tab, "Length (h:mm:ss)", "100:00")
  expect tab.value("Length (h:mm:ss)") == "1:40:00"
  expect ranges(tab).last() == "1:30:00–1:40:00 Keep No end date"
}

test "a length that can't be read, or that would lose a stretch, is refused" {
  tab = open_tab("/")
  for typed in ["ninety", "1:22:00", ""] {
    enter(tab, "Length (h:mm:ss)", typed)
    expect tab.texts(role(:alert)).has("Give a time from 1:22:01 to 99:59:59. It's still 1:30:00.")
  }

  tab.type("Playhead", "5399")
  enter(tab, "Length (h:mm:ss)", "1:22:01")
  expect ranges(tab).last() == "1:22:00–1:22:01 Delete 12 May 2017"
  expect tab.texts(css("figcaption")) == ["1:22:00"]
}

test "the space that's freed isn't guessed without a size" {
  tab = open_tab("/")
  enter(tab, "Size in GB, if known", "")
  expect totals(tab) == ["0:45:00", "0:07:00", "0:38:00", "1 Apr 2027"]
}

test "a refusal that appears in the middle of a click doesn't make it miss" {
  tab = open_tab("/")
  tab.resize(1280, 1100)  // Tall enough that the click needn't scroll, which would move the box.
  before = tab.bounding_box("Save answers")
  tab.type("Length (h:mm:ss)", "ninety")
  tab.click("Save answers")
  expect tab.downloads().size == 1 and tab.bounding_box("Save answers") == before
  expect tab.value("Length (h:mm:ss)") == "1:30:00" and tab.is_visible(css("label [role=alert]"))
  wait(7s)
  expect not tab.is_visible(css("label [role=alert]"))
}

test "nor does the shelf above, when leaving a field changes its totals or its marks" {
  set_time_limit(120s)
  tab = open_tab("/")
  for width in [360, 700, 900, 1100, 1200, 1400] {
    tab.resize(width, 900)
    before = tab.bounding_box(css("#shelf")).height
    enter(tab, "Size in GB, if known", "")
    enter(tab, "Length (h:mm:ss)", "2:00:00")
    expect tab.is_visible("Unfinished") and tab.bounding_box(css("#shelf")).height == before
    for _ in 0..2 { tab.click("Undo") }
  }
}

test "a double click on Next stops at the second question" {
  tab = open_tab("/")
  tab.double_click("Next")
  expect tab.texts(css("#question")) == ["What does each stretch show?"]
}

test "a size is from 1 to 1,000,000 GB, and any other changes nothing" {
  tab = open_tab("/")
  for size in ["1000000", "1000001", "0"] {
    enter(tab, "Size in GB, if known", size)
    expect totals(tab)[3] == "422,222.2 GB"
  }

  enter(tab, "Size in GB, if known", "1")
  expect totals(tab)[3] == "0.4 GB"
}
