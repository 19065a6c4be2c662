import test_tabs { BrowserTab, css }
import ../helpers { enter, films, open_entry, ranges }

with test_tabs

fn held(tab: BrowserTab) -> List<Text> { ranges(tab).filter(row => row.contains("Hold")) }

fn open_dispute() -> BrowserTab { open_entry("Disputes", "Slide injury claim") }

test "one disputed second holds that second, and the film that uses it" {
  tab = open_dispute()
  tab.click("Add an exact range")
  expect ranges(tab) == ["0:00:00–1:30:00 Hold On hold"]
  enter(tab, "Range 2 from", "36:59")
  enter(tab, "Range 2 to", "37:00")
  expect held(tab) == ["0:36:59–0:37:00 Hold On hold", "0:48:00–0:55:00 Hold On hold"]
  expect films(tab)[2] == "First Arrivals Hold On hold"
  tab.click("Remove range 1")
  expect held(tab) == ["0:36:59–0:37:00 Hold On hold"]
  expect tab.value("Range 1 from") == "0:36:59"
}

test "a start that's typed past the end slides the range along" {
  tab = open_dispute()
  enter(tab, "Range 1 from", "1:00:00")
  expect held(tab) == ["1:00:00–1:07:00 Hold On hold"]
  enter(tab, "Range 1 from", "1:29:00")
  expect held(tab) == ["1:29:00–1:30:00 Hold On hold"]
}

test "an end before the start, or past the recording, leaves the hold as it was" {
  tab = open_dispute()
  enter(tab, "Range 1 to", each("0:48:00", "1:30:01"))
  expect tab.is_visible("Give a time from 0:48:01 to 1:30:00. It's still 0:55:00.")
  expect held(tab) == ["0:48:00–0:55:00 Hold On hold"]
}

test "the slider and the fields follow each other, and can't empty a range" {
  tab = open_dispute()
  tab.type("End of range 1", "3600")
  expect tab.value("Range 1 to") == "1:00:00"
  enter(tab, "Range 1 from", "50:00")
  expect tab.value("Start of range 1") == "3000"
  tab.type("Start of range 1", "3600")
  expect held(tab) == ["0:50:00–1:00:00 Hold On hold"]
  expect tab.value("Start of range 1") == "3000"
}

test "a double click removes one range, or adds one" {
  tab = open_entry("Films", "Welcome to Northfield")
  tab.double_click("Remove range 1")
  expect tab.texts(css("#films .place"))[0] == "0:27:00–0:33:00"
  tab.double_click("Add an exact range")
  expect tab.texts(css("#films .place"))[0] == "0:00:00–1:30:00, 0:27:00–0:33:00"
}
