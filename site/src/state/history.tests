import test_tabs { css, open_tab }
import ../helpers { enter, go_to, open_entry, open_recording, open_shelf, totals }
import ../rules/tapes { pair }

with test_tabs

test "a removed dispute comes back by Undo, and goes again by Redo" {
  tab = open_entry("Disputes", "Slide injury claim")
  expect tab.is_disabled("Undo")
  tab.click("Remove this dispute")
  expect totals(tab)[1] == "0:00:00"
  tab.press("ctrl+z")
  expect totals(tab)[1] == "0:07:00"
  tab.click("Redo")
  expect totals(tab)[1] == "0:00:00" and tab.is_disabled("Redo")
}

test "a visit to a field is one step, and Undo puts the field back" {
  tab = open_tab("/")
  for title in ["T", "Ta", "Tape"] { tab.type("Title", title) }
  for day in ["2019-01-01", "", "2020-01-01"] { tab.type("Recorded on", day) }
  enter(tab, "Length (h:mm:ss)", "2:00:00")
  tab.click("Undo")
  expect tab.value("Length (h:mm:ss)") == "1:30:00" and tab.value("Recorded on") == "2020-01-01"
  tab.click("Undo")
  expect tab.value("Recorded on") == "2016-05-12" and tab.value("Title") == "Tape"
  tab.click("Undo")
  expect tab.value("Title") == "Tape 0417: Terminal 2 opening day" and tab.is_disabled("Undo")
}

test "Undo brings back a date that was taken away" {
  tab = open_entry("Projects", "Oral history")
  tab.click("Open")
  tab.click("Undo")
  expect tab.value("Closed on") == "2026-02-27"
}

test "two tabs share their answers, and neither can undo the other's hold" {
  (first, second) = (open_tab("/"), open_tab("/"))
  first.type("Title", "Shared")
  go_to(second, "Disputes")
  second.click("Add a dispute")
  expect totals(first)[1] == "1:30:00" and first.is_disabled("Undo")
  first.type("Title", "Shared tape")
  expect totals(second)[1] == "1:30:00"
  expect second.texts(css("#subject")) == ["Shared tape, as of 1 Mar 2027"]
}

test "Undo doesn't erase a hold that another tab has only just saved" {
  other = open_tab("/", browser: "other")
  go_to(other, "Disputes")
  other.click("Add a dispute")

  tab = open_tab("/")
  tab.type("Title", "Mine")
  tab.store(:local, "dossier", other.stored(:local, "dossier"), is_heard: false)
  tab.click("Undo")
  expect totals(tab)[1] == "1:30:00"
}

test "Undo and Redo open the recording that they change, unless it's the periods" {
  tab = open_shelf(pair())
  tab.type("Title", "First")
  open_recording(tab, "Tape B")
  tab.type("Title", "Second")
  enter(tab, "Years for Filler", "2")
  tab.click("New recording")
  open_recording(tab, "First")
  for (button, title) in [
    ("Undo", "Second"), ("Undo", "Second"), ("Undo", "Tape B"), ("Undo", "Tape A"),
    ("Redo", "First"), ("Redo", "Second"),
  ] {
    tab.click(button)
    expect tab.value("Title") == title
  }

  open_recording(tab, "First")
  tab.click("Redo")
  expect tab.value("Title") == "First" and tab.value("Years for Filler") == "2"
  tab.click("Redo")
  expect tab.value("Title") == "" and tab.is_disabled("Redo")
}

test "the keys undo and redo too" {
  tab = open_entry("Disputes", "Slide injury claim")
  tab.click("Remove this dispute")
  expect totals(tab)[..3] == ["0:48:00", "0:00:00", "0:42:00"]
  tab.press("ctrl+z")
  expect totals(tab)[..3] == ["0:45:00", "0:07:00", "0:38:00"]
  tab.press("ctrl+shift+z")
  expect totals(tab)[..3] == ["0:48:00", "0:00:00", "0:42:00"]
}
