import test_tabs { BrowserTab, css, role }
import ../helpers { enter, films, go_to_entry, open_entry, ranges }

with test_tabs

fn open_stretch(name: Str) -> BrowserTab { open_entry("Stretches", name) }

fn places(tab: BrowserTab) -> List<Text> { tab.texts(css(".entry small")) }

test "another subject starts another clock" {
  tab = open_stretch("Bars and tone")
  tab.click(role(:radio, "Milestone"))
  expect ranges(tab)[0] == "0:00:00–0:05:00 Keep 12 May 2036"
  tab.click(role(:radio, "Incident"))
  expect ranges(tab)[0] == "0:00:00–0:05:00 Keep No end date"
  tab.click("Closed")
  expect tab.is_visible("Until it has a date, this counts as “Open”.")
  expect ranges(tab)[0] == "0:00:00–0:05:00 Keep No end date"
  tab.type("Closed on", "2018-04-02")
  expect ranges(tab)[0] == "0:00:00–0:05:00 Keep 2 Apr 2028"
}

test "a drill's date isn't taken for an interview's" {
  tab = open_stretch("Evacuation drill")
  expect tab.value("Replaced on") == "2020-03-01"
  tab.click(role(:radio, "Interview"))
  expect tab.attribute("Valid", "aria-pressed") == "true"
  expect ranges(tab)[7] == "0:38:00–0:48:00 Keep No end date"
}

test "a procedure that's current, or only due to be replaced, keeps its drill" {
  tab = open_stretch("Evacuation drill")
  tab.type("Replaced on", "2027-06-01")
  expect tab.is_visible("Until that day comes, this counts as “Current”.")
  expect tab.texts(css("#ranges .review"))[7] == "1 Jun 2027"
  tab.click("Current")
  expect ranges(tab)[7] == "0:38:00–0:48:00 Keep No end date"
  expect tab.texts(css("#ranges .review"))[7] == "1 Jan 2028"
}

test "a split opens the new stretch, which is kept until it's identified" {
  tab = open_stretch("Camera left running")
  expect tab.value("Subject changes at") == "1:26:00"
  enter(tab, "Subject changes at", "1:28:15")
  expect places(tab)[5..] == ["1:22:00–1:28:15", "1:28:15–1:30:00"]
  expect ranges(tab).last() == "1:28:15–1:30:00 Keep No end date"
  tab.type("Name", "Night landing")
  expect tab.texts(css(".entry b"))[5..] == ["Camera left running", "Night landing"]
}

test "a split has to be inside its stretch" {
  tab = open_stretch("Terminal 2 opening")
  for typed in ["0:05:00", "0:22:00", "0:30:00", "soon"] {
    enter(tab, "Subject changes at", typed)
    expect tab.is_visible("Give a time from 0:05:01 to 0:21:59.")
    expect places(tab).size == 6
  }
}

test "a stretch stays open when its end is moved back past the playhead" {
  tab = open_stretch("Evacuation drill")
  tab.type("Playhead", "3900")
  enter(tab, "Ends at", "1:00:00")
  expect places(tab)[3..5] == ["0:38:00–1:00:00", "1:00:00–1:22:00"]
  expect tab.value("Name") == "Evacuation drill"
  expect ranges(tab)[10..12]
    == ["0:55:00–1:00:00 Delete 15 Nov 2025", "1:00:00–1:22:00 Keep 27 Feb 2032"]
}

test "joining filler to the opening doesn't make the opening deletable, even by a double click" {
  tab = open_stretch("Bars and tone")
  tab.double_click("Join to the next")
  expect places(tab)[..2] == ["0:00:00–0:22:00", "0:22:00–0:38:00"]
  expect ranges(tab)[0] == "0:00:00–0:22:00 Keep No end date"
}

test "a double click makes one split, and the next subject can be picked from the keyboard" {
  tab = open_stretch("Camera left running")
  tab.double_click("Cut there")
  expect places(tab)[5..] == ["1:22:00–1:26:00", "1:26:00–1:30:00"]
  enter(tab, "Subject changes at", "1:29:00")
  expect tab.is_focused(role(:radio, "Not identified"))
}

test "moving an edge doesn't mark a pending dispute's footage for deletion" {
  tab = open_entry("Disputes", "Slide injury claim")
  tab.click(role(:checkbox, "The fire chief's interview"))
  go_to_entry(tab, "Stretches", "The fire chief's interview")
  enter(tab, "Ends at", "1:10:00")
  expect places(tab)[4..] == ["1:06:00–1:10:00", "1:10:00–1:30:00"]
  expect ranges(tab)[11..] == [
    "1:06:00–1:10:00 Hold On hold",
    "1:10:00–1:22:00 Hold On hold",
    "1:22:00–1:30:00 Delete 12 May 2017",
  ]
}

test "moving an edge doesn't mark a held film for deletion" {
  tab = open_entry("Films", "First Arrivals")
  tab.click(role(:checkbox, "Evacuation drill"))
  expect films(tab)[2] == "First Arrivals Hold On hold"
  go_to_entry(tab, "Stretches", "Evacuation drill")
  enter(tab, "Ends at", "0:45:00")
  expect films(tab)[2] == "First Arrivals Hold On hold"
}

test "a project keeps the seconds that leave its stretch, until that range is removed" {
  tab = open_stretch("The fire chief's interview")
  enter(tab, "Ends at", "1:10:00")
  expect ranges(tab)[11..] == [
    "1:06:00–1:10:00 Keep 27 Feb 2032",
    "1:10:00–1:22:00 Keep 27 Feb 2032",
    "1:22:00–1:30:00 Delete 12 May 2017",
  ]
  go_to_entry(tab, "Projects", "Oral history")
  expect (tab.value("Range 1 from"), tab.value("Range 1 to")) == ("1:10:00", "1:22:00")
  tab.click("Remove range 1")
  expect ranges(tab)[12..] == ["1:10:00–1:30:00 Delete 12 May 2017"]
}
