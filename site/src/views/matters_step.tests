import test_tabs { BrowserTab, css, open_tab, role }
import ../helpers {
  answer, cut_spans, enter, films, go_to, go_to_entry, open_entry, open_recording, open_shelf,
  ranges, totals,
}
import ../rules/shelf { Shelf }
import ../rules/tapes { pair, tape_a }

with test_tabs

test "each list says how its entries stand" {
  tab = open_tab("/")
  go_to(tab, "Films")
  expect tab.texts(css(".entry small"))
    == ["In use", "Withdrawn 30 Jun 2025", "Withdrawn 31 Jan 2017"]
  go_to(tab, "Disputes")
  expect tab.texts(css(".entry")) == ["Slide injury claim Pending"]
}

test "reopening a project keeps its footage, and the film that was made from it" {
  tab = open_entry("Projects", "Terminal 2 works")
  tab.click("Open")
  expect ranges(tab)[1..3]
    == ["0:05:00–0:22:00 Keep No end date", "0:22:00–0:38:00 Keep No end date"]
  expect films(tab)[2] == "First Arrivals Keep No end date"
  expect totals(tab)[..3] == ["0:55:00", "0:07:00", "0:28:00"]
}

test "a hold lasts until the dispute's settlement has a date that has come" {
  tab = open_entry("Disputes", "Slide injury claim")
  tab.click("Settled")
  expect totals(tab)[1] == "0:07:00"
  tab.type("Settled on", "2027-03-02")
  expect totals(tab)[1] == "0:07:00"
  expect tab.texts(css(".entry small")) == ["Pending until 2 Mar 2027"]
  tab.type("Settled on", "2027-03-01")
  expect ranges(tab)[8..10]
    == ["0:42:00–0:51:00 Keep 30 Jun 2029", "0:51:00–0:55:00 Keep 1 Mar 2029"]
  expect films(tab)[1] == "Ninety Seconds to Safety Keep 30 Jun 2029"
}

test "a new dispute holds everything until it's narrowed down" {
  tab = open_tab("/")
  go_to(tab, "Disputes")
  tab.click("Add a dispute")
  expect tab.is_focused("Name")
  expect tab.is_visible("Until you choose some footage, this covers the whole recording.")
  expect ranges(tab) == ["0:00:00–1:30:00 Hold On hold"]
  expect answer(tab) == "KEEP: No, all of it has to stay."

  tab.click(role(:checkbox, "Camera left running"))
  expect ranges(tab).last() == "1:22:00–1:30:00 Hold On hold"
  expect totals(tab)[..3] == ["0:45:00", "0:15:00", "0:30:00"]
  tab.click("Remove this dispute")
  expect totals(tab)[..3] == ["0:45:00", "0:07:00", "0:38:00"]
}

test "nothing may go while the archivist isn't sure that a list is complete" {
  tab = open_tab("/")
  go_to(tab, "Disputes")
  tab.click("I'm not sure")
  expect answer(tab) == "KEEP: Not yet. First say whether it's in a dispute."
  expect totals(tab)[..3] == ["1:23:00", "0:07:00", "0:00:00"]
  tab.click("That's all of them")
  expect totals(tab)[2] == "0:00:00"
  go_to(tab, "Disputes")
  tab.click("That's all of them")
  expect totals(tab)[2] == "0:38:00"
}

test "a double click answers only one question" {
  tab = open_tab("/")
  go_to(tab, "Projects")
  tab.double_click("I'm not sure")
  expect tab.is_visible("Is a dispute pending?")
  expect tab.count(css(".mark.done")) == 4
}

test "pressing Enter twice answers only one question" {
  tab = open_tab("/")
  go_to(tab, "Projects")
  tab.press_in("I'm not sure", "enter")
  tab.press("enter")
  expect tab.is_focused(css("h2", text: "Is a dispute pending?"))
  expect tab.count(css(".mark.done")) == 4
}

test "a stretch that's unticked goes back to its own clock" {
  tab = open_entry("Projects", "Terminal 2 works")
  tab.click(role(:checkbox, "Apron and arrivals"))
  expect ranges(tab)[4] == "0:22:00–0:27:00 Delete 12 May 2019"
}

const picker = "Or pick one from another recording"

fn offered(tab: BrowserTab, typed: Str) -> List<Text> {
  tab.type(picker, typed)
  tab.texts(css(".offer"))
}

test "a picked dispute covers the whole recording at first, and is settled on all of them" {
  tab = open_shelf(pair())
  open_recording(tab, "Tape B")
  go_to(tab, "Disputes")
  tab.click(picker)
  tab.click(css(".offer b", text: "Ankle claim"))
  expect ranges(tab) == ["0:00:00–0:20:00 Hold On hold"]
  expect tab.has_text(css(".shared"), "Also on “Tape A”.") and not tab.is_visible(picker)

  tab.click("Add an exact range")
  enter(tab, "Range 1 to", "0:01:00")
  tab.click("Settled")
  tab.type("Settled on", "2027-02-01")
  expect ranges(tab)[0] == "0:00:00–0:01:00 Keep 1 Feb 2029"
  expect answer(tab) == "TRIM: Only in part: 19 min may go."
  expect films(tab) == ["Safety film Keep 1 Feb 2029"]
  tab.type("Name", "Knee claim")

  open_recording(tab, "Tape A")
  expect ranges(tab).filter(row => not row.contains("Delete"))
    == ["0:02:00–0:02:04 Keep 1 Feb 2029"]
  expect answer(tab) == "TRIM: Only in part: 9 min 56 s may go."
  expect films(tab) == ["Safety film Keep 1 Feb 2029"]
  expect tab.texts(css(".entry")) == ["Knee claim Settled 1 Feb 2027"]
}

test "each entry of the kind is offered once, with its recordings, unless it's listed here" {
  var shelf = pair()
  _ = shelf.add(Shelf.of(tape_a()))
  tab = open_shelf(shelf)
  go_to(tab, "Films")
  expect offered(tab, "safety") == ["Safety film Withdrawn 1 Jan 2018, on Tape A (#3)"]
  tab.press("escape")
  tab.click("New recording")
  go_to(tab, "Films")
  expect offered(tab, "safety").size == 2
  expect offered(tab, "tape b") == ["Safety film Withdrawn 1 Jan 2018, on Tape A (#1), Tape B"]
  expect offered(tab, "ankle") == []
}

test "an entry with the same name as another's isn't shared" {
  tab = open_shelf(pair())
  open_recording(tab, "Tape B")
  go_to(tab, "Disputes")
  tab.click("Add a dispute")
  tab.type("Name", "Ankle claim")
  tab.click("Settled")
  tab.type("Settled on", "2015-01-01")
  expect tab.count(css(".shared")) == 0 and films(tab) == ["Safety film Hold On hold"]
}

test "a double click adds one film" {
  tab = open_entry("Films", "Welcome to Northfield")
  tab.double_click("Add a film")
  expect films(tab)[3..] == ["Unnamed film Hold On hold"]
}

test "a dispute or a film with a blank name still counts, and is called unnamed" {
  tab = open_entry("Disputes", "Slide injury claim")
  tab.type("Name", "   ")
  go_to_entry(tab, "Films", "Ninety Seconds to Safety")
  tab.type("Name", "")
  expect ranges(tab)[8..10] == ["0:42:00–0:48:00 Keep No end date", "0:48:00–0:55:00 Hold On hold"]
  expect tab.texts(css("#ranges .reason b"))[9] == "Unnamed dispute"
  expect tab.texts(css("#ranges .reason small"))[8]
    == "Finished film: “Unnamed film” is on hold for “Unnamed dispute”, so all the footage that it uses is kept."
}

test "a picked project that closed before this recording counts from the recording" {
  tab = open_tab("/")
  tab.type("Title", "Mine")
  tab.click("New recording")
  tab.type("Recorded on", "2020-06-01")
  tab.click("Next")
  tab.click(role(:radio, "Filler"))
  tab.click("Next")
  tab.click(picker)
  tab.click(css(".offer b", text: "Terminal 2 works"))
  for button in ["That's all of them", "There are none", "There are none"] { tab.click(button) }
  expect ranges(tab) == ["0:00:00–1:00:00 Delete 1 Jun 2026"]
  expect tab.texts(css("#ranges .reason small"))
    == ["Project: 6 years after the recording on 1 Jun 2020, since the project closed before that."]
  expect cut_spans(tab) == ["0:00:00–1:00:00"]
}
