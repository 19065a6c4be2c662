import csv
import json
import test_tabs { css }
import ../helpers {
  answer, films, go_to, go_to_entry, open_recording, open_shelf, ranges, shelf_lines, shelf_names,
  shelf_totals, stored, totals,
}
import ../rules/dossier { Dossier }
import ../rules/sample { sample_dossier }
import ../rules/shelf { Shelf }
import ../rules/tapes { pair, tape_a }

with test_tabs

test "a film that's held on one tape keeps its source on the other" {
  tab = open_shelf(pair())
  expect films(tab) == ["Safety film Hold On hold"]
  open_recording(tab, "Tape B")
  expect tab.is_disabled("Undo")
  expect ranges(tab) == [
    "0:00:00–0:10:00 Delete 1 Jun 2013",
    "0:10:00–0:15:00 Keep No end date",
    "0:15:00–0:20:00 Delete 1 Jun 2013",
  ]
  expect tab.texts(css("#ranges .review"))[1] == "1 Apr 2027"
  expect tab.texts(css("#ranges .reason small"))[1]
    == "Finished film: “Safety film” is on hold for “Ankle claim” on “Tape A”, so all the footage that it uses is kept."
  expect films(tab) == ["Safety film Hold On hold"]
  expect tab.texts(css("#films .reason"))[0].ends_with("This comes from “Tape A”.")
  expect tab.texts(css("[data-kind=film] .bar")) == ["Safety film"]
}

test "the shelf lists the most space freed first, or the soonest review, and adds them up" {
  tab = open_shelf(pair())
  expect shelf_lines(tab) == [
    "Tape B TRIM 0:05:00 0:00:00 0:15:00 45 GB 1 Apr 2027",
    "Tape A TRIM 0:03:56 0:00:04 0:06:00 12 GB 1 Apr 2027",
  ]
  expect shelf_totals(tab) == ["0:08:56", "0:00:04", "0:21:00", "57 GB"]
  expect tab.texts(css("#shelf [aria-current]")) == ["Tape A"]
  tab.click(css("#shelf button", text: "Next review"))
  expect shelf_names(tab) == ["Tape A", "Tape B"]
}

test "the shelf's CSV has every recording's lines under one heading" {
  tab = open_shelf(pair())
  tab.type("Look ahead", "12")
  tab.click("Download the shelf's CSV")
  for name in ["Tape A", "Tape B"] {
    open_recording(tab, name)
    tab.click("Download CSV")
  }

  [all, first, second] =
    tab.downloads().map(file => csv.rows(file.text(), ',')) else panic("there are three")
  expect all == first + second[1..]
  expect all[1..].map(line => "{line[0]} {line[2]}")
    == List.filled(5, Text("Tape A Range"))
      + ["Tape A Film"]
      + List.filled(3, Text("Tape B Range"))
      + ["Tape B Film"]
}

test "looking ahead follows a hold on another tape, while the shelf stays at today" {
  tab = open_shelf(pair())
  go_to_entry(tab, "Disputes", "Ankle claim")
  tab.click("Settled")
  tab.type("Settled on", "2027-03-15")
  open_recording(tab, "Tape B")
  expect tab.texts(css("#ranges .review"))[1] == "15 Mar 2027"
  tab.click("Skip to the next expiry")
  expect tab.texts(css("#subject")) == ["Tape B, as of 15 Mar 2027"]
  expect totals(tab)[2] == "0:20:00"
  expect shelf_lines(tab)[0] == "Tape B TRIM 0:05:00 0:00:00 0:15:00 45 GB 15 Mar 2027"
}

test "a milestone on one tape keeps the film on both, but not its source on the other" {
  var first = tape_a()
  first.remove_matter(2)
  first.reel.describe(0, it => it.set_subject(:milestone))
  tab = open_shelf(pair(first))
  expect films(tab) == ["Safety film Keep 1 Jan 2030"]
  expect not tab.has_text(css("#films"), "Tape")
  open_recording(tab, "Tape B")
  expect films(tab) == ["Safety film Keep 1 Jan 2030"]
  expect tab.texts(css("#films .reason small"))
    == ["Milestone: 20 years after it was recorded on 1 Jan 2010. This comes from “Tape A”."]
  expect answer(tab) == "DELETE: Yes, all of it may go."
}

test "doubt about one tape's disputes keeps the film and its source on the other" {
  var first = tape_a()
  first.remove_matter(2)
  tab = open_shelf(pair(first))
  go_to(tab, "Disputes")
  tab.click("I'm not sure")
  expect films(tab) == ["Safety film Keep No end date"]
  open_recording(tab, "Tape B")
  expect films(tab) == ["Safety film Keep No end date"]
  expect ranges(tab)[1] == "0:10:00–0:15:00 Keep No end date" and totals(tab)[2] == "0:15:00"
  expect tab.texts(css("#ranges .review"))[1] == "1 Jan 2028"
  expect tab.texts(css("#ranges .reason small"))[1]
    == "Finished film: “Safety film” may be in a dispute on “Tape A”, whose list of disputes is incomplete, so all the footage that it uses is kept."
  expect shelf_lines(tab).map(line => line.contains("Unfinished")) == [false, true]
}

test "the shelf fits on a phone, and isn't printed with a recording's advice" {
  var shelf = pair()
  shelf.recordings[0].title = "x".repeat(80)
  tab = open_shelf(shelf)
  tab.resize(360, 740)
  expect tab.is_visible("The shelf") and not tab.overflows_horizontally(css("html"))
  expect not tab.overflows_horizontally(css("#shelf .lines"))
  tab.set_printing(true)
  expect not tab.is_visible("The shelf")
}

test "a long shelf is shown a page at a time, and its totals and CSV have all of it" {
  var shelf = pair()
  for _ in 0..5 { _ = shelf.add(pair()) }
  tab = open_shelf(shelf)
  expect shelf_names(tab).size == 10 and shelf_totals(tab)[3] == "342 GB"
  tab.click("Next page")
  expect shelf_names(tab) == ["Tape A (#9)", "Tape A (#11)"]
  tab.click("Download the shelf's CSV")
  expect csv.rows(tab.downloads()[0].text(), ',').size == 1 + 6 * 10

  // The second page goes, along with the buttons for leaving it.
  tab.store(:local, "dossier", json.encode(pair()))
  expect shelf_names(tab) == ["Tape B", "Tape A"]
}

test "a change to one of 300 samples shows in the totals, and in no other recording" {
  set_time_limit(120s)
  var many = Shelf.of(Dossier { ..sample_dossier(), title: "Mine" })
  for _ in 1..300 { _ = many.add(Shelf.of(sample_dossier())) }
  tab = open_shelf(many)
  expect shelf_totals(tab) == ["225:00:00", "35:00:00", "190:00:00", "22,800 GB"]
  go_to(tab, "Disputes")
  expect tab.is_visible("The first 100 of 299 are listed. Type to find the rest.")
  tab.click("Add a dispute")
  expect shelf_totals(tab) == ["224:15:00", "36:23:00", "189:22:00", "22,724 GB"]
}

test "random use of a shelf never breaks the page, or what it saves" {
  set_time_limit(180s)
  tab = open_shelf(pair())
  open_recording(tab, "Tape B")
  go_to(tab, "Disputes")
  tab.run_random_steps(60)
  tab.reload()
  expect stored(tab)?.recordings.size == shelf_names(tab).size
}

test "a press anywhere on a row opens its recording, on a phone too" {
  tab = open_shelf(pair())
  (width, x, y) = each((1200, 1000.0, 20.0), (360, 280.0, 100.0))
  tab.resize(width, 800)
  tab.point_at(css("#shelf tbody tr:first-child"), x, y)
  tab.pointer_down()
  tab.pointer_up()
  expect tab.value("Title") == "Tape B"
}
