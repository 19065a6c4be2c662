import csv
import test_tabs { BrowserTab, css, open_blank_tab, open_tab, role, wait }
import time { Date }
import ./helpers { answer, films, go_to, open_old_format, ranges }
import ./rules/dossier { Dossier, Matter }
import ./rules/span { Span }
import ./rules/tapes { old_filler, one_held_second }

with test_tabs

test "the sample's ranges are listed with their advice, dates and reasons" {
  tab = open_tab("/")
  expect ranges(tab) == [
    "0:00:00–0:05:00 Delete 12 May 2017",
    "0:05:00–0:08:00 Keep 12 May 2036",
    "0:08:00–0:13:00 Keep No end date",
    "0:13:00–0:22:00 Keep 12 May 2036",
    "0:22:00–0:27:00 Delete 30 Sep 2024",
    "0:27:00–0:33:00 Keep No end date",
    "0:33:00–0:38:00 Delete 30 Sep 2024",
    "0:38:00–0:42:00 Delete 15 Nov 2025",
    "0:42:00–0:48:00 Keep No end date",
    "0:48:00–0:55:00 Hold On hold",
    "0:55:00–1:06:00 Delete 15 Nov 2025",
    "1:06:00–1:22:00 Keep 27 Feb 2032",
    "1:22:00–1:30:00 Delete 12 May 2017",
  ]
  expect tab.texts(css("#ranges .review"))[7..12]
    == ["May go now", "1 Apr 2027", "1 Apr 2027", "May go now", "28 Feb 2032"]
  expect tab.texts(css("#ranges .name"))[11] == "The fire chief's interview"
  expect tab.texts(css("#ranges .reason"))[11]
    == "Oral history Project: 6 years after the project closed on 27 Feb 2026."
}

test "each film has its own advice" {
  tab = open_tab("/")
  expect films(tab) == [
    "Welcome to Northfield Keep No end date",
    "Ninety Seconds to Safety Hold On hold",
    "First Arrivals Delete 30 Sep 2024",
  ]
  expect tab.texts(css("#films .place"))[0] == "0:08:00–0:13:00, 0:27:00–0:33:00"
  expect tab.texts(css("#films .review")) == ["1 Jan 2028", "1 Apr 2027", "May go now"]
}

test "the spreadsheet has today's advice, even during a forecast" {
  tab = open_tab("/")
  tab.type("Title", "=Tape, 9")
  tab.type("Look ahead", "120")
  tab.click("Download CSV")
  [file] = tab.downloads() else panic("there's one download")
  rows = csv.rows(file.text(), ',')
  expect rows.size == 1 + 13 + 3
  expect rows[9] == [
    "'=Tape, 9",
    "1 Mar 2027",
    "Range",
    "Evacuation drill",
    "0:42:00–0:48:00",
    "Keep",
    "No end date",
    "1 Apr 2027",
    "Ninety Seconds to Safety",
    "Finished film",
    "“Ninety Seconds to Safety” is on hold for “Slide injury claim”, so all the footage that it uses is kept.",
  ]
  expect rows[12][4..] == [
    "1:06:00–1:22:00",
    "Keep",
    "27 Feb 2032",
    "28 Feb 2032",
    "Oral history",
    "Project",
    "6 years after the project closed on 27 Feb 2026.",
  ]
  expect rows[15][2..8]
    == ["Film", "Ninety Seconds to Safety", "0:42:00–0:51:00", "Hold", "On hold", "1 Apr 2027"]
}

test "the spreadsheet says that a range stops before its second timecode" {
  tab = open_old_format(one_held_second(1200))
  tab.click("Download CSV")
  expect csv.rows(tab.downloads()[0].text(), ',').map(line => "{line[4]} {line[5]}") == [
    "Timecodes (end not included) Advice",
    "0:00:00–0:20:00 Delete",
    "0:20:00–0:20:01 Hold",
    "0:20:01–1:00:00 Delete",
  ]
}

test "printing goes back to today" {
  tab = open_tab("/")
  tab.type("Look ahead", "120")
  tab.click("Print")
  expect answer(tab) == "TRIM: Only in part: 38 min may go."
}

test "a forecast isn't put on paper by the browser's own Print, and the recording is still named" {
  tab = open_tab("/")
  tab.set_printing(true)
  expect tab.is_visible(css("#answer"))
  today = tab.texts(css("#ranges"))
  tab.set_printing(false)

  tab.type("Look ahead", "120")
  tab.set_printing(true)
  expect not tab.is_visible(css("#answer")) and not tab.screen().contains("2037")
  expect tab.texts(css("#ranges")) == today
  expect tab.screen().contains("Tape 0417: Terminal 2 opening day")
}

test "whatever the board is showing, nothing is printed that isn't printed today" {
  tab = open_tab("/")
  tab.set_printing(true)
  today = tab.screen().lines().map(line => Text(line))
  tab.set_printing(false)

  tab.type("Look ahead", each("1", "28", "129"))
  tab.set_printing(true)
  expect tab.screen().lines().filter(line => not today.has(line)) == []
}

test "every question fits on a phone" {
  set_time_limit(120s)
  tab = open_tab("/")
  tab.resize(360, 740)
  for step in ["Stretches", "Projects", "Disputes", "Films"] {
    go_to(tab, step)
    tab.click(css(".entries li:first-child .entry"))
    expect not tab.overflows_horizontally(css("html"))
  }
}

// Checks, from what's on the page alone, that the rows run on from each other to the very end.
fn expect_whole_recording(tab: BrowserTab) {
  var reached = "0:00:00"
  for place in tab.texts(css("#ranges .place")) {
    (from, some(to)) = place.cut_text("–") else panic("a range has two timecodes")
    expect from == reached
    reached = to
  }

  expect reached == tab.value("Length (h:mm:ss)")
}

test "random use never breaks the page, or loses a second" {
  set_time_limit(180s)
  tab = open_tab("/")
  go_to(tab, each("Recording", "Stretches", "Disputes", "Films"))
  tab.run_random_steps(60)
  tab.reload()
  expect_whole_recording(tab)
}

// A dispute over four seconds of film A, which shares a minute with film B.
fn two_films(settled: Date?) -> Dossier {
  var dossier = old_filler(600)
  dossier.matters[1] = Matter {
    kind: :dispute,
    name: "Noise",
    ended: settled,
    clips: [Span { from: 120, to: 124 }],
  }

  for (id, name, from, to) in [(2, "Film A", 60, 300), (3, "Film B", 240, 420)] {
    dossier.matters[id] = Matter {
      kind: :film,
      name,
      ended: Date.of(2018, 1, 1),
      clips: [Span { from, to }],
    }
  }

  dossier
}

test "a held film keeps its source, which holds nothing more and doesn't keep another film" {
  (settled, review) = each((none, "1 Apr 2027"), (Date.of(2027, 3, 15), "15 Mar 2027"))
  tab = open_old_format(two_films(settled))
  expect answer(tab) == "TRIM: Only in part: 6 min may go."
  expect ranges(tab) == [
    "0:00:00–0:01:00 Delete 1 Jan 2011",
    "0:01:00–0:02:00 Keep No end date",
    "0:02:00–0:02:04 Hold On hold",
    "0:02:04–0:05:00 Keep No end date",
    "0:05:00–0:07:00 Delete 1 Jan 2022",
    "0:07:00–0:10:00 Delete 1 Jan 2011",
  ]
  expect tab.texts(css("#ranges .review"))[1..4] == [review, review, review]
  expect films(tab) == ["Film A Hold On hold", "Film B Delete 1 Jan 2022"]
  expect tab.texts(css("[data-kind=film] .bar")) == ["Film A", "Film B"]
}

test "the board, the table and the spreadsheet name the held film and its dispute" {
  reason = "“Film A” is on hold for “Noise”, so all the footage that it uses is kept."
  tab = open_old_format(two_films(none))
  tab.click("Download CSV")
  lines = csv.rows(tab.downloads()[0].text(), ',')
  for (row, place) in [(1, "0:01:00–0:02:00"), (3, "0:02:04–0:05:00")] {
    tab.click(place)
    expect tab.texts(css("#inspector .governs")) == ["No end date Film A {reason}"]
    expect tab.texts(css("#ranges .reason"))[row] == "Film A Finished film: {reason}"
    expect lines[1 + row][4..]
      == [place, "Keep", "No end date", "1 Apr 2027", "Film A", "Finished film", reason]
  }
}

test "a settled dispute keeps the film, but only its own seconds of the source" {
  tab = open_old_format(two_films(Date.of(2027, 2, 1)))
  expect answer(tab) == "TRIM: Only in part: 9 min 56 s may go."
  expect ranges(tab).filter(row => not row.contains("Delete"))
    == ["0:02:00–0:02:04 Keep 1 Feb 2029"]
  expect films(tab) == ["Film A Keep 1 Feb 2029", "Film B Delete 1 Jan 2022"]
}

test "looking ahead lets a held film's source go on the day that its hold ends" {
  tab = open_old_format(two_films(Date.of(2027, 3, 15)))
  tab.click("Skip to the next expiry")
  expect tab.texts(css("#subject"))[0].ends_with("as of 15 Mar 2027")
  expect answer(tab) == "TRIM: Forecast: by then, 9 min 56 s could go."
}

test "a film with two holds keeps its source until the later one ends" {
  var dossier = two_films(Date.of(2027, 3, 15))
  dossier.matters[4] = Matter {
    kind: :dispute,
    ended: Date.of(2028, 6, 1),
    clips: [Span { from: 60, to: 61 }],
  }

  tab = open_old_format(dossier)
  tab.click("Skip to the next expiry")
  expect tab.texts(css("#subject"))[0].ends_with("as of 1 Jun 2028")
  expect answer(tab) == "TRIM: Forecast: by then, 9 min 55 s could go."
}

test "README.md's example runs as shown, whatever today's date is" {
  (years, year) = each((0, "2027"), (10, "2037"), (20, "2047"))
  tab = open_blank_tab()
  wait(24h * 365 * years)
  tab.visit("/")
  expect tab.texts(css("#subject"))[0].ends_with(year)
  tab.click("New recording")
  tab.type("Title", "Tape 7")
  tab.type("Recorded on", "2010-06-01")
  tab.type("Length (h:mm:ss)", "0:30:00")
  tab.type("Size in GB, if known", "90")
  tab.click("Next")

  tab.click(role(:radio, "Filler"))
  tab.type("Subject changes at", "0:20:00")
  tab.click("Cut there")
  tab.click(role(:radio, "General views"))
  tab.click("Next")

  tab.click("There are none")

  tab.click("Add a dispute")
  tab.type("Name", "Noise claim")
  tab.click("Add an exact range")
  tab.type("Range 1 from", "0:02:07")
  tab.type("Range 1 to", "0:04:13")
  tab.click("That's all of them")

  tab.click("Add a film")
  tab.type("Name", "Welcome")
  tab.click(role(:checkbox, "General views"))
  tab.click("That's all of them")

  expect answer(tab) == "TRIM: Only in part: 17 min 54 s may go."
  expect ranges(tab) == [
    "0:00:00–0:02:07 Delete 1 Jun 2011",
    "0:02:07–0:04:13 Hold On hold",
    "0:04:13–0:20:00 Delete 1 Jun 2011",
    "0:20:00–0:30:00 Keep No end date",
  ]
  expect tab.texts(css("#ranges .reason b")) == ["Filler", "Noise claim", "Filler", "Welcome"]
  expect tab.texts(css("#cuts tbody tr"))
    == ["1 0:00:00 0:02:00 0:02:00", "2 0:04:20 0:20:00 0:15:40"]
  expect tab.texts(css("#cuts dd")) == ["0:17:40", "53 GB"]
}
