import csv
import test_tabs { BrowserTab, css, open_tab }
import ./helpers { answer, films, go_to, ranges }

with test_tabs

test "the sample's ranges are listed with their advice, dates and reasons" {
  tab = open_tab("/")
  expect ranges(tab) == [
    "0:00:00–0:05:00 Delete 12 May 2017",
    "0:05:00–0:08:00 Keep 12 May 2036",
    "0:08:00–0:13:00 Keep No end date",
    "0:13:00–0:22:00 Keep 12 May 2036",
    "0:22:00–0:27:00 Delete 30 Sep 2024",
    "0:27:00–0:33:00 Keep No end date",
    "0:33:00–0:38:00 Delete 30 Sep 2024",
    "0:38:00–0:42:00 Delete 15 Nov 2025",
    "0:42:00–0:48:00 Keep 30 Jun 2029",
    "0:48:00–0:55:00 Hold On hold",
    "0:55:00–1:06:00 Delete 15 Nov 2025",
    "1:06:00–1:22:00 Keep 27 Feb 2032",
    "1:22:00–1:30:00 Delete 12 May 2017",
  ]
  expect tab.texts(css("#ranges .review"))[7..12]
    == ["May go now", "1 Jul 2029", "1 Apr 2027", "May go now", "28 Feb 2032"]
  expect tab.texts(css("#ranges .name"))[11] == "The fire chief's interview"
  expect tab.texts(css("#ranges .reason"))[11]
    == "Oral history Project: 6 years after the project closed on 27 Feb 2026."
}

test "each film has its own advice" {
  tab = open_tab("/")
  expect films(tab) == [
    "Welcome to Northfield Keep No end date",
    "Ninety Seconds to Safety Hold On hold",
    "First Arrivals Delete 30 Sep 2024",
  ]
  expect tab.texts(css("#films .place"))[0] == "0:08:00–0:13:00, 0:27:00–0:33:00"
  expect tab.texts(css("#films .review")) == ["1 Jan 2028", "1 Apr 2027", "May go now"]
}

test "the spreadsheet has today's advice, even during a forecast" {
  tab = open_tab("/")
  tab.type("Title", "=Tape, 9")
  tab.type("Look ahead", "120")
  tab.click("Download CSV")
  [file] = tab.downloads() else panic("there's one download")
  rows = csv.rows(file.text(), ',')
  expect rows.size == 1 + 13 + 3
  expect rows[9] == [
    "'=Tape, 9",
    "1 Mar 2027",
    "Range",
    "Evacuation drill",
    "0:42:00–0:48:00",
    "Keep",
    "30 Jun 2029",
    "1 Jul 2029",
    "Ninety Seconds to Safety",
    "Finished film",
    "4 years after the film was withdrawn on 30 Jun 2025.",
  ]
  expect rows[15][2..8]
    == ["Film", "Ninety Seconds to Safety", "0:42:00–0:51:00", "Hold", "On hold", "1 Apr 2027"]
}

test "printing goes back to today" {
  tab = open_tab("/")
  tab.type("Look ahead", "120")
  tab.click("Print")
  expect answer(tab) == "TRIM: Only in part: 38 min may go."
}

test "a forecast isn't put on paper by the browser's own Print, and the recording is still named" {
  tab = open_tab("/")
  tab.set_printing(true)
  expect tab.is_visible(css("#answer"))
  today = tab.texts(css("#ranges"))
  tab.set_printing(false)

  tab.type("Look ahead", "120")
  tab.set_printing(true)
  expect not tab.is_visible(css("#answer")) and not tab.screen().contains("2037")
  expect tab.texts(css("#ranges")) == today
  expect tab.screen().contains("Tape 0417: Terminal 2 opening day")
}

test "whatever the board is showing, nothing is printed that isn't printed today" {
  tab = open_tab("/")
  tab.set_printing(true)
  today = tab.screen().lines().map(line => Text(line))
  tab.set_printing(false)

  tab.type("Look ahead", each("1", "28", "129"))
  tab.set_printing(true)
  expect tab.screen().lines().filter(line => not today.has(line)) == []
}

test "every question fits on a phone" {
  set_time_limit(120s)
  tab = open_tab("/")
  tab.resize(360, 740)
  for step in ["Stretches", "Projects", "Disputes", "Films"] {
    go_to(tab, step)
    tab.click(css(".entries li:first-child .entry"))
    expect not tab.overflows_horizontally(css("html"))
  }
}

// Checks, from what's on the page alone, that the rows run on from each other to the very end.
fn expect_whole_recording(tab: BrowserTab) {
  var reached = "0:00:00"
  for place in tab.texts(css("#ranges .place")) {
    (from, some(to)) = place.cut_text("–") else panic("a range has two timecodes")
    expect from == reached
    reached = to
  }

  expect reached == tab.value("Length (h:mm:ss)")
}

test "random use never breaks the page, or loses a second" {
  set_time_limit(180s)
  tab = open_tab("/")
  go_to(tab, each("Recording", "Stretches", "Disputes", "Films"))
  tab.run_random_steps(60)
  tab.reload()
  expect_whole_recording(tab)
}
