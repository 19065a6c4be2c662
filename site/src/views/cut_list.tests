import csv
import test_tabs { BrowserTab, css, open_tab, wait }
import time { Date }
import ../helpers { answer, open_recording, open_shelf, open_old_format, ranges, stored, totals }
import ../rules/dossier { Dossier, Kind, Matter }
import ../rules/span { Span }
import ../rules/tapes { old_filler, pair, tape_a }

with test_tabs

// Returns each cut's number, start, end and length.
fn listed(tab: BrowserTab) -> List<Text> { tab.texts(css("#cuts tbody tr")) }

fn cut_totals(tab: BrowserTab) -> List<Text> { tab.texts(css("#cuts dd")) }

fn downloaded(tab: BrowserTab) -> List<List<Text>> {
  tab.click("Download cut list")
  file = tab.downloads().last() else panic("the button downloads a file")
  csv.rows(file.text(), ',')
}

// The page, the CSV and the printout all have to give these cuts.
fn expect_everywhere(tab: BrowserTab, expected: List<Text>) {
  expect listed(tab) == expected
  expect downloaded(tab)[1..].map(cells => cells[2..].join(" ")) == expected
  tab.set_printing(true)
  expect listed(tab) == expected and not tab.is_visible("Download cut list")
  tab.set_printing(false)
}

fn expect_nothing_to_cut(tab: BrowserTab) {
  expect tab.is_visible("Nothing to cut.") and not tab.is_visible("Download cut list")
  expect listed(tab) == [] and cut_totals(tab) == []
}

// Ten minutes of old filler, with an open project or a pending dispute over these seconds.
fn tape(kind: Kind, spans: [(Int, Int)]) -> Dossier {
  var dossier = Dossier { ..old_filler(600), title: "The tape", gigabytes: 60 }
  dossier.matters[1] = Matter { kind, clips: spans.map(((from, to)) => Span { from, to }) }
  dossier
}

test "the sample's six Delete rows make five cuts" {
  tab = open_tab("/")
  expect_everywhere(tab, [
    "1 0:00:00 0:05:00 0:05:00",
    "2 0:22:00 0:27:00 0:05:00",
    "3 0:33:00 0:42:00 0:09:00",
    "4 0:55:00 1:06:00 0:11:00",
    "5 1:22:00 1:30:00 0:08:00",
  ])
  expect cut_totals(tab) == ["0:38:00", "76 GB"] and not tab.is_visible("Nothing to cut.")

  title = "Tape 0417: Terminal 2 opening day"
  lines = downloaded(tab)
  expect lines[0] == ["Recording", "As of", "Cut", "From", "To (not included)", "Length"]
  expect lines[3] == [title, "1 Mar 2027", "3", "0:33:00", "0:42:00", "0:09:00"]

  tab.set_printing(true)
  expect cut_totals(tab) == ["0:38:00", "76 GB"]
}

test "the cuts are on marks and have their own total, while the board stays exact" {
  (end, exact) = each((257, "0:07:46"), (255, "0:07:48"))
  tab = open_old_format(tape(:project, [(123, end)]))
  expect_everywhere(tab, ["1 0:00:00 0:02:00 0:02:00", "2 0:04:20 0:10:00 0:05:40"])
  expect cut_totals(tab) == ["0:07:40", "46 GB"]
  expect totals(tab)[2] == exact and ranges(tab)[0] == "0:00:00–0:02:03 Delete 1 Jan 2011"
}

test "the list stops short of a hold or an open project, though the nearest marks are inside it" {
  tab = open_old_format(tape(each(Kind.dispute, :project), [(127, 253)]))
  expect_everywhere(tab, ["1 0:00:00 0:02:00 0:02:00", "2 0:04:20 0:10:00 0:05:40"])
}

test "rows that touch are one cut to the recording's end, with no space if there's no size" {
  var dossier = old_filler(607)
  dossier.matters[1] = Matter {
    kind: :project,
    ended: Date.of(2012, 1, 1),
    clips: [Span { from: 184, to: 206 }],
  }

  tab = open_old_format(dossier)
  expect ranges(tab).count(row => row.contains("Delete")) == 3
  expect listed(tab) == ["1 0:00:00 0:10:07 0:10:07"] and cut_totals(tab) == ["0:10:07"]
}

test "there's nothing to cut if no whole piece may go, or in a blank recording" {
  tab = open_old_format(tape(:project, [(0, 68), (72, 600)]))
  expect_nothing_to_cut(tab)
  expect answer(tab) == "TRIM: Only in part: 4 s may go."
  expect ranges(tab)[1] == "0:01:08–0:01:12 Delete 1 Jan 2011"

  tab.click("New recording")
  expect_nothing_to_cut(tab)
}

test "each recording's cuts spare a shared film's source, even while the board looks ahead" {
  var first = tape_a()
  edit dispute = first.matters.get(2) else panic("tape A has a dispute")
  dispute.ended = Date.of(2027, 3, 15)
  tab = open_shelf(pair(first))
  (name, expected, sums) = each<(Text, List<Text>, List<Text>)>(
    ("Tape A", ["1 0:00:00 0:01:00 0:01:00", "2 0:05:00 0:10:00 0:05:00"], ["0:06:00", "12 GB"]),
    ("Tape B", ["1 0:00:00 0:10:00 0:10:00", "2 0:15:00 0:20:00 0:05:00"], ["0:15:00", "45 GB"]),
  )
  open_recording(tab, name)
  expect listed(tab) == expected and cut_totals(tab) == sums

  tab.click("Skip to the next expiry")
  expect tab.texts(css("#subject")) == ["{name}, as of 15 Mar 2027"]
  expect_everywhere(tab, expected)
  expect cut_totals(tab) == sums and downloaded(tab)[1][..2] == [name, "1 Mar 2027"]
  expect tab.texts(css("#cuts hgroup p"))[0].starts_with("{name}, as of today, 1 Mar 2027.")
}

test "a tab that's left open overnight has the new day's cuts" {
  var dossier = tape(:project, [(120, 240)])
  edit project = dossier.matters.get(1) else panic("the tape has a project")
  project.ended = Date.of(2021, 3, 1)
  tab = open_old_format(dossier)
  expect cut_totals(tab) == ["0:08:00", "48 GB"]
  wait(24h)
  expect downloaded(tab)[1..] == [["The tape", "2 Mar 2027", "1", "0:00:00", "0:10:00", "0:10:00"]]
  expect cut_totals(tab) == ["0:10:00", "60 GB"]
}

test "a long list is shown and printed whole, and fits a phone" {
  set_time_limit(120s)
  var dossier = old_filler(359_999)
  clips = List.filled_by(150, index => Span { from: index * 20 + 10, to: index * 20 + 11 })
  dossier.matters[1] = Matter { kind: :dispute, clips }
  tab = open_old_format(dossier)
  tab.resize(360, 740)
  expect not tab.overflows_horizontally(css("html"))
  expect tab.bounding_box(css("#cuts table")).width <= tab.bounding_box(css("#cuts")).width

  shown = listed(tab)
  expect shown.size == 151 and shown[150] == "151 0:50:00 99:59:59 99:09:59"
  expect_everywhere(tab, shown)
}

test "titles that differ only in their kind of space are numbered wherever they appear" {
  pasted = "Tape{each("\u{a0}", "\u{202f}", "\u{3000}")}12"
  tab = open_tab("/")
  tab.type("Title", "Tape 12")
  tab.click("Load the sample")
  tab.type("Title", pasted)
  expect stored(tab)?.recordings[1].title == pasted
  tab.click("Download the shelf's CSV")
  names: List<Text> = ["Tape 12 (#1)", "{pasted} (#2)"]
  expect Set.of(csv.rows(tab.downloads()[0].text(), ',')[1..].map(line => line[0])).keys() == names
  for index, name in names {
    tab.click(css("#shelf tbody tr:nth-child({index + 1}) .name"))
    for place in ["#shelf [aria-current]", "#cuts hgroup"] {
      expect tab.has_text(css(place), "12 (#{index + 1})")
    }

    tab.click("Download cut list")
    file = tab.downloads()[index + 1]
    expect file.name == "{name} cut list 2027-03-01.csv"
    expect csv.rows(file.text(), ',')[1][0] == name
  }
}
