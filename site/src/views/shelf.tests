import csv
import json
import test_tabs { BrowserTab, css, open_tab, role }
import time { Date }
import ../helpers {
  answer, cut_spans, enter, films, go_to, go_to_entry, open_entry, open_file, open_old_format,
  open_recording, open_shelf, ranges, shelf_lines, shelf_names, shelf_totals, stored, totals,
}
import ../rules/dossier { Dossier, Matter }
import ../rules/footage { Footage }
import ../rules/old_format { in_old_format }
import ../rules/reel { Reel }
import ../rules/tapes { old_filler, pair, tape_a }

with test_tabs

test "a new recording can't be deleted until the whole interview is answered" {
  tab = open_tab("/")
  tab.click("New recording")
  expect answer(tab) == "KEEP: Not yet. First say when it was recorded."
  expect tab.has_text(css("#films"), "None are listed.")
  tab.type("Recorded on", "2019-07-04")
  enter(tab, "Length (h:mm:ss)", "20:00")
  tab.click("Next")
  expect answer(tab) == "KEEP: Not yet. First say what each stretch shows."
  tab.click(role(:radio, "General views"))
  tab.click("Next")
  for reminder in ["which projects it served", "whether it's in a dispute", "which films use it"] {
    expect answer(tab) == "KEEP: Not yet. First say {reminder}."
    tab.click("There are none")
  }

  expect answer(tab) == "DELETE: Yes, all of it may go."
  expect ranges(tab) == ["0:00:00–0:20:00 Delete 4 Jul 2022"]
  expect totals(tab) == ["0:00:00", "0:00:00", "0:20:00", "None"]
}

test "a new recording is added beside the archivist's own, and the policy carries over" {
  tab = open_tab("/")
  enter(tab, "Years for Filler", "9")
  tab.type("Title", "My tape")
  tab.click("New recording")
  expect shelf_names(tab) == ["My tape", "Untitled recording"]
  expect ranges(tab).size == 1 and tab.value("Years for Filler") == "9"
  expect tab.is_focused(css("#question"))
  tab.click("Undo")
  expect ranges(tab).size == 13 and shelf_names(tab) == ["My tape"]
}

test "a double click adds only one recording" {
  tab = open_shelf(pair())
  tab.double_click(each("New recording", "Load the sample"))
  expect shelf_names(tab).size == 3
}

test "the archive's own periods aren't lost to the sample, which is still called the sample" {
  tab = open_tab("/")
  tab.click("New recording")
  enter(tab, "Years for Filler", "30")
  tab.click("Load the sample")
  expect tab.value("Years for Filler") == "30"
  expect ranges(tab)[0] == "0:00:00–0:05:00 Keep 12 May 2046"
  expect tab.is_visible("This is a sample tape.") and tab.is_disabled("Load the sample")
}

test "saved answers give the same advice in another browser" {
  tab = open_tab("/")
  enter(tab, "Years for Project", "9")
  tab.click("Save answers")
  other = open_tab("/", browser: "other")
  open_file(other, tab.downloads()[0].text())
  other.click("Use the file's periods")
  expect ranges(other) == ranges(tab)
  expect ranges(other)[4] == "0:22:00–0:27:00 Keep 30 Sep 2027"
}

test "no period changes with the recording, unless the archivist chooses a file's" {
  set_time_limit(120s)
  (start, periods, way) = (
    each(sample_dossier(), Dossier { reel: Reel(3600) }, Dossier { reel: Reel(60) }),
    each((7, 7), (30, 7), (7, 2), (30, 2), (30, 30)),
    each("New recording", "Load the sample", "Keep my periods", "Use the file's periods"),
  )
  (own, filed) = periods
  var current = copy start, file = Dossier { reel: Reel(120) }
  current.policy.set_years(:interview, own)
  file.policy.set_years(:interview, filed)
  tab = open_old_format(current)
  if way == "Load the sample" and start == sample_dossier() { return }

  is_file = way.ends_with("periods")
  if is_file { open_file(tab, in_old_format(file)) } else { tab.click(way) }
  is_own = start.reel.length() == 60
  is_asked = tab.is_visible("Add this file to your shelf?")
  expect is_asked == (is_file and is_own)
  if is_asked {
    tab.click(if own == 7 { "Add to my shelf" } else { "Replace my shelf" })
  }

  question = tab.texts(role(:dialog)).join("")
  is_clash = is_file and own != filed
  expect question.contains("Interview from {own} years to {filed}") == is_clash
  if is_clash { tab.click(way) }
  expect shelf_names(tab).size == if is_own and (own == 7 or not is_file) { 2 } else { 1 }

  expect tab.value("Years for Interview")
    == if way == "Use the file's periods" { "{filed}" } else { "{own}" }
  expect tab.value("Length (h:mm:ss)") == match way {
    "New recording" => "1:00:00"
    "Load the sample" => "1:30:00"
    else => "0:02:00"
  }

  tab.press("ctrl+z")
  expect stored(tab) == Shelf.of(current) and tab.is_disabled("Undo")
}

// With Filler at 30 years, chooses a file of old filler that was saved with the usual periods.
fn offer_old_file() -> BrowserTab {
  tab = open_tab("/")
  enter(tab, "Years for Filler", "30")
  open_file(tab, in_old_format(old_filler(600)))
  tab
}

test "an old file can be opened under the archive's periods" {
  tab = offer_old_file()
  tab.click("Keep my periods")
  expect ranges(tab) == ["0:00:00–0:10:00 Keep 1 Jan 2040"]
  expect tab.is_focused(css("#question"))
  tab.click("Load the sample")
  expect ranges(tab)[0] == "0:00:00–0:05:00 Keep 12 May 2046"
}

test "one Undo takes back a file and its periods" {
  tab = offer_old_file()
  tab.click("Use the file's periods")
  expect ranges(tab) == ["0:00:00–0:10:00 Delete 1 Jan 2011"]
  tab.click("Undo")
  expect ranges(tab).size == 13 and tab.value("Years for Filler") == "30"
}

test "every difference is listed, and canceling changes nothing" {
  tab = open_tab("/")
  enter(tab, "Years for Filler", "30")
  before = tab.stored(:local, "dossier")
  var file = old_filler(600)
  file.policy.set_years(:film, 9)
  open_file(tab, in_old_format(file))
  expect tab.texts(css("dialog li"))
    == ["Filler from 30 years to 1", "Finished film from 4 years to 9"]
  if each(true, false) { tab.click("Cancel") } else { tab.press("escape") }
  expect tab.count(role(:dialog)) == 0 and tab.stored(:local, "dossier") == before
  tab.click("Undo")
  expect tab.value("Years for Filler") == "1" and tab.is_disabled("Undo")
}

test "neither choice undoes a period that another tab has set since the question was asked" {
  tab = offer_old_file()
  other = open_tab("/")
  enter(other, "Years for Incident", "50")
  tab.click(each("Keep my periods", "Use the file's periods"))
  expect tab.has_text(css(".toasts"), "Another tab has changed these answers, so that wasn't done.")
  expect tab.value("Years for Incident") == "50" and ranges(tab).size == 13
}

test "a file that's damaged changes nothing" {
  tab = open_tab("/")
  saved = in_old_format(sample_dossier())
  out_of_order = saved.replace(`"end":300`, `"end":4000`)
  past_the_end = saved.replace(`"to":3300`, `"to":9000`)
  misspelled = saved.replace(`"matters":[[`, `"maters":[[`)
  for text in [
    "not json",
    `{}`,
    `{"reel":{"stretches":[]}}`,
    out_of_order,
    past_the_end,
    misspelled,
  ] {
    open_file(tab, text)
    expect tab.has_text(
      css(".toasts"),
      "“answers.json” isn't a file of saved answers, or it's damaged.",
    )
    expect tab.is_disabled("Undo")
  }
}

// Two minutes of old filler, split in half, with one tick on each half.
fn ticked(first: Int, second: Int) -> Dossier {
  var dossier = old_filler(120)
  dossier.reel.split(60)
  dossier.reel.describe(0, it => it = Footage { subject: :filler, matters: [first] })
  dossier.reel.describe(1, it => it = Footage { subject: :filler, matters: [second] })
  dossier
}

fn disputed(first: Int, second: Int) -> Dossier {
  var dossier = ticked(first, second)
  dossier.matters[1] = Matter { kind: :dispute }
  dossier
}

test "a file with a tick that names no matter is refused" {
  tab = open_tab("/")
  before = ranges(tab)
  open_file(tab, in_old_format(disputed(1, 11)))
  expect tab.has_text(
    css(".toasts"),
    "“answers.json” isn't a file of saved answers, or it's damaged.",
  )
  expect ranges(tab) == before and tab.is_disabled("Undo")

  open_file(tab, in_old_format(disputed(1, 1)))
  expect totals(tab)[1] == "0:02:00"
}

test "answers in the browser with such a tick are still read, and their file opens" {
  tab = open_old_format(disputed(1, 11))
  tab.reload()
  expect ranges(tab) == ["0:00:00–0:01:00 Hold On hold", "0:01:00–0:02:00 Delete 1 Jan 2011"]
  tab.click("Save answers")
  other = open_tab("/", browser: "other")
  open_file(other, tab.downloads()[0].text())
  expect ranges(other) == ranges(tab)
}

test "a new dispute holds everything, even if the browser has a tick that names no matter" {
  tab = open_old_format(ticked(1, 2))
  go_to(tab, "Disputes")
  tab.click("Add a dispute")
  expect ranges(tab) == ["0:00:00–0:02:00 Hold On hold"]
}

test "a date before 1900 in a file counts as no date, as it does when it's typed" {
  tab = open_tab("/")
  dossier = old_filler(60, recorded: Date.of(1021, 5, 12))
  open_file(tab, in_old_format(dossier))
  expect answer(tab) == "KEEP: Not yet. First say when it was recorded."
  expect ranges(tab) == ["0:00:00–0:01:00 Keep No end date"]
}

test "a date before 1900 that the browser has kept settles no dispute, and ends no drill" {
  var dossier = sample_dossier()
  dossier.reel.describe(3, it => it.event = Date.of(1899, 12, 31))
  for _, edit matter in dossier.matters {
    if matter.kind is :dispute { matter.ended = Date.of(1021, 5, 12) }
  }

  tab = open_old_format(dossier)
  tab.reload()
  expect ranges(tab)[7..10] == [
    "0:38:00–0:48:00 Keep No end date",
    "0:48:00–0:55:00 Hold On hold",
    "0:55:00–1:06:00 Keep No end date",
  ]
}

test "a file can't hide a dispute behind a repeated id or field" {
  reel = `"reel":{"stretches":[{"end":60,"footage":{}}]}`
  matters = each(
    `"matters":[[1,{"kind":"dispute"}],[1,{"kind":"project"}]]`,
    `"matters":[[1,{"kind":"dispute"}]],"matters":[]`,
    `"matters":[[9007199254740993,{"kind":"dispute"}],[9007199254740993,{"kind":"film"}]]`,
  )
  tab = open_tab("/")
  open_file(tab, "\{{reel},{matters}}")
  expect tab.has_text(css(".toasts"), "isn't a file of saved answers")
  expect tab.is_disabled("Undo")

  dispute_alone = `"matters":[[1,{"kind":"dispute"}]]`
  open_file(tab, "\{{reel},{dispute_alone}}")
  expect ranges(tab) == ["0:00:00–0:01:00 Hold On hold"]
}

test "the page says so if what it saved can't be read" {
  tab = open_tab("/")
  tab.store(:local, "dossier", "garbled")
  tab.reload()
  expect tab.is_visible("The answers that were saved here couldn't be read, so this is the sample.")
}

test "every range is listed, however many there are" {
  var dossier = Dossier { reel: Reel(600) }
  for at in 1..60 { dossier.reel.split(at * 10) }
  tab = open_tab("/")
  open_file(tab, in_old_format(dossier))
  expect ranges(tab).size == 60
}

test "answers with a megabyte in a project's name are saved to a file that opens" {
  set_time_limit(120s)
  tab = open_entry("Projects", "Oral history")
  tab.paste("Name", "x".repeat(1_020_000))
  tab.click("Open")
  tab.click("Save answers")
  other = open_tab("/", browser: "other")
  open_file(other, tab.downloads()[0].text())
  expect ranges(other)[11] == "1:06:00–1:22:00 Keep No end date" and ranges(other) == ranges(tab)
  expect other.stored(:local, "dossier") == tab.stored(:local, "dossier")
}

test "answers that are too long for a file get a notice, and no file" {
  set_time_limit(180s)
  tab = open_entry("Projects", "Fire safety course")
  tab.paste("Name", "\u{1}".repeat(8_400_000))  // Each of these takes six bytes in a file.
  tab.click("Save answers")
  expect tab.has_text(css(".toasts"), "too long to save, since a file can have 50 MB at most")
  expect tab.downloads().is_empty()
}

test "old files with the same title, dispute and id are told apart, and share nothing" {
  tab = open_shelf(pair())
  for ended in [none, Date.of(2015, 1, 1)] {
    var old = Dossier { ..old_filler(600), title: "Tape 12" }
    old.matters[1] = Matter { kind: :dispute, name: "Claim", ended }
    open_file(tab, in_old_format(old))
    tab.click("Add to my shelf")
  }

  expect ranges(tab) == ["0:00:00–0:10:00 Delete 1 Jan 2017"]
  expect tab.texts(css("#subject")) == ["Tape 12 (#4), as of 1 Mar 2027"]
  expect shelf_names(tab) == ["Tape B", "Tape A", "Tape 12 (#3)", "Tape 12 (#4)"]
  expect shelf_totals(tab)[3..] == ["57 GB", "2 recordings"]
  open_recording(tab, "Tape 12 (#3)")
  expect ranges(tab) == ["0:00:00–0:10:00 Hold On hold"]
  tab.click("Download the shelf's CSV")
  expect csv.rows(tab.downloads()[0].text(), ',')[11..].map(line => "{line[0]} {line[5]}")
    == ["Tape 12 (#3) Hold", "Tape 12 (#4) Delete"]
}

test "a saved shelf can be added to itself, or replace it, each as one step of Undo" {
  saver = open_shelf(pair())
  saver.click("Save answers")
  file = saver.downloads()[0].text()
  tab = open_tab("/", browser: "other")
  open_file(tab, file)
  expect shelf_lines(tab) == shelf_lines(saver) and ranges(tab) == ranges(saver)

  open_file(tab, file)
  tab.click("Add to my shelf")
  expect tab.texts(css("#shelf [aria-current]")) == ["Tape A (#3)"]
  go_to_entry(tab, "Disputes", "Ankle claim")
  tab.click("Settled")
  tab.type("Settled on", "2027-02-01")
  open_recording(tab, "Tape B (#4)")
  expect answer(tab) == "DELETE: Yes, all of it may go."
  open_recording(tab, "Tape B (#2)")
  expect ranges(tab)[1] == "0:10:00–0:15:00 Keep No end date"
  expect tab.has_text(css("#ranges"), "on “Tape A (#1)”")

  four = shelf_lines(tab)
  open_file(tab, file)
  tab.click("Replace my shelf")
  expect shelf_lines(tab) == shelf_lines(saver)
  tab.click("Undo")
  expect shelf_lines(tab) == four and four.size == 4
}

test "canceling either question leaves the shelf alone" {
  tab = open_shelf(pair())
  var file = old_filler(600)
  file.policy.set_years(:film, 9)
  open_file(tab, in_old_format(file))
  if each(true, false) {
    tab.double_click("Replace my shelf")
    expect tab.is_visible("This file has other periods")
  }

  if each(true, false) { tab.click("Cancel") } else { tab.press("escape") }
  expect tab.count(role(:dialog)) == 0 and stored(tab) == pair()
}

test "a recording is removed after a yes, but not while it shares a film" {
  tab = open_shelf(pair())
  tab.click("Remove this recording")
  expect tab.has_text(
    css(".toasts"),
    "“Tape A” can't be removed while it shares “Safety film” with another recording.",
  )
  expect tab.count(role(:dialog)) == 0 and stored(tab) == pair()

  go_to_entry(tab, "Films", "Safety film")
  tab.click("Remove this film")
  open_recording(tab, "Tape B")
  expect films(tab) == ["Safety film Delete 1 Jan 2022"]
  expect answer(tab) == "DELETE: Yes, all of it may go."
  before = ranges(tab)

  open_recording(tab, "Tape A")
  tab.click("Remove this recording")
  tab.click("Cancel")
  expect shelf_names(tab).size == 2
  tab.click("Remove this recording")
  tab.click("Remove it")
  expect shelf_names(tab) == ["Tape B"] and ranges(tab) == before
  tab.click("Undo")
  expect tab.texts(css("#shelf [aria-current]")) == ["Tape A"] and totals(tab)[1] == "0:00:04"
}

test "removing the last recording leaves a blank, under the same periods" {
  tab = open_tab("/")
  enter(tab, "Years for Filler", "30")
  tab.click("Remove this recording")
  tab.click("Remove it")
  expect shelf_names(tab) == ["Untitled recording"] and tab.value("Years for Filler") == "30"
  tab.click("Load the sample")
  expect shelf_names(tab) == ["Tape 0417: Terminal 2 opening day"]
}

test "a yes doesn't remove a recording whose film another tab has picked since" {
  var shelf = pair()
  _ = shelf.add(Shelf.of(tape_a()))
  tab = open_shelf(shelf)
  open_recording(tab, "Tape A (#3)")
  tab.click("Remove this recording")
  _ = shelf.pick(1, 3)
  tab.store(:local, "dossier", json.encode(shelf), is_heard: each(true, false))
  tab.click("Remove it")
  expect stored(tab) == shelf
}

test "a download is named for its recording, or for the shelf" {
  tab = open_tab("/")
  tab.type("Title", "Tape 9")
  for button in [
    "Save answers",
    "Download CSV",
    "Download the shelf's CSV",
    "New recording",
    "Save answers",
  ] {
    tab.click(button)
  }

  expect tab.downloads().map(file => file.name)
    == ["Tape 9.json", "Tape 9 2027-03-01.csv", "Shelf 2027-03-01.csv", "Shelf.json"]
}

test "in an old file, the last day of 1899 is no date, and the first of 1900 is one" {
  file = `{"recorded":"2010-01-01","answered":["project","dispute","film"],`
    + `"matters":[[1,{"kind":"dispute","ended":"1899-12-31"}]],"reel":{"stretches":[`
    + `{"end":60,"footage":{"subject":"drill","event":"1899-12-31"}},`
    + `{"end":120,"footage":{"subject":"filler","matters":[1]}},`
    + `{"end":180,"footage":{"subject":"drill","event":"1900-01-01"}}]}}`
  tab = open_tab("/")
  open_file(tab, file)
  expect ranges(tab) == [
    "0:00:00–0:01:00 Keep No end date",
    "0:01:00–0:02:00 Hold On hold",
    "0:02:00–0:03:00 Delete 1 Jan 2015",
  ]
  expect cut_spans(tab) == ["0:02:00–0:03:00"]
}
