import test_tabs { BrowserTab, css }
import time { Date }
import ../helpers {
  cut_spans, go_to, go_to_entry, open_entry, open_old_format, open_shelf, sample_cuts,
}
import ../rules/judge { Line, cuts_due, expect_agreement, expect_sheet_agrees }
import ../rules/model { Steps, Twins, twins_after }
import ../rules/sample { sample_dossier }
import ../rules/shelf { Shelf }
import ../rules/span
import ../rules/tapes { tape_a }

with test_tabs

fn lines(tab: BrowserTab, section: Str) -> List<Line> {
  [names, places, advice, until, reviews, causes, reasons] = [
    ".name", ".place", ".action", ".until", ".review", ".reason b", ".reason small",
  ].map(cell => tab.texts(css("{section} {cell}"))) else panic("there are seven cells")
  List.filled_by(places.size, row => Line {
    name: names[row],
    place: places[row],
    advice: advice[row],
    until: until[row],
    review: reviews[row],
    cause: causes[row],
    reason: reasons[row],
  })
}

test "the tables and the download have the model's advice for today, even in a forecast" (
  steps: Steps,
) {
  set_time_limit(120s)
  Twins { model, dossier } = twins_after(steps)
  today = Date.of(2027, 3, 1) else panic("that's a date")
  tab = open_old_format(dossier)
  tab.type("Look ahead", tab.attribute("Look ahead", "max") else "")
  expect not tab.is_disabled("Back to today")

  expect_agreement(model, today, lines(tab, "#ranges"), lines(tab, "#films"), "May go now")
  expect tab.texts(css("#cuts tbody tr")) == cuts_due(model, today)
  tab.click("Download CSV")
  expect_sheet_agrees(model, today, tab.downloads()[0].text())
}

// The pixels across portrait A4 and Letter, inside the browser's usual margins.
const paper_widths = [718, 739]

fn expect_prints_whole(tab: BrowserTab) {
  tab.set_printing(true)
  for width in paper_widths {
    tab.resize(width, 1000)
    expect not tab.overflows_horizontally(css("html, .report :is(hgroup, div, th, td)"))
    cells = tab.bounding_boxes(css(".report :is(th, td)"))
    expect cells.all(cell => cell.x >= 0.0 and cell.x + cell.width <= F64(width))

    // Each of these is on one line.
    times = tab.bounding_boxes(css("#ranges .place, .report :is(.until, .review), #cuts .figure"))
    expect times.all(box => box.height < 30.0)
  }
}

test "a stretch that's named after its file, or a long film and title, leave the tables on the paper" {
  set_time_limit(120s)
  file = "T2_OPENING_CAM_A_20160512_MASTER_PRORES422HQ.mov"
  (title, film) = each(("Tape", "Welcome"), ("M".repeat(120), "W".repeat(120)))
  tab = open_entry("Stretches", "Bars and tone")
  tab.type("Name", file)
  go_to_entry(tab, "Films", "Welcome to Northfield")
  tab.type("Name", film)
  go_to(tab, "Recording")
  tab.type("Title", title)
  expect_prints_whole(tab)
  (ranges, films) = (lines(tab, "#ranges"), lines(tab, "#films"))
  expect ranges.size == 13 and ranges[0].name == file and ranges[2].cause == film
  expect films.size == 3 and films[0].name == film and cut_spans(tab) == sample_cuts
}

// The sample, made as long as can be, with a film that's held on another recording. Every
// recording, stretch and entry has this name.
fn all_named(name: Str) -> Shelf {
  var dossier = sample_dossier()
  dossier.reel.resize(span.last_second)
  dossier.reel.split(span.last_second - 1)
  var shelf = Shelf.of(dossier)
  _ = shelf.add(Shelf.of(tape_a()))
  film = shelf.recordings[1].listings.get(1) else panic("that's its film")
  id = shelf.pick(0, film.entry)
  edit picked = shelf.recordings[0].listings.get(id) else panic("it was just picked")
  picked.clips = [span.Span { from: 60, to: 120 }]

  for _, edit entry in shelf.entries { entry.name = name }
  for edit recording in shelf.recordings {
    recording.title = name
    for index in 0..recording.reel.stretches.size {
      recording.reel.describe(index, it => it.name = name)
    }
  }

  shelf
}

test "every table fits on paper with all its letters, whatever the names and titles are" {
  set_time_limit(120s)
  name = each("i", "W", "Reel_", "Tape\u{a0}", "空港", "a b").repeat(200)
  tab = open_shelf(all_named(name))
  on_screen = tab.texts(css(".report :is(td, hgroup)"))
  expect tab.count(css("#ranges .reason small"), showing: "(#2)") > 0
  expect_prints_whole(tab)
  expect tab.texts(css(".report :is(td, hgroup)")) == on_screen

  // A long name doesn't squeeze another column down to a letter or two.
  expect tab.bounding_boxes(css(".report :is(td, th):has(.name, .reason)"))
    .all(cell => cell.width > 70.0)
}
