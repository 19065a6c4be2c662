// What the page tests share. The browser's clock starts on 1 March 2027 in each of them, and the
// figures that they expect were worked out by hand.
import json
import test_tabs { BrowserTab, css, open_blank_tab, open_tab }
import time { Date }
import ./rules/dossier { Dossier, Kind, Matter }
import ./rules/reel { Reel }
import ./rules/shelf { Shelf }
import ./rules/span { Span }

// Returns each range's timecodes, advice and keep-until date.
pub fn ranges(tab: BrowserTab) -> List<Text> {
  joined(tab, "#ranges", [".place", ".action", ".until"])
}

// Returns where each cut in the cut list starts and ends.
pub fn cut_spans(tab: BrowserTab) -> List<Text> {
  tab.texts(css("#cuts tbody tr")).map(row => row.words().list()[1..3].join("–"))
}

pub const sample_cuts: List<Text> = [
  "0:00:00–0:05:00", "0:22:00–0:27:00", "0:33:00–0:42:00", "0:55:00–1:06:00", "1:22:00–1:30:00",
]

pub fn films(tab: BrowserTab) -> List<Text> {
  joined(tab, "#films", [".name", ".action", ".until"])
}

// Returns each line of the shelf's table, with its cells and any mark.
pub fn shelf_lines(tab: BrowserTab) -> List<Text> { tab.texts(css("#shelf tbody tr:has(.name)")) }

pub fn shelf_names(tab: BrowserTab) -> List<Text> { tab.texts(css("#shelf .name")) }

pub fn shelf_totals(tab: BrowserTab) -> List<Text> { tab.texts(css("#shelf-totals dd")) }

pub fn open_recording(tab: BrowserTab, name: Str) { tab.click(css("#shelf .name", text: name)) }

fn joined(tab: BrowserTab, section: Str, cells: [Str]) -> List<Text> {
  columns = cells.map(cell => tab.texts(css("{section} {cell}")))
  List.filled_by(columns[0].size, row => columns.map(column => column[row]).join(" "))
}

pub fn answer(tab: BrowserTab) -> Text {
  "{tab.texts(css(".flaps span")).join("")}: {tab.texts(css("#answer"))[0]}"
}

// Returns the time to keep, to hold and to delete, the space that's freed, and the next review.
pub fn totals(tab: BrowserTab) -> List<Text> { tab.texts(css("#totals dd")) }

pub fn enter(tab: BrowserTab, field: Str, text: Str) {
  tab.type(field, text)
  tab.press("enter")
}

pub fn go_to(tab: BrowserTab, step: Str) { tab.click(css(".step", text: step)) }

pub fn go_to_entry(tab: BrowserTab, step: Str, name: Str) {
  go_to(tab, step)
  tab.click(css(".entry b", text: name))
}

// Opens the page at one stretch, project, dispute or film.
pub fn open_entry(step: Str, name: Str) -> BrowserTab {
  tab = open_tab("/")
  go_to_entry(tab, step, name)
  tab
}

pub fn open_phone() -> BrowserTab {
  tab = open_blank_tab()
  tab.add_touch_screen()
  tab.resize(390, 800)
  tab.visit("/")
  tab
}

// Filler that was recorded on 1 January 2010, with all three lists complete, so all of it may go.
pub fn old_filler(seconds: Int) -> Dossier {
  var dossier = Dossier { reel: Reel(seconds), recorded: Date.of(2010, 1, 1), answered: Kind.all }
  dossier.reel.describe(0, it => it.set_subject(:filler))
  dossier
}

// An hour of old filler, with a pending dispute over this second alone.
pub fn one_held_second(second: Int) -> Dossier {
  var dossier = old_filler(3600)
  dossier.matters[1] = Matter { kind: :dispute, clips: [Span { from: second, to: second + 1 }] }
  dossier
}

// Opens the page in a browser that has these answers.
pub fn open_with(dossier: Dossier) -> BrowserTab {
  tab = open_tab("/")
  tab.store(:local, "dossier", json.encode(dossier))
  tab
}

pub fn stored(tab: BrowserTab) -> Shelf? { Shelf.read(try tab.stored(:local, "dossier")) }

pub fn open_shelf(shelf: Shelf) -> BrowserTab {
  tab = open_tab("/")
  tab.store(:local, "dossier", json.encode(shelf))
  tab
}

pub fn tape_a() -> Dossier {
  var dossier = Dossier { ..old_filler(600), title: "Tape A", gigabytes: 20 }
  dossier.matters[1] = Matter {
    kind: :film,
    name: "Safety film",
    ended: Date.of(2018, 1, 1),
    clips: [Span { from: 60, to: 300 }],
  }

  dossier.matters[2] = Matter {
    kind: :dispute,
    name: "Ankle claim",
    clips: [Span { from: 120, to: 124 }],
  }

  dossier
}

pub fn tape_b() -> Dossier {
  Dossier { ..old_filler(1200), title: "Tape B", recorded: Date.of(2012, 6, 1), gigabytes: 60 }
}

// Two tapes that share a film, which a dispute holds on the first.
pub fn pair(first: Dossier = tape_a()) -> Shelf {
  var shelf = Shelf.of(first)
  _ = shelf.add(Shelf.of(tape_b()))
  id = shelf.pick(1, 1)
  edit film = shelf.recordings[1].listings.get(id) else panic("it was just picked")
  film.clips = [Span { from: 600, to: 900 }]
  shelf
}

pub fn open_file(tab: BrowserTab, text: Str) {
  tab.add_file("answers.json", "application/json", text.bytes)
  tab.type(css("input[type=file]"), "answers.json")
}
