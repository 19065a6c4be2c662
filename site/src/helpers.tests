// What the page tests share. The browser's clock starts on 1 March 2027 in each of them, and the
// figures that they expect were worked out by hand.
import json
import test_tabs { BrowserTab, css, open_blank_tab, open_tab }
import ./rules/dossier { Dossier }
import ./rules/old_format { in_old_format }
import ./rules/shelf { Shelf }
import ./rules/vetting

// Returns each range's timecodes, advice and keep-until date.
pub fn ranges(tab: BrowserTab) -> List<Text> {
  joined(tab, "#ranges", [".place", ".action", ".until"])
}

// Returns where each cut in the cut list starts and ends.
pub fn cut_spans(tab: BrowserTab) -> List<Text> {
  tab.texts(css("#cuts tbody tr")).map(row => row.words().list()[1..3].join("–"))
}

pub const sample_cuts: List<Text> = [
  "0:00:00–0:05:00", "0:22:00–0:27:00", "0:33:00–0:42:00", "0:55:00–1:06:00", "1:22:00–1:30:00",
]

pub fn films(tab: BrowserTab) -> List<Text> {
  joined(tab, "#films", [".name", ".action", ".until"])
}

// Returns each line of the shelf's table, with its cells and any mark.
pub fn shelf_lines(tab: BrowserTab) -> List<Text> { tab.texts(css("#shelf tbody tr:has(.name)")) }

pub fn shelf_names(tab: BrowserTab) -> List<Text> { tab.texts(css("#shelf .name")) }

pub fn shelf_totals(tab: BrowserTab) -> List<Text> { tab.texts(css("#shelf-totals dd")) }

pub fn open_recording(tab: BrowserTab, name: Str) { tab.click(css("#shelf .name", text: name)) }

fn joined(tab: BrowserTab, section: Str, cells: [Str]) -> List<Text> {
  columns = cells.map(cell => tab.texts(css("{section} {cell}")))
  List.filled_by(columns[0].size, row => columns.map(column => column[row]).join(" "))
}

pub fn answer(tab: BrowserTab) -> Text {
  "{tab.texts(css(".flaps span")).join("")}: {tab.texts(css("#answer"))[0]}"
}

// Returns the time to keep, to hold and to delete, the space that's freed, and the next review.
pub fn totals(tab: BrowserTab) -> List<Text> { tab.texts(css("#totals dd")) }

pub fn enter(tab: BrowserTab, field: Str, text: Str) {
  tab.type(field, text)
  tab.press("enter")
}

pub fn go_to(tab: BrowserTab, step: Str) { tab.click(css(".step", text: step)) }

pub fn go_to_entry(tab: BrowserTab, step: Str, name: Str) {
  go_to(tab, step)
  tab.click(css(".entry b", text: name))
}

// Opens the page at one stretch, project, dispute or film.
pub fn open_entry(step: Str, name: Str) -> BrowserTab {
  tab = open_tab("/")
  go_to_entry(tab, step, name)
  tab
}

pub fn open_phone() -> BrowserTab {
  tab = open_blank_tab()
  tab.add_touch_screen()
  tab.resize(390, 800)
  tab.visit("/")
  tab
}

// Opens the page, and saves this text as its answers, as another tab would.
fn open_stored(text: Str) -> BrowserTab {
  tab = open_tab("/")
  tab.store(:local, "dossier", text)
  tab
}

pub fn open_shelf(shelf: Shelf) -> BrowserTab { open_stored(json.encode(shelf)) }

// Opens the page on one recording, as it was saved before there was a shelf. Most tests of one
// recording start here, so they also check that such answers still open.
pub fn open_old_format(dossier: Dossier) -> BrowserTab { open_stored(in_old_format(dossier)) }

pub fn stored(tab: BrowserTab) -> Shelf? { vetting.read(try tab.stored(:local, "dossier")) }

pub fn open_file(tab: BrowserTab, text: Str) {
  tab.add_file("answers.json", "application/json", text.bytes)
  tab.type(css("input[type=file]"), "answers.json")
}
