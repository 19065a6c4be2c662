// The one list of the page's fields. The tests that try every field all go by it, and the test
// below fails if the interview has one that's missing.
import test_tabs { BrowserTab, css, open_tab }
import ./helpers { go_to, go_to_entry }

with test_tabs

// `still` is what a notice has to give, if a time isn't used. A time to split at isn't an answer
// until its button is pressed.
pub type Holds = text | date | number | slider | time(still: Text) | time_to_split_at(still: Text)

// A question of the interview, and the sample's stretch or entry that's open there, if any.
pub data Screen { step: Text, opened: Text? = none }

pub const recording = Screen { step: "Recording" }
pub const drill = Screen { step: "Stretches", opened: "Evacuation drill" }
pub const film = Screen { step: "Films", opened: "First Arrivals" }
pub const dispute = Screen { step: "Disputes", opened: "Slide injury claim" }

pub fn Screen.show_in(self, tab: BrowserTab) {
  if @opened is some(name) { go_to_entry(tab, @step, name) } else { go_to(tab, @step) }
}

// The field would take either `mine` or `theirs`. If `mine` is a time, its count of seconds is
// nowhere in the sample, so a test can search for it in what's saved.
pub data Field { screen: Screen, label: Text, holds: Holds, mine: Text, theirs: Text }

pub fn all_fields() -> List<Field> {
  rows: List<(Screen, Text, Holds, Text, Text)> = [
    (recording, "Title", :text, "Mine", "Theirs"),
    (recording, "Recorded on", :date, "2011-03-15", "2026-12-15"),
    (recording, "Length (h:mm:ss)", :time("1:30:00"), "1:29:51", "1:40:00"),
    (recording, "Size in GB, if known", :number, "7", "9"),
    (recording, "Years for Milestone", :number, "1", "30"),
    (drill, "Replaced on", :date, "2017-03-15", "2029-03-15"),
    (drill, "Name", :text, "Mine", "Theirs"),
    (drill, "Ends at", :time("1:06:00"), "1:05:51", "1:10:00"),
    (drill, "Subject changes at", :time_to_split_at("0:38:00–1:06:00"), "0:50:01", "0:55:00"),
    (film, "Name", :text, "Mine", "Theirs"),
    (film, "Withdrawn on", :date, "2017-03-15", "2029-03-15"),
    (film, "Range 1 from", :time("0:31:00"), "0:10:01", "0:05:00"),
    (film, "Range 1 to", :time("0:37:00"), "0:50:01", "1:00:00"),
    (film, "Start of range 1", :slider, "600", "300"),
    (film, "End of range 1", :slider, "3000", "3600"),

    // A dispute has a film's fields. These two are tried again, since they set a hold.
    (dispute, "Range 1 from", :time("0:48:00"), "0:47:51", "0:05:00"),
    (dispute, "Range 1 to", :time("0:55:00"), "0:55:11", "1:00:00"),
  ]

  rows.map(((screen, label, holds, mine, theirs)) => Field { screen, label, holds, mine, theirs })
}

pub fn field_on(screen: Screen, label: Str) -> Field {
  found = all_fields().first_where(field => field.screen == screen and field.label == label)
  copy (found else panic("that field isn't listed"))
}

pub fn answer_fields() -> List<Field> {
  all_fields().filter(field => field.holds is not :time_to_split_at(_))
}

pub fn time_fields() -> List<Field> {
  all_fields().filter(field => field.holds is :time(_) | :time_to_split_at(_))
}

test "every field of the interview is listed" {
  screen = each(recording, drill, film)
  tab = open_tab("/")
  screen.show_in(tab)
  listed = all_fields().filter(field => field.screen == screen)
  expect listed.all(field => tab.count(field.label) == 1)
  expect tab.count(css("#interview input:not([type=radio], [type=checkbox])"))
    == listed.count(field => not field.label.starts_with("Years for"))
}
