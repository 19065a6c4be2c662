import json
import test_tabs { BrowserTab, css, open_tab, wait }
import ../helpers {
  answer, cut_spans, enter, go_to, go_to_entry, open_entry, open_phone, open_recording,
  open_old_format, ranges, sample_cuts, stored,
}

import ../rules/dossier { Matter }
import ../rules/tapes { old_filler }

with test_tabs

fn notices(tab: BrowserTab) -> Text { tab.texts(css(".toasts")).join(" ") }

fn is_told(tab: BrowserTab, field: Str, time: Str) -> Bool {
  notices(tab).contains("“{field}”") and notices(tab).contains("still {time}.")
}

const dispute = "Slide injury claim"

// The sample is open, and there's another recording on the shelf.
fn open_one_of_two(tab: BrowserTab) {
  tab.type("Title", "Mine")
  tab.click("New recording")
  open_recording(tab, "Mine")
}

test "a refused end of a hold is reported after the page has moved on" {
  (typed, next) = each(
    ("1:06:00:00", "That's all of them"),
    ("1.06.00", css(".step", text: "Films")),
    ("1:6:00", css(".entry b", text: dispute)),
    ("1:06:00:00", css("#shelf .name", text: "Untitled recording")),
  )
  tab = open_tab("/")
  open_one_of_two(tab)
  go_to_entry(tab, "Disputes", dispute)
  tab.type("Range 1 to", typed)
  tab.click(next)
  expect tab.count("Range 1 to") == 0 and is_told(tab, "Range 1 to", "0:55:00")
  open_recording(tab, "Mine")
  expect cut_spans(tab) == sample_cuts
}

test "a time that's taken as the page moves on gets no notice" {
  tab = open_entry("Disputes", dispute)
  tab.type("Range 1 to", "1:06:00")
  tab.click("That's all of them")
  expect notices(tab) == "" and tab.is_visible("0:48:00–1:06:00")
  expect cut_spans(tab) == sample_cuts.filter(cut => cut != "0:55:00–1:06:00")
}

test "a refused length or end of a stretch is reported on the next question" {
  tab = open_tab("/")
  tab.type("Length (h:mm:ss)", "2:00:00:00")
  go_to(tab, "Films")
  expect is_told(tab, "Length (h:mm:ss)", "1:30:00")
  go_to_entry(tab, "Stretches", "Bars and tone")
  tab.type("Ends at", "0:04:00:00")
  go_to(tab, "Films")
  expect is_told(tab, "Ends at", "0:05:00")
}

// `time` is what the archivist has to be told, and `good` is a time that the field would take.
data TimeField { step: Text, entry: Text, label: Text, time: Text, good: Second }

fn time_fields() -> List<TimeField> {
  drill = "Evacuation drill"
  [
    ("Recording", "", "Length (h:mm:ss)", "1:30:00", 5391),
    ("Stretches", drill, "Ends at", "1:06:00", 3951),
    ("Stretches", drill, "Subject changes at", "0:38:00–1:06:00", 3001),
    ("Disputes", dispute, "Range 1 from", "0:48:00", 2871),
    ("Disputes", dispute, "Range 1 to", "0:55:00", 3311),
  ].map(((step, entry, label, time, good)) => TimeField { step, entry, label, time, good })
}

fn go_to_field(tab: BrowserTab, field: TimeField) {
  if not field.entry.is_empty() { go_to_entry(tab, field.step, field.entry) }
  expect tab.count(css("input.timecode")) == time_fields().count(it => it.step == field.step)
}

fn is_saved(tab: BrowserTab, second: Second) -> Bool {
  (tab.stored(:local, "dossier") else "").contains(":{second}")
}

type Way = enter | tab_away | other_question | other_recording | removed_elsewhere | unheard_change

test "a time is either used or reported, in any field and however that's left" {
  set_time_limit(120s)
  field = time_fields()[each(0..time_fields().size)]
  (is_good, way) = (each(true, false), Way.all[each(0..Way.all.size)])
  tab = open_tab("/")
  open_one_of_two(tab)
  go_to_field(tab, field)
  var theirs = stored(tab) else panic("it has a title")
  tab.type(field.label, if is_good { timecode.write(field.good) } else { "0:50:00:00" })
  match way {
    :enter => tab.press("enter")
    :tab_away => for _ in 0..2 { tab.press("tab") }
    :other_question => go_to(tab, "Films")
    :other_recording => open_recording(tab, "Untitled recording")
    :removed_elsewhere => {
      _ = theirs.remove(0)
      tab.store(:local, "dossier", json.encode(theirs))
    }
    :unheard_change => {
      theirs.policy.set_years(:incident, 11)
      tab.store(:local, "dossier", json.encode(theirs), is_heard: false)
      tab.press("enter")
    }
  }

  wait(1m)
  expect is_told(tab, field.label, field.time) != is_saved(tab, field.good)
}

// A finger on the chart leaves the cursor where it was, so the field hears of no change.
test "a time is reported when a touch on the chart takes its field away" {
  field = time_fields()[each(1, 2)]
  tab = open_phone()
  go_to_field(tab, field)
  tab.type(field.label, timecode.write(field.good))
  tab.finger_down(css(".skyline"), 5.0, 50.0)
  tab.finger_up()
  expect tab.value("Name") == "Bars and tone"
  expect is_told(tab, field.label, field.time) != is_saved(tab, field.good)
}

test "on a phone, a tap on the next button moves on, and a refusal is in view" {
  set_time_limit(120s)
  (field, is_good) = (time_fields()[each(0, 1, 4)], each(true, false))
  tab = open_phone()
  go_to_field(tab, field)
  tab.type(field.label, if is_good { timecode.write(field.good) } else { "0:50:00:00" })
  tab.tap(css("#interview .primary"))
  wait(1s)
  expect tab.count(field.label) == 0 and is_saved(tab, field.good) == is_good
  expect is_told(tab, field.label, field.time) != is_good
  if not is_good {
    box = tab.bounding_box(css(".toasts [data-kind]"))
    expect box.x >= 0.0 and box.x + box.width <= 390.0
    expect box.y >= 0.0 and box.y + box.height <= 800.0
  }
}

test "the notice says what to type, and stays until that field takes a time" {
  tab = open_entry("Disputes", dispute)
  enter(tab, "Range 1 to", "1:06:00:00")
  enter(tab, "Range 1 from", "0:47:00")
  wait(1h)
  expect notices(tab).starts_with(
    "Your time for “Range 1 to” wasn't used. It's still 0:55:00. Give a time from 0:48:01 to 1:30:00."
  )
  enter(tab, "Range 1 to", "66:00")
  wait(1s)
  expect notices(tab) == "" and tab.value("Range 1 to") == "1:06:00"
}

test "there's no notice for a split that's made, or for a field that's left as it was" {
  tab = open_entry("Stretches", "Evacuation drill")
  for field in ["Ends at", "Subject changes at"] {
    before = tab.value(field)
    for text in ["0:4", before] { tab.type(field, text) }
  }

  go_to_entry(tab, "Stretches", "Bars and tone")
  tab.type("Subject changes at", "0:01:00")
  tab.press("tab")
  wait(1s)
  expect tab.is_focused("Cut there") and notices(tab) == ""
  tab.press("enter")
  wait(1s)
  expect notices(tab) == "" and tab.texts(css(".entry small"))[0] == "0:00:00–0:01:00"
}

test "a notice that appears over a button in the middle of a click doesn't take the click" {
  tab = open_phone()
  tab.type("Length (h:mm:ss)", "ninety")
  tab.scroll_by(css("html"), 0.0, tab.bounding_box("Next").y - 720.0)
  tab.hover("Next")
  tab.pointer_down()
  wait(300ms)
  expect tab.bounding_box(css(".toast")).overlaps(tab.bounding_box("Next"))
  tab.pointer_up()
  expect tab.is_visible("What does each stretch show?")
}

// Two tabs on ten minutes of old filler, with a dispute over all of it.
fn two_tabs_on_dispute() -> (BrowserTab, BrowserTab) {
  var tape = old_filler(600)
  tape.matters[1] = Matter { kind: :dispute, name: "Noise", ended: Date.of(2016, 1, 1) }
  (first, second) = (open_old_format(tape), open_tab("/"))
  for tab in [first, second] { go_to_entry(tab, "Disputes", "Noise") }
  (first, second)
}

// Types a date as a person does, and leaves the cursor on its month.
fn key_in(tab: BrowserTab, field: Str, digits: Str) {
  tab.focus(field)
  for digit in digits.chars { tab.press("{digit}") }
  for _ in 0..2 { tab.press("left") }
}

const all_stays = "KEEP: No, all of it has to stay."

test "a settlement follows another tab while it has the cursor, so a new month keeps that year" {
  set_time_limit(120s)
  (first, second) = two_tabs_on_dispute()
  key_in(first, "Settled on", "03152017")
  expect answer(second) == "DELETE: Yes, all of it may go."
  key_in(second, "Settled on", "03152029")
  expect first.value("Settled on") == "2029-03-15" and first.is_focused("Settled on")
  first.press("4")
  for tab in [first, second] {
    expect tab.value("Settled on") == "2029-04-15" and answer(tab) == all_stays
  }
}

test "a settlement goes from under the cursor when another tab says that it's pending" {
  set_time_limit(120s)
  (first, second) = two_tabs_on_dispute()
  key_in(first, "Settled on", "03152017")
  second.click("Pending")
  expect first.value("Settled on") == ""
  first.press("4")
  for tab in [first, second] { expect ranges(tab) == ["0:00:00–0:10:00 Hold On hold"] }
}

test "the day of the recording follows another tab while it has the cursor" {
  set_time_limit(120s)
  (first, second) = (open_old_format(old_filler(600)), open_tab("/"))
  key_in(first, "Recorded on", "03152011")
  first.hide()
  second.type("Recorded on", "2026-12-15")
  first.show()
  for _ in 0..2 { first.press("1") }
  for tab in [first, second] {
    expect tab.value("Recorded on") == "2026-11-15" and answer(tab) == all_stays
  }
}

// Each field that holds an answer, with its step and entry, and a value for each of two tabs.
fn answer_fields() -> List<(Text, Text, Text, Text, Text)> {
  (drill, film) = ("Evacuation drill", "First Arrivals")
  [
    ("Recording", "", "Title", "Mine", "Theirs"),
    ("Recording", "", "Recorded on", "2011-03-15", "2026-12-15"),
    ("Recording", "", "Length (h:mm:ss)", "1:29:00", "1:40:00"),
    ("Recording", "", "Size in GB, if known", "7", "9"),
    ("Recording", "", "Years for Milestone", "1", "30"),
    ("Stretches", drill, "Replaced on", "2017-03-15", "2029-03-15"),
    ("Stretches", drill, "Name", "Mine", "Theirs"),
    ("Stretches", drill, "Ends at", "1:00:00", "1:10:00"),
    ("Films", film, "Name", "Mine", "Theirs"),
    ("Films", film, "Withdrawn on", "2017-03-15", "2029-03-15"),
    ("Films", film, "Range 1 from", "0:10:00", "0:05:00"),
    ("Films", film, "Range 1 to", "0:50:00", "1:00:00"),
    ("Films", film, "Start of range 1", "600", "300"),
    ("Films", film, "End of range 1", "3000", "3600"),
  ]
}

test "every field follows another tab while it has the cursor, and erases nothing when it's left" {
  set_time_limit(120s)
  (step, entry, field, mine, theirs) = answer_fields()[each(0..answer_fields().size)]
  is_entered = each(true, false)
  (first, second) = (open_tab("/"), open_tab("/"))
  if not entry.is_empty() {
    for tab in [first, second] { go_to_entry(tab, step, entry) }
  }

  first.type(field, mine)
  if is_entered { first.press("enter") }
  enter(second, field, theirs)
  saved = stored(second)
  expect first.is_focused(field) and first.value(field) == theirs
  first.focus("Playhead")
  expect stored(first) == saved and second.value(field) == theirs
}
