import json
import test_tabs { BrowserTab, css, open_tab, wait }
import ../form_fields { Field, answer_fields, dispute, drill, field_on, recording, time_fields }
import ../helpers {
  answer, cut_spans, enter, go_to, go_to_entry, open_entry, open_phone, open_recording,
  open_old_format, ranges, sample_cuts, stored,
}

import ../rules/dossier { Matter }
import ../rules/tapes { old_filler }

with test_tabs

fn notices(tab: BrowserTab) -> Text { tab.texts(css(".toasts")).join(" ") }

fn is_told(tab: BrowserTab, field: Str, time: Str) -> Bool {
  notices(tab).contains("“{field}”") and notices(tab).contains("still {time}.")
}

const dispute_name = "Slide injury claim"

// The sample is open, and there's another recording on the shelf.
fn open_one_of_two(tab: BrowserTab) {
  tab.type("Title", "Mine")
  tab.click("New recording")
  open_recording(tab, "Mine")
}

test "a refused end of a hold gets a notice after the page has moved on" {
  (typed, next) = each(
    ("1:06:00:00", "That's all of them"),
    ("1.06.00", css(".step", text: "Films")),
    ("1:6:00", css(".entry b", text: dispute_name)),
    ("1:06:00:00", css("#shelf .name", text: "Untitled recording")),
  )
  tab = open_tab("/")
  open_one_of_two(tab)
  go_to_entry(tab, "Disputes", dispute_name)
  tab.type("Range 1 to", typed)
  tab.click(next)
  expect tab.count("Range 1 to") == 0 and is_told(tab, "Range 1 to", "0:55:00")
  open_recording(tab, "Mine")
  expect cut_spans(tab) == sample_cuts
}

test "a time that's taken as the page moves on gets no notice" {
  tab = open_entry("Disputes", dispute_name)
  tab.type("Range 1 to", "1:06:00")
  tab.click("That's all of them")
  expect notices(tab) == "" and tab.is_visible("0:48:00–1:06:00")
  expect cut_spans(tab) == sample_cuts.filter(cut => cut != "0:55:00–1:06:00")
}

test "a refused length or end of a stretch gets a notice on the next question" {
  tab = open_tab("/")
  tab.type("Length (h:mm:ss)", "2:00:00:00")
  go_to(tab, "Films")
  expect is_told(tab, "Length (h:mm:ss)", "1:30:00")
  go_to_entry(tab, "Stretches", "Bars and tone")
  tab.type("Ends at", "0:04:00:00")
  go_to(tab, "Films")
  expect is_told(tab, "Ends at", "0:05:00")
}

fn go_to_field(tab: BrowserTab, field: Field) {
  field.screen.show_in(tab)
  expect tab.count(css("input.timecode")) == time_fields().count(it => it.screen == field.screen)
}

fn is_told_of(tab: BrowserTab, field: Field) -> Bool {
  match field.holds {
    :time(still) | :time_to_split_at(still) => is_told(tab, field.label, still)
    else => panic("that field doesn't take a time")
  }
}

fn is_saved(tab: BrowserTab, field: Field) -> Bool {
  second = timecode.read(field.mine) else panic("that field doesn't take a time")
  (tab.stored(:local, "dossier") else "").contains(":{second}")
}

type Way = enter | tab_away | other_question | other_recording | removed_elsewhere | unheard_change

test "a time is either used or gets a notice, in any field and however that's left" {
  set_time_limit(120s)
  field = time_fields()[each(0..time_fields().size)]
  (is_good, way) = (each(true, false), Way.all[each(0..Way.all.size)])
  tab = open_tab("/")
  open_one_of_two(tab)
  go_to_field(tab, field)
  var theirs = stored(tab) else panic("it has a title")
  tab.type(field.label, if is_good { field.mine } else { "0:50:00:00" })
  match way {
    :enter => tab.press("enter")
    :tab_away => for _ in 0..2 { tab.press("tab") }
    :other_question => go_to(tab, "Films")
    :other_recording => open_recording(tab, "Untitled recording")
    :removed_elsewhere => {
      _ = theirs.remove(0)
      tab.store(:local, "dossier", json.encode(theirs))
    }
    :unheard_change => {
      theirs.policy.set_years(:incident, 11)
      tab.store(:local, "dossier", json.encode(theirs), is_heard: false)
      tab.press("enter")
    }
  }

  wait(1m)
  expect is_told_of(tab, field) != is_saved(tab, field)
}

// A finger on the chart leaves the cursor where it was, so the field hears of no change.
test "a time gets a notice when a touch on the chart takes its field away" {
  field = field_on(drill, each("Ends at", "Subject changes at"))
  tab = open_phone()
  go_to_field(tab, field)
  tab.type(field.label, field.mine)
  tab.finger_down(css(".skyline"), 5.0, 50.0)
  tab.finger_up()
  expect tab.value("Name") == "Bars and tone"
  expect is_told_of(tab, field) != is_saved(tab, field)
}

test "on a phone, a tap on the next button moves on, and a refusal is in view" {
  set_time_limit(120s)
  (screen, label) =
    each((recording, "Length (h:mm:ss)"), (drill, "Ends at"), (dispute, "Range 1 to"))
  (field, is_good) = (field_on(screen, label), each(true, false))
  tab = open_phone()
  go_to_field(tab, field)
  tab.type(field.label, if is_good { field.mine } else { "0:50:00:00" })
  tab.tap(css("#interview .primary"))
  wait(1s)
  expect tab.count(field.label) == 0 and is_saved(tab, field) == is_good
  expect is_told_of(tab, field) != is_good
  if not is_good {
    box = tab.bounding_box(css(".toasts [data-kind]"))
    expect box.x >= 0.0 and box.x + box.width <= 390.0
    expect box.y >= 0.0 and box.y + box.height <= 800.0
  }
}

test "the notice says what to type, and stays until that field takes a time" {
  tab = open_entry("Disputes", dispute_name)
  enter(tab, "Range 1 to", "1:06:00:00")
  enter(tab, "Range 1 from", "0:47:00")
  wait(1h)
  expect notices(tab).starts_with(
    "Your time for “Range 1 to” wasn't used. It's still 0:55:00. Give a time from 0:48:01 to 1:30:00."
  )
  enter(tab, "Range 1 to", "66:00")
  wait(1s)
  expect notices(tab) == "" and tab.value("Range 1 to") == "1:06:00"
}

test "there's no notice for a split that's made, or for a field that's left as it was" {
  tab = open_entry("Stretches", "Evacuation drill")
  for field in ["Ends at", "Subject changes at"] {
    before = tab.value(field)
    for text in ["0:4", before] { tab.type(field, text) }
  }

  go_to_entry(tab, "Stretches", "Bars and tone")
  tab.type("Subject changes at", "0:01:00")
  tab.press("tab")
  wait(1s)
  expect tab.is_focused("Cut there") and notices(tab) == ""
  tab.press("enter")
  wait(1s)
  expect notices(tab) == "" and tab.texts(css(".entry small"))[0] == "0:00:00–0:01:00"
}

test "a notice that appears over a button in the middle of a click doesn't take the click" {
  tab = open_phone()
  tab.type("Length (h:mm:ss)", "ninety")
  tab.scroll_by(css("html"), 0.0, tab.bounding_box("Next").y - 720.0)
  tab.hover("Next")
  tab.pointer_down()
  wait(300ms)
  expect tab.bounding_box(css(".toast")).overlaps(tab.bounding_box("Next"))
  tab.pointer_up()
  expect tab.is_visible("What does each stretch show?")
}

// Two tabs on ten minutes of old filler, with a dispute over all of it.
fn two_tabs_on_dispute() -> (BrowserTab, BrowserTab) {
  var tape = old_filler(600)
  tape.matters[1] = Matter { kind: :dispute, name: "Noise", ended: Date.of(2016, 1, 1) }
  (first, second) = (open_old_format(tape), open_tab("/"))
  for tab in [first, second] { go_to_entry(tab, "Disputes", "Noise") }
  (first, second)
}

// Types a date as a person does, and leaves the cursor on its month.
fn key_in(tab: BrowserTab, field: Str, digits: Str) {
  tab.focus(field)
  for digit in digits.chars { tab.press("{digit}") }
  for _ in 0..2 { tab.press("left") }
}

const all_stays = "KEEP: No, all of it has to stay."

test "a settlement follows another tab while it has the cursor, so a new month keeps that year" {
  set_time_limit(120s)
  (first, second) = two_tabs_on_dispute()
  key_in(first, "Settled on", "03152017")
  expect answer(second) == "DELETE: Yes, all of it may go."
  key_in(second, "Settled on", "03152029")
  expect first.value("Settled on") == "2029-03-15" and first.is_focused("Settled on")
  first.press("4")
  for tab in [first, second] {
    expect tab.value("Settled on") == "2029-04-15" and answer(tab) == all_stays
  }
}

test "a settlement goes from under the cursor when another tab says that it's pending" {
  set_time_limit(120s)
  (first, second) = two_tabs_on_dispute()
  key_in(first, "Settled on", "03152017")
  second.click("Pending")
  expect first.value("Settled on") == ""
  first.press("4")
  for tab in [first, second] { expect ranges(tab) == ["0:00:00–0:10:00 Hold On hold"] }
}

test "the day of the recording follows another tab while it has the cursor" {
  set_time_limit(120s)
  (first, second) = (open_old_format(old_filler(600)), open_tab("/"))
  key_in(first, "Recorded on", "03152011")
  first.hide()
  second.type("Recorded on", "2026-12-15")
  first.show()
  for _ in 0..2 { first.press("1") }
  for tab in [first, second] {
    expect tab.value("Recorded on") == "2026-11-15" and answer(tab) == all_stays
  }
}

test "every field follows another tab while it has the cursor, and erases nothing when it's left" {
  set_time_limit(120s)
  Field { screen, label, mine, theirs, .. } = answer_fields()[each(0..answer_fields().size)]
  is_entered = each(true, false)
  (first, second) = (open_tab("/"), open_tab("/"))
  for tab in [first, second] { screen.show_in(tab) }

  first.type(label, mine)
  if is_entered { first.press("enter") }
  enter(second, label, theirs)
  saved = stored(second)
  expect first.is_focused(label) and first.value(label) == theirs
  first.focus("Playhead")
  expect stored(first) == saved and second.value(label) == theirs
}
