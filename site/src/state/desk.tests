import json
import test_tabs { BrowserTab, css, open_tab, role }
import ../form_fields { Field, Screen, answer_fields, drill, film, recording }
import ../helpers {
  enter, go_to, go_to_entry, open_entry, open_file, open_old_format, open_recording, open_shelf,
  ranges, shelf_names, stored, totals,
}
import ../rules/old_format { in_old_format }
import ../rules/sample { sample_dossier }
import ../rules/tapes { old_filler, pair, tape_a }

with test_tabs

test "a hold that another tab has only just saved isn't overwritten" {
  other = open_tab("/", browser: "other")
  go_to(other, "Disputes")
  other.click("Add a dispute")

  tab = open_tab("/")
  tab.store(:local, "dossier", other.stored(:local, "dossier"), is_heard: false)
  tab.type("Title", "Mine")
  expect totals(tab)[1] == "1:30:00"
}

test "a length that would end inside another tab's new hold is refused, and nothing is lost" {
  other = open_tab("/", browser: "other")
  go_to(other, "Disputes")
  other.click("Add a dispute")
  other.click("Add an exact range")

  tab = open_tab("/")
  tab.store(:local, "dossier", other.stored(:local, "dossier"), is_heard: false)
  enter(tab, "Length (h:mm:ss)", "1:25:00")
  expect totals(tab)[1] == "1:30:00"
  expect tab.has_text(css(".toasts"), "Another tab has changed these answers, so that wasn't done.")
  tab.reload()
  expect totals(tab)[1] == "1:30:00"
}

test "an answer doesn't land on the wrong stretch, when another tab has only just split one" {
  other = open_tab("/", browser: "other")
  go_to_entry(other, "Stretches", "Bars and tone")
  other.click("Cut there")

  tab = open_entry("Stretches", "Apron and arrivals")
  tab.store(:local, "dossier", other.stored(:local, "dossier"), is_heard: false)
  tab.click(role(:radio, "Filler"))
  expect ranges(tab)[2] == "0:05:00–0:08:00 Keep 12 May 2036"
}

type Use = click(Text) | paste(Text) | nudge(Text) | enter(Text, Text)

// Each control that changes the answers. Each use is one event, since by a second keystroke the tab
// has caught up.
fn controls() -> List<(Screen, Use)> {
  buttons: List<(Screen, Text)> = [
    (recording, "New recording"),
    (drill, role(:radio, "Filler")),
    (drill, "Current"),
    (drill, "Cut there"),
    (drill, "Join to the next"),
    (film, "In use"),
    (film, role(:checkbox, "Evacuation drill")),
    (film, "Remove range 1"),
    (film, "Add an exact range"),
    (film, "Remove this film"),
    (film, "Add a film"),
    (Screen { step: "Projects" }, "I'm not sure"),
  ]

  answer_fields().map(field => (copy field.screen, use_of(field)))
    + buttons.map(((screen, button)) => (copy screen, Use.click(button)))
}

fn use_of(field: Field) -> Use {
  match field.holds {
    :text => :paste(field.label)
    :date | :slider => :nudge(field.label)
    :number | :time(_) | :time_to_split_at(_) => :enter(field.label, field.mine)
  }
}

fn shown(tab: BrowserTab, use: Use) -> List<Text> {
  typed: Text = match use {
    :paste(field) | :nudge(field) | :enter(field, _) => tab.value(field)
    :click(_) => ""
  }

  [typed]
    + tab.texts(css("#interview"))
    + tab.texts(css("[aria-pressed=true], label:has(:checked)"))
}

test "no control changes answers that its tab hasn't shown, or looks as if it had" {
  set_time_limit(120s)
  (screen, use) = controls()[each(0..controls().size)]
  tab = open_tab("/")
  screen.show_in(tab)
  before = shown(tab, use)

  var theirs = sample_dossier()
  theirs.policy.set_years(:incident, 11)
  tab.store(:local, "dossier", in_old_format(theirs), is_heard: false)
  match use {
    :click(target) => tab.click(target)
    :paste(field) => tab.paste(field, "x")
    :nudge(field) => tab.press_in(field, "up")
    :enter(field, text) => enter(tab, field, text)
  }

  expect stored(tab) == Shelf.of(theirs)
  expect tab.has_text(css(".toasts"), "Another tab has changed these answers, so that wasn't done.")
  expect shown(tab, use) == before and tab.value("Years for Incident") == "11"
}

test "a yes to replacing the shelf doesn't replace what another tab has saved since" {
  (first, second) = (open_tab("/"), open_tab("/"))
  first.type("Title", "Old tape")
  open_file(first, in_old_format(tape_a()))
  second.type("Title", "Next tape")
  first.click("Replace my shelf")
  expect second.value("Title") == "Next tape"
}

test "two tabs keep their own recordings open, and both their changes" {
  var old = old_filler(600)
  old.policy.set_years(:filler, 30)
  first = open_old_format(old)
  expect shelf_names(first).size == 1 and ranges(first) == ["0:00:00–0:10:00 Keep 1 Jan 2040"]
  second = open_tab("/")
  second.click("Load the sample")
  expect ranges(second)[0] == "0:00:00–0:05:00 Keep 12 May 2046"

  first.type("Title", "One")
  second.type("Title", "Two")
  for _ in 0..2 {
    for (tab, title) in [(first, "One"), (second, "Two")] {
      expect tab.value("Title") == title and shelf_names(tab) == ["Two", "One"]
      tab.reload()
    }
  }
}

test "a change goes beside one that another tab has only just made to another recording" {
  tab = open_shelf(pair())
  var theirs = pair()
  theirs.recordings[1].title = "Theirs"
  tab.store(:local, "dossier", json.encode(theirs), is_heard: false)
  tab.paste("Title", "!")
  expect shelf_names(tab) == ["Theirs", tab.value("Title")] and tab.value("Title").contains("!")
  tab.click("Undo")
  expect stored(tab) == theirs
}

test "a change doesn't land on a twin, when another tab has only just removed its recording" {
  var theirs = Shelf.of(tape_a())
  _ = theirs.add(Shelf.of(tape_a()))
  tab = open_shelf(theirs)
  _ = theirs.remove(0)
  tab.store(:local, "dossier", json.encode(theirs), is_heard: false)
  tab.paste("Title", "!")
  expect stored(tab) == theirs
}

test "a tab stays on its recording while another removes an earlier one, and undoes that" {
  var theirs = Shelf.of(Dossier { ..tape_a(), title: "Early" })
  _ = theirs.add(pair())
  (first, second) = (open_shelf(theirs), open_tab("/"))
  open_recording(second, "Tape B")
  first.click("Remove this recording")
  first.click("Remove it")
  expect second.value("Title") == "Tape B"
  first.click("Undo")
  expect second.value("Title") == "Tape B" and first.value("Title") == "Early"
}

test "opening another recording goes back to today, and to its first second" {
  tab = open_tab("/")
  tab.type("Title", "Mine")
  tab.click("Load the sample")
  tab.click("Skip to the next expiry")
  tab.type("Playhead", "3000")
  expect tab.texts(css("#subject, figcaption"))
    == ["Tape 0417: Terminal 2 opening day, as of 28 Feb 2032", "0:50:00"]
  open_recording(tab, "Mine")
  expect tab.texts(css("#subject, figcaption")) == ["Mine, as of 1 Mar 2027", "0:00:00"]
}
