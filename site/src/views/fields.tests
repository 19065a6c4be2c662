import test_tabs { BrowserTab, css, open_tab, wait }
import ../helpers {
  cut_spans, enter, go_to, go_to_entry, open_entry, open_phone, open_recording, sample_cuts,
}

with test_tabs

fn notices(tab: BrowserTab) -> Text { tab.texts(css(".toasts")).join(" ") }

fn is_told(tab: BrowserTab, field: Str, time: Str) -> Bool {
  notices(tab).contains("“{field}”") and notices(tab).contains("It's still {time}.")
}

const dispute = "Slide injury claim"

// The sample is open, and there's another recording on the shelf.
fn open_one_of_two(tab: BrowserTab) {
  tab.type("Title", "Mine")
  tab.click("New recording")
  open_recording(tab, "Mine")
}

test "a refused end of a hold is reported after the page has moved on" {
  (typed, next) = each(
    ("1:06:00:00", "That's all of them"),
    ("1.06.00", css(".step", text: "Films")),
    ("1:6:00", css(".entry b", text: dispute)),
    ("1:06:00:00", css("#shelf .name", text: "Untitled recording")),
  )
  tab = open_tab("/")
  open_one_of_two(tab)
  go_to_entry(tab, "Disputes", dispute)
  tab.type("Range 1 to", typed)
  tab.click(next)
  expect tab.count("Range 1 to") == 0 and is_told(tab, "Range 1 to", "0:55:00")
  open_recording(tab, "Mine")
  expect cut_spans(tab) == sample_cuts
}

test "a time that's taken as the page moves on gets no notice" {
  tab = open_entry("Disputes", dispute)
  tab.type("Range 1 to", "1:06:00")
  tab.click("That's all of them")
  expect notices(tab) == "" and tab.is_visible("0:48:00–1:06:00")
  expect cut_spans(tab) == sample_cuts.filter(cut => cut != "0:55:00–1:06:00")
}

test "a refused length or end of a stretch is reported on the next question" {
  tab = open_tab("/")
  tab.type("Length (h:mm:ss)", "2:00:00:00")
  go_to(tab, "Films")
  expect is_told(tab, "Length (h:mm:ss)", "1:30:00")
  go_to_entry(tab, "Stretches", "Bars and tone")
  tab.type("Ends at", "0:04:00:00")
  go_to(tab, "Films")
  expect is_told(tab, "Ends at", "0:05:00")
}
