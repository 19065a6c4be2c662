import test_tabs { css, open_tab }
import ../helpers { enter, go_to, open_recording, open_shelf, ranges, shelf_names, stored, totals }
import ../rules/tapes { pair }
import ../rules/vetting

with test_tabs

test "answers still add up when the browser can't save them" {
  tab = open_tab("/")
  tab.set_storage_full(true)
  go_to(tab, "Disputes")
  tab.click("Add a dispute")
  tab.type("Name", "Noise")
  go_to(tab, "Recording")
  tab.type("Title", "Unsaved")
  expect totals(tab)[1] == "1:30:00" and tab.value("Title") == "Unsaved"
}

test "answers from before the shelf are read, and are saved as a shelf at the next change" {
  tab = open_tab("/")
  tab.store(
    :local,
    "dossier",
    `{"recorded":"2010-01-01","reel":{"stretches":[{"end":600,"footage":{"subject":"filler"}}]},"answered":["project","dispute","film"],"policy":{"changed":[["filler",30]]}}`,
  )
  tab.reload()
  expect ranges(tab) == ["0:00:00–0:10:00 Keep 1 Jan 2040"]
  tab.type("Title", "Mine")
  tab.reload()
  expect ranges(tab) == ["0:00:00–0:10:00 Keep 1 Jan 2040"] and tab.value("Title") == "Mine"
  expect (tab.stored(:local, "dossier") else "").contains(`"recordings"`)
}

test "a full browser gets a notice until there's room, and keeps what it had" {
  tab = open_shelf(pair())
  tab.set_storage_full(true)
  tab.click("Load the sample")
  expect tab.has_text(css("#unsaved"), "This browser is full") and stored(tab) == pair()
  tab.click("Save answers")
  expect vetting.read(tab.downloads()[0].text())?.recordings.size == 3
  tab.set_storage_full(false)
  tab.type("Title", "Saved at last")
  expect tab.count(css("#unsaved")) == 0 and stored(tab)?.recordings.size == 3
}

test "changes that had no room neither erase another tab's later ones, nor are erased by them" {
  (first, second) = (open_shelf(pair()), open_tab("/"))
  first.set_storage_full(true)
  first.type("Title", "Unsaved")
  first.set_storage_full(false)
  open_recording(second, "Tape B")
  second.type("Title", "Theirs")
  enter(first, "Size in GB, if known", "7")
  expect first.value("Title") == "Unsaved" and first.is_visible(css("#unsaved"))
  first.click("Undo")
  first.reload()
  expect shelf_names(first) == ["Theirs", "Tape A"]
}
