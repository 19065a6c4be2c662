import test_tabs { BrowserTab, open_blank_tab, open_tab }
import ../helpers { enter, ranges }
import ../rules/old_format { in_old_format }
import ../rules/sample { sample_dossier }

with test_tabs

const download = "Download unreadable answers"

fn open_over(saved: Str) -> BrowserTab {
  tab = open_blank_tab()
  tab.store(:local, "dossier", saved)
  tab.visit("/")
  tab
}

fn downloaded(tab: BrowserTab, button: Str) -> List<u8> {
  tab.click(button)
  (tab.downloads().last() else panic("that's a download")).body
}

fn discard(tab: BrowserTab, button: Str) {
  tab.click(button)
  tab.click("Discard them")
}

test "unreadable answers are offered exactly as they were, through changes and reloads" {
  newer = in_old_format(sample_dossier()).replace(`"title"`, `"shelf":"é","title"`)
  saved = each("garbled", "", "\u{feff} two\r\nlines ✈ \n", newer)
  tab = open_over(saved)
  expect ranges(tab).size == 13 and downloaded(tab, download) == saved.bytes
  tab.type("Title", "Mine")
  expect downloaded(tab, download) == saved.bytes
  tab.reload()
  expect tab.value("Title") == "Mine" and downloaded(tab, download) == saved.bytes
}

test "they go only after a yes, and then stay gone" {
  tab = open_over("garbled")
  if each(true, false) { tab.type("Title", "Mine") }
  title = tab.value("Title")
  tab.click("Discard")
  tab.click("Cancel")
  tab.reload()
  expect downloaded(tab, download) == "garbled".bytes

  discard(tab, "Discard")
  expect not tab.screen().contains("read")
  tab.reload()
  expect not tab.is_visible(download) and tab.value("Title") == title
  expect tab.stored_keys(:local).all(key => tab.stored(:local, key) != "garbled")
}

test "a second unreadable text doesn't displace the first, and each is discarded by itself" {
  tab = open_over("first")
  tab.type("Title", "Mine")
  tab.store(:local, "dossier", "second", is_heard: each(true, false))
  for title in ["Mine again", "Mine still"] { tab.type("Title", title) }
  expect downloaded(tab, "{download} 1") == "first".bytes
  expect downloaded(tab, "{download} 2") == "second".bytes
  discard(tab, "Discard 1")
  tab.reload()
  expect downloaded(tab, download) == "second".bytes
}

test "a discard in one tab leaves what another has saved meanwhile, and ends its offer too" {
  first = open_over("garbled")
  second = open_tab("/")
  first.click("Discard")
  second.type("Title", "Theirs")
  expect second.is_visible(download)
  first.click("Discard them")
  expect not second.is_visible(download)
  first.reload()
  expect first.value("Title") == "Theirs"
}

test "changes that had no room beside the unreadable answers are saved once those are discarded" {
  tab = open_over("garbled")
  tab.set_storage_full(true)
  enter(tab, "Years for Filler", "30")
  expect downloaded(tab, download) == "garbled".bytes
  tab.set_storage_full(false)
  discard(tab, "Discard")
  tab.reload()
  expect tab.value("Years for Filler") == "30" and not tab.is_visible(download)
}

test "the archive's periods outlast answers that can't be read" {
  tab = open_tab("/")
  enter(tab, "Years for Filler", "30")
  enter(tab, "Years for Project", "9")
  tab.click("Undo")
  tab.store(:local, "dossier", "garbled")
  tab.reload()
  expect ranges(tab)[0] == "0:00:00–0:05:00 Keep 12 May 2046"
  expect tab.value("Years for Project") == "6" and downloaded(tab, download) == "garbled".bytes
  discard(tab, "Discard")
  tab.reload()
  expect tab.value("Years for Filler") == "30" and tab.is_visible("This is a sample tape.")
}

test "the periods in answers that can be read come before the spare copy's" {
  tab = open_tab("/")
  enter(tab, "Years for Filler", "30")
  tab.store(:local, "dossier", in_old_format(sample_dossier()))
  tab.reload()
  expect tab.value("Years for Filler") == "1"
}
