import test_tabs { css, open_tab }
import time { Date }
import ../helpers { answer, films, open_entry, open_old_format, ranges, totals }
import ../rules/dossier { Matter }
import ../rules/tapes { old_filler }

with test_tabs

test "each expiry lets more go, until only the hold, the held film and the film in use are left" {
  tab = open_tab("/")
  for (day, minutes) in [("28 Feb 2032", "54 min"), ("13 May 2036", "1 h 6 min")] {
    tab.click("Skip to the next expiry")
    expect tab.texts(css("#subject"))[0].ends_with("as of {day}")
    expect answer(tab) == "TRIM: Forecast: by then, {minutes} could go."
  }

  expect tab.is_disabled("Skip to the next expiry")
  expect totals(tab)[..3] == ["0:17:00", "0:07:00", "1:06:00"]
  tab.click("Back to today")
  expect answer(tab) == "TRIM: Only in part: 38 min may go."
}

test "a forecast doesn't change the table that someone would act on" {
  tab = open_tab("/")
  before = ranges(tab)
  tab.type("Look ahead", "60")
  expect totals(tab)[2] == "0:54:00"
  expect ranges(tab) == before
  tab.type("Look ahead", "59")
  expect totals(tab)[2] == "0:38:00"
}

test "the end of the slider is past the last date" {
  tab = open_tab("/")
  tab.type("Look ahead", tab.attribute("Look ahead", "max") else "")
  expect tab.texts(css("#subject"))[0].ends_with("as of 1 Dec 2037")
  expect totals(tab)[2] == "1:06:00"
}

test "the whole board looks ahead together, and the table of films stays behind" {
  tab = open_entry("Disputes", "Slide injury claim")
  tab.click("Settled")
  tab.type("Settled on", "2026-01-01")
  tab.type("Look ahead", "28")
  expect tab.texts(css("#inspector header")) == ["Delete 0:42:00–0:51:00"]
  expect tab.texts(css(".bar[data-action=keep]"))
    == ["Oral history", "Welcome to Northfield", "Welcome to Northfield"]
  expect tab.count(css(".trimmed")) == 8
  expect films(tab)[1] == "Ninety Seconds to Safety Keep 30 Jun 2029"
}

test "looking ahead reaches the end of a clock whose event is only planned" {
  var dossier = old_filler(60, recorded: Date.of(2020, 1, 1))
  dossier.matters[1] = Matter { kind: :project, ended: Date.of(2027, 6, 1) }
  tab = open_old_format(dossier)
  if each("skip", "slide") == "skip" {
    expect tab.is_enabled("Skip to the next expiry")
    tab.click("Skip to the next expiry")
    expect tab.texts(css("#subject"))[0].ends_with("as of 2 Jun 2033")
  } else {
    tab.type("Look ahead", tab.attribute("Look ahead", "max") else "")
  }

  expect answer(tab) == "DELETE: Forecast: by then, all of it could go."
}
