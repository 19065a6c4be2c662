import test_tabs { css, open_tab, wait }
import time { Date }
import ../helpers { answer, open_old_format, totals }
import ../rules/dossier { Matter }
import ../rules/tapes { old_filler }

with test_tabs

test "the sample is to be trimmed, and the totals add up to its 90 minutes" {
  tab = open_tab("/")
  expect answer(tab) == "TRIM: Only in part: 38 min may go."
  expect totals(tab) == ["0:45:00", "0:07:00", "0:38:00", "76 GB", "1 Apr 2027"]
}

test "the date moves on at midnight in a tab that's left open" {
  tab = open_tab("/")
  expect tab.texts(css("#subject")) == ["Tape 0417: Terminal 2 opening day, as of 1 Mar 2027"]
  wait(16h)
  expect tab.texts(css("#subject")) == ["Tape 0417: Terminal 2 opening day, as of 2 Mar 2027"]
}

test "the next review is a film's, if that comes before any range's" {
  var dossier = old_filler(60)
  dossier.matters[1] = Matter { kind: :film, ended: Date.of(2026, 6, 1) }
  dossier.matters[2] = Matter { kind: :film, ended: Date.of(2023, 6, 1) }
  tab = open_old_format(dossier)
  expect tab.texts(css(".review")) == ["2 Jun 2030", "2 Jun 2030", "2 Jun 2027"]
  expect totals(tab).last() == "2 Jun 2027"
}
