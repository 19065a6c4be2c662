import json
import test_tabs { css, open_tab, wait }
import time { Date }
import ../helpers { answer, totals }
import ../rules/dossier { Dossier, Kind, Matter }
import ../rules/reel { Reel }

with test_tabs

test "the sample is to be trimmed, and the totals add up to its 90 minutes" {
  tab = open_tab("/")
  expect answer(tab) == "TRIM: Only in part: 38 min may go."
  expect totals(tab) == ["0:45:00", "0:07:00", "0:38:00", "76 GB", "1 Apr 2027"]
}

test "the date moves on at midnight in a tab that's left open" {
  tab = open_tab("/")
  expect tab.texts(css("#subject")) == ["Tape 0417: Terminal 2 opening day, as of 1 Mar 2027"]
  wait(16h)
  expect tab.texts(css("#subject")) == ["Tape 0417: Terminal 2 opening day, as of 2 Mar 2027"]
}

test "the next review is a film's, if that comes before any range's" {
  var dossier = Dossier { reel: Reel(60), recorded: Date.of(2010, 1, 1), answered: Kind.all }
  dossier.reel.describe(0, it => it.set_subject(:filler))
  dossier.matters[1] = Matter { kind: :film, ended: Date.of(2026, 6, 1) }
  dossier.matters[2] = Matter { kind: :film, ended: Date.of(2023, 6, 1) }
  tab = open_tab("/")
  tab.store(:local, "dossier", json.encode(dossier))
  expect tab.texts(css(".review")) == ["2 Jun 2030", "2 Jun 2030", "2 Jun 2027"]
  expect totals(tab).last() == "2 Jun 2027"
}
