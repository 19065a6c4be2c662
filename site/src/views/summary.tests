import test_tabs { css, open_tab, wait }
import ../helpers { answer, totals }

with test_tabs

test "the sample is to be trimmed, and the totals add up to its 90 minutes" {
  tab = open_tab("/")
  expect answer(tab) == "TRIM: Only in part: 38 min may go."
  expect totals(tab) == ["0:45:00", "0:07:00", "0:38:00", "76 GB", "1 Apr 2027"]
}

test "the date moves on at midnight in a tab that's left open" {
  tab = open_tab("/")
  expect tab.texts(css("#subject")) == ["Tape 0417: Terminal 2 opening day, as of 1 Mar 2027"]
  wait(16h)
  expect tab.texts(css("#subject")) == ["Tape 0417: Terminal 2 opening day, as of 2 Mar 2027"]
}
