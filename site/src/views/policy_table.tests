import test_tabs { css, open_tab }
import ../helpers { enter, ranges }

with test_tabs

test "the policy shows the periods that the advice uses" {
  tab = open_tab("/")
  expect Rule.all[..9].map(rule => tab.value("Years for {rule.title}")).join(" ")
    == "20 5 7 10 3 1 6 2 4"
  expect tab.texts(css("#policy tbody tr"))[1]
    == "Training drill An exercise or a rehearsal of a procedure the procedure is replaced years"
}

test "a longer period takes over as the governing reason" {
  tab = open_tab("/")
  enter(tab, "Years for Training drill", "8")
  expect ranges(tab)[7] == "0:38:00–0:42:00 Keep 1 Mar 2028"
  expect tab.texts(css("#ranges .reason"))[7].contains("8 years after the procedure was replaced")
  tab.click("Restore the sample periods")
  expect ranges(tab)[7] == "0:38:00–0:42:00 Delete 15 Nov 2025"
}

test "a period that's blank or negative isn't taken for zero" {
  tab = open_tab("/")
  enter(tab, "Years for Milestone", each("", "-1"))
  expect ranges(tab)[1] == "0:05:00–0:08:00 Keep 12 May 2036"
}

test "no period, however short, ends a hold" {
  tab = open_tab("/")
  enter(tab, "Years for Dispute", "0")
  expect ranges(tab).has("0:48:00–0:55:00 Hold On hold")
}

test "a period is from 0 to 100 years, and a longer one changes nothing" {
  tab = open_tab("/")
  for years in ["100", "101"] {
    enter(tab, "Years for Filler", years)
    expect ranges(tab)[0] == "0:00:00–0:05:00 Keep 12 May 2116"
  }

  enter(tab, "Years for Filler", "0")
  expect ranges(tab)[0] == "0:00:00–0:05:00 Delete 12 May 2016"
}
