import json
import test_tabs { BrowserTab, css, open_tab }
import time { Date }
import ../rules/judge { Line, cuts_due, expect_agreement, expect_sheet_agrees }
import ../rules/model { Steps, Twins, twins_after }

with test_tabs

fn lines(tab: BrowserTab, section: Str) -> List<Line> {
  [names, places, advice, until, reviews, causes, reasons] = [
    ".name", ".place", ".action", ".until", ".review", ".reason b", ".reason small",
  ].map(cell => tab.texts(css("{section} {cell}"))) else panic("there are seven cells")
  List.filled_by(places.size, row => Line {
    name: names[row],
    place: places[row],
    advice: advice[row],
    until: until[row],
    review: reviews[row],
    cause: causes[row],
    reason: reasons[row],
  })
}

test "the tables and the download have the model's advice for today, even in a forecast" (
  steps: Steps,
) {
  set_time_limit(120s)
  Twins { model, dossier } = twins_after(steps)
  today = Date.of(2027, 3, 1) else panic("that's a date")
  tab = open_tab("/")
  tab.store(:local, "dossier", json.encode(dossier))
  tab.type("Look ahead", tab.attribute("Look ahead", "max") else "")
  expect not tab.is_disabled("Back to today")

  expect_agreement(model, today, lines(tab, "#ranges"), lines(tab, "#films"), "May go now")
  expect tab.texts(css("#cuts tbody tr")) == cuts_due(model, today)
  tab.click("Download CSV")
  expect_sheet_agrees(model, today, tab.downloads()[0].text())
}
