import test_tabs { BrowserTab, css, open_tab }

with test_tabs

fn heading(tab: BrowserTab) -> Text { tab.texts(css("#inspector header"))[0] }

test "every clock on the playhead's second is listed, with the winner first" {
  tab = open_tab("/")
  expect heading(tab) == "Hold 0:48:00–0:55:00"
  expect tab.texts(css("#inspector li")) == [
    "On hold Slide injury claim The dispute is pending, so nothing that it touches may go.",
    "No end date Ninety Seconds to Safety “Ninety Seconds to Safety” is on hold for “Slide injury claim”, so all the footage that it uses is kept.",
    "30 Jun 2029 Ninety Seconds to Safety 4 years after the film was withdrawn on 30 Jun 2025.",
    "15 Nov 2025 Fire safety course 6 years after the project closed on 15 Nov 2019.",
    "1 Mar 2025 Evacuation drill 5 years after the procedure was replaced on 1 Mar 2020.",
  ]
}

test "a range's last second belongs to it, and the next doesn't" {
  tab = open_tab("/")
  tab.type("Playhead", "3299")
  expect heading(tab) == "Hold 0:48:00–0:55:00"
  expect tab.texts(css("figure[data-subject=drill]")) == ["0:54:59"]
  expect tab.count(css("#inspector li")) == 3
  tab.type("Playhead", "3300")
  expect heading(tab) == "Delete 0:55:00–1:06:00"
}

test "the arrows step through the ranges, and stop at each end" {
  tab = open_tab("/")
  tab.click("0:05:00–0:08:00")
  tab.click("Previous range")
  expect heading(tab) == "Delete 0:00:00–0:05:00" and tab.is_disabled("Previous range")
  for _ in 0..12 { tab.click("Next range") }
  expect heading(tab) == "Delete 1:22:00–1:30:00" and tab.is_disabled("Next range")
}
