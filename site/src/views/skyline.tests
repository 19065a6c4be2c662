import test_tabs { BrowserTab, css, open_tab, wait }
import ../helpers { open_recording, open_shelf }
import ../rules/tapes { pair }

with test_tabs

test "there's a tower for each range, labeled with the year that it's kept until" {
  tab = open_tab("/")
  tab.resize(1600, 900)  // A tower that's too narrow for its label goes without.
  labels = tab.texts(css(".tower b"))
  boxes = tab.bounding_boxes(css(".tower b"))
  left_to_right = List.filled_by(labels.size, index => index).sorted_by(index => boxes[index].x)
  expect left_to_right.map(index => labels[index]).join(" ")
    == "2017 2036 ∞ 2036 2024 ∞ 2024 2025 ∞ Hold 2025 2032 2017"
  expect tab.texts(css(".tower[data-action=delete]")).join(" ") == "2017 2024 2024 2025 2025 2017"
}

test "the towers stand on their seconds, and just the deletable ones are below today's line" {
  tab = open_tab("/")
  chart = tab.bounding_box(css(".skyline"))
  towers = tab.bounding_boxes(css(".tower")).sorted_by(tower => tower.x)
  expect towers.map(tower => ((tower.x - chart.x) / chart.width * 90.0).round())
    == [0.0, 5.0, 8.0, 13.0, 22.0, 27.0, 33.0, 38.0, 42.0, 48.0, 55.0, 66.0, 82.0]

  line = tab.bounding_box(css(".today")).y
  expect towers.map(tower => if tower.y > line { "below" } else { "above" }).join(" ")
    == "below above above above below above below below above above below above below"
}

test "dragging over the chart moves the playhead, and hovering doesn't" {
  tab = open_tab("/")
  width = tab.bounding_box(css(".skyline")).width
  tab.point_at(css(".skyline"), width * 0.1, 40.0)
  tab.pointer_down()
  tab.point_at(css(".skyline"), width * 0.8, 40.0)
  tab.pointer_up()
  tab.point_at(css(".skyline"), width * 0.3, 40.0)
  expect tab.texts(css(".tower.current")) == ["2032"]
}

// Reads the year off the chart at the top of each box. The sample's chart runs from 2016 to 2038.
fn years_at(tab: BrowserTab, selector: Str) -> Text {
  bottom = tab.bounding_box(css(".skyline")).y + tab.bounding_box(css(".skyline")).height
  top = tab.bounding_box(css(".sky")).y + tab.bounding_box(css(".sky")).height
  boxes = tab.bounding_boxes(css(selector))
  boxes
    .map(box => (2016.0 + 22.0 * (bottom - box.y) / (bottom - top)).floor().to_fixed(0))
    .join(" ")
}

test "the axis, the towers, the beaten clocks and the line all share one calendar" {
  tab = open_tab("/")
  tab.resize(1280, 1200)
  wait(1s)
  expect years_at(tab, ".year") == "2020 2025 2030 2035"
  expect years_at(tab, ".tower[data-action=keep]:not(.endless)") == "2036 2036 2032"
  expect years_at(tab, ".beaten") == "2017 2036 2019 2025 2030 2017 2024 2024 2025 2032 2029 2021"
  expect years_at(tab, ".today") == "2027"
  tab.type("Look ahead", "63")
  expect years_at(tab, ".today") == "2032" and tab.texts(css(".today")) == ["2032"]
  expect tab.count(css(".tower[data-action=delete]")) == 7
}

test "the ruler and the playhead are drawn at their seconds" {
  tab = open_tab("/")
  chart = tab.bounding_box(css(".skyline"))
  tab.type("Playhead", "1800")
  label = tab.bounding_box(css(".ruler span", text: "0:30:00"))
  for x in [tab.bounding_box(css(".playhead")).x, label.x + label.width / 2.0] {
    expect ((x - chart.x) / chart.width * 90.0).round() == 30.0
  }
}

test "today's line passes behind a tower's name" {
  tab = open_shelf(pair())
  tab.resize(1280, each(720, 900))  // The chart's height follows the window's.
  open_recording(tab, "Tape B")
  wait(1s)
  label = css(".tower small", text: "Safety film")
  (name, line) = (tab.bounding_box(label), tab.bounding_box(css(".today")))
  expect name.overlaps(line)

  // Pointing fails if something else is in front.
  for share in [0.1, 0.5, 0.9] {
    tab.point_at(label, name.width * share, line.y + line.height / 2.0 - name.y)
  }
}
