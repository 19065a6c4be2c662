import test_tabs { BrowserTab, css, open_blank_tab, open_tab, role }
import ../helpers { open_entry }

with test_tabs

// Returns the minutes of the sample at which each box starts and ends.
fn minutes(tab: BrowserTab, selector: Str) -> Text {
  strip = tab.bounding_box(css(".strip"))
  tab.bounding_boxes(css(selector))
    .map(box => {
      (from, width) = ((box.x - strip.x) / strip.width * 90.0, box.width / strip.width * 90.0)
      "{from.to_fixed(0)}-{(from + width).to_fixed(0)}"
    })
    .join(" ")
}

test "the strip shows each stretch, and shades what may go" {
  tab = open_tab("/")
  expect minutes(tab, ".stretch") == "0-5 5-22 22-38 38-66 66-82 82-90"
  expect minutes(tab, ".stretch[data-subject=drill]") == "38-66"
  expect minutes(tab, ".trimmed") == "0-5 22-27 33-38 38-42 55-66 82-90"
  expect minutes(tab, ".staying[data-action=keep]") == "5-8 8-13 13-22 27-33 42-48 66-82"
  expect minutes(tab, ".staying[data-action=hold]") == "48-55"
}

test "each matter lies under its footage, and films that overlap get lanes of their own" {
  tab = open_tab("/")
  expect minutes(tab, "[data-kind=project] .bar") == "5-22 22-38 38-66 66-82"
  expect minutes(tab, "[data-kind=dispute] .bar[data-action=hold]") == "48-55"
  expect tab.texts(css("[data-kind=film] .lane"))
    == ["Welcome to Northfield Welcome to Northfield Ninety Seconds to Safety", "First Arrivals"]
  expect minutes(tab, "[data-kind=film] .bar[data-action=keep]") == "8-13 27-33 42-51"
}

test "a stretch or a bar opens its question in the interview" {
  tab = open_tab("/")
  tab.click(css(".stretch[data-subject=interview] button"))
  expect tab.value("Ran out on") == "2023-05-12"
  tab.click(css("[data-kind=dispute] button"))
  expect tab.is_visible("Is a dispute pending?")
}

fn across(tab: BrowserTab, minute: F64) -> F64 {
  tab.bounding_box(css(".strip")).width * minute / 90.0
}

test "a dragged edge takes one project along, leaves the other its seconds, and is one step of Undo" {
  tab = open_tab("/")
  tab.point_at(css(".strip"), across(tab, 66.0), 30.0)
  tab.pointer_down()
  for minute in [64.0, 62.0, 60.0] { tab.point_at(css(".strip"), across(tab, minute), 30.0) }
  tab.pointer_up()
  tab.point_at(css(".strip"), across(tab, 60.5), 30.0)
  expect minutes(tab, ".stretch") == "0-5 5-22 22-38 38-60 60-82 82-90"
  expect minutes(tab, "[data-kind=project] .bar") == "5-22 22-38 60-66 38-60 60-82"
  tab.click("Undo")
  expect minutes(tab, ".stretch") == "0-5 5-22 22-38 38-66 66-82 82-90"
  expect minutes(tab, "[data-kind=project] .bar") == "5-22 22-38 38-66 66-82"
}

test "a drag that's interrupted puts the edge back" {
  tab = open_blank_tab()
  tab.add_touch_screen()
  tab.visit("/")
  tab.finger_down(css(".strip"), across(tab, 66.0), 30.0)
  tab.finger_move(css(".strip"), across(tab, 10.0), 30.0)
  expect minutes(tab, ".stretch") == "0-5 5-22 22-38 38-38 38-82 82-90"
  tab.cancel_touch()
  expect minutes(tab, ".stretch") == "0-5 5-22 22-38 38-66 66-82 82-90"
}

test "a drag leaves a ticked hold the seconds that it began with, and none that it passed over" {
  tab = open_entry("Disputes", "Slide injury claim")
  tab.click(role(:checkbox, "The fire chief's interview"))
  tab.point_at(css(".strip"), across(tab, 82.0), 30.0)
  tab.pointer_down()
  for minute in [88.0, 70.0, 78.0] { tab.point_at(css(".strip"), across(tab, minute), 30.0) }
  tab.pointer_up()
  expect minutes(tab, "[data-kind=dispute] .bar") == "48-55 78-82 66-78"
  tab.click("Undo")
  expect minutes(tab, "[data-kind=dispute] .bar") == "48-55 66-82"
}
