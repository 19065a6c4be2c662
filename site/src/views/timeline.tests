import test_tabs { css }
import ../helpers { one_held_second, open_with }

with test_tabs

test "one held second in an hour is 4 pixels wide or more, on the chart and on the strip" {
  tab = open_with(one_held_second(1200))
  tab.resize(each(1600, 360), 800)
  for track in [".skyline", ".strip"] {
    expect tab.bounding_box(css("{track} [data-action=hold]")).width >= 4.0
  }
}
