import test_tabs { BoundingBox, BrowserTab, css }
import time { Date }
import ../helpers { old_filler, one_held_second, open_with }
import ../rules/advice { Action, advise }
import ../rules/dossier { Dossier, Matter }

with test_tabs

test "one held second in an hour is 4 pixels wide or more, on the chart and on the strip" {
  tab = open_with(one_held_second(1200))
  tab.resize(each(1600, 360), 800)
  for track in [".skyline", ".strip"] {
    expect tab.bounding_box(css("{track} [data-action=hold]")).width >= 4.0
  }
}

// Ranges of a few seconds, which crowd together at the start, the middle and the end of an hour.
data Short { kind: Kind, has_ended: Bool, third: Few, offset: Few, extra: Few }
type Few = Int where 0 <= it <= 2
type Shorts = List<Short> where 1 <= it.size <= 6

fn with_shorts(shorts: [Short]) -> Dossier {
  var dossier = old_filler(3600)
  for id, short in shorts {
    from = short.third * 1797 + short.offset * 2
    dossier.matters[id] = Matter {
      kind: short.kind,
      ended: if short.has_ended { Date.of(2026, 1, 1) } else { none },
      clips: [Span { from, to: min(from + 1 + short.extra, 3600) }],
    }
  }

  dossier
}

// The boxes are in the page's order, so each is drawn over those before it.
fn boxes(tab: BrowserTab, selector: Str) -> List<BoundingBox> {
  if tab.count(css(selector)) == 0 { [] } else { tab.bounding_boxes(css(selector)) }
}

test "every held or kept range is drawn on its seconds, wide enough, and over what counts for less" (
  shorts: Shorts,
) {
  set_time_limit(180s)
  dossier = with_shorts(shorts)
  advice = advise(dossier, Date.of(2027, 3, 1) else panic("that's a date"))
  tab = open_with(dossier)
  for width in [1600, 360] {
    tab.resize(width, 800)
    for (track, part, deletable) in [
      (".skyline", ".tower", ".tower[data-action=delete]"),
      (".strip", ".staying", ".trimmed"),
    ] {
      whole = tab.bounding_box(css(track))
      var layers = boxes(tab, deletable)
      for action in [Action.keep, :hold] {
        ranges = advice.ranges.filter(range => advice.action(range) == action)
        drawn = boxes(tab, "{part}[data-action={action.name}]")
        expect drawn.size == ranges.size
        for index, box in drawn { expect_plain(box, ranges[index].span, whole) }
        layers += drawn
      }

      expect boxes(tab, "{deletable}, {part}") == layers
    }
  }
}

// The browser rounds a box's edges to within a tenth of a pixel.
fn expect_plain(box: BoundingBox, span: Span, track: BoundingBox) {
  from = track.x + track.width * F64(span.from) / 3600.0
  to = track.x + track.width * F64(span.to) / 3600.0
  expect 4.0 <= box.width <= max(to - from, 12.0) + 0.1 and box.height >= 4.0
  expect track.x - 0.1 <= box.x <= from + 0.1
  expect to - 0.1 <= box.x + box.width <= track.x + track.width + 0.1
}
