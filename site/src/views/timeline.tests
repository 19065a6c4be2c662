import test_tabs { BoundingBox, BrowserTab, css }
import time { Date }
import ../helpers { open_old_format }
import ../rules/advice { Action, advise }
import ../rules/dossier { Dossier, Matter }
import ../rules/tapes { old_filler, one_held_second }

with test_tabs

test "one held second in an hour is 4 pixels wide or more, on the chart and on the strip" {
  tab = open_old_format(one_held_second(1200))
  tab.resize(each(1600, 360), 800)
  for track in [".skyline", ".strip"] {
    expect tab.bounding_box(css("{track} [data-action=hold]")).width >= 4.0
  }
}

// One second of each: nothing, a hold, a clock that's running and one that hasn't started.
fn short_matter(pick: Int, second: Int) -> Matter? {
  clips: List<Span> = [Span { from: second, to: second + 1 }]
  match pick {
    0 => none
    1 => Matter { kind: :dispute, clips }
    2 => Matter { kind: :project, ended: Date.of(2026, 1, 1), clips }
    else => Matter { kind: :project, clips }
  }
}

// An hour with all 64 runs of three such seconds spread along it, and `edge` at both of its ends.
fn crowded_hour(edge: Int) -> Dossier {
  var picks: List<(Int, Int)> = [(edge, 0), (edge, 3599)]
  for run in 0..64 {
    for place in 0..3 {
      picks.push((run / Int(4).pow(place) % 4, 1 + run * 57 + place))
    }
  }

  var dossier = old_filler(3600)
  for (pick, second) in picks {
    if short_matter(pick, second) is some(matter) { dossier.matters[second] = matter }
  }

  dossier
}

// The boxes are in the page's order, so each is drawn over those before it.
fn boxes(tab: BrowserTab, selector: Str) -> List<BoundingBox> { tab.bounding_boxes(css(selector)) }

test "every held or kept range is drawn on its seconds, wide enough, and over what counts for less" {
  set_time_limit(120s)
  dossier = crowded_hour(each(0..4))
  advice = advise(dossier, Map(), Date.of(2027, 3, 1) else panic("that's a date"))
  tab = open_old_format(dossier)
  for width in [1600, 360] {
    tab.resize(width, 800)
    for (track, part, deletable) in [
      (".skyline", ".tower", ".tower[data-action=delete]"),
      (".strip", ".staying", ".trimmed"),
    ] {
      whole = tab.bounding_box(css(track))
      var layers = boxes(tab, deletable)
      for action in [Action.keep, :hold] {
        ranges = advice.ranges.filter(range => advice.action(range) == action)
        drawn = boxes(tab, "{part}[data-action={action.name}]")
        expect drawn.size == ranges.size
        for index, box in drawn { expect_plain(box, ranges[index].span, whole) }
        layers += drawn
      }

      expect boxes(tab, "{deletable}, {part}") == layers
    }
  }
}

// The browser rounds a box's edges to within a tenth of a pixel.
fn expect_plain(box: BoundingBox, span: Span, track: BoundingBox) {
  from = track.x + track.width * F64(span.from) / 3600.0
  to = track.x + track.width * F64(span.to) / 3600.0
  expect 4.0 <= box.width <= max(to - from, 14.0) + 0.1 and box.height >= 4.0
  expect track.x - 0.1 <= box.x <= from + 0.1
  expect to - 0.1 <= box.x + box.width <= track.x + track.width + 0.1
}

test "a range that's kept only until the foot of the chart still has a tower to see" {
  var dossier = old_filler(3600, recorded: Date.of(2027, 3, 1))
  dossier.policy.set_years(:filler, 0)
  dossier.matters[1] = Matter {
    kind: :project,
    ended: Date.of(2027, 3, 1),
    clips: [Span { from: 0, to: 1 }],
  }

  dossier.policy.set_years(:project, 100)
  tab = open_old_format(dossier)
  expect boxes(tab, ".tower[data-action=keep]").map(box => box.height >= 4.0) == [true, true]
}
