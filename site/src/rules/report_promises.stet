// What an archivist can rely on in the rows of the two tables and the cut list, which are what gets
// acted on.
import time { Date }
import ./advice { advise }
import ./cut_list { covers, cuts, says_delete }
import ./dossier { Dossier, clips_fit }
import ./elsewhere { Elsewhere }
import ./outcome {
  films_get_their_due, is_held, is_kept_from_elsewhere, may_go, ranges_get_their_due, suits,
  suits_film,
}
import ./report { Row, film_rows, range_rows }
import ./schedule { Range }
import ./span { Span }
import ./timecode

// The timecodes that are written in the row take in this second.
spec fn shows(row: Row, second: Int) -> Bool {
  any span: Span { row.place == timecode.write_span(span) and span.has(second) }
}

pub proof fn every_second_has_one_row(
  dossier: Dossier,
  elsewhere: Elsewhere,
  today: Date,
  second: Int,
) {
  claim if range_rows(dossier, advise(dossier, elsewhere, today)) returns rows {
    rows.count(row => shows(row, second)) == if dossier.whole().has(second) { 1 } else { 0 }
  }

  if advise(dossier, elsewhere, today) returns advice and range_rows(dossier, advice) returns rows {
    counts_agree(rows, advice.ranges, second)
  }
}

pub proof fn range_rows_can_be_acted_on(
  dossier: Dossier,
  elsewhere: Elsewhere,
  today: Date,
  index: Int,
  second: Int,
) {
  spec advice = advise(dossier, elsewhere, today)
  spec rows = range_rows(dossier, advice)

  require 0 <= index < rows.size and shows(rows[index], second)

  claim if rows[index].action is :delete { not is_held(dossier, today, second) }
  claim suits(rows[index].action, dossier, elsewhere, today, second)

  shows_its_span(rows[index], advice.ranges[index].span, second)
  ranges_get_their_due(dossier, elsewhere, today)
}

pub proof fn film_rows_can_be_acted_on(
  dossier: Dossier,
  elsewhere: Elsewhere,
  today: Date,
  row: Row,
) {
  require clips_fit(dossier) and film_rows(dossier, advise(dossier, elsewhere, today)).has(row)
  claim dossier.matters.get(row.id) is some(film)
    and suits_film(row.action, dossier, elsewhere, today, row.id, film)

  if dossier.matters.get(row.id) is some(film) {
    films_get_their_due(dossier, elsewhere, today, row.id, film)
  }
}

// Cutting can't be undone, so no cut takes a second that has to stay, whatever the marks are.
pub proof fn cuts_can_be_acted_on(
  dossier: Dossier,
  elsewhere: Elsewhere,
  today: Date,
  second: Int,
) {
  spec advice = advise(dossier, elsewhere, today)

  require covers(cuts(advice, dossier.reel.length()), second)

  claim dossier.whole().has(second) and not is_held(dossier, today, second)
  claim may_go(dossier, today, second) and not is_kept_from_elsewhere(dossier, elsewhere, second)

  prove says_delete(advice, second)
  ranges_get_their_due(dossier, elsewhere, today)
}

proof fn shows_its_span(row: Row, span: Span, second: Int) {
  require row.place == timecode.write_span(span)
  claim shows(row, second) == span.has(second)

  prove every other: Span {
    if row.place == timecode.write_span(other) { other == span }
  } by {
    timecode.spans_are_written_apart(span, other)
  }
}

proof fn counts_agree(rows: [Row], ranges: [Range], second: Int) {
  require rows.size == ranges.size
  require every index, range in ranges { rows[index].place == timecode.write_span(range.span) }
  claim rows.count(row => shows(row, second)) == ranges.count(range => range.span.has(second))

  if rows.size > 0 {
    shows_its_span(rows[0], ranges[0].span, second)
    counts_agree(rows[1..], ranges[1..], second)
  }
}
