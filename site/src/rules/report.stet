// The advice as rows, for the tables on the page and for a spreadsheet.
import csv
import fields
import time { Date }
import ./advice { Action, Advice, action_for }
import ./dossier { Dossier, Kind }
import ./films { film_period }
import ./reason { Reason }
import ./shelf_advice { Advised }
import ./span { Span }
import ./timecode
import ./wording

// A row is about a range of the recording or about a finished film. `place` has its timecodes.
pub data Row {
  id: Int,
  name: Text,
  place: Text,
  first_second: Int,
  action: Action,
  until: Text,
  review: Date?,
  cause: Text,
  rule: Text,
  reason: Text,
}

pub Row is fields.Fields

// The row's dates and words are all this reason's.
pub spec fn Row.explains(self, reason: Reason, today: Date) -> Bool {
  @until == wording.keep_until(reason.until())
    and @review == reason.review_day(today)
    and @cause == wording.cause(reason)
    and @rule == reason.rule().title
    and @reason == wording.explanation(reason)
}

// A range's id is its first second.
pub fn range_rows(dossier: Dossier, advice: Advice) -> List<Row> {
  claim result.size == advice.ranges.size and every index, range in advice.ranges {
    result[index].place == timecode.write_span(range.span)
      and result[index].action == action_for(range.reason.until(), advice.today)
  }

  claim every index, range in advice.ranges { result[index].explains(range.reason, advice.today) }

  advice.ranges.map(range => {
    row(range.span.from, shown_in(dossier, range.span), [range.span], range.reason, advice.today)
  })
}

pub fn film_rows(dossier: Dossier, advice: Advice) -> List<Row> {
  // Every film has one row, and nothing else has any.
  claim every id: Int {
    result.count(line => line.id == id)
      == if dossier.matters.get(id)?.kind == Kind.film { 1 } else { 0 }
  }

  claim every line in result {
    dossier.matters.get(line.id) is some(film)
      and film.kind is :film
      and film_period(dossier, advice, line.id, film) returns _
      and line.action == action_for(film_period(dossier, advice, line.id, film).until, advice.today)
  }

  claim every line in result {
    dossier.matters.get(line.id) is some(film)
      and line.name == film.title()
      and line.explains(:clock(film_period(dossier, advice, line.id, film)), advice.today)
  }

  var rows = List<Row>()
  for id, film in dossier.matters {
    if film.kind is not :film { continue }
    spans = dossier.spans_of(id, film).sorted_by(span => span.from)
    period = film_period(dossier, advice, id, film)
    rows.push(row(id, film.title(), spans, :clock(period), advice.today))
  }

  rows
}

fn row(id: Int, name: Str, spans: [Span], reason: Reason, today: Date) -> Row {
  claim result.id == id
    and result.name == name
    and result.action == action_for(reason.until(), today)
  claim result.explains(reason, today)
  claim if spans.size == 1 { result.place == timecode.write_span(spans[0]) }

  Row {
    id,
    name,
    place: spans.map(timecode.write_span).join(", "),
    first_second: spans[0].from,
    action: action_for(reason.until(), today),
    until: wording.keep_until(reason.until()),
    review: reason.review_day(today),
    cause: wording.cause(reason),
    rule: reason.rule().title,
    reason: wording.explanation(reason),
  }
}

// A line of the cut list, on the page and in its spreadsheet.
pub data CutRow { number: Int, from: Text, to: Text, length: Text }

pub CutRow is fields.Fields

pub fn cut_rows(cuts: [Span]) -> List<CutRow> {
  claim result.size == cuts.size and every index, cut in cuts {
    result[index].number == index + 1
      and result[index].from == timecode.write(cut.from)
      and result[index].to == timecode.write(cut.to)
      and result[index].length == timecode.write(cut.to - cut.from)
  }

  List.filled_by(cuts.size, index => CutRow {
    number: index + 1,
    from: timecode.write(cuts[index].from),
    to: timecode.write(cuts[index].to),
    length: timecode.write(cuts[index].seconds()),
  })
}

// The first day on which any range or film has to be looked at again.
pub fn next_review(dossier: Dossier, advice: Advice) -> Date? {
  spec rows = range_rows(dossier, advice) + film_rows(dossier, advice)
  claim every line in rows {
    if line.review is some(day) { result is some(first) and first <= day }
  }

  claim result is none or any line in rows { line.review == result }

  (range_rows(dossier, advice) + film_rows(dossier, advice)).filter_map(line => line.review).min()
}

// Names the stretches that a span runs through.
pub fn shown_in(dossier: Dossier, span: Span) -> Text {
  reel = dossier.reel
  stretches = reel.stretches[reel.index_at(span.from)..reel.index_at(span.to - 1) + 1]
  stretches.map(stretch => stretch.footage.title()).join(", ")
}

pub fn spreadsheet(recordings: [Advised]) -> Text {
  claim result.starts_with(byte_order_mark)
    and csv.is_written_table(
      result.bytes[byte_order_mark.size..],
      sheet_lines(recordings),
      ',',
      true,
    )

  byte_order_mark + written(sheet_lines(recordings))
}

// Without this mark, Excel garbles the dash between two timecodes.
const byte_order_mark = "\u{feff}"

fn written(lines: [List<Text>]) -> Text {
  proved require every line in lines { line.size > 0 }
  claim csv.is_written_table(result, lines, ',', true)

  var sheet = csv.Writer.for_people(',')
  for index, line in lines {
    // The text so far reads back as the lines so far.
    invariant csv.is_written_table(sheet.pending_text(), lines[..index], ',', true)

    spec before = sheet.pending_text()
    sheet.write_row(line)
    proof csv.written_table_grows(sheet.pending_text(), before, lines, index, sheet)
  }

  sheet.take_text()
}

const headings: List<Text> = [
  "Recording",
  "As of",
  "Item",
  "Name",
  "Timecodes (end not included)",
  "Advice",
  "Keep until",
  "Review on",
  "Governed by",
  "Rule",
  "Reason",
]

fn sheet_lines(recordings: [Advised]) -> List<List<Text>> {
  claim result == [headings] + recordings.flat_map(lines_for)
  claim every line in result { line.size == headings.size }

  [headings] + recordings.flat_map(lines_for)
}

// A recording has a line for each row of its two tables, and no other.
fn lines_for(recording: Advised) -> List<List<Text>> {
  spec advice = recording.advice
  spec rows = range_rows(recording.dossier, advice) + film_rows(recording.dossier, advice)
  claim result.size == rows.size and every line in result { line.size == headings.size }
  claim every index, shown in rows {
    line = result[index]
    line[0] == recording.name
      and line[2] == (if index < advice.ranges.size { "Range" } else { "Film" })
      and line[3] == shown.name
      and line[4] == shown.place
      and line[5] == shown.action.label
      and line[6] == shown.until
      and (if shown.review is some(day) { line[7] == wording.day(day) } else { line[7].is_empty() })
      and line[8] == shown.cause
      and line[9] == shown.rule
      and line[10] == shown.reason
  }

  ranges = range_rows(recording.dossier, recording.advice).map(it => it.cells(recording, "Range"))
  ranges + film_rows(recording.dossier, recording.advice).map(it => it.cells(recording, "Film"))
}

// Each line names its recording and its day, so that sheets for several tapes can be put together.
fn Row.cells(self, recording: Advised, item: Str) -> List<Text> {
  review = @review.map(wording.day) else ""
  [
    recording.name,
    wording.day(recording.advice.today),
    item,
    @name,
    @place,
    @action.label,
    @until,
    review,
    @cause,
    @rule,
    @reason,
  ]
}

pub fn cut_sheet(name: Str, today: Date, rows: [CutRow]) -> Text {
  spec lines = cut_lines(name, today, rows)
  claim result.starts_with(byte_order_mark)
    and csv.is_written_table(result.bytes[byte_order_mark.size..], lines, ',', true)

  byte_order_mark + written(cut_lines(name, today, rows))
}

const cut_headings: List<Text> = [
  "Recording", "As of", "Cut", "From", "To (not included)", "Length",
]

fn cut_lines(name: Str, today: Date, rows: [CutRow]) -> List<List<Text>> {
  claim result.size == rows.size + 1 and result[0] == cut_headings
  claim every line in result { line.size == cut_headings.size }
  claim every index, cut in rows {
    line = result[index + 1]
    line[0] == name
      and line[1] == wording.day(today)
      and line[2] == "{cut.number}"
      and line[3] == cut.from
      and line[4] == cut.to
      and line[5] == cut.length
  }

  [cut_headings] + rows.map(cut => cut.cells(name, today))
}

fn CutRow.cells(self, name: Str, today: Date) -> List<Text> {
  [name, wording.day(today), "{@number}", @from, @to, @length]
}
