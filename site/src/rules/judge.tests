// Judges the lines that an archivist reads, by the model's answers. It has its own copy of the
// policy, and its own sums on dates and timecodes.
import csv
import time { Date }
import ./advice { advise }
import ./dossier { Dossier }
import ./forecast { next_expiry }
import ./model { Day, Entry, Model, Place, Step, Steps, Twins, twins_after }
import ./policy { Rule }
import ./report { spreadsheet }
import ./shelf { Shelf }
import ./shelf_advice { advise_all }

// A row of either table, as it's written.
pub data Line {
  name: Text,
  place: Text,
  advice: Text,
  until: Text,
  review: Text,
  cause: Text,
  reason: Text,
}

// A reason to keep something. One that lasts longer has a higher `rank`.
data Reason {
  rule: Rule,
  cause: Text,
  rank: Int,
  last_day: Date? = none,
  review: Date?,
  other_title: Text? = none,
}

const open_ended = 100_000_000
const on_hold = open_ended + 1

table usual_years(rule: Rule) -> Int {
  :milestone => 20
  :drill     => 5
  :interview => 7
  :incident  => 10
  :general   => 3
  :filler    => 1
  :project   => 6
  :dispute   => 2
  :film      => 4
  else       => 0
}

fn date(year: Int, month: Int, day: Int) -> Date {
  Date.of(year, month, day) else panic("that's a date")
}

fn clock(model: Model, today: Date, rule: Rule, cause: Str, event: Date?) -> Reason {
  var start = event
  if event is some(day) and model.recorded is some(recorded) and recorded > day { start = recorded }

  if model.recorded is not none and start is some(day) and day <= today {
    year = day.year + (model.years.get(rule) else usual_years(rule))
    last_day = Date.of(year, day.month, day.day) else date(year, 2, 28)
    rank = year * 10_000 + last_day.month * 100 + last_day.day
    review = if last_day < today { none } else { last_day.plus_days(1) }
    return Reason { rule, cause, rank, last_day, review }
  }

  is_held = rule is :dispute and not (event is some(day) and day <= today)
  var days: List<Date> = [date(today.year + 1, 1, 1)]
  if is_held { days += [4, 7, 10].map(month => date(today.year, month, 1)) }
  if start is some(day) { days.push(day) }
  review = days.filter(day => day > today).min()
  Reason { rule, cause, rank: if is_held { on_hold } else { open_ended }, review }
}

fn entry_clock(model: Model, today: Date, entry: Entry) -> Reason {
  rule = Rule.from_name(entry.kind.name) else panic("each kind has a rule of its name")
  clock(model, today, rule, entry.name, entry.ended)
}

// A held film keeps each of its seconds with no end date, to be reviewed when its hold is.
fn source_reasons(model: Model, today: Date, film: Entry) -> List<Reason> {
  if film.kind is not :film { return [] }
  holds = model.entries.filter(entry => {
    entry_clock(model, today, entry).rank == on_hold
      and seconds_of(model, entry).any(second => model.covers(film, second))
  })

  holds.map(dispute => Reason {
    rule: :film,
    cause: film.name,
    rank: open_ended,
    review: entry_clock(model, today, dispute).review,
  })
}

// The same film on each of its other recordings.
fn other_parts(model: Model, film: Entry) -> List<(Model, Entry)> {
  if film.kind is not :film { return [] }
  model.others.filter_map(other => {
    (copy other, copy try other.entries.first_where(entry => entry.name == film.name))
  })
}

// So does one that's held on another recording, or whose disputes there aren't all known.
fn shared_source_reasons(model: Model, today: Date, film: Entry) -> List<Reason> {
  var reasons = List<Reason>()
  for (other, part) in other_parts(model, film) {
    var found = source_reasons(other, today, part)
    if other.unanswered.has(:dispute) {
      review = date(today.year + 1, 1, 1)
      found.push(Reason { rule: :film, cause: film.name, rank: open_ended, review })
    }

    reasons += found.map(reason => Reason { ..reason, other_title: other.title })
  }

  reasons
}

fn reasons_on(model: Model, today: Date, second: Int) -> List<Reason> {
  frame = model.frames[second]
  rule = Rule.from_name(frame.subject.name) else panic("each subject has a rule of its name")
  event = match rule {
    :unidentified => none
    :drill | :interview | :incident => frame.event
    else => model.recorded
  }

  entries = model.entries.filter(entry => model.covers(entry, second))
  questions = model.unanswered.map(kind => "Are there any other {kind.name}s?")
  [clock(model, today, rule, rule.title, event)]
    + entries.map(entry => entry_clock(model, today, entry))
    + entries.flat_map(entry => source_reasons(model, today, entry))
    + entries.flat_map(entry => shared_source_reasons(model, today, entry))
    + questions.map(question => clock(model, today, :unanswered, question, none))
}

fn film_reasons(model: Model, today: Date, film: Entry) -> List<Reason> {
  part_reasons(model, today, film) + other_parts(model, film).flat_map(((other, part)) => {
    part_reasons(other, today, part).map(reason => Reason { ..reason, other_title: other.title })
  })
}

fn part_reasons(model: Model, today: Date, film: Entry) -> List<Reason> {
  inherited = seconds_of(model, film).flat_map(second => reasons_on(model, today, second))
  [entry_clock(model, today, film)] + inherited.filter(reason => reason.rule is not :film)
}

fn seconds_of(model: Model, entry: Entry) -> List<Int> {
  List.filled_by(model.frames.size, second => second).filter(second => model.covers(entry, second))
}

fn written(day: Date) -> Text {
  months = "JanFebMarAprMayJunJulAugSepOctNovDec"
  "{day.day} {months[day.month * 3 - 3..day.month * 3]} {day.year}"
}

// The recordings are under a minute long, so each timecode is 0:00:ss.
fn seconds_in(place: Str) -> List<Int> {
  var seconds = List<Int>()
  for span in place.split(',') {
    [from, to] = span.trim().split_text("–").list().map(timecode => {
      (timecode.strip_prefix("0:00:") else "").to_int() else panic("that's a timecode")
    }) else panic("a span has two ends")

    for second in from..to { seconds.push(second) }
  }

  seconds
}

// The line has to give the latest reason. Of several that tie, it may name any.
fn expect_governed(line: Line, reasons: [Reason], today: Date, no_review: Str) {
  latest = reasons.max_by(reason => reason.rank) else panic("everything has a reason")
  expect (line.advice, line.until) == match latest.last_day {
    some(day) => (if day < today { "Delete" } else { "Keep" }, written(day))
    none if latest.rank == on_hold => ("Hold", "On hold")
    none => ("Keep", "No end date")
  }

  tied = reasons.filter(reason => reason.rank == latest.rank)
  named = ["Tape 0", "Tape 1", "Tape 2"].first_where(title => line.reason.contains("“{title}”"))
  expect tied
    .map(reason => (reason.cause, reason.review.map(written) else no_review, reason.other_title))
    .has((line.cause, line.review, named.map(title => Text(title))))
}

// `no_review` is what's written for the review of something that may go.
pub fn expect_agreement(model: Model, today: Date, ranges: [Line], films: [Line], no_review: Str) {
  expect ranges.flat_map(line => seconds_in(line.place))
    == List.filled_by(model.frames.size, second => second)
  for line in ranges {
    for second in seconds_in(line.place) {
      expect_governed(line, reasons_on(model, today, second), today, no_review)
    }
  }

  entries = model.entries.filter(entry => entry.kind is :film)
  expect films.map(line => line.name) == entries.map(entry => entry.name)
  for index, film in entries {
    expect Set.of(seconds_in(films[index].place)) == Set.of(seconds_of(model, film))
    expect_governed(films[index], film_reasons(model, today, film), today, no_review)
  }

  // A range that's kept for a held film gives the same dispute and review as that film's own row.
  for line in ranges {
    film =
      films.first_where(film => film.name == line.cause and film.advice == "Hold") else continue
    expect line.review == film.review
    expect line.reason.contains("“{film.name}”") and line.reason.contains("“{film.cause}”")
  }
}

pub fn expect_sheet_agrees(model: Model, today: Date, sheet: Str) {
  table = csv.rows(sheet, ',')
  expect table[0] == [
    "Recording",
    "As of",
    "Item",
    "Name",
    "Timecodes (end not included)",
    "Advice",
    "Keep until",
    "Review on",
    "Governed by",
    "Rule",
    "Reason",
  ]

  var ranges = List<Line>(), films = List<Line>()
  for cells in table[1..] {
    [_, as_of, item, name, place, advice, until, review, cause, _, reason] =
      cells else panic("a line has a cell for each heading")
    expect as_of == written(today) and item is "Range" | "Film"
    line = Line { name, place, advice, until, review, cause, reason }
    if item == "Range" { ranges.push(line) } else { films.push(line) }
  }

  expect_agreement(model, today, ranges, films, "")
}

// A day that's picked at random is seldom one on which the advice turns, so those are tried too.
pub fn days_to_try(model: Model, picked: Date) -> Set<Date> {
  var turns = model.entries.filter_map(entry => entry.ended)
  turns += model.others.flat_map(other => other.entries.filter_map(entry => entry.ended))
  turns += model.frames.filter_map(frame => frame.event) + [model.recorded else picked]
  for second in 0..model.frames.size {
    turns += reasons_on(model, date(2200, 1, 1), second).filter_map(reason => reason.last_day)
  }

  Set.of([picked] + turns.flat_map(day => [-1, 0, 1].filter_map(days => day.plus_days(days))))
}

fn sheet_for(dossier: Dossier, today: Date) -> Text {
  spreadsheet(advise_all(Shelf.of(dossier).spread(), today))
}

test "the spreadsheet has the model's advice, dates and reasons" (steps: Steps, picked: Day) {
  set_time_limit(120s)
  Twins { model, dossier } = twins_after(steps)
  for today in days_to_try(model, picked.date()) {
    expect_sheet_agrees(model, today, sheet_for(dossier, today))
  }
}

// This editor has only the sheet, and cuts through each range's last timecode unless told not to.
test "an editor who goes by the spreadsheet alone cuts just the seconds that may go" (
  steps: Steps,
  picked: Day,
) {
  Twins { model, dossier } = twins_after(steps)
  today = picked.date()
  table = csv.rows(sheet_for(dossier, today), ',')
  var cut = Set<Int>()
  for cells in table[1..] {
    if cells[2] != "Range" or cells[5] != "Delete" { continue }
    for second in seconds_in(cells[4]) {
      cut.add(second)
      if not table[0][4].contains("end not included") { cut.add(second + 1) }
    }
  }

  for second in 0..model.frames.size { expect cut.has(second) == may_go(model, today, second) }
}

fn may_go(model: Model, today: Date, second: Int) -> Bool {
  reasons_on(model, today, second).all(reason => reason.last_day is some(day) and day < today)
}

// Follows README.md's words, second by second: each end of a run goes to the nearest mark that adds
// no kept second to it, or of two that are as near, to the later.
pub fn slow_cuts(may_go: [Bool]) -> List<(Int, Int)> {
  length = may_go.size
  marks = List.filled_by(length + 1, at => at).filter(at => at % 10 == 0 or at == length)
  var found = List<(Int, Int)>()
  for start in 0..length {
    if not may_go[start] or (start > 0 and may_go[start - 1]) { continue }
    var end = start
    while end < length and may_go[end] { end += 1 }

    starts = marks.filter(mark => mark >= start or may_go[mark..start].all(it => it))
    ends = marks.filter(mark => mark <= end or may_go[end..mark].all(it => it))
    (from, to) = (nearest(starts, start), nearest(ends, end))
    if from < to { found.push((from, to)) }
  }

  found
}

fn nearest(marks: [Int], second: Int) -> Int {
  marks.min_by(mark => ((mark - second).abs(), -mark)) else panic("both ends are marks")
}

// Each cut as its row reads, with its number, start, end and length.
pub fn cuts_due(model: Model, today: Date) -> List<Text> {
  cuts = slow_cuts(List.filled_by(model.frames.size, second => may_go(model, today, second)))
  List.filled_by(cuts.size, index => {
    (from, to) = cuts[index]
    times = [from, to, to - from].map(seconds => "0:00:{seconds.zero_pad(2)}")
    "{index + 1} {times.join(" ")}"
  })
}

fn seconds_that_may_go(model: Model, today: Date) -> Int {
  List.filled_by(model.frames.size, second => second).count(second => may_go(model, today, second))
}

pub fn first_day_that_frees_more(model: Model, today: Date) -> Date? {
  already = seconds_that_may_go(model, today)
  days_to_try(model, today).keys().filter(day => seconds_that_may_go(model, day) > already).min()
}

fn expect_next_expiry(twins: Twins, today: Date) {
  expect next_expiry(Shelf.of(twins.dossier).spread(), 0, advise(twins.dossier, Map(), today))
    == first_day_that_frees_more(twins.model, today)
}

test "the next expiry is the first day on which more may go" (steps: Steps, picked: Day) {
  set_time_limit(120s)
  expect_next_expiry(twins_after(steps), picked.date())
}

// Steps of every kind seldom leave a hold as the only thing that keeps a film's source.
test "old films with holds on them get the model's advice and next expiry" (
  films: [(Place, Place); 2],
  disputes: [(Day?, Place, Place); 2],
) {
  set_time_limit(120s)
  withdrawn = Day { year: 2008, spot: :new_year }
  twins = twins_after(
    films.map(((from, to)) => Step.add_with_clip(:film, withdrawn, from, to))
      + disputes.map(((settled, from, to)) => Step.add_with_clip(:dispute, settled, from, to))
  )
  for today in days_to_try(twins.model, date(2015, 1, 1)) {
    expect_sheet_agrees(twins.model, today, sheet_for(twins.dossier, today))
    expect_next_expiry(twins, today)
  }
}
