// A slow model of the archivist's answers, which keeps them second by second and has no stretches.
// It's written from README.md, and must share no helper with the code. The recordings are tiny, so
// that things often overlap and tie. judge.tests works out its advice, and year_model.tests has a
// second, simpler model.
import time { Date }
import ./dossier { Dossier, Kind }
import ./footage { Subject }
import ./policy { Rule }
import ./shelf { Shelf }
import ./span { Span }
import ./tapes { old_filler }
import ./vetting { vetted }

const first_length = 12
const most_seconds = 16

pub type Place = Int where 0 <= it < most_seconds
pub type Pick = Int where 0 <= it < 6
type Year = Int where 2008 <= it <= 2034
type Term = Int where 0 <= it <= 12 or it == 100

// The days on which a year, a quarter or a February turns, and one ordinary day.
pub table Spot | month: Int | day: Int {
  midsummer    | 6          | 24
  new_year     | 1          | 1
  february_28  | 2          | 28
  leap_day     | 2          | 29
  march_1      | 3          | 1
  march_31     | 3          | 31
  april_1      | 4          | 1
  october_1    | 10         | 1
  year_end     | 12         | 31
}

pub data Day { year: Year, spot: Spot }

pub fn Day.date(self) -> Date {
  year = if @spot is :leap_day { @year - @year % 4 } else { @year }
  Date.of(year, @spot.month, @spot.day) else panic("that's a date")
}

fn date(day: Day?) -> Date? { day?.date() }

// A Place or a Pick wraps around, so that it always names a second or a matter.
pub type Step =
  | describe(Place, Subject, Day?)
  | split(Place, Subject, Day?)
  | add(Kind, Day?)
  | add_with_clip(Kind, Day?, Place, Place)
  | add_with_tick(Kind, Day?, Place)
  | clip(Pick, Place, Place)
  | tick(Pick, Place, Bool)
  | remove(Pick)
  | join(Place)
  | move_edge(Place, Place)
  | resize(Place)
  | date_recording(Day?)
  | answer(Kind, Bool)
  | set_years(Rule, Term)

pub type Steps = List<Step> where it.size <= 24

// One second. `ticks` has the names of matters, which are never used twice, as ids are.
pub data Frame { subject: Subject, event: Date?, ticks: List<Text> }

pub data Entry { name: Text, id: Int, kind: Kind, ended: Date?, clipped: List<Int> = [] }

// `others` are the shelf's other recordings. An entry with the same name there is the same entry.
pub data Model {
  title: Text = "",
  others: List<Model> = [],
  frames: List<Frame>,
  edges: List<Int> = [],
  entries: List<Entry> = [],
  names_given: Int = 0,
  recorded: Date?,
  unanswered: List<Kind> = [],
  years: Map<Rule, Int> = Map(),
}

pub fn Model.covers(self, entry: Entry, second: Int) -> Bool {
  is_placed = entry.clipped.size > 0 or @frames.any(frame => frame.ticks.has(entry.name))
  not is_placed or entry.clipped.has(second) or @frames[second].ticks.has(entry.name)
}

// The edges or ends on either side of a second.
fn Model.around(self, second: Int) -> (Int, Int) {
  from = @edges.filter(edge => edge <= second).max() else 0
  (from, @edges.filter(edge => edge > second).min() else @frames.size)
}

fn Model.fill(edit self, from: Int, to: Int, frame: Frame) {
  for second in from..to { @frames[second] = frame }
}

fn unidentified(ticks: [Text]) -> Frame { Frame { subject: :unidentified, event: none, ticks } }

// The same answers, in the model and in the real dossier.
pub data Twins { model: Model, dossier: Dossier }

// The steps begin from answers that let everything go, since few random ones would.
pub fn twins_after(steps: [Step]) -> Twins {
  recorded = Date.of(2010, 6, 24)
  frames = List.filled(first_length, Frame { subject: :filler, event: none, ticks: [] })
  var twins = Twins {
    model: Model { frames, recorded },
    dossier: old_filler(first_length, recorded: recorded),
  }

  for step in steps { twins.take_step(step) }
  twins
}

pub fn Twins.take_step(edit self, step: Step) {
  (length, count) = (@model.frames.size, @model.entries.size)
  match step {
    :describe(at, subject, event) => @describe(at % length, subject, date(event))
    :split(at, subject, event) => {
      @split(at % length)
      if subject is not :unidentified { @describe(at % length, subject, date(event)) }
    }
    :add(kind, ended) => @add(kind, date(ended))
    :add_with_clip(kind, ended, one, other) => {
      @add(kind, date(ended))
      @clip(count, one % length, other % length)
    }
    :add_with_tick(kind, ended, at) => {
      @add(kind, date(ended))
      @tick(count, at % length, true)
    }
    :clip(pick, one, other) => if count > 0 { @clip(pick % count, one % length, other % length) }
    :tick(pick, at, is_ticked) => if count > 0 { @tick(pick % count, at % length, is_ticked) }
    :remove(pick) => if count > 0 {
      @dossier.remove_matter(@model.entries.remove(pick % count).id)
    }
    :join(at) => @join(at % length)
    :move_edge(at, to) => @move_edge(at % length, to)
    :resize(last) => @resize(last + 1)
    :date_recording(day) => (@model.recorded, @dossier.recorded) = (date(day), date(day))
    :answer(kind, is_complete) => {
      @dossier.set_answered(kind, is_complete)
      @model.unanswered.retain(other => other != kind)
      if not is_complete { @model.unanswered.push(kind) }
    }
    :set_years(rule, years) => {
      @dossier.policy.set_years(rule, years)
      @model.years[rule] = years
    }
  }
}

fn Twins.describe(edit self, at: Int, subject: Subject, event: Date?) {
  @dossier.reel.describe(@dossier.reel.index_at(at), footage => {
    footage.set_subject(subject)
    footage.event = event
  })

  (from, to) = @model.around(at)
  @model.fill(from, to, Frame { ..@model.frames[at], subject, event })
}

fn Twins.split(edit self, at: Int) {
  @dossier.reel.split(at)
  (from, to) = @model.around(at)
  if at == from { return }
  @model.edges.push(at)
  @model.fill(at, to, unidentified(@model.frames[at].ticks))
}

fn Twins.add(edit self, kind: Kind, ended: Date?) {
  @model.names_given += 1
  name = "{kind.name} {@model.names_given}"
  id = @dossier.add_matter(kind)
  edit matter = @dossier.matters.get(id) else panic("it was just added")
  (matter.name, matter.ended) = (name, ended)
  @model.entries.push(Entry { name, id, kind, ended })
}

fn Twins.clip(edit self, index: Int, one: Int, other: Int) {
  (from, to) = (min(one, other), max(one, other) + 1)
  edit matter = @dossier.matters.get(@model.entries[index].id) else panic("it's listed")
  matter.clips.push(Span { from, to })
  for second in from..to { @model.entries[index].clipped.push(second) }
}

fn Twins.tick(edit self, index: Int, at: Int, is_ticked: Bool) {
  entry = copy @model.entries[index]
  @dossier.reel.describe(
    @dossier.reel.index_at(at),
    footage => footage.set_tick(entry.id, is_ticked),
  )
  var ticks = @model.frames[at].ticks.filter(name => name != entry.name)
  if is_ticked { ticks.push(entry.name) }
  (from, to) = @model.around(at)
  @model.fill(from, to, Frame { ..@model.frames[at], ticks })
}

fn Twins.join(edit self, at: Int) {
  (from, edge) = @model.around(at)
  if edge == @model.frames.size { return }
  @dossier.reel.join(@dossier.reel.index_at(at))

  (first, next) = (copy @model.frames[at], copy @model.frames[edge])
  ticks = first.ticks + next.ticks
  is_alike = first.subject == next.subject and first.event == next.event
  joined = if is_alike { Frame { ..first, ticks } } else { unidentified(ticks) }
  @model.fill(from, @model.around(edge).1, joined)
  @model.edges.retain(other => other != edge)
}

fn Twins.move_edge(edit self, at: Int, wanted: Int) {
  (from, edge) = @model.around(at)
  if edge == @model.frames.size { return }
  @dossier.move_edge(@dossier.reel.index_at(at), wanted)

  (first, next, to) = (copy @model.frames[at], copy @model.frames[edge], @model.around(edge).1)
  moved = min(max(wanted, from + 1), to - 1)
  before = copy @model
  @model.fill(from, moved, first)
  @model.fill(moved, to, next)
  @model.edges = @model.edges.filter(other => other != edge) + [moved]

  for edit entry in @model.entries {
    for second in from..to {
      was_ticked = before.frames[second].ticks.has(entry.name)
      if was_ticked and not @model.frames[second].ticks.has(entry.name) {
        entry.clipped.push(second)
      }
    }
  }
}

fn Twins.resize(edit self, length: Int) {
  needed = @model.edges + @model.entries.flat_map(entry => entry.clipped)
  is_refused = needed.any(second => second >= length)
  expect is_refused == (length < @dossier.least_length())
  if is_refused { return }
  @dossier.reel.resize(length)

  (before, last) = (@model.frames.size, copy @model.frames[@model.frames.size - 1])
  if length > before and last.subject is not :unidentified { @model.edges.push(before) }
  @model.frames.truncate(length)
  added = if last.subject is :unidentified { copy last } else { unidentified(last.ticks) }
  while @model.frames.size < length { @model.frames.push(added) }
}

test "every second has the model's answers, however the recording is changed" (steps: Steps) {
  Twins { model, dossier } = twins_after(steps)
  reel = dossier.reel
  expect reel.stretches.map(stretch => Int(stretch.end))
    == model.edges.sorted() + [model.frames.size]
  expect dossier.matters.size == model.entries.size
  expect vetted(Shelf.of(dossier)) == Shelf.of(dossier)
  for second, frame in model.frames {
    footage = reel.stretches[reel.index_at(second)].footage
    expect footage.subject == frame.subject and footage.event == frame.event
    for entry in model.entries {
      spans = dossier.spans_of(entry.id, dossier.matters.get(entry.id) else panic("it's listed"))
      expect spans.any(span => span.has(second)) == model.covers(entry, second)
    }
  }
}
