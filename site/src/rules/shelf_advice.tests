// Judges three recordings that share entries, by the model of each.
import ./answer_file
import ./forecast { next_expiry }
import ./helpers { day }
import ./judge { days_to_try, expect_sheet_agrees, first_day_that_frees_more }
import ./model { Day, Model, Pick, Place, Step, Twins, twins_after }
import ./report { film_rows, spreadsheet }
import ./shelf { Shelf }
import ./vetting { vetted }

type Tape = Int where 0 <= it < 3

pub type Move =
  | answer(Tape, Step)
  | pick(Tape, Tape, Pick)
  | end(Tape, Pick, Day?)
  | doubt_disputes(Tape)
  | dispute(Tape, Day?, Place)

pub type Moves = List<Move> where it.size <= 12

// The same shelf, in the model and in the code.
pub data Shelves { models: List<Model>, shelf: Shelf }

// The moves begin from old filler with two old films, which form a chain: the first is on tapes 0
// and 1, and the second on tapes 1 and 2. Few random moves would share a film.
pub fn shelves_after(moves: [Move]) -> Shelves {
  start = twins_after([])
  titled = List.filled_by(3, tape => Shelf.of(Dossier { ..start.dossier, title: "Tape {tape}" }))
  var shelves = Shelves {
    models: List.filled_by(3, tape => {
      Model { ..start.model, title: "Tape {tape}", names_given: tape * 100 }
    }),
    shelf: titled[0],
  }

  for next in titled[1..] { _ = shelves.shelf.add(next) }
  withdrawn = Day { year: 2008, spot: :new_year }
  chain: List<Move> = [
    :answer(0, :add_with_clip(:film, withdrawn, 0, 5)),
    :answer(2, :add_with_clip(:film, withdrawn, 6, 11)),
    :pick(1, 0, 0),
    :pick(1, 2, 0),
    :answer(1, :clip(0, 2, 7)),
    :answer(1, :clip(1, 5, 9)),
  ]
  for move in chain + moves { shelves.make(move) }
  shelves
}

fn Shelves.make(edit self, move: Move) {
  match move {
    :answer(tape, step) => @answer(tape, step)
    :doubt_disputes(tape) => @answer(tape, :answer(:dispute, false))
    :dispute(tape, settled, at) => @answer(tape, :add_with_clip(:dispute, settled, at, at))
    :pick(tape, from, pick) => {
      entry = copy (@entry(from, pick) else return)
      if @models[tape].entries.any(listed => listed.name == entry.name) { return }
      listing = copy (@shelf.recordings[from].listings.get(entry.id) else panic("it's listed"))
      id = @shelf.pick(tape, listing.entry)

      // The model keeps the ticks of an entry that was removed, since a name wasn't used again.
      for edit frame in @models[tape].frames { frame.ticks.retain(name => name != entry.name) }
      @models[tape].entries.push(model.Entry { ..entry, id, clipped: [] })
    }
    :end(tape, pick, ended) => {
      entry = copy (@entry(tape, pick) else return)
      var dossier = @shelf.dossier(tape)
      edit matter = dossier.matters.get(entry.id) else panic("it's listed")
      matter.ended = ended?.date()
      @shelf.put(tape, dossier)
      for edit each_model in @models {
        for edit listed in each_model.entries {
          if listed.name == entry.name { listed.ended = ended?.date() }
        }
      }
    }
  }
}

fn Shelves.entry(self, tape: Int, pick: Int) -> model.Entry? {
  entries = @models[tape].entries
  if entries.is_empty() { none } else { entries[pick % entries.size] }
}

fn Shelves.answer(edit self, tape: Int, step: Step) {
  var twins = Twins { model: @models[tape], dossier: @shelf.dossier(tape) }
  twins.take_step(step)
  @shelf.put(tape, twins.dossier)
  @models[tape] = twins.model
  for edit other in @models { other.years = twins.model.years }
}

pub fn Shelves.model_of(self, tape: Int) -> Model {
  Model { ..@models[tape], others: @models.filter(other => other.title != "Tape {tape}") }
}

test "every recording has the model's advice, dates and reasons" (
  moves: Moves,
  tape: Tape,
  picked: Day,
) {
  set_time_limit(120s)
  shelves = shelves_after(moves)
  (shelf, whole) = (shelves.shelf, shelves.model_of(tape))
  expect vetted(shelf) == shelf
  for today in days_to_try(whole, picked.date()) {
    advised = advise_all(shelf.spread(), today)[tape]
    expect_sheet_agrees(whole, today, spreadsheet([advised]))
    expect advise_on(shelf.spread(), tape, today) == advised.advice
  }
}

test "the next expiry waits for the holds on other recordings" (
  moves: Moves,
  tape: Tape,
  picked: Day,
) {
  set_time_limit(120s)
  shelves = shelves_after(moves)
  for today in [picked.date(), day("2015-01-01")] {
    expect next_expiry(shelves.shelf.spread(), tape, advise_on(shelves.shelf.spread(), tape, today))
      == first_day_that_frees_more(shelves.model_of(tape), today)
  }
}

fn sheets(shelf: Shelf, today: Date) -> List<Text> {
  advise_all(shelf.spread(), today).map(recording => spreadsheet([recording]))
}

test "a film has the same advice and date on every recording, and in a saved file" (
  moves: Moves,
  picked: Day,
) {
  (shelf, today) = (shelves_after(moves).shelf, picked.date())
  rows = advise_all(shelf.spread(), today).flat_map(it => film_rows(it.dossier, it.advice))
  for one in rows {
    for other in rows.filter(row => row.name == one.name) {
      expect (one.action, one.until) == (other.action, other.until)
    }
  }

  opened = answer_file.read(answer_file.write(shelf) else "") else panic("what's saved opens")
  expect sheets(opened, today) == sheets(shelf, today)
}

test "adding recordings changes nobody's advice, and nor does removing one" (
  own: Moves,
  theirs: Moves,
  picked: Day,
) {
  set_time_limit(120s)
  var shelf = shelves_after(own).shelf, file = shelves_after(theirs).shelf
  for edit recording in file.recordings { recording.title += " again" }
  today = picked.date()
  expected = sheets(shelf, today) + sheets(Shelf { ..file, policy: shelf.policy }, today)
  _ = shelf.add(file)
  expect sheets(shelf, today) == expected and vetted(shelf) == shelf

  // Without its films, a recording may still share projects and disputes.
  var first = shelf.dossier(0)
  for id in first.ids_of(:film) { first.remove_matter(id) }
  shelf.put(0, first)
  before = sheets(shelf, today)
  _ = shelf.remove(0)
  expect sheets(shelf, today) == before[1..] and vetted(shelf) == shelf
}

test "a hold or a doubt keeps one film's source, and doesn't pass along a chain of films" {
  shelf = shelves_after([each(Move.dispute(0, none, 3), :doubt_disputes(0))]).shelf
  expect [1, 2].map(tape => advise_on(shelf.spread(), tape, day("2027-03-01")).seconds(:keep))
    == [6, 0]
}
