// A second slow model, apart from the one in model.tests, and simple enough to check by eye. Every
// date is a midsummer's day, so it only counts years. It judges one second of one recording at a
// time, has its own copy of the policy, and must share no helper with the code. The recordings are
// tiny, so that things often overlap and tie.
import time { Date }
import ./advice { advise }
import ./dossier { Dossier, Kind, Matter }
import ./footage { Footage, Subject }
import ./span { Span }
import ./tapes { old_filler }

const length = 12
const recorded_year = 2010

type Place = Int where 0 <= it < length
type Year = Int where 2008 <= it <= 2034

type Answer =
  | stretch(Place, Subject, Year?)
  | clip(Kind, Place, Place, Year?)
  | ticked(Kind, Place, Year?)
  | unplaced(Kind, Year?)

fn midsummer(year: Year?) -> Date? { Date.of(try year, 6, 24) }

fn dossier_from(answers: [Answer]) -> Dossier {
  var dossier = old_filler(length, recorded: midsummer(recorded_year))
  for id, answer in answers {
    match answer {
      :stretch(at, subject, year) => {
        dossier.reel.split(at)
        dossier.reel.describe(dossier.reel.index_at(at), footage => {
          footage = Footage { ..footage, subject, event: midsummer(year) }
        })
      }
      :clip(kind, one, other, year) => {
        clip = Span { from: min(one, other), to: max(one, other) + 1 }
        dossier.matters[id] = Matter { kind, ended: midsummer(year), clips: [clip] }
      }
      :ticked(kind, at, year) => {
        dossier.matters[id] = Matter { kind, ended: midsummer(year) }
        dossier.reel.describe(dossier.reel.index_at(at), footage => footage.set_tick(id, true))
      }
      :unplaced(kind, year) => dossier.matters[id] = Matter { kind, ended: midsummer(year) }
    }
  }

  dossier
}

// The model gives the last year of keeping, or one of these.
const open_ended = 9998
const on_hold = 9999

fn model_clock(event: Date?, years: Int, now: Int, if_pending: Int = open_ended) -> Int {
  year = event?.year else return if_pending
  if year > now {
    if_pending
  } else if recorded_year > now {
    open_ended
  } else {
    max(year, recorded_year) + years
  }
}

fn model_covers(dossier: Dossier, id: Int, matter: Matter, second: Int) -> Bool {
  stretches = dossier.reel.stretches
  footage = stretches[stretches.count(stretch => stretch.end <= second)].footage
  is_placed = matter.clips.size > 0 or stretches.any(stretch => stretch.footage.matters.has(id))
  is_here = footage.matters.has(id) or matter.clips.any(clip => clip.from <= second < clip.to)
  is_here or not is_placed
}

fn model_is_held(dossier: Dossier, now: Int, id: Int, film: Matter) -> Bool {
  used = List.filled_by(length, second => second).filter(at => model_covers(dossier, id, film, at))
  dossier.matters.any((other, matter) => {
    matter.kind is :dispute
      and model_clock(matter.ended, 2, now, if_pending: on_hold) == on_hold
      and used.any(second => model_covers(dossier, other, matter, second))
  })
}

fn model_second(dossier: Dossier, now: Int, second: Int) -> Int {
  stretches = dossier.reel.stretches
  footage = stretches[stretches.count(stretch => stretch.end <= second)].footage
  var last_year = match footage.subject {
    :unidentified => open_ended
    :milestone => model_clock(dossier.recorded, 20, now)
    :general => model_clock(dossier.recorded, 3, now)
    :filler => model_clock(dossier.recorded, 1, now)
    :drill => model_clock(footage.event, 5, now)
    :interview => model_clock(footage.event, 7, now)
    :incident => model_clock(footage.event, 10, now)
  }

  for id, matter in dossier.matters {
    if not model_covers(dossier, id, matter, second) { continue }
    last_year = max(last_year, match matter.kind {
      :project => model_clock(matter.ended, 6, now)
      :film if model_is_held(dossier, now, id, matter) => open_ended
      :film => model_clock(matter.ended, 4, now)
      :dispute => model_clock(matter.ended, 2, now, if_pending: on_hold)
    })
  }

  last_year
}

test "every second gets the model's date and advice" (answers: List<Answer>, now: Year) {
  dossier = dossier_from(answers)
  advice = advise(dossier, Map(), midsummer(now) else panic("that's a date"))
  for second in 0..length {
    [range] = advice.ranges.filter(range => range.span.has(second)) else panic("one range has it")
    expected = model_second(dossier, now, second)
    expect expected == match range.reason.until() {
      :day(last_day) => last_day.year
      :open_ended => open_ended
      :held => on_hold
    }

    expect advice.action(range)
      == if expected == on_hold { :hold } else if expected < now { :delete } else { :keep }
  }
}
