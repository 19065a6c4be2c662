// Applies the policy to a dossier, to find every reason to keep each part of the recording.
import time { Date }
import ./dossier { Dossier, Kind, Matter, concerns }
import ./footage { Footage }
import ./period { Calendar, Period }
import ./schedule { Duty, is_covered }

pub fn calendar_of(dossier: Dossier, today: Date) -> Calendar {
  Calendar { policy: dossier.policy, recorded: dossier.recorded, today }
}

pub fn footage_period(calendar: Calendar, footage: Footage) -> Period {
  event = match footage.subject {
    :unidentified => none
    :milestone | :general | :filler => calendar.recorded
    :drill | :interview | :incident => footage.event
  }

  calendar.period(footage.subject.rule, footage.title(), event)
}

pub fn matter_period(calendar: Calendar, matter: Matter) -> Period {
  calendar.period(matter.kind.rule, matter.title(), matter.ended)
}

// Any second could turn out to be in a project, a dispute or a film that hasn't been listed yet.
pub fn question_period(calendar: Calendar, kind: Kind) -> Period {
  calendar.period(:unanswered, kind.plural, none)
}

// The dossier gives this period as a reason to keep this second.
pub spec fn applies(dossier: Dossier, calendar: Calendar, period: Period, second: Int) -> Bool {
  comes_from_stretch(dossier, calendar, period, second)
    or comes_from_matter(dossier, calendar, period, second)
    or comes_from_question(dossier, calendar, period, second)
}

pub spec fn lists(duties: [Duty], period: Period, second: Int) -> Bool {
  any duty in duties { duty.period == period and duty.span.has(second) }
}

// Lists every reason that the dossier gives, and no other. Open questions come last, so that a more
// definite reason wins a tie.
pub fn duties_of(dossier: Dossier, calendar: Calendar) -> List<Duty> {
  claim every second in 0..dossier.reel.length() { is_covered(second, result) }
  claim every period: Period {
    every second: Int {
      lists(result, period, second) == applies(dossier, calendar, period, second)
    }
  }

  stretch_duties(dossier, calendar)
    + matter_duties(dossier, calendar)
    + question_duties(dossier, calendar)
}

spec fn comes_from_stretch(
  dossier: Dossier,
  calendar: Calendar,
  period: Period,
  second: Int,
) -> Bool {
  any index in 0..dossier.reel.stretches.size {
    dossier.reel.span(index).has(second)
      and period == footage_period(calendar, dossier.reel.stretches[index].footage)
  }
}

fn stretch_duties(dossier: Dossier, calendar: Calendar) -> List<Duty> {
  claim every second in 0..dossier.reel.length() { is_covered(second, result) }
  claim every period: Period {
    every second: Int {
      lists(result, period, second) == comes_from_stretch(dossier, calendar, period, second)
    }
  }

  reel = dossier.reel
  List.filled_by(reel.stretches.size, index => Duty {
    span: reel.span(index),
    period: footage_period(calendar, reel.stretches[index].footage),
  })
}

spec fn comes_from_matter(
  dossier: Dossier,
  calendar: Calendar,
  period: Period,
  second: Int,
) -> Bool {
  any id, matter in dossier.matters {
    concerns(dossier, id, matter, second) and period == matter_period(calendar, matter)
  }
}

fn matter_duties(dossier: Dossier, calendar: Calendar) -> List<Duty> {
  claim every period: Period {
    every second: Int {
      lists(result, period, second) == comes_from_matter(dossier, calendar, period, second)
    }
  }

  var duties = List<Duty>()
  for id, matter in dossier.matters {
    invariant every period: Period {
      every second: Int {
        lists(duties, period, second) == any done, other in dossier.matters {
          not _rest.has(done)
            and concerns(dossier, done, other, second)
            and period == matter_period(calendar, other)
        }
      }
    }

    duties += dossier.spans_of(id, matter)
      .map(span => Duty { span, period: matter_period(calendar, matter) })
  }

  duties
}

spec fn comes_from_question(
  dossier: Dossier,
  calendar: Calendar,
  period: Period,
  second: Int,
) -> Bool {
  any kind in dossier.open_questions() {
    dossier.whole().has(second) and period == question_period(calendar, kind)
  }
}

fn question_duties(dossier: Dossier, calendar: Calendar) -> List<Duty> {
  claim every period: Period {
    every second: Int {
      lists(result, period, second) == comes_from_question(dossier, calendar, period, second)
    }
  }

  dossier.open_questions()
    .map(kind => Duty { span: dossier.whole(), period: question_period(calendar, kind) })
}
