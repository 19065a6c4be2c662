// The recording that a first visit shows. The airport and everything in it are made up.
import time { Date }
import ./dossier { Dossier, Kind, Matter }
import ./footage { Footage }
import ./reel { Reel }
import ./span { Span }

const terminal_works = 1
const fire_training = 2
const oral_history = 3

pub fn sample_dossier() -> Dossier {
  Dossier {
    title: "Tape 0417: Terminal 2 opening day",
    recorded: Date.of(2016, 5, 12),
    gigabytes: 180,
    reel: sample_reel(),
    matters: sample_matters(),
    answered: Kind.all,
  }
}

fn sample_reel() -> Reel {
  stretches = [
    (0, Footage { name: "Bars and tone", subject: :filler }),
    (5, Footage { name: "Terminal 2 opening", subject: :milestone, matters: [terminal_works] }),
    (22, Footage { name: "Apron and arrivals", subject: :general, matters: [terminal_works] }),
    (
      38,
      Footage {
        name: "Evacuation drill",
        subject: :drill,
        event: Date.of(2020, 3, 1),
        matters: [fire_training],
      },
    ),
    (
      66,
      Footage {
        name: "The fire chief's interview",
        subject: :interview,
        event: Date.of(2023, 5, 12),
        matters: [oral_history],
      },
    ),
    (82, Footage { name: "Camera left running", subject: :filler }),
  ]

  var reel = Reel(90 * 60)
  for index, (minute, footage) in stretches {
    reel.split(minute * 60)
    reel.describe(index, it => it = footage)
  }

  reel
}

fn sample_matters() -> Map<Int, Matter> {
  var matters = Map<Int, Matter>()
  matters[terminal_works] = Matter {
    kind: :project,
    name: "Terminal 2 works",
    ended: Date.of(2018, 9, 30),
  }

  matters[fire_training] = Matter {
    kind: :project,
    name: "Fire safety course",
    ended: Date.of(2019, 11, 15),
  }

  matters[oral_history] = Matter {
    kind: :project,
    name: "Oral history",
    ended: Date.of(2026, 2, 27),
  }

  matters[4] = Matter { kind: :dispute, name: "Slide injury claim", clips: [minutes(48, 55)] }
  matters[5] = Matter {
    kind: :film,
    name: "Welcome to Northfield",
    clips: [minutes(8, 13), minutes(27, 33)],
  }

  matters[6] = Matter {
    kind: :film,
    name: "Ninety Seconds to Safety",
    ended: Date.of(2025, 6, 30),
    clips: [minutes(42, 51)],
  }

  matters[7] = Matter {
    kind: :film,
    name: "First Arrivals",
    ended: Date.of(2017, 1, 31),
    clips: [minutes(31, 37)],
  }

  matters
}

fn minutes(from: Int, to: Int) -> Span { Span { from: from * 60, to: to * 60 } }
