// The file that Save answers writes, and Open answers reads.
import json
import ./dossier { Dossier }
import ./footage { Footage }
import ./reel { Stretch }

// This stops the recording itself from being read by mistake. It leaves room for any answers that a
// browser can keep, which are at most some 5 million characters before they're indented.
pub const most_megabytes = 50

pub fn fits(bytes: Int) -> Bool { bytes <= most_megabytes * 1_000_000 }

spec fn has_no_stray_tick(dossier: Dossier) -> Bool {
  every stretch in dossier.reel.stretches {
    every id in stretch.footage.matters { dossier.matters.has(id) }
  }
}

// A tick that names no matter is refused, since it may be a dispute's, with a mistyped id.
pub fn read(text: Str) -> Dossier? {
  claim result
    == if Dossier.read(text) is some(dossier) and has_no_stray_tick(dossier) {
      some(dossier)
    } else {
      none
    }

  dossier = try Dossier.read(text)
  is_sound = dossier.reel.stretches.all(
    stretch => stretch.footage.matters.all(id => dossier.matters.has(id))
  )
  if is_sound { dossier } else { none }
}

// Returns none if the file would be too big to open.
pub fn write(dossier: Dossier) -> Text? {
  claim if result is some(text) { fits(text.size) }

  text = json.pretty(json.encode(without_stray_ticks(dossier)))
  if fits(text.size) { text } else { none }
}

// The browser may still have such ticks, from a file that was opened before they were refused.
// They count for nothing there, and would stop its file from opening.
fn without_stray_ticks(dossier: Dossier) -> Dossier {
  claim has_no_stray_tick(result)
  claim identical(result, Dossier { ..dossier, reel: result.reel })
  claim result.reel.stretches.size == dossier.reel.stretches.size
    and every index, before in dossier.reel.stretches {
      after = result.reel.stretches[index]
      after == Stretch {
        ..before,
        footage: Footage { ..before.footage, matters: after.footage.matters },
      }
        and every id, _ in dossier.matters {
          after.footage.matters.has(id) == before.footage.matters.has(id)
        }
    }

  var tidy = copy dossier
  tidy.reel.keep_only_ticks(dossier.matters.keys())
  tidy
}
