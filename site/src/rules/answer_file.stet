// The file that Save answers writes, and Open answers reads.
import json
import ./footage { Footage }
import ./reel { Stretch }
import ./shelf { Recording, Shelf }
import ./vetting

// This stops the recording itself from being read by mistake. It leaves room for any answers that a
// browser can keep, which are at most some 5 million characters before they're indented.
pub const most_megabytes = 50

pub fn fits(bytes: Int) -> Bool { bytes <= most_megabytes * 1_000_000 }

spec fn has_no_stray_tick(recording: Recording) -> Bool {
  every stretch in recording.reel.stretches {
    every id in stretch.footage.matters { recording.listings.has(id) }
  }
}

// A tick that names no matter is refused, since it may be a dispute's, with a mistyped id.
pub fn read(text: Str) -> Shelf? {
  claim result
    == if vetting.read(text) is some(shelf)
        and every recording in shelf.recordings { has_no_stray_tick(recording) } {
          some(shelf)
        } else {
          none
        }

  shelf = try vetting.read(text)
  is_sound = shelf.recordings.all(recording => {
    recording.reel.stretches.all(
      stretch => stretch.footage.matters.all(id => recording.listings.has(id))
    )
  })

  if is_sound { shelf } else { none }
}

// Returns none if the file would be too big to open.
pub fn write(shelf: Shelf) -> Text? {
  claim if result is some(text) { fits(text.size) }

  tidy = Shelf { ..shelf, recordings: shelf.recordings.map(without_stray_ticks) }
  text = json.pretty(json.encode(tidy))
  if fits(text.size) { text } else { none }
}

// The browser may still have such ticks, from a file that was opened before they were refused.
// They count for nothing there, and would stop its file from opening.
fn without_stray_ticks(recording: Recording) -> Recording {
  claim has_no_stray_tick(result)
  claim identical(result, Recording { ..recording, reel: result.reel })
  claim result.reel.stretches.size == recording.reel.stretches.size
    and every index, before in recording.reel.stretches {
      after = result.reel.stretches[index]
      after == Stretch {
        ..before,
        footage: Footage { ..before.footage, matters: after.footage.matters },
      }
        and every id, _ in recording.listings {
          after.footage.matters.has(id) == before.footage.matters.has(id)
        }
    }

  var tidy = copy recording
  tidy.reel.keep_only_ticks(recording.listings.keys())
  tidy
}
