// Reads a saved shelf, in either format. Every shelf is vetted here, whether it's being read or is
// about to be saved.
import json
import ./dates { is_early, plausible }
import ./dossier { Dossier, clips_fit }
import ./footage { Footage }
import ./old_format
import ./reel { Stretch }
import ./shelf { Entry, Listing, Recording, Shelf }

// Reads a saved shelf, or the answers for one recording that were saved before there was one.
pub fn read(text: Str) -> Shelf? {
  claim if result is some(shelf) { is_sound(shelf) }

  shelf = json.decode_strict<Shelf>(text) catch _ { Shelf.of(try old_format.read(text)) }
  vetted(shelf)
}

// Every entry is on some recording, and none lists one that's missing or lists one twice.
fn hangs_together(shelf: Shelf) -> Bool {
  listed = shelf.listed_keys()
  shelf.recordings.size > 0
    and Set.of(shelf.recordings.map(recording => recording.number)).size == shelf.recordings.size
    and shelf.entries.all((key, _) => listed.has(key))
    and shelf.recordings.all(
      recording => are_in_place(recording.listings, recording.reel.length(), shelf.entries)
    )
}

// No entry is listed twice or missing, and no clip runs past the end.
fn are_in_place(listings: Map<Int, Listing>, length: Int, entries: Map<Int, Entry>) -> Bool {
  Set.of(listings.map((_, listing) => listing.entry)).size == listings.size
    and listings.all((_, listing) => {
      entries.has(listing.entry) and listing.clips.all(clip => clip.to <= length)
    })
}

pub spec fn is_sound(shelf: Shelf) -> Bool {
  hangs_together(shelf)
    and (every _, entry in shelf.entries { not is_early(entry.ended) })
    and every recording in shelf.recordings {
      not is_early(recording.recorded)
        and every stretch in recording.reel.stretches { not is_early(stretch.footage.event) }
    }
}

// Returns the answers as they'd be if they had been typed, so with no date before 1900. Nothing
// else can be mended. A clip past the end, for one, may hold too little.
pub fn vetted(shelf: Shelf) -> Shelf? {
  claim if hangs_together(shelf) returns is_whole { (result is not none) == is_whole }
  claim if result is some(tidy) { is_sound(tidy) }
  claim if is_sound(shelf) { result == shelf }

  // No recording, entry, range or period is lost on the way.
  claim if result is some(tidy) {
    tidy.policy == shelf.policy
      and tidy.recordings == shelf.recordings.map(without_early_dates)
      and every key, entry in shelf.entries {
        tidy.entries.get(key) == Entry { ..entry, ended: plausible(entry.ended) }
      }
  }

  var tidy = Shelf { ..shelf, recordings: shelf.recordings.map(without_early_dates) }
  for _, edit entry in tidy.entries { entry.ended = plausible(entry.ended) }
  proof dates_dont_matter(shelf, tidy)
  if hangs_together(tidy) { tidy } else { none }
}

// So an early date is never why a shelf is refused, and clearing it never lets a damaged one in.
proof fn dates_dont_matter(one: Shelf, other: Shelf) {
  require every key: Int { one.entries.has(key) == other.entries.has(key) }
  require one.recordings.size == other.recordings.size
    and every index, recording in one.recordings {
      twin = other.recordings[index]
      twin.number == recording.number
        and identical(twin.listings, recording.listings)
        and twin.reel.length() == recording.reel.length()
    }

  claim hangs_together(one) == hangs_together(other)

  prove one.recordings.map(it => it.number) == other.recordings.map(it => it.number)
  prove every key: Int { one.listed_keys().has(key) == other.listed_keys().has(key) }
  prove every index, recording in one.recordings {
    twin = other.recordings[index]
    are_in_place(recording.listings, recording.reel.length(), one.entries)
      == are_in_place(twin.listings, twin.reel.length(), other.entries)
  }
}

fn without_early_dates(recording: Recording) -> Recording {
  claim identical(result, Recording {
    ..recording,
    recorded: plausible(recording.recorded),
    reel: result.reel,
  })

  claim result.reel.stretches.size == recording.reel.stretches.size
    and every index, before in recording.reel.stretches {
      footage = Footage { ..before.footage, event: plausible(before.footage.event) }
      result.reel.stretches[index] == Stretch { ..before, footage }
    }

  var tidy = Recording { ..recording, recorded: plausible(recording.recorded) }
  tidy.reel.forget_early_dates()
  tidy
}

// A reader that refused everything would meet the claims above.
pub proof fn saved_shelves_read_back(shelf: Shelf) {
  require is_sound(shelf)
  claim read(json.encode(shelf)) == shelf

  maps_go_by_entries()
}

// The proofs about films require this of a dossier.
pub proof fn vetted_clips_fit(shelf: Shelf, recording: Recording, dossier: Dossier) {
  require is_sound(shelf) and shelf.recordings.has(recording)
  require shelf.is_source_of(dossier, recording)
  claim clips_fit(dossier)
}
