// Every recording that the archivist keeps, and what they have in common. A name, a date or a
// period is written down once, so no two recordings can disagree about it.
import json { Json }
import time { Date }
import ./dossier { Dossier, Gigabytes, Kind, Matter }
import ./policy { Policy }
import ./reel { Reel }
import ./sample { sample_dossier }
import ./span { Span }
import ./titles

part shelf_changes

// A project, a dispute or a film, as it is on every recording that lists it.
pub data Entry { kind: Kind, name: Text = "", ended: Date? = none }

fn Entry.of(matter: Matter) -> Entry {
  Entry { kind: matter.kind, name: matter.name, ended: matter.ended }
}

// An entry's place on one recording. `entry` is its key on the shelf.
pub data Listing { entry: Int, clips: List<Span> = [] }

// The ids of `listings` are the ones that the reel's ticks have, and mean nothing outside it.
pub data Recording {
  number: Int,
  title: Text = "",
  recorded: Date? = none,
  gigabytes: Gigabytes? = none,
  reel: Reel,
  listings: Map<Int, Listing> = Map(),
  answered: List<Kind> = [],
}

fn Recording.of(number: Int, dossier: Dossier, take listings: Map<Int, Listing>) -> Recording {
  Recording {
    number,
    title: dossier.title,
    recorded: dossier.recorded,
    gigabytes: dossier.gigabytes,
    reel: dossier.reel,
    listings,
    answered: dossier.answered,
  }
}

pub fn Recording.lists(self, entry: Int) -> Bool {
  @listings.any((_, listing) => listing.entry == entry)
}

// The recordings are in the order that they were added.
pub data Shelf {
  policy: Policy = Policy {},
  entries: Map<Int, Entry> = Map(),
  recordings: List<Recording>,
}

pub Shelf is Json

pub fn blank() -> Dossier { Dossier { reel: Reel(60 * 60) } }

// A shelf with just this recording on it.
pub fn Shelf.of(dossier: Dossier) -> Shelf {
  claim result.recordings.size == 1 and result.is_source_of(dossier, result.recordings[0])
  claim result.recordings[0].title == dossier.title

  var entries = Map<Int, Entry>(), listings = Map<Int, Listing>()
  for id, matter in dossier.matters {
    invariant every key, _ in entries { key <= entries.size }
    invariant every done, _ in listings { dossier.matters.has(done) }
    invariant every done, was in dossier.matters {
      _rest.has(done)
        or listings.get(done) is some(listing)
          and listing.clips == was.clips
          and entries.get(listing.entry) == Entry.of(was)
    }

    entry: Int = entries.size + 1
    entries[entry] = Entry.of(matter)
    listings[id] = Listing { entry, clips: matter.clips }
  }

  Shelf { policy: dossier.policy, entries, recordings: [Recording.of(1, dossier, listings)] }
}

pub fn Shelf.matter(self, listing: Listing) -> Matter {
  entry = @entries.get(listing.entry) else panic("a listing names an entry")
  Matter { kind: entry.kind, name: entry.name, ended: entry.ended, clips: listing.clips }
}

// The dossier has the recording's own answers, with the shelf's periods, names and dates.
pub spec fn Shelf.is_source_of(self, dossier: Dossier, recording: Recording) -> Bool {
  dossier.policy == @policy
    and dossier.recorded == recording.recorded
    and dossier.gigabytes == recording.gigabytes
    and dossier.reel == recording.reel
    and dossier.answered == recording.answered
    and (every id, _ in dossier.matters { recording.listings.has(id) })
    and every id, listing in recording.listings {
      @entries.get(listing.entry) is some(entry)
        and dossier.matters.get(id)
          == Matter { kind: entry.kind, name: entry.name, ended: entry.ended, clips: listing.clips }
    }
}

// All the answers about one recording, as the rules and the interview take them.
pub fn Shelf.dossier(self, index: Int) -> Dossier {
  claim @is_source_of(result, @recordings[index])

  recording = @recordings[index]
  var matters = Map<Int, Matter>()
  for id, listing in recording.listings { matters[id] = @matter(listing) }

  Dossier {
    title: recording.title,
    recorded: recording.recorded,
    gigabytes: recording.gigabytes,
    reel: recording.reel,
    matters,
    answered: recording.answered,
    policy: @policy,
  }
}

// A recording as the rules take it. Its `listings` say which of its matters are shared.
pub data Shelved { number: Int, name: Text, dossier: Dossier, listings: Map<Int, Listing> }

pub fn Shelf.spread(self) -> List<Shelved> {
  claim result.size == @recordings.size and every index, one in result {
    one.number == @recordings[index].number
      and identical(one.listings, @recordings[index].listings)
      and @is_source_of(one.dossier, @recordings[index])
  }

  names = titles.names(@recordings)
  List.filled_by(@recordings.size, index => Shelved {
    number: @recordings[index].number,
    name: names[index],
    dossier: @dossier(index),
    listings: @recordings[index].listings,
  })
}

pub fn Shelf.listed_keys(self) -> Set<Int> {
  Set.of(@recordings.flat_map(recording => recording.listings.map((_, listing) => listing.entry)))
}

pub fn Shelf.index_of(self, number: Int) -> Int? {
  @recordings.find_where(recording => recording.number == number)
}

// The sample is still the sample, whatever the periods are.
pub fn is_sample(dossier: Dossier) -> Bool {
  dossier == Dossier { ..sample_dossier(), policy: dossier.policy }
}

// There's more on the shelf than one untouched sample or blank.
pub fn Shelf.has_own_answers(self) -> Bool {
  first = @dossier(0)
  @recordings.size > 1 or not (is_sample(first) or first == Dossier { ..blank(), policy: @policy })
}
