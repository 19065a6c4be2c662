// Every recording that the archivist keeps, and what they have in common. A name, a date or a
// period is written down once, so no two recordings can disagree about it.
import json { Json }
import time { Date }
import unicode
import ./dates { is_early, plausible }
import ./dossier { Dossier, Gigabytes, Kind, Matter, clips_fit }
import ./footage { Footage }
import ./old_format
import ./policy { Policy }
import ./reel { Reel, Stretch }
import ./sample { sample_dossier }
import ./span { Span }

// A project, a dispute or a film, as it is on every recording that lists it.
pub data Entry { kind: Kind, name: Text = "", ended: Date? = none }

fn Entry.of(matter: Matter) -> Entry {
  Entry { kind: matter.kind, name: matter.name, ended: matter.ended }
}

// An entry's place on one recording. `entry` is its key on the shelf.
pub data Listing { entry: Int, clips: List<Span> = [] }

// The ids of `listings` are the ones that the reel's ticks have, and mean nothing outside it.
pub data Recording {
  number: Int,
  title: Text = "",
  recorded: Date? = none,
  gigabytes: Gigabytes? = none,
  reel: Reel,
  listings: Map<Int, Listing> = Map(),
  answered: List<Kind> = [],
}

fn Recording.of(number: Int, dossier: Dossier, take listings: Map<Int, Listing>) -> Recording {
  Recording {
    number,
    title: dossier.title,
    recorded: dossier.recorded,
    gigabytes: dossier.gigabytes,
    reel: dossier.reel,
    listings,
    answered: dossier.answered,
  }
}

fn Recording.name(self) -> Text {
  if @title.is_blank() { "Untitled recording" } else { @title.trim() }
}

pub fn Recording.lists(self, entry: Int) -> Bool {
  @listings.any((_, listing) => listing.entry == entry)
}

// The recordings are in the order that they were added.
pub data Shelf {
  policy: Policy = Policy {},
  entries: Map<Int, Entry> = Map(),
  recordings: List<Recording>,
}

pub Shelf is Json

pub fn blank() -> Dossier { Dossier { reel: Reel(60 * 60) } }

// A shelf with just this recording on it.
pub fn Shelf.of(dossier: Dossier) -> Shelf {
  claim result.recordings.size == 1 and result.is_source_of(dossier, result.recordings[0])

  var entries = Map<Int, Entry>(), listings = Map<Int, Listing>()
  for id, matter in dossier.matters {
    invariant every key, _ in entries { key <= entries.size }
    invariant every done, _ in listings { dossier.matters.has(done) }
    invariant every done, was in dossier.matters {
      _rest.has(done)
        or listings.get(done) is some(listing)
          and listing.clips == was.clips
          and entries.get(listing.entry) == Entry.of(was)
    }

    entry: Int = entries.size + 1
    entries[entry] = Entry.of(matter)
    listings[id] = Listing { entry, clips: matter.clips }
  }

  Shelf { policy: dossier.policy, entries, recordings: [Recording.of(1, dossier, listings)] }
}

pub fn Shelf.matter(self, listing: Listing) -> Matter {
  entry = @entries.get(listing.entry) else panic("a listing names an entry")
  Matter { kind: entry.kind, name: entry.name, ended: entry.ended, clips: listing.clips }
}

// The dossier has the recording's own answers, with the shelf's periods, names and dates.
pub spec fn Shelf.is_source_of(self, dossier: Dossier, recording: Recording) -> Bool {
  dossier.policy == @policy
    and dossier.recorded == recording.recorded
    and dossier.gigabytes == recording.gigabytes
    and dossier.reel == recording.reel
    and dossier.answered == recording.answered
    and (every id, _ in dossier.matters { recording.listings.has(id) })
    and every id, listing in recording.listings {
      @entries.get(listing.entry) is some(entry)
        and dossier.matters.get(id)
          == Matter { kind: entry.kind, name: entry.name, ended: entry.ended, clips: listing.clips }
    }
}

// All the answers about one recording, as the rules and the interview take them.
pub fn Shelf.dossier(self, index: Int) -> Dossier {
  claim @is_source_of(result, @recordings[index])

  recording = @recordings[index]
  var matters = Map<Int, Matter>()
  for id, listing in recording.listings { matters[id] = @matter(listing) }

  Dossier {
    title: recording.title,
    recorded: recording.recorded,
    gigabytes: recording.gigabytes,
    reel: recording.reel,
    matters,
    answered: recording.answered,
    policy: @policy,
  }
}

// A recording as the rules take it. Its `listings` say which of its matters are shared.
pub data Shelved { number: Int, name: Text, dossier: Dossier, listings: Map<Int, Listing> }

pub fn Shelf.spread(self) -> List<Shelved> {
  claim result.size == @recordings.size and every index, one in result {
    one.number == @recordings[index].number
      and identical(one.listings, @recordings[index].listings)
      and @is_source_of(one.dossier, @recordings[index])
  }

  names = @names()
  List.filled_by(@recordings.size, index => Shelved {
    number: @recordings[index].number,
    name: names[index],
    dossier: @dossier(index),
    listings: @recordings[index].listings,
  })
}

// Takes back a recording's answers after a change. A matter that it listed before is still the
// same entry, and any other is a new one.
pub fn Shelf.put(edit self, index: Int, dossier: Dossier) {
  // No other recording loses an entry, a tick or a range.
  claim @recordings.size == old @recordings.size and every other, before in old @recordings {
    other == index
      or @recordings[other] == before and every _, listing in before.listings {
        if (old @entries).has(listing.entry) { @entries.has(listing.entry) }
      }
  }

  var listings = Map<Int, Listing>()
  for id, matter in dossier.matters {
    entry = @recordings[index].listings.get(id)?.entry else @unused_key()
    @entries[entry] = Entry.of(matter)
    listings[id] = Listing { entry, clips: matter.clips }
  }

  @policy = dossier.policy
  @recordings[index] = Recording.of(@recordings[index].number, dossier, listings)
  @drop_unlisted()
}

// Lists an entry on one more recording, all of which it covers for now. Returns its id there.
pub fn Shelf.pick(edit self, index: Int, entry: Int) -> Int {
  require @entries.has(entry) and not @recordings[index].lists(entry)
  claim @recordings[index].listings.get(result) == Listing { entry }
  claim not @recordings[index].reel.has_tick(result)
  claim every id, listing in (old @recordings)[index].listings {
    @recordings[index].listings.get(id) == listing
  }

  edit recording = @recordings[index]
  id = recording.reel.free_id(recording.listings)
  recording.listings[id] = Listing { entry }
  id
}

fn Shelf.unused_key(self) -> Int {
  var key: Int = @entries.size + 1
  while @entries.has(key) { key += 1 }
  key
}

fn Shelf.listed_keys(self) -> Set<Int> {
  Set.of(@recordings.flat_map(recording => recording.listings.map((_, listing) => listing.entry)))
}

fn Shelf.drop_unlisted(edit self) {
  listed = @listed_keys()
  @entries.retain((key, _) => listed.has(key))
}

pub fn Shelf.index_of(self, number: Int) -> Int? {
  @recordings.find_where(recording => recording.number == number)
}

// The sample is still the sample, whatever the periods are.
pub fn is_sample(dossier: Dossier) -> Bool {
  dossier == Dossier { ..sample_dossier(), policy: dossier.policy }
}

// There's more on the shelf than one untouched sample or blank.
pub fn Shelf.has_own_answers(self) -> Bool {
  first = @dossier(0)
  @recordings.size > 1 or not (is_sample(first) or first == Dossier { ..blank(), policy: @policy })
}

// Adds the other shelf's recordings, under this one's periods, and returns the first one's number.
// Their entries get new keys, so they share only with each other.
pub fn Shelf.add(edit self, other: Shelf) -> Int {
  if @has_own_answers() { @append(other) } else { self = Shelf { ..other, policy: @policy } }
  @recordings[@recordings.size - other.recordings.size].number
}

fn Shelf.append(edit self, other: Shelf) {
  claim @recordings.size == old @recordings.size + other.recordings.size and @policy == old @policy
  claim @recordings[..old @recordings.size] == old @recordings
  claim every key, entry in old @entries { @entries.get(key) == entry }
  claim every added in @recordings[old @recordings.size..] {
    every _, listing in added.listings { not (old @entries).has(listing.entry) }
  }

  var keys = Map<Int, Int>()
  for theirs, entry in other.entries {
    invariant every _, given in keys { not (old @entries).has(given) }
    invariant every before, kept in old @entries { @entries.get(before) == kept }

    key = @unused_key()
    @entries[key] = entry
    keys[theirs] = key
  }

  for recording in other.recordings {
    invariant every added in @recordings[old @recordings.size..] {
      every _, listing in added.listings { not (old @entries).has(listing.entry) }
    }

    var number: Int = @recordings.size + 1
    while @index_of(number) is not none { number += 1 }
    @recordings.push(Recording { ..recording, number, listings: rekeyed(recording.listings, keys) })
  }
}

fn rekeyed(listings: Map<Int, Listing>, keys: Map<Int, Int>) -> Map<Int, Listing> {
  claim every id, listing in result {
    listings.get(id) is some(before) and keys.get(before.entry) == listing.entry
  }

  var moved = Map<Int, Listing>()
  for id, listing in listings {
    entry = keys.get(listing.entry) else panic("a listing names an entry")
    moved[id] = Listing { ..listing, entry }
  }

  moved
}

// The titles of the films that this recording shares with another.
pub fn Shelf.shared_films(self, index: Int) -> List<Text> {
  claim result.is_empty() == every _, listing in @recordings[index].listings {
    @entries.get(listing.entry)?.kind != Kind.film or every other, recording in @recordings {
      other == index or not recording.lists(listing.entry)
    }
  }

  @recordings[index].listings.values().filter_map(listing => {
    is_shared = @recordings[..index].any(recording => recording.lists(listing.entry))
      or @recordings[index + 1..].any(recording => recording.lists(listing.entry))
    matter = @matter(listing)
    if is_shared and matter.kind is :film { matter.title() } else { none }
  })
}

// Returns the number of the recording that takes its place. It mustn't share a film, whose holds
// and clocks would go with it.
pub fn Shelf.remove(edit self, index: Int) -> Int {
  require @shared_films(index).is_empty()
  claim @policy == old @policy
  claim if old @recordings.size > 1 {
    @recordings == old @recordings[..index] + old @recordings[index + 1..]
      and every recording in @recordings {
        every _, listing in recording.listings {
          @entries.get(listing.entry) == (old @entries).get(listing.entry)
        }
      }
  }

  _ = @recordings.remove(index)
  @drop_unlisted()
  if @recordings.is_empty() { self = Shelf.of(Dossier { ..blank(), policy: @policy }) }
  @recordings[min(index, @recordings.size - 1)].number
}

// What each recording is called. Equal titles are followed by their recordings' numbers.
pub fn Shelf.names(self) -> List<Text> {
  titles = @recordings.map(recording => recording.name())
  keys = titles.map(likeness)
  var counts = Map<Text, Int>()
  for key in keys { counts.get_or_insert(key, 0) += 1 }

  List.filled_by(titles.size, index => {
    var name = copy titles[index]
    if counts.get(keys[index]) != 1 {
      // Once may not be enough, since another title could look like a numbered one.
      while counts.has(likeness(name)) { name += " (#{@recordings[index].number})" }
    }

    name
  })
}

// Any run of white space counts as one space. `unicode.words` would take U+FEFF for a space too.
fn likeness(title: Str) -> Text {
  words = unicode.split_where(title, char => char.is_space()).filter(word => not word.is_empty())
  unicode.name_key(words.join(" "))
}

// Reads a saved shelf, or the answers for one recording that were saved before there was one.
pub fn Shelf.read(text: Str) -> Shelf? {
  claim if result is some(shelf) { shelf.is_sound() }

  shelf = json.decode_strict<Shelf>(text) catch _ { Shelf.of(try old_format.read(text)) }
  shelf.vetted()
}

// Every entry is on some recording, and none lists one that's missing or lists one twice.
fn Shelf.hangs_together(self) -> Bool {
  listed = @listed_keys()
  @recordings.size > 0
    and Set.of(@recordings.map(recording => recording.number)).size == @recordings.size
    and @entries.all((key, _) => listed.has(key))
    and @recordings.all(
      recording => are_in_place(recording.listings, recording.reel.length(), @entries)
    )
}

// No entry is listed twice or missing, and no clip runs past the end.
fn are_in_place(listings: Map<Int, Listing>, length: Int, entries: Map<Int, Entry>) -> Bool {
  Set.of(listings.map((_, listing) => listing.entry)).size == listings.size
    and listings.all((_, listing) => {
      entries.has(listing.entry) and listing.clips.all(clip => clip.to <= length)
    })
}

pub spec fn Shelf.is_sound(self) -> Bool {
  @hangs_together()
    and (every _, entry in @entries { not is_early(entry.ended) })
    and every recording in @recordings {
      not is_early(recording.recorded)
        and every stretch in recording.reel.stretches { not is_early(stretch.footage.event) }
    }
}

// Returns the answers as they'd be if they had been typed, so with no date before 1900. Nothing
// else can be mended. A clip past the end, for one, may hold too little.
pub fn Shelf.vetted(self) -> Shelf? {
  claim if @hangs_together() returns is_whole { (result is not none) == is_whole }
  claim if result is some(vetted) { vetted.is_sound() }
  claim if @is_sound() { result == self }

  // No recording, entry, range or period is lost on the way.
  claim if result is some(vetted) {
    vetted.policy == @policy
      and vetted.recordings == @recordings.map(without_early_dates)
      and every key, entry in @entries {
        vetted.entries.get(key) == Entry { ..entry, ended: plausible(entry.ended) }
      }
  }

  var vetted = Shelf { ..self, recordings: @recordings.map(without_early_dates) }
  for _, edit entry in vetted.entries { entry.ended = plausible(entry.ended) }
  proof dates_dont_matter(self, vetted)
  if vetted.hangs_together() { vetted } else { none }
}

// So an early date is never why a shelf is refused, and clearing it never lets a damaged one in.
proof fn dates_dont_matter(one: Shelf, other: Shelf) {
  require every key: Int { one.entries.has(key) == other.entries.has(key) }
  require one.recordings.size == other.recordings.size
    and every index, recording in one.recordings {
      twin = other.recordings[index]
      twin.number == recording.number
        and identical(twin.listings, recording.listings)
        and twin.reel.length() == recording.reel.length()
    }

  claim one.hangs_together() == other.hangs_together()

  prove one.recordings.map(it => it.number) == other.recordings.map(it => it.number)
  prove every key: Int { one.listed_keys().has(key) == other.listed_keys().has(key) }
  prove every index, recording in one.recordings {
    twin = other.recordings[index]
    are_in_place(recording.listings, recording.reel.length(), one.entries)
      == are_in_place(twin.listings, twin.reel.length(), other.entries)
  }
}

fn without_early_dates(recording: Recording) -> Recording {
  claim identical(result, Recording {
    ..recording,
    recorded: plausible(recording.recorded),
    reel: result.reel,
  })

  claim result.reel.stretches.size == recording.reel.stretches.size
    and every index, before in recording.reel.stretches {
      footage = Footage { ..before.footage, event: plausible(before.footage.event) }
      result.reel.stretches[index] == Stretch { ..before, footage }
    }

  var tidy = Recording { ..recording, recorded: plausible(recording.recorded) }
  tidy.reel.forget_early_dates()
  tidy
}

// A reader that refused everything would meet the claims above.
pub proof fn saved_shelves_read_back(shelf: Shelf) {
  require shelf.is_sound()
  claim Shelf.read(json.encode(shelf)) == shelf

  maps_go_by_entries()
}

// The proofs about films require this of a dossier.
pub proof fn vetted_clips_fit(shelf: Shelf, recording: Recording, dossier: Dossier) {
  require shelf.is_sound() and shelf.recordings.has(recording)
  require shelf.is_source_of(dossier, recording)
  claim clips_fit(dossier)
}
