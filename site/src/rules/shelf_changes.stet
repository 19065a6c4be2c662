// Changing the shelf: its recordings, and the entries that they list.
part of shelf

// Takes back a recording's answers after a change. A matter that it listed before is still the
// same entry, and any other is a new one.
pub fn Shelf.put(edit self, index: Int, dossier: Dossier) {
  // No other recording loses an entry, a tick or a range.
  claim @recordings.size == old @recordings.size and every other, before in old @recordings {
    other == index
      or @recordings[other] == before and every _, listing in before.listings {
        if (old @entries).has(listing.entry) { @entries.has(listing.entry) }
      }
  }

  var listings = Map<Int, Listing>()
  for id, matter in dossier.matters {
    entry = @recordings[index].listings.get(id)?.entry else @unused_key()
    @entries[entry] = Entry.of(matter)
    listings[id] = Listing { entry, clips: matter.clips }
  }

  @policy = dossier.policy
  @recordings[index] = Recording.of(@recordings[index].number, dossier, listings)
  @drop_unlisted()
}

// Lists an entry on one more recording, all of which it covers for now. Returns its id there.
pub fn Shelf.pick(edit self, index: Int, entry: Int) -> Int {
  require @entries.has(entry) and not @recordings[index].lists(entry)
  claim @recordings[index].listings.get(result) == Listing { entry }
  claim not @recordings[index].reel.has_tick(result)
  claim every id, listing in (old @recordings)[index].listings {
    @recordings[index].listings.get(id) == listing
  }

  edit recording = @recordings[index]
  id = recording.reel.free_id(recording.listings)
  recording.listings[id] = Listing { entry }
  id
}

fn Shelf.unused_key(self) -> Int {
  var key: Int = @entries.size + 1
  while @entries.has(key) { key += 1 }
  key
}

fn Shelf.drop_unlisted(edit self) {
  listed = @listed_keys()
  @entries.retain((key, _) => listed.has(key))
}

// Adds the other shelf's recordings, under this one's periods, and returns the first one's number.
// Their entries get new keys, so they share only with each other.
pub fn Shelf.add(edit self, other: Shelf) -> Int {
  if @has_own_answers() { @append(other) } else { self = Shelf { ..other, policy: @policy } }
  @recordings[@recordings.size - other.recordings.size].number
}

fn Shelf.append(edit self, other: Shelf) {
  claim @recordings.size == old @recordings.size + other.recordings.size and @policy == old @policy
  claim @recordings[..old @recordings.size] == old @recordings
  claim every key, entry in old @entries { @entries.get(key) == entry }
  claim every added in @recordings[old @recordings.size..] {
    every _, listing in added.listings { not (old @entries).has(listing.entry) }
  }

  var keys = Map<Int, Int>()
  for theirs, entry in other.entries {
    invariant every _, given in keys { not (old @entries).has(given) }
    invariant every before, kept in old @entries { @entries.get(before) == kept }

    key = @unused_key()
    @entries[key] = entry
    keys[theirs] = key
  }

  for recording in other.recordings {
    invariant every added in @recordings[old @recordings.size..] {
      every _, listing in added.listings { not (old @entries).has(listing.entry) }
    }

    var number: Int = @recordings.size + 1
    while @index_of(number) is not none { number += 1 }
    @recordings.push(Recording { ..recording, number, listings: rekeyed(recording.listings, keys) })
  }
}

fn rekeyed(listings: Map<Int, Listing>, keys: Map<Int, Int>) -> Map<Int, Listing> {
  claim every id, listing in result {
    listings.get(id) is some(before) and keys.get(before.entry) == listing.entry
  }

  var moved = Map<Int, Listing>()
  for id, listing in listings {
    entry = keys.get(listing.entry) else panic("a listing names an entry")
    moved[id] = Listing { ..listing, entry }
  }

  moved
}

// The titles of the films that this recording shares with another.
pub fn Shelf.shared_films(self, index: Int) -> List<Text> {
  claim result.is_empty() == every _, listing in @recordings[index].listings {
    @entries.get(listing.entry)?.kind != Kind.film or every other, recording in @recordings {
      other == index or not recording.lists(listing.entry)
    }
  }

  @recordings[index].listings.values().filter_map(listing => {
    is_shared = @recordings[..index].any(recording => recording.lists(listing.entry))
      or @recordings[index + 1..].any(recording => recording.lists(listing.entry))
    matter = @matter(listing)
    if is_shared and matter.kind is :film { matter.title() } else { none }
  })
}

// Returns the number of the recording that takes its place. It mustn't share a film, whose holds
// and clocks would go with it.
pub fn Shelf.remove(edit self, index: Int) -> Int {
  require @shared_films(index).is_empty()
  claim @policy == old @policy
  claim if old @recordings.size > 1 {
    @recordings == old @recordings[..index] + old @recordings[index + 1..]
      and every recording in @recordings {
        every _, listing in recording.listings {
          @entries.get(listing.entry) == (old @entries).get(listing.entry)
        }
      }
  }

  _ = @recordings.remove(index)
  @drop_unlisted()
  if @recordings.is_empty() { self = Shelf.of(Dossier { ..blank(), policy: @policy }) }
  @recordings[min(index, @recordings.size - 1)].number
}
