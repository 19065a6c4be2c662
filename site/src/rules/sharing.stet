// Which recordings list which entries.
import ./dossier { Kind, Matter }
import ./shelf { Listing, Shelf }
import ./titles

// An entry that a recording could pick, and the names of the recordings that list it.
pub data Offer { entry: Int, matter: Matter, recordings: List<Text> }

pub fn offers(shelf: Shelf, index: Int, kind: Kind) -> List<Offer> {
  names = titles.names(shelf.recordings)
  var found = Map<Int, Offer>()
  for other, recording in shelf.recordings {
    for _, listing in recording.listings {
      entry = listing.entry
      matter = shelf.matter(Listing { entry })
      if matter.kind != kind or shelf.recordings[index].lists(entry) { continue }
      found.get_or_insert(entry, Offer { entry, matter, recordings: [] }).recordings
        .push(names[other])
    }
  }

  found.values()
}

// The positions of the other recordings that list what this one has under this id.
pub fn others_with(shelf: Shelf, index: Int, id: Int) -> List<Int> {
  entry = shelf.recordings[index].listings.get(id)?.entry else return []
  List
    .filled_by(shelf.recordings.size, other => other)
    .filter(other => other != index and shelf.recordings[other].lists(entry))
}
