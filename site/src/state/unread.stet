// Texts that the browser has in place of answers, but that can't be read.
import storage
import ../rules/vetting { vetted }
import ./store { shelf_key }

pub var texts = find_texts()

live other_tabs = storage.watch(shelf_key, on.outside_change: look_again())

internal fn look_again() { @texts = find_texts() }

fn find_texts() -> List<Text> {
  Set.of(find_keys().filter_map(key => Storage.get(:local, key))).keys()
}

// An unreadable text stays under the shelf's key until the next save, when the slot copies it to
// "dossier.unread", or to "dossier.unread.2" and so on if that's taken.
fn find_keys() -> List<Text> {
  copies = Storage.keys(:local).filter(key => key.starts_with("{shelf_key}.unread"))
  is_unmoved = Storage.get(:local, shelf_key) is some(text) and vetting.read(text) is none
  if is_unmoved { copies + [shelf_key] } else { copies }
}

pub fn discard(text: Str) {
  shown = copy store.shelf
  keys = find_keys().filter(key => Storage.get(:local, key) == text)
  for key in keys { erase(key) }

  // Changes that had no room to be saved beside that text would otherwise go with it.
  if keys.has(shelf_key) {
    store.save(vetted(shown) else panic("those answers were in use"))
  }

  look_again()
}

fn erase(key: Str) { _ = Storage.set(:local, key, none) }
