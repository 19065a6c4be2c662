// The shelf, which is saved in the browser, the recording that's open, and the advice on it.
import storage
import extra/undo { History }
import widgets/toasts
import ../rules/dossier { Dossier, Matter }
import ../rules/policy { Policy }
import ../rules/sample { sample_dossier }
import ../rules/shelf { Shelf }
import ../rules/shelf_advice { advise_all }
import ../rules/vetting { is_sound, vetted }
import ./outlook
import ./playhead
import ./today

// The key is older than the shelf, and may still have the answers for one recording.
const store_key = "dossier"

// A copy of the archive's periods, so that they don't change if the answers can't be read.
live spare_policy = storage.slot("periods", Policy {}, shows_notice: false)

live store = storage.slot(
  store_key,
  Shelf.of(Dossier { ..sample_dossier(), policy: @spare_policy.value }),
  from_text: vetting.read,
  shows_notice: false,
  on.outside_change: forget_history(),
)

// Each text that the browser has in place of answers, but that can't be read.
pub var unread = find_unread()

live other_tabs = storage.watch(store_key, on.outside_change: @unread = find_unread())

// The recordings that were open before and after a step of Undo, by their numbers.
data Trip { from: Int, to: Int }

// A shelf, and the step that led to it.
data Version { shelf: Shelf, trip: Trip }

var history = History<Version>.new(max_steps: 200)
var last_trip = Trip { from: 0, to: 0 }

// The answers from before the step of Undo that's still open, if there is one.
var step_start: Dossier? = none

pub live is_unreadable = @store.is_unreadable
pub live is_unsaved = @store.has_failed
pub live can_undo = @history.can_undo()
pub live can_redo = @history.can_redo()

pub live shelf = @store.value

// Each tab has its own recording open, which it keeps through a reload.
live chosen = storage.slot("open", 0, area: :session, shows_notice: false)

pub live index = @shelf.index_of(@chosen.value) else 0
pub live number = @shelf.recordings[@index].number
pub live shelved = @shelf.spread()
pub live dossier = @shelved[@index].dossier
pub live advised = advise_all(@shelved, today.date)
pub live name = @shelved[@index].name
pub live advice = @advised[@index].advice
pub live length = @dossier.reel.length()

// Changes that are ongoing, as in typing or dragging, make one step of Undo until `end_step`.
// Returns false if the change was refused.
pub fn change(make_change: fn(edit Dossier), is_ongoing: Bool = false) -> ignorable Bool {
  // Another tab's change to another recording is no obstacle.
  (shown, before) = (@number, copy @dossier)
  @store.read_again()
  if @number != shown or @dossier != before { return refuse() }

  var draft = copy before, changed = copy @shelf
  make_change(edit draft)
  changed.put(@index, draft)
  is_same_step = is_ongoing and @step_start is not none
  if commit(changed, @number, is_new_step: not is_same_step) and not is_same_step {
    @step_start = if is_ongoing { before } else { none }
  }

  true
}

// Changes the shelf as one step, unless it's no longer the one that was shown. The change returns
// the number of the recording to open.
pub fn change_shelf(take shown: Shelf, make_change: fn(edit Shelf) -> Int) -> Bool {
  @store.read_again()
  if @shelf != shown { return refuse() }

  var changed = copy shown
  to = make_change(edit changed)
  end_step()
  _ = commit(changed, to)
  true
}

// Returns false if there was nothing to save.
fn commit(draft: Shelf, to: Int, is_new_step: Bool = true) -> Bool {
  changed = vetted(draft) else panic("the fields keep every range inside the recording")
  if changed == @shelf { return false }

  if is_new_step {
    @history.record(Version { shelf: @shelf, trip: @last_trip })
    @last_trip = Trip { from: @number, to }
  }

  open(to)
  save(changed)
  true
}

// A change is meant for the answers that were shown. If another tab has saved others since, it
// could land on the wrong stretch or recording, so this tells the archivist that it's refused.
fn refuse() -> Bool {
  toasts.show("Another tab has changed these answers, so that wasn't done.", kind: :error)
  false
}

// An ongoing change that replaces the others in its step, so that only where a drag ends counts.
pub fn change_afresh(make_change: fn(edit Dossier)) {
  change(it => {
    if @step_start is some(start) { it = copy start }
    make_change(edit it)
  }, is_ongoing: true)
}

// Answers that `vetting.read` would refuse would all be lost at the next reload.
fn save(shelf: Shelf) {
  proved require is_sound(shelf)

  // A tab that was asleep may not have heard of an unreadable text.
  if @store.is_unreadable { @unread = find_unread() }

  // After a failed save the store stops following other tabs, and `set` would erase their changes.
  // With nothing there to erase, `set` is right, since `change` would put back a discarded text.
  if Storage.get(:local, store_key) is none {
    @store.set(shelf)
  } else {
    @store.change(it => it = copy shelf)
  }

  @spare_policy.set(shelf.policy)
}

pub fn change_matter(id: Int, make_change: fn(edit Matter), is_ongoing: Bool = false) {
  change(
    it => if edit it.matters.get(id) is some(matter) { make_change(edit matter) },
    is_ongoing: is_ongoing,
  )
}

pub fn open(number: Int) {
  if number == @number { return }
  choose(number)
  end_step()
  playhead.seek(0)
  outlook.look_ahead(none)
}

fn choose(number: Int) { @chosen.set(number) }

// A tab that has fallen back on the first recording stays there, whatever other tabs do next.
task stay_on_recording {
  restart on @number, @chosen.value

  if @chosen.value != @number { choose(@number) }
}

pub fn end_step() { @step_start = none }

pub fn undo() { travel(:back) }

pub fn redo() { travel(:forward) }

type Direction = back | forward

fn travel(direction: Direction) {
  is_back = direction is :back
  end_step()
  @store.read_again()
  var version = Version { shelf: @shelf, trip: @last_trip }
  has_moved = if is_back { @history.undo(edit version) } else { @history.redo(edit version) }
  if not has_moved { return }

  // The periods are no one recording's.
  if Shelf { ..version.shelf, policy: @shelf.policy } != @shelf {
    open(if is_back { @last_trip.from } else { version.trip.to })
  }

  @last_trip = version.trip
  save(vetted(version.shelf) else panic("the history has only answers that were in use"))
}

// Undoing past another tab's change would erase it, even if it was a new hold.
fn forget_history() {
  @history.clear()
  end_step()
}

// An unreadable text stays under the store's key until the next save, when the store copies it to
// "dossier.unread", or to "dossier.unread.2" and so on if that's taken.
fn unread_keys() -> List<Text> {
  copies = Storage.keys(:local).filter(key => key.starts_with("{store_key}.unread"))
  is_unmoved = Storage.get(:local, store_key) is some(text) and vetting.read(text) is none
  if is_unmoved { copies + [store_key] } else { copies }
}

fn find_unread() -> List<Text> {
  Set.of(unread_keys().filter_map(key => Storage.get(:local, key))).keys()
}

pub fn discard_unread(text: Str) {
  shown = copy @store.value
  keys = unread_keys().filter(key => Storage.get(:local, key) == text)
  for key in keys { erase(key) }

  // Changes that had no room to be saved beside that text would otherwise go with it.
  if keys.has(store_key) { save(vetted(shown) else panic("those answers were in use")) }
  @unread = find_unread()
}

fn erase(key: Str) { _ = Storage.set(:local, key, none) }
