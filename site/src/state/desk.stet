// The recording that's open, today's advice on it, and the way that answers are changed. A change
// is made to a copy, after catching up with other tabs, and then goes through `commit`.
import storage
import widgets/toasts
import ../rules/dossier { Dossier, Matter }
import ../rules/shelf { Shelf }
import ../rules/shelf_advice { advise_all }
import ../rules/vetting { vetted }
import ./history
import ./outlook
import ./playhead
import ./store
import ./today

// Each tab has its own recording open, which it keeps through a reload.
live chosen = storage.slot("open", 0, area: :session, shows_notice: false)

pub live index = store.shelf.index_of(@chosen.value) else 0
pub live number = store.shelf.recordings[@index].number
pub live shelved = store.shelf.spread()
pub live dossier = @shelved[@index].dossier
pub live advised = advise_all(@shelved, today.date)
pub live name = @shelved[@index].name
pub live advice = @advised[@index].advice
pub live length = @dossier.reel.length()

pub fn open(number: Int) {
  if number == @number { return }
  choose(number)
  history.end_step()
  playhead.seek(0)
  outlook.look_ahead(none)
}

fn choose(number: Int) { @chosen.set(number) }

// A tab that has fallen back on the first recording stays there, whatever other tabs do next.
task stay_on_recording {
  restart on @number, @chosen.value

  if @chosen.value != @number { choose(@number) }
}

// Changes that are ongoing, as in typing or dragging, make one step of Undo until that's ended.
// Returns false if the change was refused.
pub fn change(make_change: fn(edit Dossier), is_ongoing: Bool = false) -> ignorable Bool {
  // Another tab's change to another recording is no obstacle.
  (shown, before) = (@number, copy @dossier)
  store.catch_up()
  if @number != shown or @dossier != before { return refuse() }

  var draft = copy before, changed = copy store.shelf
  make_change(edit draft)
  changed.put(@index, draft)
  is_same_step = is_ongoing and history.step_start is not none
  if commit(changed, @number, is_new_step: not is_same_step) and not is_same_step {
    if is_ongoing { history.leave_step_open(before) } else { history.end_step() }
  }

  true
}

pub fn change_matter(id: Int, make_change: fn(edit Matter), is_ongoing: Bool = false) {
  change(
    it => if edit it.matters.get(id) is some(matter) { make_change(edit matter) },
    is_ongoing: is_ongoing,
  )
}

// An ongoing change that replaces the others in its step, so that only where a drag ends counts.
pub fn change_afresh(make_change: fn(edit Dossier)) {
  change(it => {
    if history.step_start is some(start) { it = copy start }
    make_change(edit it)
  }, is_ongoing: true)
}

// Changes the shelf as one step, unless it's no longer the one that was shown. The change returns
// the number of the recording to open.
pub fn change_shelf(take shown: Shelf, make_change: fn(edit Shelf) -> Int) -> Bool {
  store.catch_up()
  if store.shelf != shown { return refuse() }

  var changed = copy shown
  to = make_change(edit changed)
  history.end_step()
  _ = commit(changed, to)
  true
}

// Vets the changed shelf, records the step and saves it. Returns false if nothing has changed.
fn commit(draft: Shelf, to: Int, is_new_step: Bool = true) -> Bool {
  changed = vetted(draft) else panic("the fields keep every range inside the recording")
  if changed == store.shelf { return false }

  if is_new_step { history.record_step(to) }
  open(to)
  store.save(changed)
  true
}

// A change is meant for the answers that were shown. If another tab has saved others since, it
// could land on the wrong stretch or recording, so this tells the archivist that it's refused.
fn refuse() -> Bool {
  toasts.show("Another tab has changed these answers, so that wasn't done.", kind: :error)
  false
}
