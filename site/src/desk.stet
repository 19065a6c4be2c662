// The dossier that's open, which is saved in the browser, and the advice on it.
import locale
import storage
import time { Date }
import extra/undo { History }
import widgets/toasts
import ./rules/advice { advise }
import ./rules/dossier { Dossier, Matter, clips_fit, has_no_early_date }
import ./rules/policy { Policy }
import ./rules/sample { sample_dossier }

const store_key = "dossier"

// A copy of the archive's periods, so that they don't change if the answers can't be read.
live spare_policy = storage.slot("periods", Policy {}, shows_notice: false)

live store = storage.slot(
  store_key,
  Dossier { ..sample_dossier(), policy: @spare_policy.value },
  from_text: Dossier.read,
  on.outside_change: forget_history(),
)

// Each text that the browser has in place of answers, but that can't be read.
pub var unread = find_unread()

live other_tabs = storage.watch(store_key, on.outside_change: @unread = find_unread())

var history = History<Dossier>.new(max_steps: 200)

// The answers from before the step of Undo that's still open, if there is one.
var step_start: Dossier? = none

pub live is_unreadable = @store.is_unreadable
pub live can_undo = @history.can_undo()
pub live can_redo = @history.can_redo()

pub var today = current_day()

pub live dossier = @store.value
pub live advice = advise(@dossier, @today)
pub live length = @dossier.reel.length()

var forecast_day: Date? = none

// The board can look ahead to a later day. The tables and downloads, which someone might act on,
// always give today's advice.
pub live outlook = advise(@dossier, max(@forecast_day else @today, @today))
pub live is_forecast = @outlook.today > @today

// This starts inside the sample's hold, where the most clocks overlap.
var wanted_second = 49 * 60

// The second that's being looked at. It stays inside the recording, even if that gets shorter.
pub live playhead = @wanted_second.clamp(0, @length - 1)

// Changes that are ongoing, as in typing or dragging, make one step of Undo until `end_step`.
// Returns false if the change was refused.
pub fn change(make_change: fn(edit Dossier), is_ongoing: Bool = false) -> ignorable Bool {
  var draft = copy @store.value
  if not is_current(draft) { return false }

  make_change(edit draft)
  changed = draft.vetted() else panic("the fields keep every range inside the recording")
  if changed == @store.value { return true }

  if not is_ongoing or @step_start is none {
    @history.record(@store.value)
    @step_start = if is_ongoing { @store.value } else { none }
  }

  save(changed)
  true
}

// A change is meant for the answers that were shown. If another tab has saved others since, it
// could land on the wrong stretch or recording, so this tells the archivist that it's refused.
pub fn is_current(take shown: Dossier) -> Bool {
  @store.read_again()
  if @store.value == shown { return true }

  toasts.show("Another tab has changed these answers, so that wasn't done.", kind: :error)
  false
}

// An ongoing change that replaces the others in its step, so that only where a drag ends counts.
pub fn change_afresh(make_change: fn(edit Dossier)) {
  change(it => {
    if @step_start is some(start) { it = copy start }
    make_change(edit it)
  }, is_ongoing: true)
}

// Answers that `Dossier.read` would refuse would all be lost at the next reload.
fn save(dossier: Dossier) {
  proved require clips_fit(dossier) and has_no_early_date(dossier)

  // A tab that was asleep may not have heard of an unreadable text.
  if @store.is_unreadable { @unread = find_unread() }
  @store.set(dossier)
  @spare_policy.set(dossier.policy)
}

pub fn change_matter(id: Int, make_change: fn(edit Matter), is_ongoing: Bool = false) {
  change(
    it => if edit it.matters.get(id) is some(matter) { make_change(edit matter) },
    is_ongoing: is_ongoing,
  )
}

pub fn end_step() { @step_start = none }

pub fn undo() { travel((steps, it) => steps.undo(edit it)) }

pub fn redo() { travel((steps, it) => steps.redo(edit it)) }

fn travel(step: fn(edit History<Dossier>, edit Dossier) -> Bool) {
  end_step()
  @store.read_again()
  var changed = copy @store.value
  if step(edit @history, edit changed) {
    save(changed.vetted() else panic("the history has only answers that were in use"))
  }
}

// Undoing past another tab's change would erase it, even if it was a new hold.
fn forget_history() {
  @history.clear()
  end_step()
}

// An unreadable text stays under the store's key until the next save, when the store copies it to
// "dossier.unread", or to "dossier.unread.2" and so on if that's taken.
fn unread_keys() -> List<Text> {
  copies = Storage.keys(:local).filter(key => key.starts_with("{store_key}.unread"))
  is_unmoved = Storage.get(:local, store_key) is some(text) and Dossier.read(text) is none
  if is_unmoved { copies + [store_key] } else { copies }
}

fn find_unread() -> List<Text> {
  Set.of(unread_keys().filter_map(key => Storage.get(:local, key))).keys()
}

pub fn discard_unread(text: Str) {
  shown = copy @store.value
  keys = unread_keys().filter(key => Storage.get(:local, key) == text)
  for key in keys { erase(key) }

  // Changes that had no room to be saved beside that text would otherwise go with it.
  if keys.has(store_key) { save(shown.vetted() else panic("those answers were in use")) }
  @unread = find_unread()
}

fn erase(key: Str) { _ = Storage.set(:local, key, none) }

pub fn look_ahead(day: Date?) { @forecast_day = day }

pub fn seek(second: Int) { @wanted_second = second }

fn current_day() -> Date { locale.local_date(Clock.now()) else time.date(Clock.now()) }

// A tab may be left open overnight, while a period runs out.
task follow_calendar {
  loop {
    await sleep(1m)
    @today = current_day()
  }
}
