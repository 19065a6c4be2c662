// Keeps the shelf in the browser, which all its tabs share. `save` is the only way to write it.
import storage
import ../rules/dossier { Dossier }
import ../rules/policy { Policy }
import ../rules/sample { sample_dossier }
import ../rules/shelf { Shelf }
import ../rules/vetting { is_sound }
import ./history
import ./unread

// The key is older than the shelf, and may still have answers in the old format.
internal const shelf_key = "dossier"

// A copy of the archive's periods, so that they don't change if the answers can't be read.
live spare_policy = storage.slot("periods", Policy {}, shows_notice: false)

live slot = storage.slot(
  shelf_key,
  Shelf.of(Dossier { ..sample_dossier(), policy: @spare_policy.value }),
  from_text: vetting.read,
  shows_notice: false,
  on.outside_change: history.forget(),
)

pub live shelf = @slot.value
pub live is_unreadable = @slot.is_unreadable
pub live is_unsaved = @slot.has_failed

// Takes in whatever another tab has saved, even if this one hasn't yet heard of it.
internal fn catch_up() { @slot.read_again() }

// Answers that `vetting.read` would refuse would all be lost at the next reload.
internal fn save(shelf: Shelf) {
  proved require is_sound(shelf)

  // A tab that was asleep may not have heard of an unreadable text.
  if @slot.is_unreadable { unread.look_again() }

  // After a failed save the slot stops following other tabs, and `set` would erase their changes.
  // With nothing there to erase, `set` is right, since `change` would put back a discarded text.
  if Storage.get(:local, shelf_key) is none {
    @slot.set(shelf)
  } else {
    @slot.change(it => it = copy shelf)
  }

  @spare_policy.set(shelf.policy)
}
