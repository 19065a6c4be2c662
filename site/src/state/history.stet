// Undo and Redo, which cover the whole shelf.
import extra/undo { History }
import ../rules/dossier { Dossier }
import ../rules/shelf { Shelf }
import ../rules/vetting { vetted }
import ./desk
import ./store

// The recordings that were open before and after a step, by their numbers.
data Trip { from: Int, to: Int }

// A shelf, and the step that led to it.
data Version { shelf: Shelf, trip: Trip }

var versions = History<Version>.new(max_steps: 200)
var last_trip = Trip { from: 0, to: 0 }

// The answers from before the step that's still open, as it is while typing or dragging.
internal var step_start: Dossier? = none

pub live can_undo = @versions.can_undo()
pub live can_redo = @versions.can_redo()

// Begins a step from the shelf as it is now. `to` is the recording that will be open after it.
internal fn record_step(to: Int) {
  @versions.record(Version { shelf: store.shelf, trip: @last_trip })
  @last_trip = Trip { from: desk.number, to }
}

internal fn leave_step_open(take before: Dossier) { @step_start = before }

pub fn end_step() { @step_start = none }

// Undoing past another tab's change would erase it, even if it was a new hold.
internal fn forget() {
  @versions.clear()
  end_step()
}

pub fn undo() { travel(:back) }

pub fn redo() { travel(:forward) }

type Direction = back | forward

fn travel(direction: Direction) {
  is_back = direction is :back
  end_step()
  store.catch_up()
  var version = Version { shelf: store.shelf, trip: @last_trip }
  has_moved = if is_back { @versions.undo(edit version) } else { @versions.redo(edit version) }
  if not has_moved { return }

  // The periods are no one recording's.
  if Shelf { ..version.shelf, policy: store.shelf.policy } != store.shelf {
    desk.open(if is_back { @last_trip.from } else { version.trip.to })
  }

  @last_trip = version.trip
  store.save(vetted(version.shelf) else panic("the history has only answers that were in use"))
}
