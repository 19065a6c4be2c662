// A recording, split into stretches that follow each other with no gap or overlap. Two stretches
// meet at an edge.
import json { Json }
import ./dates { plausible }
import ./footage { Footage }
import ./span { Second, Span }

// A stretch starts where the one before it ends.
pub data Stretch { end: Second, footage: Footage }

pub type Reel { pub readonly stretches: List<Stretch> }
  claim @stretches.size > 0 and @stretches[0].end > 0
  // allow(slow-guard): Stretches are split by hand, so there are dozens of them at most.
  claim every later in 0..@stretches.size {
    every earlier in 0..later { @stretches[earlier].end < @stretches[later].end }
  }

pub Reel is Json

pub fn Reel.new(length: Second) -> Reel {
  require length > 0

  Reel { stretches: [Stretch { end: length, footage: Footage {} }] }
}

pub fn Reel.length(self) -> Second { @stretches[@stretches.size - 1].end }

pub fn Reel.span(self, index: Int) -> Span {
  require 0 <= index < @stretches.size

  Span { from: if index == 0 { 0 } else { @stretches[index - 1].end }, to: @stretches[index].end }
}

// Returns the position of the stretch that has this second in it.
pub fn Reel.index_at(self, second: Int) -> Int {
  require 0 <= second < @length()
  claim 0 <= result < @stretches.size and @span(result).has(second)
  claim every other in 0..@stretches.size { @span(other).has(second) == (other == result) }

  @stretches.find_where(stretch => second < stretch.end) else panic("the last stretch ends later")
}

pub fn Reel.has_tick(self, matter: Int) -> Bool {
  @stretches.any(stretch => stretch.footage.matters.has(matter))
}

// An id for a matter that's to join those that are `listed`. Answers that the browser has kept may
// have a tick that names no matter. Its id is passed over too, or the new matter would concern that
// stretch alone.
pub fn Reel.free_id<T>(self, listed: Map<Int, T>) -> Int {
  claim not listed.has(result) and not @has_tick(result)

  var id = 1
  while listed.has(id) or @has_tick(id) { id += 1 }
  id
}

// No second has lost a tick or been given another clock, and added time isn't identified. Nor does
// a matter gain its first tick, which would stop it from covering the whole recording.
pub spec fn Reel.is_as_careful_as(self, before: Reel) -> Bool {
  keeps_answers = every index in 0..@stretches.size {
    every earlier in 0..before.stretches.size {
      if @span(index).overlaps(before.span(earlier)) {
        @stretches[index].footage.is_as_careful_as(before.stretches[earlier].footage)
      }
    }
  }

  asks_about_more = every stretch in @stretches {
    stretch.end <= before.length() or stretch.footage.subject is :unidentified
  }

  adds_no_tick = every id: Int {
    if @has_tick(id) { before.has_tick(id) }
  }

  @length() >= before.length() and keeps_answers and asks_about_more and adds_no_tick
}

pub fn Reel.describe(edit self, index: Int, change: fn(edit Footage)) {
  change(edit @stretches[index].footage)
}

pub fn Reel.forget_early_dates(edit self) {
  claim @stretches.size == old @stretches.size and every index, before in old @stretches {
    footage = Footage { ..before.footage, event: plausible(before.footage.event) }
    @stretches[index] == Stretch { ..before, footage }
  }

  for edit stretch in @stretches { stretch.footage.event = plausible(stretch.footage.event) }
}

pub fn Reel.keep_only_ticks(edit self, ids: [Int]) {
  for edit stretch in @stretches { stretch.footage.matters.retain(id => ids.has(id)) }
}

pub fn Reel.can_split(self, at: Int) -> Bool {
  0 < at < @length() and @stretches.all(stretch => stretch.end != at)
}

// An edge marks where the footage changes, so what follows it has to be identified afresh. Both
// halves keep their ticks.
pub fn Reel.split(edit self, at: Second) {
  claim @length() == old @length() and @is_as_careful_as(old self)

  if not @can_split(at) { return }
  index = @index_at(at)
  @stretches.insert(index, Stretch { end: at, footage: @stretches[index].footage })
  @stretches[index + 1].footage = Footage { matters: @stretches[index].footage.matters }
}

// Takes out the edge at the end of this stretch.
pub fn Reel.join(edit self, index: Int) {
  require 0 <= index < @stretches.size - 1
  claim @length() == old @length() and @is_as_careful_as(old self)

  first = @stretches.remove(index)
  @stretches[index].footage = first.footage.joined(@stretches[index].footage)
}

// The first and last places for the edge at the end of this stretch, leaving a second on each side.
pub fn Reel.room_for_edge(self, index: Int) -> (Second, Second) {
  require 0 <= index < @stretches.size - 1

  (@span(index).from + 1, @stretches[index + 1].end - 1)
}

// Moves the edge at the end of this stretch as near to `to` as its neighbors allow. It knows
// nothing of holds, so the page has to go through `Dossier.move_edge`.
internal fn Reel.move_edge(edit self, index: Int, to: Int) {
  require 0 <= index < @stretches.size - 1
  claim @length() == old @length()
  claim @stretches.size == old @stretches.size and every other, before in old @stretches {
    @stretches[other].footage == before.footage
      and (other == index or @stretches[other].end == before.end)
  }

  (first, last) = @room_for_edge(index)
  @stretches[index].end = to.clamp(first, last)
}

pub fn Reel.last_edge(self) -> Second { @span(@stretches.size - 1).from }

// Nobody has said what added time shows, so it isn't taken to be more of the last subject.
pub fn Reel.resize(edit self, length: Second) {
  require length > @last_edge()
  claim @length() == length
  claim if length >= old @length() { @is_as_careful_as(old self) }

  last = @stretches.size - 1
  if length > @length() and @stretches[last].footage.subject is not :unidentified {
    footage = Footage { matters: @stretches[last].footage.matters }
    @stretches.push(Stretch { end: length, footage })
  } else {
    @stretches[last].end = length
  }
}
