// Definitions for claims about locks.

part of excerpts

pub spec fn Sequence.has_lock(self, source: SourceId) -> Bool { @locks.get(source.index) == true }

// Whether each source that was locked before has all the items that it had, shown or hidden.
pub spec fn Sequence.keeps_locked_items(self, before: Sequence<T>) -> Bool {
  before.sources.size <= @sources.size and every i, source in before.sources {
    if before.locks[i] { identical(@sources[i].items, source.items) }
  }
}

// Whether the source at an index would lose an item or gain one, if a range of the combined
// sequence were replaced by count items.
spec fn Sequence.would_change(
  self,
  index: Int,
  start: Int,
  end: Int,
  count: Int,
  side: Side,
) -> Bool {
  @shows_within(index, start, end)
    or (count > 0 and any target: Excerpt {
      @is_chosen(target, start, side) and target.source.index == index
    })
}

// The index of the first locked source that such an edit would change.
pub spec fn Sequence.lock_against_edit(self, start: Int, end: Int, count: Int, side: Side) -> Int? {
  opaque

  claim if result is some(found) {
    @locks.get(found) == true and @would_change(found, start, end, count, side)
  }

  claim every i, is_locked in @locks {
    if is_locked and @would_change(i, start, end, count, side) {
      result is some(found) and found <= i
    }
  } by {
    prove range_list(0, @locks.size)[i] == i
  }

  range_list(0, @locks.size)
    .find_where(i => @locks.get(i) == true and @would_change(i, start, end, count, side))
}

// The index of the first locked source that has a piece of the step of this number.
pub spec fn Sequence.lock_against_step(self, step: Int) -> Int? {
  opaque

  claim if result is some(found) {
    @locks.get(found) == true and @history.has_piece(step, found)
  }

  claim every i, is_locked in @locks {
    if is_locked and @history.has_piece(step, i) { result is some(found) and found <= i }
  } by {
    prove range_list(0, @locks.size)[i] == i
  }

  range_list(0, @locks.size).find_where(i => @locks.get(i) == true and @history.has_piece(step, i))
}
