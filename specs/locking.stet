// Definitions for claims about locks.

part of excerpts

pub spec fn Sequence.has_lock(self, source: SourceId) -> Bool { @locks.get(source.index) == true }

// Whether each source that was locked before has all the items that it had, shown or hidden.
pub spec fn Sequence.keeps_locked_items(self, before: Sequence<T>) -> Bool {
  before.sources.size <= @sources.size and every i, source in before.sources {
    if before.locks[i] { identical(@sources[i].items, source.items) }
  }
}

// The index of the first locked source among those that a call would write to.
spec fn Sequence.first_lock(self, is_written: fn(Int) -> Bool) -> Int? {
  opaque

  claim if result is some(found) { @locks.get(found) == true and is_written(found) }
  claim every i, is_locked in @locks {
    if is_locked and is_written(i) { result is some(found) and found <= i }
  } by {
    // The prover only considers the items of a list that something mentions.
    prove range_list(0, @locks.size)[i] == i
  }

  // `find_where` passes items and not their indexes, so this searches a list of the indexes.
  range_list(0, @locks.size).find_where(i => @locks.get(i) == true and is_written(i))
}

// Whether the source at an index would lose an item or gain one, if a range of the combined
// sequence were replaced by count items.
spec fn Sequence.would_change(
  self,
  index: Int,
  start: Int,
  end: Int,
  count: Int,
  side: Side,
) -> Bool {
  @shows_within(index, start, end)
    or (count > 0 and any target: Excerpt {
      @is_chosen(target, start, side) and target.source.index == index
    })
}

// The index of the first locked source that such an edit would change.
pub spec fn Sequence.lock_against_edit(self, start: Int, end: Int, count: Int, side: Side) -> Int? {
  @first_lock(index => @would_change(index, start, end, count, side))
}

// The index of the first locked source that has a piece of the step of this number.
pub spec fn Sequence.lock_against_step(self, step: Int) -> Int? {
  @first_lock(index => @history.has_piece(step, index))
}
