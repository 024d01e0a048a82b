// The checks that refuse a call. A call makes all of its checks before it changes anything.

part of excerpts

fn check_range(start: Int, end: Int, size: Int) fails Refusal {
  if not 0 <= start <= end <= size { fail :bad_range(BadRange { start, end, size }) }
}

fn check_count(count: Int) fails Refusal {
  if count < 0 { fail :negative_count(count) }
}

fn Sequence.check_source(self, source: SourceId) fails Refusal {
  if not 0 <= source.index < @sources.size { fail :unknown_source(source) }
}

fn Sequence.check_no_group(self) fails Refusal {
  if @history.open_groups > 0 { fail :group_is_open }
}

fn Sequence.check_lock(self, index: Int) fails Refusal {
  proved require 0 <= index < @sources.size

  if @locks[index] { fail :locked_source(SourceId { index }) }
}

// Checks the source at index first, and each later one that shows an item before position end.
fn Sequence.check_edit_locks(self, first: Int, end: Int) fails Refusal {
  proved require 0 <= first < @sources.size and end <= @totals.total()
  spec base = @totals.starts[first]
  claim if fails why {
    why is :locked_source(named)
      and @has_lock(named)
      and (named.index == first or @shows_within(named.index, base, end))
  }

  claim every i, is_locked in @locks {
    if is_locked and (i == first or @shows_within(i, base, end)) {
      fails why and why is :locked_source(named) and named.index <= i
    }
  }

  @check_lock(first)
  for index in first + 1..@totals.reached(first, end) + 1 {
    if @locks[index] and @totals.size_of(index) > 0 { fail :locked_source(SourceId { index }) }
  }
}

// Checks each source that an undo or redo would write to.
fn Sequence.check_step_locks(self, direction: Direction) fails Refusal {
  proved require 0 <= @history.undo_count + direction.sign <= @history.step_count()
  spec locked = @lock_against_step(@history.next_step(direction))
  claim succeeds == (locked is none)
  claim if fails why { why.blames_lock(locked) }
  claim if succeeds {
    @history.spares(@locks, @history.undo_count + direction.sign)
  }

  if @history.first_locked(direction, @locks) is some(index) {
    fail :locked_source(SourceId { index })
  }
}
