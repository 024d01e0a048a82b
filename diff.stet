// Works out the net changes of many replacements, which may be in any order and may overlap.

import ./change { Change, report }

// Some neighboring items that were left in place, with their positions before and after.
data Run { old_start: Int, new_start: Int, size: Int }

// How a list has changed, as the runs that were left in place, from left to right. None is empty.
pub type Diff { runs: List<Run>, old_size: Int, new_size: Int }

pub fn Diff.unchanged(size: Int) -> Diff { Diff.of_replacement(size, size, size, 0) }

// In a list of this size, the positions from start up to end were replaced by count items.
pub fn Diff.of_replacement(size: Int, start: Int, end: Int, count: Int) -> Diff {
  var runs = List<Run>()
  if start > 0 { runs.push(Run { old_start: 0, new_start: 0, size: start }) }
  if end < size {
    runs.push(Run { old_start: end, new_start: start + count, size: size - end })
  }

  Diff { runs, old_size: size, new_size: start + count + (size - end) }
}

// Returns the net effect of one or more diffs that were made in turn. They're combined in pairs,
// since adding them one at a time would take quadratic time.
pub fn Diff.of_series(take diffs: List<Diff>) -> Diff {
  while diffs.size > 1 {
    decreases diffs.size

    var pairs = List<Diff>()
    for i in 0..diffs.size / 2 { pairs.push(diffs[2 * i].followed_by(diffs[2 * i + 1])) }
    if diffs.size % 2 == 1 { pairs.push(diffs[diffs.size - 1]) }
    diffs = pairs
  }

  diffs.remove(0)
}

// An item is left in place if both diffs leave it in place.
fn Diff.followed_by(self, next: Diff) -> Diff {
  var runs = List<Run>(), i = 0, j = 0
  while i < @runs.size and j < next.runs.size {
    decreases @runs.size - i + next.runs.size - j

    first = @runs[i]
    second = next.runs[j]
    start = max(first.new_start, second.old_start)
    end = min(first.new_start + first.size, second.old_start + second.size)
    if start < end {
      old_start = first.old_start + (start - first.new_start)
      new_start = second.new_start + (start - second.old_start)
      runs.push(Run { old_start, new_start, size: end - start })
    }

    if end == first.new_start + first.size { i += 1 } else { j += 1 }
  }

  Diff { runs, old_size: @old_size, new_size: next.new_size }
}

// Makes this the diff of two lists that are laid end to end.
pub fn Diff.append(edit self, other: Diff) {
  for Run { old_start, new_start, size } in other.runs {
    @runs.push(Run { old_start: @old_size + old_start, new_start: @new_size + new_start, size })
  }

  @old_size += other.old_size
  @new_size += other.new_size
}

// Reports what's between the runs.
pub fn Diff.changes(self) -> List<Change> {
  var changes = List<Change>(), old_end = 0, new_end = 0
  for run in @runs {
    changes += report(new_end, run.old_start - old_end, run.new_start - new_end)
    old_end = run.old_start + run.size
    new_end = run.new_start + run.size
  }

  changes + report(new_end, @old_size - old_end, @new_size - new_end)
}
