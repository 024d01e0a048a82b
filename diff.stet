// Works out the net changes of many replacements, which may be in any order and may overlap.

import ./change { Change, are_apart, explains, report }

// Some neighboring items that were left in place, with their positions before and after.
data Run { old_start: Int, new_start: Int, size: Int }

// The two lists that a diff is between. Only proofs keep them, so they take no memory.
pub spec data Lists<T: Owned + Copy> { before: List<T>, after: List<T> }

// How a list has changed, as the runs that were left in place, from left to right. None is empty.
pub type Diff<T: Owned + Copy> {
  runs: List<Run>,
  old_size: Int,
  new_size: Int,
  pub readonly lists: ProofOnly<Lists<T>>,
}
  claim @old_size == @lists.before.size and @new_size == @lists.after.size
  claim are_kept(@runs, @lists.before, @lists.after)

pub fn Diff.unchanged(size: Int, lists: ProofOnly<Lists<T>>) -> Diff<T> {
  proved require size == lists.before.size and identical(lists.before, lists.after)
  claim identical(result.lists, lists)

  Diff.of_replacement(size, size, size, 0, lists)
}

// In a list of this size, the positions from start up to end were replaced by count items.
pub fn Diff.of_replacement(
  size: Int,
  start: Int,
  end: Int,
  count: Int,
  lists: ProofOnly<Lists<T>>,
) -> Diff<T> {
  proved require 0 <= start <= end <= size and size == lists.before.size
  proved require start <= start + count <= lists.after.size <= Int.max_value()
  proved require identical(lists.before[..start], lists.after[..start])
  proved require identical(lists.before[end..], lists.after[start + count..])
  claim identical(result.lists, lists)

  var runs = List<Run>()
  if start > 0 { runs.push(Run { old_start: 0, new_start: 0, size: start }) }
  if end < size {
    runs.push(Run { old_start: end, new_start: start + count, size: size - end })
  }

  Diff { runs, old_size: size, new_size: start + count + (size - end), lists }
}

// Returns the net effect of one or more diffs that were made in turn. They're combined in pairs,
// since adding them one at a time would take quadratic time.
pub fn Diff.of_series(take diffs: List<Diff<T>>) -> Diff<T> {
  proved require not diffs.is_empty() and is_series(diffs)
  spec before = (old diffs)[0].lists.before
  spec after = (old diffs)[old diffs.size - 1].lists.after
  claim identical(result.lists.before, before) and identical(result.lists.after, after)

  while diffs.size > 1 {
    invariant not diffs.is_empty() and is_series(diffs)
    invariant identical(diffs[0].lists.before, before)
      and identical(diffs[diffs.size - 1].lists.after, after)
    decreases diffs.size

    var pairs = List<Diff<T>>()
    for i in 0..diffs.size / 2 {
      invariant if i > 0 {
        identical(pairs[0].lists.before, before)
          and identical(pairs[i - 1].lists.after, diffs[2 * i - 1].lists.after)
      }

      pairs.push(diffs[2 * i].followed_by(diffs[2 * i + 1]))
    }

    if diffs.size % 2 == 1 { pairs.push(diffs[diffs.size - 1]) }
    diffs = pairs
  }

  diffs.remove(0)
}

// An item is left in place if both diffs leave it in place.
fn Diff.followed_by(self, next: Diff<T>) -> Diff<T> {
  proved require identical(@lists.after, next.lists.before)
  claim identical(result.lists.before, @lists.before)
    and identical(result.lists.after, next.lists.after)

  var runs = List<Run>(), i = 0, j = 0
  spec var done = 0
  while i < @runs.size and j < next.runs.size {
    // Each run so far has the same items before the first diff and after the second.
    invariant are_kept(runs, @lists.before, next.lists.after)

    // The runs so far end before any that's still to be found.
    invariant runs.is_empty()
      or (runs.last() is some(last)
        and (every run in @runs[i..] {
          last.old_end() <= run.old_start + max(done - run.new_start, 0)
        })
        and (every run in next.runs[j..] {
          last.new_end() <= run.new_start + max(done - run.old_start, 0)
        })
        and ((every run in @runs[i..] { done <= run.new_start })
          or (every run in next.runs[j..] { done <= run.old_start })))
    decreases @runs.size - i + next.runs.size - j

    first = @runs[i]
    second = next.runs[j]
    start = max(first.new_start, second.old_start)
    end = min(first.new_start + first.size, second.old_start + second.size)
    if start < end {
      old_start = first.old_start + (start - first.new_start)
      new_start = second.new_start + (start - second.old_start)
      runs.push(Run { old_start, new_start, size: end - start })
      spec done = end
    }

    if end == first.new_start + first.size { i += 1 } else { j += 1 }
  }

  Diff {
    runs,
    old_size: @old_size,
    new_size: next.new_size,
    lists: proof_only(Lists { before: @lists.before, after: next.lists.after }),
  }
}

// Makes this the diff of two lists that are laid end to end.
pub fn Diff.append(edit self, other: Diff<T>) {
  spec joined = Lists {
    before: old @lists.before + other.lists.before,
    after: old @lists.after + other.lists.after,
  }

  proved require joined.before.size <= Int.max_value() and joined.after.size <= Int.max_value()
  claim identical(@lists, joined)

  @runs += other.runs.map(run => {
    Run { ..run, old_start: @old_size + run.old_start, new_start: @new_size + run.new_start }
  })

  @old_size += other.old_size
  @new_size += other.new_size
  @lists = proof_only(joined)
}

// Reports what's between the runs.
pub fn Diff.changes(self) -> List<Change> {
  claim explains(result, @lists.before, @lists.after, 0) and are_apart(result)

  var changes = List<Change>(), old_end = 0, new_end = 0
  for i, run in @runs {
    invariant old_end == if i == 0 { 0 } else { @runs[i - 1].old_end() }
    invariant new_end == if i == 0 { 0 } else { @runs[i - 1].new_end() }
    invariant explains(changes, @lists.before[..old_end], @lists.after[..new_end], 0)
      and are_apart(changes)
    invariant every change in changes { change.position + change.inserted < new_end }

    changes += report(new_end, run.old_start - old_end, run.new_start - new_end)
    old_end = run.old_start + run.size
    new_end = run.new_start + run.size
  }

  changes + report(new_end, @old_size - old_end, @new_size - new_end)
}

// The claims above are written in terms of these definitions, which are never compiled.

spec fn Run.old_end(self) -> Int { @old_start + @size }

spec fn Run.new_end(self) -> Int { @new_start + @size }

// Whether the runs are in order, and each has the same items in before and after.
spec fn are_kept<T: Exact>(runs: [Run], before: [T], after: [T]) -> Bool {
  opaque

  every j, run in runs {
    0 <= run.old_start < run.old_end() <= before.size
      and 0 <= run.new_start < run.new_end() <= after.size
      and identical(before[run.old_start..run.old_end()], after[run.new_start..run.new_end()])
      and every i in 0..j {
        runs[i].old_end() <= run.old_start and runs[i].new_end() <= run.new_start
      }
  }
}

// Whether each diff starts from what the previous one left.
pub spec fn is_series<T: Owned + Copy>(diffs: [Diff<T>]) -> Bool {
  every i in 1..diffs.size { identical(diffs[i].lists.before, diffs[i - 1].lists.after) }
}
