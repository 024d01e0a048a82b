// Lemmas about the changes that calls report.

import ../change { Change, explains, is_report }
import ../layout { Layout, Span, are_sorted_and_disjoint }
import ./picking { pick }

// Changes still explain two lists when the same items are put in front of both.
pub proof fn with_head<T: Exact>(changes: [Change], before: [T], after: [T], base: Int, head: [T]) {
  require explains(changes, before, after, base)
  decreases changes.size
  claim explains(changes, head + before, head + after, base - head.size)

  if changes.last() is some(last) {
    at = last.position - base
    cut = before.size - (after.size - at - last.inserted) - last.removed
    with_head(changes[..changes.size - 1], before[..cut], after[..at], base, head)
  }
}

// What `report` returns explains the replacement of one range.
pub proof fn one_range<T: Exact>(
  changes: [Change],
  before: [T],
  base: Int,
  start: Int,
  end: Int,
  inserted: [T],
) {
  require 0 <= start <= end <= before.size
  require is_report(changes, base + start, end - start, inserted.size)
  claim explains(changes, before, before[..start] + inserted + before[end..], base)
}

// Two reports explain the removal of both ends of a range, where kept_start and kept_end bound the
// rest.
pub proof fn both_ends<T: Exact>(
  first: [Change],
  second: [Change],
  before: [T],
  base: Int,
  start: Int,
  kept_start: Int,
  kept_end: Int,
  end: Int,
) {
  require 0 <= start <= kept_start <= kept_end <= end <= before.size
  require is_report(first, base + start, kept_start - start, 0)
  require is_report(second, base + start + kept_end - kept_start, end - kept_end, 0)

  spec middle = before[..start] + before[kept_start..kept_end]
  claim explains(first + second, before, middle + before[end..], base)
}

// One insertion for each hidden range explains showing them. This says so of the first `count`, and
// the items up to an offset that comes before the next.
pub proof fn ranges_are_inserted<T: Exact>(
  items: [T],
  before: Layout,
  after: Layout,
  ranges: [Span],
  changes: [Change],
  base: Int,
  count: Int,
  offset: Int,
) {
  require are_sorted_and_disjoint(ranges)
    and changes.size == ranges.size
    and 0 <= count <= ranges.size
    and 0 <= offset <= items.size
  require every at in 0..items.size {
    if any range in ranges { range.has(at) } {
      after.shows(at) and not before.shows(at)
    } else {
      after.shows(at) == before.shows(at)
    }
  }

  require every i, range in ranges {
    changes[i].position == base + pick(items, after, true, 0, range.start).size
      and changes[i].removed == 0
      and changes[i].inserted == range.end - range.start
  }

  require count == 0 or ranges[count - 1].end <= offset
  require count == ranges.size or offset <= ranges[count].start
  decreases count
  claim explains(
    changes[..count],
    pick(items, before, true, 0, offset),
    pick(items, after, true, 0, offset),
    base,
  )

  end = if count == 0 { 0 } else { ranges[count - 1].end }
  if count > 0 {
    start = ranges[count - 1].start
    ranges_are_inserted(items, before, after, ranges, changes, base, count - 1, start)

    picking.pick_run(items, before, false, start, end)
    picking.pick_run(items, after, true, start, end)
    picking.pick_splits(items, before, true, 0, start, end)
    picking.pick_splits(items, after, true, 0, start, end)
  }

  picking.pick_moved(items, before, items, after, true, end, offset, 0)
  picking.pick_splits(items, before, true, 0, end, offset)
  picking.pick_splits(items, after, true, 0, end, offset)
}
