// What it means to read several sources one after another, and the lemmas about that.

import ../change { Change, explains }
import ../source { Source }
import ../totals { Totals }
import ./reporting

// The shown items of each source in turn.
pub spec fn joined<T: Owned + Copy>(sources: [Source<T>]) -> [T] {
  sources.flat_map(source => source.shown())
}

// Whether totals has the number of items that each source shows.
pub spec fn is_counted<T: Owned + Copy>(sources: [Source<T>], totals: Totals) -> Bool {
  totals.count() == sources.size and every i, source in sources {
    totals.starts[i + 1] == totals.starts[i] + source.layout.size()
  }
}

pub proof fn joined_splits<T: Owned + Copy>(sources: [Source<T>], index: Int) {
  require 0 <= index <= sources.size
  claim identical(joined(sources), joined(sources[..index]) + joined(sources[index..]))
}

pub proof fn joined_grows<T: Owned + Copy>(sources: [Source<T>], index: Int) {
  require 0 <= index < sources.size
  claim identical(joined(sources[..index + 1]), joined(sources[..index]) + sources[index].shown())
}

pub proof fn joined_is_counted<T: Owned + Copy>(sources: [Source<T>], totals: Totals, index: Int) {
  require is_counted(sources, totals) and 0 <= index <= sources.size
  decreases index
  claim joined(sources[..index]).size == totals.starts[index]

  if index > 0 { joined_is_counted(sources, totals, index - 1) }
}

// If no part is larger than its source, putting one of them right can't make the totals too large.
// This says so of the first `count` sources.
pub proof fn falls_short<T: Owned + Copy>(
  sources: [Source<T>],
  totals: Totals,
  index: Int,
  count: Int,
) {
  require totals.count() == sources.size
    and 0 <= index < sources.size
    and 0 <= count <= sources.size
  require every i, source in sources { totals.size_of(i) <= source.layout.size() }
  decreases count

  spec growth = if index < count { sources[index].layout.size() - totals.size_of(index) } else { 0 }
  claim totals.starts[count] + growth <= joined(sources[..count]).size

  if count > 0 { falls_short(sources, totals, index, count - 1) }
}

// Sources that have no excerpts take up no positions.
pub proof fn nothing_between<T: Owned + Copy>(
  sources: [Source<T>],
  totals: Totals,
  first: Int,
  stop: Int,
) {
  require is_counted(sources, totals) and 0 <= first <= stop <= sources.size
  require every i in first..stop { sources[i].layout.spans.is_empty() }
  decreases stop
  claim totals.starts[stop] == totals.starts[first]

  if first < stop { nothing_between(sources, totals, first, stop - 1) }
}

// A source's shown items can be found in the whole, at the position that the totals give.
pub proof fn source_is_joined<T: Owned + Copy>(sources: [Source<T>], totals: Totals, index: Int) {
  require is_counted(sources, totals) and 0 <= index < sources.size

  spec whole = joined(sources)
  claim whole.size == totals.total()
  claim identical(whole[..totals.starts[index]], joined(sources[..index]))
  claim identical(whole[totals.starts[index]..totals.starts[index + 1]], sources[index].shown())
  claim identical(whole[totals.starts[index + 1]..], joined(sources[index + 1..]))

  joined_is_counted(sources, totals, sources.size)
}

// Whether a source that starts at position base had its share of an edit of the combined sequence.
// The first source gets the new items, in its excerpt of this number. Later ones only lose items,
// and the rest are as they were.
pub spec fn has_its_share<T: Owned + Copy>(
  before: Source<T>,
  after: Source<T>,
  base: Int,
  is_first: Bool,
  number: Int,
  start: Int,
  end: Int,
  items: [T],
) -> Bool {
  stop = min(end - base, before.layout.size())
  if is_first {
    after.is_edit_of(before, number, start - base, stop, items)
  } else if start <= base and stop > 0 {
    after.is_edit_of(before, 0, 0, stop, [])
  } else {
    identical(after, before)
  }
}

// The shares add up to the whole edit. This says so of the sources up to an index.
pub proof fn shares_add_up<T: Owned + Copy>(
  before: [Source<T>],
  after: [Source<T>],
  totals: Totals,
  first: Int,
  number: Int,
  start: Int,
  end: Int,
  items: [T],
  index: Int,
) {
  require is_counted(before, totals) and after.size == before.size and 0 <= index <= before.size
  require 0 <= first < before.size and totals.starts[first] <= start <= totals.starts[first + 1]
  require start <= end <= totals.total()
  require every i in 0..before.size {
    has_its_share(before[i], after[i], totals.starts[i], i == first, number, start, end, items)
  }

  decreases index

  spec whole = joined(before)
  spec stop = totals.starts[index]
  claim identical(
    joined(after[..index]),
    if index <= first {
      whole[..stop]
    } else {
      whole[..start] + items + whole[min(end, stop)..stop]
    },
  )

  if index > 0 {
    shares_add_up(before, after, totals, first, number, start, end, items, index - 1)
    joined_grows(after, index - 1)
    source_is_joined(before, totals, index - 1)
  }
}

// The sources from first up to stop have gained no more than the edit's new items.
pub proof fn shares_are_counted<T: Owned + Copy>(
  before: [Source<T>],
  after: [Source<T>],
  totals: Totals,
  first: Int,
  number: Int,
  start: Int,
  end: Int,
  items: [T],
  stop: Int,
) {
  require is_counted(before, totals)
    and after.size == before.size
    and 0 <= first < stop <= before.size
  require every i in first..stop {
    has_its_share(before[i], after[i], totals.starts[i], i == first, number, start, end, items)
  }

  decreases stop
  claim after[first..stop].map(source => source.layout.size()).sum()
    <= totals.starts[stop] - totals.starts[first] + items.size

  if first < stop - 1 {
    shares_are_counted(before, after, totals, first, number, start, end, items, stop - 1)
  }
}

// If only one source has changed, what explains that one explains the whole.
pub proof fn one_source_changed<T: Owned + Copy>(
  before: [Source<T>],
  after: [Source<T>],
  totals: Totals,
  index: Int,
  changes: [Change],
) {
  require is_counted(before, totals) and after.size == before.size and 0 <= index < before.size
  require every i, source in after { i == index or identical(source, before[i]) }

  spec was = before[index].shown()
  spec now = after[index].shown()

  require explains(changes, was, now, totals.starts[index])

  claim explains(changes, joined(before), joined(after), 0)

  head = joined(before[..index])
  prove identical(after[..index], before[..index])
    and identical(after[index + 1..], before[index + 1..])
  joined_is_counted(before, totals, index)
  joined_grows(before, index)
  joined_splits(after, index + 1)
  reporting.with_head(changes, was, now, totals.starts[index], head)
}
