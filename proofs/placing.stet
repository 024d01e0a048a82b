// Lemmas about where excerpts and their items are after an edit of the combined sequence.

part of excerpts

// If each source had its share of an edit, every border has moved as the whole edit says.
proof fn borders_move<T: Owned + Copy>(
  before: Sequence<T>,
  after: Sequence<T>,
  first: Int,
  number: Int,
  start: Int,
  end: Int,
  items: [T],
) {
  require before.touches(first, number, start) and start <= end <= before.totals.total()
  require after.sources.size == before.sources.size
  require every i, source in before.sources {
    has_its_share(
      source,
      after.sources[i],
      before.totals.starts[i],
      i == first,
      number,
      start,
      end,
      items,
    )
  }

  claim every i, source in before.sources {
    after.sources[i].layout.has_gaps_of(source.layout) and every n in 0..=source.layout.spans.size {
      was = before.border(i, n)
      is_later = i > first or (i == first and n > number)
      after.border(i, n) == if is_later { moved(was, start, end, items.size) } else { was }
    }
  } by {
    base = before.totals.starts[i]
    prove after.totals.starts[i]
        == if i > first { moved(base, start, end, items.size) } else { base } by {
      joining.shares_add_up(
        before.sources, after.sources, before.totals, first, number, start, end, items, i,
      )
      joining.joined_is_counted(after.sources, after.totals, i)
      joining.joined_is_counted(before.sources, before.totals, before.sources.size)
    }

    now = after.sources[i].layout
    stop = min(end - base, source.layout.size())
    if i == first {
      prove now.is_edit_of(source.layout, number, start - base, stop, items.size)
    } else if start <= base and stop > 0 {
      prove now.is_edit_of(source.layout, 0, 0, stop, 0)
    } else {
      prove identical(now, source.layout)
    }
  }
}
