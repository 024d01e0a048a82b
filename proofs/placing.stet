// Lemmas about where excerpts and their items are after an edit of the combined sequence.

part of excerpts

// If each source had its share of an edit, every border has moved as the whole edit says.
proof fn borders_move<T: Owned + Copy>(
  before: Sequence<T>,
  after: Sequence<T>,
  first: Int,
  number: Int,
  start: Int,
  end: Int,
  items: [T],
) {
  require before.touches(first, number, start) and start <= end <= before.totals.total()
  require after.sources.size == before.sources.size
  require every i, source in before.sources {
    has_its_share(
      source,
      after.sources[i],
      before.totals.starts[i],
      i == first,
      number,
      start,
      end,
      items,
    )
  }

  claim every i, source in before.sources {
    after.sources[i].layout.has_spacing_of(source.layout)
      and every n in 0..=source.layout.spans.size {
        was = before.border(i, n)
        is_later = i > first or (i == first and n > number)
        after.border(i, n) == if is_later { moved_border(was, start, end, items.size) } else { was }
      }
  } by {
    base = before.totals.starts[i]
    prove after.totals.starts[i]
        == if i > first { moved_border(base, start, end, items.size) } else { base } by {
      // A source starts where the shown items of the earlier ones end.
      joining.shares_add_up(
        before.sources, after.sources, before.totals, first, number, start, end, items, i,
      )
      joining.joined_is_counted(after.sources, after.totals, i)
    }
  }
}

// The number, within its source, of the excerpt that holds an item.
spec fn Sequence.number_holding(self, position: Int, place: Place) -> Int {
  opaque

  require @holds(position, place)

  spec index = place.source.index
  claim 0 <= index < @sources.size and 0 <= result < @sources[index].layout.spans.size
  claim @border(index, result) <= position < @border(index, result + 1)
  claim @hidden_before(place) == @sources[index].layout.hidden_before(result) by {
    source = @sources[index]
    picking.counted_in_span(source.items, source.layout, result, place.offset)
    picking.shown_or_hidden(source.items, source.layout, place.offset)
  }

  @sources[place.source.index].layout.spans.find_where(span => span.has(place.offset)) else 0
}

// If the borders have moved with an edit, each item outside it is still in the same excerpt.
proof fn items_stay<T: Owned + Copy>(
  before: Sequence<T>,
  after: Sequence<T>,
  target: Excerpt,
  start: Int,
  end: Int,
  count: Int,
) {
  require before.is_current(target) and target.has_caret(start) and start <= end and count >= 0
  require after.has_moved_borders(before, target, start, end, count)
  claim after.keeps_items(before, start, end, count)

  prove every position: Int {
    every was: Place {
      every now: Place {
        if not start <= position < end
            and before.holds(position, was)
            and after.holds(
              if position < start { position } else { moved_border(position, start, end, count) },
              now,
            ) {
          now.source == was.source and after.hidden_before(now) == before.hidden_before(was)
        }
      }
    }
  } by {
    new_position = if position < start {
      position
    } else {
      moved_border(position, start, end, count)
    }

    index = was.source.index
    number = before.number_holding(position, was)
    prove after.border(index, number) <= new_position < after.border(index, number + 1)
    new_number = after.number_holding(new_position, now)
    prove now.source.index == index
    prove new_number == number
  }
}

// If each source has its items of some step, the first `count` sources show no more items than they
// had at that step.
proof fn shown_are_stored<T: Owned + Copy>(
  history: History<T>,
  sources: [Source<T>],
  steps: Int,
  count: Int,
) {
  require 0 <= count <= sources.size
  require every i, source in sources { identical(source.items, history.items_after(steps, i)) }
  decreases count
  claim joined(sources[..count]).size <= history.size_after(steps, count)

  if count > 0 {
    shown_are_stored(history, sources, steps, count - 1)
    source = sources[count - 1]
    picking.shown_or_hidden(source.items, source.layout, source.items.size)
  }
}

// An id can only come back if an excerpt is opened.
proof fn none_is_opened<T: Owned + Copy>(before: Sequence<T>, after: Sequence<T>) {
  require after.sources.size == before.sources.size
  require every i, source in after.sources {
    identical(source, before.sources[i]) or source.layout.opens_none_since(before.sources[i].layout)
  }

  claim after.reuses_no_id(before)
}
