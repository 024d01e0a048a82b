// What it means to read the shown or the hidden items of a source, and the lemmas about that.

import ../layout { Layout }

// The items from offset start up to end that are shown, or else those that are hidden. It looks at
// each offset once, so it can't repeat an item or change their order.
pub spec fn pick<T: Exact>(
  items: [T],
  layout: Layout,
  is_shown: Bool,
  start: Int,
  end: Int,
) -> [T] {
  decreases end - start

  if not 0 <= start < end <= items.size { return [] }
  earlier = pick(items, layout, is_shown, start, end - 1)
  if layout.shows(end - 1) == is_shown { earlier + [items[end - 1]] } else { earlier }
}

pub proof fn pick_splits<T: Exact>(
  items: [T],
  layout: Layout,
  is_shown: Bool,
  start: Int,
  middle: Int,
  end: Int,
) {
  require 0 <= start <= middle <= end <= items.size
  decreases end - middle
  claim identical(
    pick(items, layout, is_shown, start, end),
    pick(items, layout, is_shown, start, middle) + pick(items, layout, is_shown, middle, end),
  )

  if middle < end { pick_splits(items, layout, is_shown, start, middle, end - 1) }
}

// Splits a whole source into what's before a range, in it, and after it.
pub proof fn pick_around<T: Exact>(
  items: [T],
  layout: Layout,
  is_shown: Bool,
  start: Int,
  end: Int,
) {
  require 0 <= start <= end <= items.size
  claim identical(
    pick(items, layout, is_shown, 0, items.size),
    pick(items, layout, is_shown, 0, start)
      + pick(items, layout, is_shown, start, end)
      + pick(items, layout, is_shown, end, items.size),
  )

  pick_splits(items, layout, is_shown, 0, start, end)
  pick_splits(items, layout, is_shown, 0, end, items.size)
}

// A run of items that are all shown, or all hidden, is picked whole or not at all.
pub proof fn pick_run<T: Exact>(items: [T], layout: Layout, is_shown: Bool, start: Int, end: Int) {
  require 0 <= start <= end <= items.size
  require every offset in start..end { layout.shows(offset) == is_shown }
  decreases end - start
  claim identical(pick(items, layout, is_shown, start, end), items[start..end])
  claim pick(items, layout, not is_shown, start, end).size == 0

  if start < end { pick_run(items, layout, is_shown, start, end - 1) }
}

pub proof fn shown_or_hidden<T: Exact>(items: [T], layout: Layout, end: Int) {
  require 0 <= end <= items.size
  decreases end
  claim pick(items, layout, true, 0, end).size + pick(items, layout, false, 0, end).size == end

  if end > 0 { shown_or_hidden(items, layout, end - 1) }
}

// A range of items gives the same pick after it has been moved, if the same ones are shown.
pub proof fn pick_moved<T: Exact>(
  items: [T],
  layout: Layout,
  new_items: [T],
  new_layout: Layout,
  is_shown: Bool,
  start: Int,
  end: Int,
  distance: Int,
) {
  require 0 <= start <= end <= items.size
    and 0 <= start + distance
    and end + distance <= new_items.size
  require every offset in start..end {
    identical(new_items[offset + distance], items[offset])
      and new_layout.shows(offset + distance) == layout.shows(offset)
  }

  decreases end - start
  claim identical(
    pick(new_items, new_layout, is_shown, start + distance, end + distance),
    pick(items, layout, is_shown, start, end),
  )

  if start < end {
    pick_moved(items, layout, new_items, new_layout, is_shown, start, end - 1, distance)
  }
}

// If a range of a source is replaced and the rest is shown as it was, only that range's pick
// changes.
pub proof fn pick_spliced<T: Exact>(
  items: [T],
  layout: Layout,
  new_items: [T],
  new_layout: Layout,
  is_shown: Bool,
  start: Int,
  end: Int,
  new_end: Int,
) {
  require 0 <= start <= end <= items.size and start <= new_end <= new_items.size
  require identical(new_items, items[..start] + new_items[start..new_end] + items[end..])
  require every offset in 0..start { new_layout.shows(offset) == layout.shows(offset) }
  require every offset in end..items.size {
    new_layout.shows(offset - end + new_end) == layout.shows(offset)
  }

  spec head = pick(items, layout, is_shown, 0, start)
  spec tail = pick(items, layout, is_shown, end, items.size)
  claim identical(
    pick(items, layout, is_shown, 0, items.size),
    head + pick(items, layout, is_shown, start, end) + tail,
  )
  claim identical(
    pick(new_items, new_layout, is_shown, 0, new_items.size),
    head + pick(new_items, new_layout, is_shown, start, new_end) + tail,
  )

  pick_around(items, layout, is_shown, start, end)
  pick_moved(items, layout, new_items, new_layout, is_shown, 0, start, 0)
  pick_moved(items, layout, new_items, new_layout, is_shown, end, items.size, new_end - end)
}

// Going on from the end of one span into the next picks up the hidden items between them.
pub proof fn hidden_between_spans<T: Exact>(
  items: [T],
  layout: Layout,
  index: Int,
  start: Int,
  end: Int,
) {
  require layout.extent() <= items.size and 0 <= index < layout.spans.size - 1

  spec hidden_start = layout.spans[index].end
  spec hidden_end = layout.spans[index + 1].start

  require 0 <= start <= hidden_start and hidden_end <= end <= layout.spans[index + 1].end

  claim identical(
    pick(items, layout, false, start, end),
    pick(items, layout, false, start, hidden_start) + items[hidden_start..hidden_end],
  )

  pick_run(items, layout, false, hidden_start, hidden_end)
  pick_splits(items, layout, false, start, hidden_start, hidden_end)
}

// The totals are right: they count the items that are shown before any offset of a span.
pub proof fn counted_in_span<T: Exact>(items: [T], layout: Layout, index: Int, offset: Int) {
  require layout.extent() <= items.size and 0 <= index < layout.spans.size
  require layout.spans[index].start <= offset <= layout.spans[index].end
  decreases index
  claim pick(items, layout, true, 0, offset).size
    == layout.totals.starts[index] + offset - layout.spans[index].start

  start = layout.spans[index].start
  previous_end = if index == 0 { 0 } else { layout.spans[index - 1].end }
  if index > 0 { counted_in_span(items, layout, index - 1, previous_end) }
  pick_run(items, layout, false, previous_end, start)
  pick_run(items, layout, true, start, offset)
  pick_splits(items, layout, true, 0, previous_end, start)
  pick_splits(items, layout, true, 0, start, offset)
}

// The same for an offset among the hidden items before the span at an index, or after the last
// span.
pub proof fn counted_between_spans<T: Exact>(items: [T], layout: Layout, index: Int, offset: Int) {
  require layout.extent() <= items.size
    and 0 <= index <= layout.spans.size
    and 0 <= offset <= items.size
  require index == 0 or layout.spans[index - 1].end <= offset
  require index == layout.spans.size or offset <= layout.spans[index].start
  claim pick(items, layout, true, 0, offset).size == layout.totals.starts[index]

  previous_end = if index == 0 { 0 } else { layout.spans[index - 1].end }
  if index > 0 { counted_in_span(items, layout, index - 1, previous_end) }
}

pub proof fn counted_before<T: Exact>(items: [T], layout: Layout, offset: Int) {
  require layout.extent() <= items.size and 0 <= offset <= items.size <= Size.largest()
  claim layout.shown_before(offset) == pick(items, layout, true, 0, offset).size
}

// Any part of a span can be found among the shown items, at the position that the totals give.
pub proof fn span_is_shown<T: Exact>(items: [T], layout: Layout, index: Int, start: Int, end: Int) {
  require layout.extent() <= items.size and 0 <= index < layout.spans.size
  require layout.spans[index].start <= start <= end <= layout.spans[index].end

  spec shown = pick(items, layout, true, 0, items.size)
  spec position = start - layout.hidden_before(index)
  claim shown.size == layout.size()
  claim identical(shown[position..position + end - start], items[start..end])

  counted_between_spans(items, layout, layout.spans.size, items.size)
  counted_in_span(items, layout, index, start)
  pick_run(items, layout, true, start, end)
  pick_around(items, layout, true, start, end)
}

// If a range is replaced by some shown items and then the hidden ones that it had, the hidden items
// of the source stay the same, and the new ones take the place of those that the range showed.
pub proof fn hidden_are_kept<T: Exact>(
  items: [T],
  layout: Layout,
  new_items: [T],
  new_layout: Layout,
  start: Int,
  end: Int,
  added: [T],
) {
  spec kept = pick(items, layout, false, start, end)
  spec middle = start + added.size
  spec new_end = middle + kept.size

  require 0 <= start <= end <= items.size
  require identical(new_items, items[..start] + added + kept + items[end..])
  require every offset in 0..start { new_layout.shows(offset) == layout.shows(offset) }
  require every offset in start..new_end { new_layout.shows(offset) == (offset < middle) }
  require every offset in end..items.size {
    new_layout.shows(offset - end + new_end) == layout.shows(offset)
  }

  spec shown = pick(items, layout, true, 0, items.size)
  claim identical(
    pick(new_items, new_layout, false, 0, new_items.size),
    pick(items, layout, false, 0, items.size),
  )
  claim identical(
    pick(new_items, new_layout, true, 0, new_items.size),
    shown[..pick(items, layout, true, 0, start).size]
      + added
      + shown[pick(items, layout, true, 0, end).size..],
  )

  pick_run(new_items, new_layout, true, start, middle)
  pick_run(new_items, new_layout, false, middle, new_end)
  pick_splits(new_items, new_layout, true, start, middle, new_end)
  pick_splits(new_items, new_layout, false, start, middle, new_end)
  pick_spliced(items, layout, new_items, new_layout, true, start, end, new_end)
  pick_spliced(items, layout, new_items, new_layout, false, start, end, new_end)
}

// If only a part of a span is still shown, the rest of it is all that has gone from the shown
// items.
pub proof fn span_is_trimmed<T: Exact>(
  items: [T],
  layout: Layout,
  new_layout: Layout,
  index: Int,
  start: Int,
  end: Int,
) {
  require layout.extent() <= items.size and 0 <= index < layout.spans.size

  spec span = layout.spans[index]

  require span.start <= start <= end <= span.end
  require every offset in 0..items.size {
    new_layout.shows(offset)
      == if span.has(offset) { start <= offset < end } else { layout.shows(offset) }
  }

  spec shown = pick(items, layout, true, 0, items.size)
  spec hidden = layout.hidden_before(index)
  claim identical(
    pick(items, new_layout, true, 0, items.size),
    shown[..span.start - hidden] + shown[start - hidden..end - hidden] + shown[span.end - hidden..],
  )

  counted_in_span(items, layout, index, span.start)
  pick_run(items, layout, true, span.start, span.end)
  pick_run(items, new_layout, false, span.start, start)
  pick_run(items, new_layout, true, start, end)
  pick_run(items, new_layout, false, end, span.end)
  pick_splits(items, new_layout, true, span.start, start, end)
  pick_splits(items, new_layout, true, span.start, end, span.end)
  pick_spliced(items, layout, items, new_layout, true, span.start, span.end, span.end)
}
