// One source's items, and which of them are shown. Offsets and positions are as in layout.stet.

import ./change { Change, report }
import ./layout { Layout, Span }
import ./proofs/picking { counted_in_gap, pick, span_is_shown }

pub type Source<T: Owned + Copy> { pub readonly items: List<T>, pub readonly layout: Layout }
  claim @layout.extent() <= @items.size

pub fn Source.new(take items: List<T>) -> Source<T> { Source { items, layout: Layout.new() } }

// Appends the shown items from position start up to end.
pub fn Source.copy_shown(self, start: Int, end: Int, edit out: List<T>) {
  proved require 0 <= start <= end <= @layout.size()
  claim identical(out, old out + @shown()[start..end])

  var position = start
  while position < end {
    invariant start <= position <= end and identical(out, old out + @shown()[start..position])
    decreases end - position

    index = @layout.totals.holder(position)
    offset = @layout.offset_in(index, position)
    count = min(end - position, @layout.spans[index].end - offset)
    proof span_is_shown(@items, @layout, index, offset, offset + count)
    out.extend(@items[offset..offset + count])
    position += count
  }
}

// base is where this source starts in the combined sequence, which the changes are counted from.
pub fn Source.show(edit self, span: Span, base: Int) -> List<Change> {
  proved require 0 <= span.start <= span.end <= @items.size

  gaps = @layout.gaps(span)
  @layout.show(span)
  gaps.map(gap => {
    Change { position: base + @layout.shown_before(gap.start), removed: 0, inserted: gap.size() }
  })
}

// Hides some items at each end of the span at an index.
pub fn Source.shrink(edit self, index: Int, before: Int, after: Int, base: Int) -> List<Change> {
  proved require 0 <= index < @layout.spans.size and before >= 0 and after >= 0
  proved require before + after <= @layout.spans[index].end - @layout.spans[index].start

  span = @layout.spans[index]
  kept = Span { start: span.start + before, end: span.end - after }
  position = base + @layout.totals.starts[index]
  @layout.narrow(index, kept)
  report(position, before, 0) + report(position + kept.size(), after, 0)
}

pub fn Source.close(edit self, index: Int, base: Int) -> List<Change> {
  proved require 0 <= index < @layout.spans.size

  changes = report(base + @layout.totals.starts[index], @layout.spans[index].size(), 0)
  @layout.close(index)
  changes
}

// Replaces a span of the source, whether or not it's shown.
pub fn Source.replace(edit self, span: Span, items: [T], base: Int) -> List<Change> {
  proved require 0 <= span.start <= span.end <= @items.size

  start = @layout.shown_before(span.start)
  removed = @layout.shown_before(span.end) - start
  inserted = if @layout.shows_replacement(span) { items.size } else { 0 }

  @layout.follow_source_edit(span, items.size)
  @items.replace_range(span.start, span.end, items.list())
  report(base + start, removed, inserted)
}

// Replaces the shown items from position start up to end, and keeps the hidden ones among them. The
// new items go into the span at index first, which has start inside it or on its border.
pub fn Source.replace_shown(edit self, first: Int, start: Int, end: Int, items: [T]) {
  proved require 0 <= first < @layout.spans.size and start <= end <= @layout.size()
  proved require @layout.totals.starts[first] <= start <= @layout.totals.starts[first + 1]

  last = @layout.totals.reached(first, end)
  edited = Span { start: @layout.offset_in(first, start), end: @layout.offset_in(last, end) }

  // One replacement moves the rest of the source only once, however many spans are cut.
  var replacement = items.list()
  for index in first..last {
    invariant replacement.size
      == items.size + @layout.hidden_before(index) - @layout.hidden_before(first)

    replacement.extend(@items[@layout.spans[index].end..@layout.spans[index + 1].start])
  }

  @items.replace_range(edited.start, edited.end, replacement)
  @layout.follow_shown_edit(first, last, edited, items.size)
}

// The claims above are written in terms of these definitions, which are never compiled.

pub spec fn Source.shown(self) -> [T] {
  claim result.size == @layout.size() by {
    counted_in_gap(@items, @layout, @layout.spans.size, @items.size)
  }

  pick(@items, @layout, true, 0, @items.size)
}
