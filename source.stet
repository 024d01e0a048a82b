// One source's items, and which of them are shown. Offsets and positions are as in layout.stet.

import ./change { Change, explains, is_report, only_insert, report }
import ./diff { Diff }
import ./layout { Layout, Span }
import ./patch { Patch, Piece }
import ./proofs/picking { pick }
import ./proofs/reporting

pub type Source<T: Owned + Copy> { pub readonly items: List<T>, pub readonly layout: Layout }
  claim @layout.extent() <= @items.size

pub fn Source.new(take items: List<T>) -> Source<T> { Source { items, layout: Layout.new() } }

// Appends the shown items from position start up to end.
pub fn Source.copy_shown(self, start: Int, end: Int, edit out: List<T>) {
  proved require 0 <= start <= end <= @layout.size()
  claim identical(out, old out + @shown()[start..end])

  var position = start
  while position < end {
    decreases end - position

    index = @layout.totals.holder(position)
    offset = @layout.offset_in(index, position)
    count = min(end, @layout.totals.starts[index + 1]) - position
    proof picking.span_is_shown(@items, @layout, index, offset, offset + count)
    out.extend(@items[offset..offset + count])
    position += count
  }
}

// Here and below, base is where this source starts in the combined sequence, which is what the
// changes' positions are counted in.
pub fn Source.show(edit self, span: Span, base: Size) -> List<Change> {
  proved require 0 <= span.start <= span.end <= @items.size
  claim explains(result, (old self).shown(), @shown(), base) and only_insert(result)

  gaps = @layout.gaps(span)
  @layout.show(span)
  prove every gap in gaps {
    @layout.shown_before(gap.start) == pick(@items, @layout, true, 0, gap.start).size
  } by {
    picking.counted_before(@items, @layout, gap.start)
  }

  changes = gaps.map(gap => {
    Change { position: base + @layout.shown_before(gap.start), removed: 0, inserted: gap.size() }
  })

  proof reporting.gaps_are_inserted(
    @items,
    old @layout,
    @layout,
    gaps,
    changes,
    base,
    gaps.size,
    @items.size,
  )
  changes
}

// Hides some items at each end of the span at an index.
pub fn Source.shrink(edit self, index: Int, before: Int, after: Int, base: Size) -> List<Change> {
  proved require 0 <= index < @layout.spans.size and before >= 0 and after >= 0
  proved require before + after <= @layout.spans[index].end - @layout.spans[index].start
  claim explains(result, (old self).shown(), @shown(), base)

  span = @layout.spans[index]
  kept = Span { start: span.start + before, end: span.end - after }
  start = @layout.totals.starts[index]
  at_start = report(base + start, before, 0)
  at_end = report(base + start + kept.size(), after, 0)
  @layout.narrow(index, kept)

  proof {
    end = start + span.end - span.start
    picking.span_is_trimmed(@items, old @layout, @layout, index, kept.start, kept.end)
    reporting.both_ends(
      at_start,
      at_end,
      (old self).shown(),
      base,
      start,
      start + before,
      end - after,
      end,
    )
  }

  at_start + at_end
}

pub fn Source.close(edit self, index: Int, base: Size) -> List<Change> {
  proved require 0 <= index < @layout.spans.size
  claim explains(result, (old self).shown(), @shown(), base)

  span = @layout.spans[index]
  start = @layout.totals.starts[index]
  changes = report(base + start, span.size(), 0)
  @layout.close(index)

  proof {
    picking.span_is_trimmed(@items, old @layout, @layout, index, span.start, span.start)
    reporting.one_range(changes, (old self).shown(), base, start, start + span.end - span.start, [])
  }

  changes
}

// Replaces a span of the source, whether or not it's shown.
pub fn Source.replace(edit self, span: Span, items: [T], base: Size) -> List<Change> {
  proved require 0 <= span.start <= span.end <= @items.size
  claim @is_splice_of(old self, span.start, span.end, items)
  claim explains(result, (old self).shown(), @shown(), base)

  spec first = pick(old @items, old @layout, true, 0, span.start).size
  spec stop = pick(old @items, old @layout, true, 0, span.end).size
  spec count = if (old @layout).is_hit(span.start, span.end) { items.size } else { 0 }
  claim is_report(result, base + first, stop - first, count)

  start = @layout.shown_before(span.start)
  end = @layout.shown_before(span.end)
  is_shown = @layout.shows_replacement(span)
  changes = report(base + start, end - start, if is_shown { items.size } else { 0 })
  @layout.follow_source_edit(span, items.size)
  @items.replace_range(span.start, span.end, items.list())

  proof {
    before = old self
    new_end = span.start + items.size
    picking.counted_before(before.items, before.layout, span.start)
    picking.counted_before(before.items, before.layout, span.end)
    picking.pick_splits(before.items, before.layout, true, 0, span.start, span.end)
    picking.pick_run(@items, @layout, is_shown, span.start, new_end)
    picking.pick_spliced(
      before.items, before.layout, @items, @layout, true, span.start, span.end, new_end,
    )
    inserted = pick(@items, @layout, true, span.start, new_end)

    // Of the shown items, only those from start up to end have changed.
    prove identical(@shown(), before.shown()[..start] + inserted + before.shown()[end..])

    // That's one range replaced, which is what was reported.
    reporting.one_range(changes, before.shown(), base, start, end, inserted)
  }

  changes
}

// Returns the patch that `replace` would amount to.
pub fn Source.patch_for(self, span: Span, items: [T]) -> Patch<T> {
  old_items = @items[span.start..span.end]
  Patch.new([Piece { old_start: span.start, old_items, new_start: span.start, new_items: items }])
}

// Applies each patch in turn, and returns the net effect on the shown items.
pub fn Source.apply_all(edit self, patches: [Patch<T>]) -> Diff {
  var diffs: List<Diff> = [Diff.unchanged(@layout.size())]
  for patch in patches { @apply(patch, edit diffs) }
  Diff.of_series(diffs)
}

// Writes each piece of a patch as `replace` would, and appends what it did to the shown items.
fn Source.apply(edit self, patch: Patch<T>, edit diffs: List<Diff>) {
  for piece in patch.pieces {
    // The borders have already followed the earlier pieces, so this one is at its new start.
    span = Span { start: piece.new_start, end: piece.new_start + piece.old_items.size }
    start = @layout.shown_before(span.start)
    end = @layout.shown_before(span.end)
    count = if @layout.shows_replacement(span) { piece.new_items.size } else { 0 }
    diffs.push(Diff.of_replacement(@layout.size(), start, end, count))
    @layout.follow_source_edit(span, piece.new_items.size)
  }

  patch.apply(edit @items)
}

// Replaces the shown items from position start up to end, and keeps the hidden ones among them. The
// new items go into the span at index first, which has start inside it or on its border.
pub fn Source.replace_shown(edit self, first: Int, start: Int, end: Int, items: [T]) -> Patch<T> {
  proved require 0 <= first < @layout.spans.size and start <= end <= @layout.size()
  proved require @layout.totals.starts[first] <= start <= @layout.totals.starts[first + 1]
  spec before = old self
  spec offset = start + before.layout.hidden_before(first)
  claim @is_edit_of(before, first, start, end, items)
  claim @stores(offset, items)

  last = @layout.totals.reached(first, end)
  edited = Span { start: @layout.offset_in(first, start), end: @layout.offset_in(last, end) }

  // The two ends of `edited` have start and end shown items before them.
  proof {
    picking.counted_in_span(@items, @layout, first, edited.start)
    picking.counted_in_span(@items, @layout, last, edited.end)
  }

  pieces = @pieces_within(first, last, edited, items)

  // One replacement moves the rest of the source only once, however many spans are cut.
  replacement = items.list() + @hidden_within(first, last, edited)
  @items.replace_range(edited.start, edited.end, replacement)
  @layout.follow_shown_edit(first, last, edited, items.size)
  proof picking.hidden_are_kept(
    before.items, before.layout, @items, @layout, edited.start, edited.end, items,
  )
  Patch.new(pieces)
}

// Returns a piece for each span that changes when the shown items of a range are replaced. The
// range begins in the span at index first, which gets the new items, and ends in the one at last.
fn Source.pieces_within(self, first: Int, last: Int, range: Span, items: [T]) -> List<Piece<T>> {
  var pieces = List<Piece<T>>(), growth = 0
  for index in first..last + 1 {
    start = max(@layout.spans[index].start, range.start)
    old_items = @items[start..min(@layout.spans[index].end, range.end)]
    new_items = if index == first { items } else { [] }
    if old_items.is_empty() and new_items.is_empty() { continue }
    pieces.push(Piece { old_start: start, old_items, new_start: start + growth, new_items })
    growth += new_items.size - old_items.size
  }

  pieces
}

// Copies the hidden items of a range that begins in the span at index first, and ends in the one at
// last.
fn Source.hidden_within(self, first: Int, last: Int, range: Span) -> List<T> {
  proved require @layout.runs_between(range, first, last)
  claim identical(result, pick(@items, @layout, false, range.start, range.end))
  claim result.size == @layout.hidden_before(last) - @layout.hidden_before(first)

  spans = @layout.spans
  var hidden = List<T>()
  for index in first..last {
    invariant identical(
      hidden,
      pick(@items, @layout, false, range.start, min(spans[index].end, range.end)),
    )

    hidden.extend(@items[spans[index].end..spans[index + 1].start])
    proof picking.gap_is_hidden(
      @items,
      @layout,
      index,
      range.start,
      min(spans[index + 1].end, range.end),
    )
  }

  hidden
}

// The claims above are written in terms of these definitions, which are never compiled.

pub spec fn Source.shown(self) -> [T] {
  claim result.size == @layout.size() by {
    picking.counted_in_gap(@items, @layout, @layout.spans.size, @items.size)
  }

  pick(@items, @layout, true, 0, @items.size)
}

pub spec fn Source.hidden(self) -> [T] { pick(@items, @layout, false, 0, @items.size) }

// Whether this hides what `before` did, and shows what it did with a range of positions replaced.
// It has the same spans, and the one at index first has the new items.
pub spec fn Source.is_edit_of(
  self,
  before: Source<T>,
  first: Int,
  start: Int,
  end: Int,
  items: [T],
) -> Bool {
  opaque

  0 <= start <= end <= before.shown().size
    and identical(@hidden(), before.hidden())
    and identical(@shown(), before.shown()[..start] + items + before.shown()[end..])
    and @layout.is_edit_of(before.layout, first, start, end, items.size)
}

// Whether the source has these items, starting at an offset.
pub spec fn Source.stores(self, offset: Int, items: [T]) -> Bool {
  opaque

  0 <= offset <= @items.size - items.size and identical(@items[offset..offset + items.size], items)
}

// Whether this is `before` with a range of offsets replaced, where each item outside that range is
// shown or hidden as it was. The new items are shown if the edit hit a span, and otherwise hidden.
pub spec fn Source.is_splice_of(self, before: Source<T>, start: Int, end: Int, items: [T]) -> Bool {
  opaque

  0 <= start <= end <= before.items.size
    and identical(@items, before.items[..start] + items + before.items[end..])
    and (every offset in 0..start { @layout.shows(offset) == before.layout.shows(offset) })
    and (every offset in start..start + items.size {
      @layout.shows(offset) == before.layout.is_hit(start, end)
    })
    and @layout.has_carets_of(before.layout, start, end, start + items.size)
    and @layout.has_serials_of(before.layout, start, end, items.size)
    and every offset in end..before.items.size {
      @layout.shows(offset - end + start + items.size) == before.layout.shows(offset)
    }
}
