// One source's items, and which of them are shown. Offsets and positions are as in layout.stet.

import ./change { Change, explains, is_report, only_insert, report }
import ./diff { Diff, Lists, is_series }
import ./layout { Layout, Span, moved_border }
import ./patch as patching {
  Patch, Piece, Placement, AllItems, are_placed, carried, carried_by_all, comes_after, connect,
  ends, growth_of, lie_in, turn,
}
import ./proofs/picking { pick }
import ./proofs/reporting
import ./totals { Stride }

pub type Source<T: Owned + Copy> { pub readonly items: List<T>, pub readonly layout: Layout }
  claim @layout.extent() <= @items.size

pub fn Source.new(take items: List<T>) -> Source<T> { Source { items, layout: Layout.new() } }

// Appends the shown items from position start up to end.
pub fn Source.copy_shown(self, start: Int, end: Int, edit out: List<T>) {
  proved require 0 <= start <= end <= @layout.size()
  claim identical(out, old out + @shown()[start..end])

  var position = start
  while position < end {
    decreases end - position

    index = @layout.totals.holder(position)
    offset = @layout.offset_in(index, position)
    count: Stride = min(end, @layout.totals.start(index + 1)) - position
    proof picking.span_is_shown(@items, @layout, index, offset, offset + count)
    out.extend(@items[offset..offset + count])
    position += count
  }
}

// Here and below, base is where this source starts in the combined sequence, which is what the
// changes' positions are counted in.
pub fn Source.show(edit self, span: Span, base: Size) -> List<Change> {
  proved require 0 <= span.start <= span.end <= @items.size
  claim explains(result, (old self).shown(), @shown(), base) and only_insert(result)

  ranges = @layout.hidden_ranges(span)
  @layout.show(span)
  prove every range in ranges {
    @layout.shown_before(range.start) == pick(@items, @layout, true, 0, range.start).size
  } by {
    picking.counted_before(@items, @layout, range.start)
  }

  changes = ranges.map(range => {
    Change {
      position: base + @layout.shown_before(range.start),
      removed: 0,
      inserted: range.size(),
    }
  })

  proof reporting.ranges_are_inserted(
    @items,
    old @layout,
    @layout,
    ranges,
    changes,
    base,
    ranges.size,
    @items.size,
  )
  changes
}

// Hides some items at each end of the span at an index.
pub fn Source.shrink(edit self, index: Int, before: Int, after: Int, base: Size) -> List<Change> {
  proved require 0 <= index < @layout.spans.size and before >= 0 and after >= 0
  proved require before + after <= @layout.spans[index].end - @layout.spans[index].start
  claim explains(result, (old self).shown(), @shown(), base)

  span = @layout.span(index)
  kept = Span { start: span.start + before, end: span.end - after }
  start = @layout.totals.start(index)
  at_start = report(base + start, before, 0)
  at_end = report(base + start + kept.size(), after, 0)
  @layout.narrow(index, kept)

  proof {
    end = start + span.end - span.start
    picking.span_is_trimmed(@items, old @layout, @layout, index, kept.start, kept.end)
    reporting.both_ends(
      at_start,
      at_end,
      (old self).shown(),
      base,
      start,
      start + before,
      end - after,
      end,
    )
  }

  at_start + at_end
}

pub fn Source.close(edit self, index: Int, base: Size) -> List<Change> {
  proved require 0 <= index < @layout.spans.size
  claim explains(result, (old self).shown(), @shown(), base)

  span = @layout.span(index)
  start = @layout.totals.start(index)
  changes = report(base + start, span.size(), 0)
  @layout.close(index)

  proof {
    picking.span_is_trimmed(@items, old @layout, @layout, index, span.start, span.start)
    reporting.one_range(changes, (old self).shown(), base, start, start + span.end - span.start, [])
  }

  changes
}

// Replaces a span of the source, whether or not it's shown. Returns the changes and the patch.
pub fn Source.replace(edit self, span: Span, items: [T], base: Size) -> (List<Change>, Patch<T>) {
  proved require 0 <= span.start <= span.end <= @items.size
  claim @is_splice_of(old self, span.start, span.end, items)
  claim @layout.opens_none_since(old @layout)
  claim explains(result.0, (old self).shown(), @shown(), base)
  claim identical(result.1.before.items, old @items) and identical(result.1.after.items, @items)

  spec first = pick(old @items, old @layout, true, 0, span.start).size
  spec stop = pick(old @items, old @layout, true, 0, span.end).size
  spec count = if (old @layout).is_hit(span.start, span.end) { items.size } else { 0 }
  claim is_report(result.0, base + first, stop - first, count)

  old_items = @items[span.start..span.end]
  piece = Piece { old_start: span.start, old_items, new_start: span.start, new_items: items }
  @items.replace_range(span.start, span.end, items.list())
  (start, end, inserted) =
    follow_edit(edit @layout, span, items, proof_only(old @items), proof_only(@items))
  changes = report(base + start, end - start, inserted)

  // Only that range of the shown items has changed, so one change explains it.
  proof reporting.one_range(
    changes,
    (old self).shown(),
    base,
    start,
    end,
    @shown()[start..start + inserted],
  )
  spec before = (old self).all_items()
  (changes, Patch.new([piece], proof_only(before), proof_only(@all_items()), proof_only(none)))
}

// Moves the borders to follow an edit of a source, which replaced a span with some items. Returns
// the range of positions that it replaced, and how many of the new items are shown.
fn follow_edit<T: Owned + Copy>(
  edit layout: Layout,
  span: Span,
  items: [T],
  before: ProofOnly<List<T>>,
  after: ProofOnly<List<T>>,
) -> (Int, Int, Int) {
  proved require 0 <= span.start <= span.end <= before.size and layout.extent() <= before.size
  proved require identical(after, before[..span.start] + items + before[span.end..])
  proved require before.size <= Size.largest() and after.size <= Size.largest()
  claim result.0 == pick(before, old layout, true, 0, span.start).size
  claim result.1 == pick(before, old layout, true, 0, span.end).size
  claim result.2 == if (old layout).is_hit(span.start, span.end) { items.size } else { 0 }
  claim layout.extent() <= after.size and layout.opens_none_since(old layout)

  // Of the shown items, only that range has changed.
  spec was = shown_of(before, old layout)
  claim was.size == old layout.size()
  claim result.0 <= result.1 <= was.size
    and identical(shown_of(after, layout), was[..result.0] + items[..result.2] + was[result.1..])

  claim before totals.too_many_items() { before.size + items.size > 1 << 56 }

  proof {
    picking.counted_before(before, layout, before.size)
    picking.shown_or_hidden(before, layout, before.size)
  }

  start = layout.shown_before(span.start)
  end = layout.shown_before(span.end)
  is_shown = layout.shows_replacement(span)
  layout.follow_source_edit(span, items.size)

  proof {
    new_end = span.start + items.size
    picking.counted_before(before, old layout, span.start)
    picking.counted_before(before, old layout, span.end)
    picking.pick_splits(before, old layout, true, 0, span.start, span.end)
    picking.pick_run(after, layout, is_shown, span.start, new_end)
    picking.pick_spliced(before, old layout, after, layout, true, span.start, span.end, new_end)
  }

  (start, end, if is_shown { items.size } else { 0 })
}

// Applies each patch in turn, and returns the net effect on the shown items.
pub fn Source.apply_all(edit self, patches: [Patch<T>], goal: ProofOnly<AllItems<T>>) -> Diff<T> {
  proved require connect(patches, @all_items(), goal)
  claim identical(@items, goal.items) and @layout.opens_none_since(old @layout)
  claim @differs_by(old self, result)
  claim if carried_by_all(patches, (old @layout).shape()) is some(expected) {
    identical(@layout.shape(), expected)
  }

  claim totals.too_many_items never called
  claim layout.too_many_excerpts never called

  spec shown = @shown()
  var diffs: List<Diff<T>> = [
    Diff.unchanged(@layout.size(), proof_only(Lists { before: shown, after: shown })),
  ]
  for i, patch in patches {
    invariant identical(@items, if i == 0 { old @items } else { patches[i - 1].after.items })
    invariant not diffs.is_empty() and is_series(diffs) and identical(diffs[0].lists.before, shown)
    invariant identical(diffs[diffs.size - 1].lists.after, @shown())
    invariant @layout.opens_none_since(old @layout)
    invariant if carried_by_all(patches[..i], (old @layout).shape()) is some(expected) {
      identical(@layout.shape(), expected)
    }

    @apply(patch, edit diffs)
  }

  Diff.of_series(diffs)
}

// Writes each piece of a patch as `replace` would, and appends what it did to the shown items.
fn Source.apply(edit self, patch: Patch<T>, edit diffs: List<Diff<T>>) {
  proved require identical(patch.before.items, @items) and not diffs.is_empty() and is_series(diffs)
  proved require identical(diffs[diffs.size - 1].lists.after, @shown())
  claim identical(@items, patch.after.items) and @layout.opens_none_since(old @layout)
  claim not diffs.is_empty() and is_series(diffs) and identical(diffs[0], old diffs[0])
  claim identical(diffs[diffs.size - 1].lists.after, @shown())
  claim if carried(patch.placement, (old @layout).shape()) is some(expected) {
    identical(@layout.shape(), expected)
  }

  claim totals.too_many_items never called
  claim layout.too_many_excerpts never called

  for i, piece in patch.pieces {
    spec before = patch.partway(i)

    invariant @layout.extent() <= before.size and @layout.opens_none_since(old @layout)
    invariant not diffs.is_empty() and is_series(diffs) and identical(diffs[0], old diffs[0])
    invariant identical(diffs[diffs.size - 1].lists.after, shown_of(before, @layout))
    invariant if patch.is_partway(old @layout, 0) { patch.is_partway(@layout, i) }

    spec after = patch.partway(i + 1)
    spec was = @layout
    proof patching.piece_is_written(patch, i)

    // The borders have already followed the earlier pieces, so this one is at its new start.
    span = Span { start: piece.new_start, end: piece.new_start + piece.old_items.size }
    size = @layout.size()
    (start, end, count) =
      follow_edit(edit @layout, span, piece.new_items, proof_only(before), proof_only(after))
    proof patching.piece_is_followed(patch, i, was, @layout)
    spec lists = Lists { before: shown_of(before, was), after: shown_of(after, @layout) }
    diffs.push(Diff.of_replacement(size, start, end, count, proof_only(lists)))
  }

  proof patching.all_pieces_are_followed(patch, old @layout, @layout)
  patch.apply(edit @items)
}

// Replaces the shown items from position start up to end, and keeps the hidden ones among them. The
// new items go into the span at index first, which has start inside it or on its border. Returns
// the patch that this amounts to.
pub fn Source.replace_shown(edit self, first: Int, start: Int, end: Int, items: [T]) -> Patch<T> {
  proved require 0 <= first < @layout.spans.size and start <= end <= @layout.size()
  proved require @layout.totals.starts[first] <= start <= @layout.totals.starts[first + 1]
  spec before = old self
  spec offset = start + before.layout.hidden_before(first)
  claim @is_edit_of(before, first, start, end, items)
  claim @stores(offset, items)
  claim identical(result.before.items, before.items) and identical(result.after.items, @items)
  claim identical(carried(result.inverse_placement(), @layout.shape()), before.layout.shape())

  last = @layout.totals.reached(first, end)
  edited = Span { start: @layout.offset_in(first, start), end: @layout.offset_in(last, end) }

  // The two ends of `edited` have start and end shown items before them.
  proof {
    picking.counted_in_span(@items, @layout, first, edited.start)
    picking.counted_in_span(@items, @layout, last, edited.end)
  }

  (pieces, indexes) = @pieces_within(first, last, edited, items)

  // One replacement moves the rest of the source only once, however many spans are cut.
  replacement = items.list() + @hidden_within(first, last, edited)
  @items.replace_range(edited.start, edited.end, replacement)
  @layout.follow_shown_edit(first, last, edited, items.size)
  proof picking.hidden_are_kept(
    before.items, before.layout, @items, @layout, edited.start, edited.end, items,
  )
  spec placement = Placement { before: before.layout, after: @layout, indexes }
  Patch.new(pieces, proof_only(before.all_items()), proof_only(@all_items()), proof_only(placement))
}

// Returns a piece for each span that changes when the shown items of a range are replaced, and for
// proofs, those spans' indexes. The range begins in the span at index first, which gets the new
// items, and ends in the one at last.
fn Source.pieces_within(
  self,
  first: Int,
  last: Int,
  range: Span,
  items: [T],
) -> (List<Piece<T>>, ProofOnly<List<Int>>) {
  proved require @layout.runs_between(range, first, last)
  spec hidden = pick(@items, @layout, false, range.start, range.end)
  spec after = @items[..range.start] + items + hidden + @items[range.end..]
  claim turn(result.0, @items, after)
  claim lie_in(result.0, @layout, result.1)

  spec shown_start = range.start - @layout.hidden_before(first)
  spec shown_end = range.end - @layout.hidden_before(last)
  claim every count in 0..=result.0.size {
    every i, was in @layout.totals.starts {
      if comes_after(i, result.1, count) {
        was + growth_of(result.0, count)
          == if i <= first { was } else { moved_border(was, shown_start, shown_end, items.size) }
      }
    }
  }

  var pieces = List<Piece<T>>(), growth = 0
  spec var indexes: List<Int> = []
  for index in first..last + 1 {
    // The earlier spans have been dealt with, up to these offsets before the edit and after it.
    spec done = if index == first {
      range.start
    } else {
      min(@layout.spans[index - 1].end, range.end)
    }

    spec new_done = if index == first {
      range.start
    } else {
      range.start + items.size + pick(@items, @layout, false, range.start, done).size
    }

    spec old_end = ends(pieces, pieces.size).0
    spec new_end = ends(pieces, pieces.size).1

    invariant growth == new_done - done and are_placed(pieces, @items, after)
    invariant 0 <= old_end <= done and 0 <= new_end <= new_done <= after.size
    invariant identical(@items[old_end..done], after[new_end..new_done])
    invariant lie_in(pieces, @layout, indexes) and comes_after(index, indexes, indexes.size)
    invariant every count in 0..=pieces.size {
      every i, was in @layout.totals.starts {
        if i <= index and comes_after(i, indexes, count) {
          was + growth_of(pieces, count)
            == if i <= first { was } else { moved_border(was, shown_start, shown_end, items.size) }
        }
      }
    }

    proof if index > first {
      end = min(@layout.spans[index].end, range.end)
      picking.hidden_between_spans(@items, @layout, index - 1, range.start, end)
      picking.pick_splits(@items, @layout, false, range.start, end, range.end)
    } else {
      picking.pick_run(@items, @layout, true, range.start, min(@layout.spans[first].end, range.end))
    }

    span = @layout.span(index)
    start = max(span.start, range.start)
    old_items = @items[start..min(span.end, range.end)]
    new_items = if index == first { items } else { [] }
    if old_items.is_empty() and new_items.is_empty() { continue }
    pieces.push(Piece { old_start: start, old_items, new_start: start + growth, new_items })
    growth += new_items.size - old_items.size
    spec indexes = indexes + [index]
  }

  (pieces, proof_only(indexes))
}

// Copies the hidden items of a range that begins in the span at index first, and ends in the one at
// last.
fn Source.hidden_within(self, first: Int, last: Int, range: Span) -> List<T> {
  proved require @layout.runs_between(range, first, last)
  claim identical(result, pick(@items, @layout, false, range.start, range.end))
  claim result.size == @layout.hidden_before(last) - @layout.hidden_before(first)

  spec spans = @layout.spans
  var hidden = List<T>()
  for index in first..last {
    invariant identical(
      hidden,
      pick(@items, @layout, false, range.start, min(spans[index].end, range.end)),
    )

    hidden.extend(@items[@layout.span(index).end..@layout.span(index + 1).start])
    proof picking.hidden_between_spans(
      @items,
      @layout,
      index,
      range.start,
      min(spans[index + 1].end, range.end),
    )
  }

  hidden
}

// The claims above are written in terms of these definitions, which are never compiled.

pub spec fn Source.shown(self) -> [T] {
  claim result.size == @layout.size() by {
    picking.counted_between_spans(@items, @layout, @layout.spans.size, @items.size)
  }

  pick(@items, @layout, true, 0, @items.size)
}

spec fn shown_of<T: Exact>(items: [T], layout: Layout) -> [T] {
  pick(items, layout, true, 0, items.size)
}

pub spec fn Source.all_items(self) -> AllItems<T> { AllItems { items: @items } }

pub spec fn Source.hidden(self) -> [T] { pick(@items, @layout, false, 0, @items.size) }

// Whether a diff is between what `before` showed and what this shows.
pub spec fn Source.differs_by(self, before: Source<T>, diff: Diff<T>) -> Bool {
  identical(diff.lists.before, before.shown()) and identical(diff.lists.after, @shown())
}

// Whether this hides what `before` did, and shows what it did with a range of positions replaced.
// It has the same spans, and the one at index first has the new items.
pub spec fn Source.is_edit_of(
  self,
  before: Source<T>,
  first: Int,
  start: Int,
  end: Int,
  items: [T],
) -> Bool {
  opaque

  0 <= start <= end <= before.shown().size
    and identical(@hidden(), before.hidden())
    and identical(@shown(), before.shown()[..start] + items + before.shown()[end..])
    and @layout.is_edit_of(before.layout, first, start, end, items.size)
}

// Whether the source has these items, starting at an offset.
pub spec fn Source.stores(self, offset: Int, items: [T]) -> Bool {
  opaque

  0 <= offset <= @items.size - items.size and identical(@items[offset..offset + items.size], items)
}

// Whether this is `before` with a range of offsets replaced, where each item outside that range is
// shown or hidden as it was. The new items are shown if the edit hit a span, and otherwise hidden.
pub spec fn Source.is_splice_of(self, before: Source<T>, start: Int, end: Int, items: [T]) -> Bool {
  opaque

  0 <= start <= end <= before.items.size
    and identical(@items, before.items[..start] + items + before.items[end..])
    and (every offset in 0..start { @layout.shows(offset) == before.layout.shows(offset) })
    and (every offset in start..start + items.size {
      @layout.shows(offset) == before.layout.is_hit(start, end)
    })
    and @layout.has_carets_of(before.layout, start, end, start + items.size)
    and @layout.has_serials_of(before.layout, start, end, items.size)
    and every offset in end..before.items.size {
      @layout.shows(offset - end + start + items.size) == before.layout.shows(offset)
    }
}
