// How an edit of the combined sequence, or a range to show, reaches the sources.

part of excerpts

// Replaces a range of the combined sequence. The new items go to the excerpt on that side of start.
fn Sequence.route_edit(edit self, start: Int, end: Int, items: [T], side: Side) -> List<Change>
    fails Refusal {
  proved require start == end or side == :after
  claim succeeds == (old self).allows_edit(start, end, items, side)
  claim if fails why { why.refuses_edit(self, start, end, items, side) }
  claim if succeeds { @has_replaced(old self, start, end, items, side, result) }
  claim @can_retrace(old self)
  claim if succeeds and (old self).caret_to_source(start, side) is some(place) {
    @stores(place, items)
  }

  claim @keeps_locked_items(old self)
  claim before totals.too_many_items() { old @size() + items.size > 1 << 56 }
  claim layout.too_many_excerpts never called

  check_range(start, end, @size())
  if start == end and items.is_empty() { return [] }
  (first, number) = @locate(start, side) else fail :no_excerpts
  prove @is_chosen(@excerpt(first, number), start, side)
  @check_edit_locks(first, end)
  @edit_sources(first, number, start, end, items)
  change.report(start, end - start, items.size)
}

// Gives each source its share of an edit, which begins in an excerpt of the source at index first.
fn Sequence.edit_sources(edit self, first: Int, number: Int, start: Int, end: Int, items: [T]) {
  proved require @touches(first, number, start) and start <= end <= @totals.total()
  spec before = old self
  claim @is_edit_of(before, start, end, items)
  claim @has_moved_borders(before, before.excerpt(first, number), start, end, items.size)
  claim @keeps_items(before, start, end, items.size) by {
    items_stay(before, self, before.excerpt(first, number), start, end, items.size)
  }

  claim @history.has_recorded_edit(before.history)
  claim @can_retrace(before)
  claim if start == end { @differs_only_in(before, SourceId { index: first }) }
  claim every i, source in @sources {
    i == first or before.shows_within(i, start, end) or identical(source, before.sources[i])
  }

  claim @sources[first].stores(
    start - before.totals.starts[first] + before.sources[first].layout.hidden_before(number),
    items,
  )

  claim before totals.too_many_items() { old @size() + items.size > 1 << 56 }
  claim layout.too_many_excerpts never called

  spec starts = @totals.starts
  last = @totals.reached(first, end)
  patch = @sources[first].replace_shown(
    number,
    start - @totals.start(first),
    min(end, @totals.start(first + 1)) - @totals.start(first),
    items,
  )
  @history.record(first, patch)
  spec edited_first = @sources[first]
  for index in first + 1..last + 1 {
    invariant @sources.size == before.sources.size and identical(@sources[first], edited_first)
    invariant @history.source_count() == @sources.size and is_tracked(@sources, @history)
    invariant @history.is_recording_since(before.history)
    invariant lead_back(@sources, @history, before)
    invariant every i, source in @sources {
      if first <= i < index {
        has_its_share(before.sources[i], source, starts[i], i == first, number, start, end, items)
      } else {
        identical(source, before.sources[i])
      }
    }

    count = min(end, @totals.start(index + 1)) - @totals.start(index)
    if count > 0 {
      @history.record(index, @sources[index].replace_shown(0, 0, count, []))
    }
  }

  @history.finish_step()

  sizes = @sources[first..last + 1].map(source => source.layout.size())
  prove sizes.sum() <= starts[last + 1] - starts[first] + items.size by {
    joining.shares_are_counted(
      before.sources,
      @sources,
      @totals,
      first,
      number,
      start,
      end,
      items,
      last + 1,
    )
  }

  @totals.replace(first, last + 1, sizes)

  // The totals are right again for the sources before the edit, in it and after it.
  prove every i, source in @sources {
    @totals.starts[i + 1] == @totals.starts[i] + source.layout.size()
  } by {
    if first <= i <= last {
      prove sizes[i - first] == source.layout.size()
    } else {
      prove before.totals.starts[i + 1] == before.totals.starts[i] + source.layout.size()
    }
  }

  proof joining.shares_add_up(
    before.sources, @sources, before.totals, first, number, start, end, items, @sources.size,
  )
  proof borders_move(before, self, first, number, start, end, items)
}

// Shows a span of the source at an index, and as much of what's asked for around it as there is.
fn Sequence.show_around(
  edit self,
  index: Int,
  span: Span,
  before: Int,
  after: Int,
) -> List<Change> {
  proved require 0 <= index < @sources.size and before >= 0 and after >= 0
  proved require 0 <= span.start <= span.end <= @sources[index].items.size
  claim @has_revealed(old self, SourceId { index }, span.start - before, span.end + after)
  claim @is_explained(old self, result) and only_insert(result)
  claim @reuses_no_id(old self)
  claim before totals.too_many_items() { (old self).is_short_of_room(0) }
  claim before layout.too_many_excerpts() { (old self).is_out_of_ids() }

  start = span.start - min(before, span.start)
  end = span.end + min(after, @sources[index].items.size - span.end)
  changes = @sources[index].show(Span { start, end }, @totals.start(index))
  proof joining.one_source_changed(old @sources, @sources, @totals, index, changes)
  @totals.resize(index, @sources[index].layout.size())
  changes
}
