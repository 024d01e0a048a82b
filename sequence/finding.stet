// Finds an excerpt by a caret, a snapshot or a place.

part of excerpts

// Finds the excerpt at a caret, as its source's index and its number within that source.
fn Sequence.locate(self, caret: Int, side: Side) -> (Int, Int)? {
  claim (result is not none) == (0 <= caret <= @size() and @has_any_excerpt())
  claim if result is some((index, number)) { @touches(index, number, caret) }
  claim if result is some((index, number)) {
    every i, source in @sources {
      every n in 0..source.layout.spans.size {
        if @touches(i, n, caret) {
          if side == :before { (index, number) <= (i, n) } else { (i, n) <= (index, number) }
        }
      }
    }
  }

  if not 0 <= caret <= @size() { return none }

  // At the two ends there's no item to go by, and the outermost excerpt may be empty.
  if caret == 0 and side == :before {
    first = try @sources.find_where(source => source.layout.span_count() > 0)

    // The earlier sources show nothing, so this one starts at position 0.
    proof joining.nothing_between(@sources, @totals, 0, first)
    return (first, 0)
  }

  if caret == @size() and side == :after {
    last = try @sources.find_last_where(source => source.layout.span_count() > 0)
    proof joining.nothing_between(@sources, @totals, last + 1, @sources.size)
    return (last, @sources[last].layout.span_count() - 1)
  }

  position = if side == :before { caret - 1 } else { caret }
  index = @totals.holder(position)
  (index, @sources[index].layout.totals.holder(position - @totals.start(index)))
}

// Finds the excerpt that a snapshot is of, as its source's index and its number within that source.
fn Sequence.look_up(self, excerpt: Excerpt) -> (Int, Int) fails Refusal {
  claim succeeds == (@with_id(excerpt.id) is not none)
  claim if fails why { why.blames_excerpt(self, excerpt) }
  claim if succeeds {
    result.0 == excerpt.id.source.index
      and @sources[result.0].layout.serials.get(result.1) == excerpt.id.serial
  }

  id = excerpt.id
  source = @sources.get(id.source.index) else fail :unknown_source(id.source)
  number = source.layout.find(id.serial, excerpt.start) else fail :stale_excerpt(excerpt)
  (id.source.index, number)
}

// Returns the excerpt that has a place inside it or on its border.
fn Sequence.excerpt_around(self, place: Place) -> Excerpt? {
  source = try @sources.get(place.source.index)
  @excerpt(place.source.index, try source.layout.span_around(place.offset))
}

fn Sequence.excerpt(self, index: Int, number: Int) -> Excerpt {
  proved require 0 <= index < @sources.size and 0 <= number < @sources[index].layout.spans.size
  claim @is_current(result)
  claim @presents(result) by {
    source = @sources[index]
    picking.span_is_shown(source.items, source.layout, number, result.start, result.end)
    joining.source_is_joined(@sources, @totals, index)
  }

  layout = @sources[index].layout
  Span { start, end } = layout.span(number)
  position = @totals.start(index) + layout.totals.start(number)
  id = ExcerptId { source: SourceId { index }, serial: layout.serial(number) }
  Excerpt { id, source: id.source, start, end, position }
}
