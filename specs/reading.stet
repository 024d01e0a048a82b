// Definitions for claims about what a sequence holds at one time.

part of excerpts

// ---- Items, positions and places ----

// The combined sequence: each source's items that lie in an excerpt, source by source.
pub spec fn Sequence.contents(self) -> [T] {
  claim result.size == @totals.total() by {
    joining.joined_is_counted(@sources, @totals, @sources.size)
  }

  joined(@sources)
}

pub spec fn Sequence.has_range(self, source: SourceId, start: Int, end: Int) -> Bool {
  @sources.get(source.index) is some(found) and 0 <= start <= end <= found.items.size
}

// Whether a source has these items, starting at a place.
pub spec fn Sequence.stores(self, place: Place, items: [T]) -> Bool {
  @sources.get(place.source.index) is some(source) and source.stores(place.offset, items)
}

// Whether there's an item at a place, and it's in an excerpt.
pub spec fn Sequence.shows(self, place: Place) -> Bool {
  @sources.get(place.source.index) is some(source) and source.layout.shows(place.offset)
}

// Whether a caret in a source is inside an excerpt or on its border.
pub spec fn Sequence.is_open(self, place: Place) -> Bool {
  @sources.get(place.source.index) is some(source) and source.layout.is_open(place.offset)
}

// Counts the shown items that come before a place, in its source and in earlier ones.
pub spec fn Sequence.shown_before(self, place: Place) -> Int {
  source = @sources.get(place.source.index) else return 0
  joined(@sources[..place.source.index]).size
    + picking.pick(source.items, source.layout, true, 0, place.offset).size
}

// Counts the hidden items that come before a place in its source.
pub spec fn Sequence.hidden_before(self, place: Place) -> Int {
  source = @sources.get(place.source.index) else return 0
  picking.pick(source.items, source.layout, false, 0, place.offset).size
}

// Whether a range of the combined sequence has any item of the source at an index.
spec fn Sequence.shows_within(self, index: Int, start: Int, end: Int) -> Bool {
  0 <= index < @sources.size
    and max(start, @totals.starts[index]) < min(end, @totals.starts[index + 1])
}

// The position at which a source's excerpt of this number starts, and the one before it ends.
spec fn Sequence.border(self, index: Int, number: Int) -> Int {
  require 0 <= index < @sources.size and 0 <= number <= @sources[index].layout.spans.size

  @totals.starts[index] + @sources[index].layout.totals.starts[number]
}

// Whether a source has an excerpt of this number, with a caret inside it or on its border.
spec fn Sequence.touches(self, index: Int, number: Int, caret: Int) -> Bool {
  @sources.get(index) is some(source)
    and 0 <= number < source.layout.spans.size
    and source.layout.totals.starts[number]
      <= caret - @totals.starts[index]
      <= source.layout.totals.starts[number + 1]
}

// Whether a caret of the combined sequence and a place are equally far into the same excerpt.
pub spec fn Sequence.stands_for(self, caret: Int, place: Place) -> Bool {
  @sources.get(place.source.index) is some(source) and any number, span in source.layout.spans {
    span.start <= place.offset <= span.end
      and caret - @border(place.source.index, number) == place.offset - span.start
  }
}

// Whether the item at a position of the combined sequence is stored at a place.
pub spec fn Sequence.holds(self, position: Int, place: Place) -> Bool {
  @shows(place) and @stands_for(position, place)
}

// Whether the item at a position of the combined sequence is the same as the one at a place.
pub spec fn Sequence.matches(self, position: Int, place: Place) -> Bool {
  0 <= position < @contents().size
    and @sources.get(place.source.index) is some(source)
    and 0 <= place.offset < source.items.size
    and identical(@contents()[position], source.items[place.offset])
}

pub spec fn Place.precedes(self, other: Place) -> Bool {
  @source.index < other.source.index or (@source == other.source and @offset < other.offset)
}

// ---- Excerpts and their ids ----

pub spec fn Sequence.has_any_excerpt(self) -> Bool {
  any source in @sources { not source.layout.spans.is_empty() }
}

// Whether a source has an excerpt with just this id and these offsets, at whatever position.
pub spec fn Sequence.has_id_and_offsets(self, excerpt: Excerpt) -> Bool {
  @sources.get(excerpt.source.index) is some(source) and any number, span in source.layout.spans {
    excerpt.is_of(span, source.layout.serials[number])
  }
}

// Whether an excerpt is open now, with just this id and these offsets, and at this position. It may
// be empty.
pub spec fn Sequence.is_current(self, excerpt: Excerpt) -> Bool {
  @sources.get(excerpt.source.index) is some(source) and any number, span in source.layout.spans {
    excerpt.is_of(span, source.layout.serials[number])
      and excerpt.position == @border(excerpt.source.index, number)
  }
}

// The open excerpt that has an id, as it is now.
pub spec fn Sequence.with_id(self, id: ExcerptId) -> Excerpt? {
  claim every excerpt: Excerpt {
    (result == excerpt) == (@is_current(excerpt) and excerpt.id == id)
  }

  source = try @sources.get(id.source.index)
  number = try source.layout.serials.find_where(serial => serial == id.serial)
  Span { start, end } = source.layout.spans[number]
  Excerpt { id, source: id.source, start, end, position: @border(id.source.index, number) }
}

// Whether an id has been given to an excerpt, which may be gone by now.
pub spec fn Sequence.has_given(self, id: ExcerptId) -> Bool {
  claim if @with_id(id) is not none { result }

  @sources.get(id.source.index) is some(source) and id.serial < source.layout.next_serial
}

// Whether an excerpt is the first that a caret touches, or for the side `after`, the last.
pub spec fn Sequence.is_chosen(self, excerpt: Excerpt, caret: Int, side: Side) -> Bool {
  @is_current(excerpt) and excerpt.has_caret(caret) and every other: Excerpt {
    if @is_current(other) and other.has_caret(caret) and other != excerpt {
      if side == :before { excerpt.precedes(other) } else { other.precedes(excerpt) }
    }
  }
}

// Whether an excerpt is in a source before the one at an index, or among that one's first `count`.
spec fn Sequence.comes_before(self, excerpt: Excerpt, index: Int, count: Int) -> Bool {
  require 0 <= index < @sources.size and 0 <= count <= @sources[index].layout.spans.size

  if excerpt.source.index != index { return excerpt.source.index < index }
  count > 0 and excerpt.end <= @sources[index].layout.spans[count - 1].end
}

// Whether the combined sequence has an excerpt's items from its source, at the excerpt's position.
pub spec fn Sequence.presents(self, excerpt: Excerpt) -> Bool {
  opaque

  @sources.get(excerpt.source.index) is some(source)
    and 0 <= excerpt.start <= excerpt.end <= source.items.size
    and 0 <= excerpt.position
    and excerpt.end_position() <= @contents().size
    and identical(
      @contents()[excerpt.position..excerpt.end_position()],
      source.items[excerpt.start..excerpt.end],
    )
}

// Whether the excerpts follow one another from position 0 up to end, in order and apart.
pub spec fn fill(excerpts: [Excerpt], end: Int) -> Bool {
  (every i, excerpt in excerpts {
    excerpt.position == (if i == 0 { 0 } else { excerpts[i - 1].end_position() })
      and every earlier in 0..i { excerpts[earlier].precedes(excerpt) }
  }) and end == if excerpts.is_empty() { 0 } else { excerpts[excerpts.size - 1].end_position() }
}

pub spec fn Excerpt.end_position(self) -> Int { @position + @end - @start }

pub spec fn Excerpt.has_caret(self, caret: Int) -> Bool { @position <= caret <= @end_position() }

spec fn Excerpt.is_of(self, span: Span, serial: Int) -> Bool {
  @covers_just(@id.source, span.start, span.end) and @id.serial == serial
}

pub spec fn Excerpt.covers_just(self, source: SourceId, start: Int, end: Int) -> Bool {
  @source == source and @start == start and @end == end
}

// Whether this is in an earlier source than the other, or else ends before the other without
// touching it.
pub spec fn Excerpt.precedes(self, other: Excerpt) -> Bool {
  @source.index < other.source.index or (@source == other.source and @end < other.start)
}
