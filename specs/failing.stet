// Definitions for claims about why a call is refused, or panics.

part of excerpts

// Each of these says that a refusal names an argument as it was passed, and that it really is bad.

pub spec fn Refusal.blames_count(self, count: Int) -> Bool {
  self is :negative_count(named) and named == count and count < 0
}

pub spec fn Refusal.blames_lock(self, index: Int?) -> Bool {
  self is :locked_source(named) and index == named.index
}

pub spec fn Refusal.blames_range(self, start: Int, end: Int, size: Int) -> Bool {
  self is :bad_range(named)
    and named.start == start
    and named.end == end
    and named.size == size
    and not 0 <= start <= end <= size
}

pub spec fn Refusal.blames_source_range<T: Owned + Copy>(
  self,
  view: Sequence<T>,
  source: SourceId,
  start: Int,
  end: Int,
) -> Bool {
  found = view.sources.get(source.index) else return self == :unknown_source(source)
  @blames_range(start, end, found.items.size)
}

pub spec fn Refusal.blames_excerpt<T: Owned + Copy>(
  self,
  view: Sequence<T>,
  excerpt: Excerpt,
) -> Bool {
  source = excerpt.id.source
  if view.sources.get(source.index) is none { return self == :unknown_source(source) }
  self == :stale_excerpt(excerpt) and view.with_id(excerpt.id) is none
}

pub spec fn Refusal.blames_edit<T: Owned + Copy>(
  self,
  view: Sequence<T>,
  start: Int,
  end: Int,
  items: [T],
) -> Bool {
  @blames_range(start, end, view.contents().size)
    or (self == :no_excerpts and not items.is_empty() and not view.has_any_excerpt())
}

// These say when `insert`, `delete` or `replace` is refused, and with what.

// Whether a range is within the combined sequence, and any new items have an excerpt to go in.
spec fn Sequence.is_valid_edit(self, start: Int, end: Int, items: [T]) -> Bool {
  0 <= start <= end <= @contents().size and (items.is_empty() or @has_any_excerpt())
}

pub spec fn Sequence.allows_edit(self, start: Int, end: Int, items: [T], side: Side) -> Bool {
  @is_valid_edit(start, end, items) and @lock_against_edit(start, end, items.size, side) is none
}

// A lock is only blamed if nothing else is wrong.
pub spec fn Refusal.refuses_edit<T: Owned + Copy>(
  self,
  view: Sequence<T>,
  start: Int,
  end: Int,
  items: [T],
  side: Side,
) -> Bool {
  if not view.is_valid_edit(start, end, items) { return @blames_edit(view, start, end, items) }
  @blames_lock(view.lock_against_edit(start, end, items.size, side))
}

// These are the ways to run out of room.

// Whether the sources hold more than 2^56 items between them when this many steps stand.
pub spec fn Sequence.is_too_large_after(self, steps: Int) -> Bool {
  @history.size_after(steps, @sources.size) > 1 << 56
}

// Whether the combined sequence would pass 2^56 items with `count` more, or a whole source's worth.
pub spec fn Sequence.is_short_of_room(self, count: Int) -> Bool {
  room = (1 << 56) - @contents().size
  count > room or any source in @sources { source.items.size > room }
}

// Whether some source has had so many excerpts that no Int is left to number another.
pub spec fn Sequence.is_out_of_ids(self) -> Bool {
  any source in @sources { source.layout.next_serial == Int.max_value() }
}

pub spec fn Sequence.is_out_of_groups(self) -> Bool { @history.open_groups == Int.max_value() }
