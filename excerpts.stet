// Presents chosen stretches of many sequences as one editable sequence.
//
// A position counts items in the combined sequence, and an offset counts items in one source. Both
// start at 0, and a range goes from its start up to its end, which it leaves out. A call that fails
// changes nothing.

pub module

import ./change
import ./layout { Span }
import ./source { Source }
import ./totals { Totals }

pub type Change = change.Change

// Sources are numbered from 0 in the order that they were added, so index suits a list of names.
pub data SourceId { index: Int }

// A stretch of a source that's shown, from offset start up to end. position is where it begins in
// the combined sequence.
pub data Excerpt { source: SourceId, start: Int, end: Int, position: Int }

pub data BadRange { start: Int, end: Int, size: Int }

pub type Refusal = unknown_source(SourceId) | bad_range(BadRange) | negative_count(Int)

Refusal is Shown {
  fn text(self) -> Text {
    match self {
      :unknown_source(source) => "there's no source number {source.index}"
      :bad_range(range) => "{range.start}..{range.end} isn't a range within 0..{range.size}"
      :negative_count(count) => "a number of items can't be negative, but {count} was given"
    }
  }
}

// The excerpts come source by source, and within a source in order of offset. Their items are only
// stored in the sources. totals has the position at which each source's excerpts start.
pub type Sequence<T: Owned + Copy> { sources: List<Source<T>>, totals: Totals }

pub fn Sequence.new() -> Sequence<T> { Sequence { sources: [], totals: Totals.new() } }

// Adds a source, none of which is shown yet.
pub fn Sequence.add_source(edit self, take items: List<T>) -> SourceId {
  index = @sources.size
  @sources.push(Source.new(items))
  @totals.replace(index, index, [0])
  SourceId { index }
}

// Returns all of a source's items as they are now, shown or not.
pub fn Sequence.source_items(self, source: SourceId) -> [T] fails Refusal {
  if not 0 <= source.index < @sources.size { fail :unknown_source(source) }
  @sources[source.index].items
}

// The number of items in the combined sequence.
pub fn Sequence.size(self) -> Int { @totals.total() }

// Returns a copy of the combined sequence.
pub fn Sequence.list(self) -> List<T> {
  var items = List<T>()
  for source in @sources { source.copy_shown(0, source.layout.size(), edit items) }
  items
}

// Returns a copy of a range of the combined sequence.
pub fn Sequence.slice(self, start: Int, end: Int) -> List<T> fails Refusal {
  check_range(start, end, @size())

  var items = List<T>(), position = start
  while position < end {
    index = @totals.holder(position)
    base = @totals.starts[index]
    stop = min(end, @totals.starts[index + 1])
    @sources[index].copy_shown(position - base, stop - base, edit items)
    position = stop
  }

  items
}

// Lists the excerpts in the order that they're shown.
pub fn Sequence.excerpts(self) -> List<Excerpt> {
  var excerpts = List<Excerpt>()
  for index, source in @sources {
    for number in 0..source.layout.spans.size { excerpts.push(@excerpt(index, number)) }
  }

  excerpts
}

// Shows a range of a source, and up to `context` more items on each side of it. The new excerpt is
// merged with any that it touches or overlaps.
pub fn Sequence.show(
  edit self,
  source: SourceId,
  start: Int,
  end: Int,
  context: Int = 0,
) -> ignorable List<Change> fails Refusal {
  size = @source_items(source).size
  check_range(start, end, size)
  check_count(context)

  span = Span { start: start - min(context, start), end: end + min(context, size - end) }
  changes = @sources[source.index].show(span, @totals.starts[source.index])
  @totals.resize(source.index, @sources[source.index].layout.size())
  changes
}

fn Sequence.excerpt(self, index: Int, number: Int) -> Excerpt {
  layout = @sources[index].layout
  Span { start, end } = layout.spans[number]
  position = @totals.starts[index] + layout.totals.starts[number]
  Excerpt { source: SourceId { index }, start, end, position }
}

fn check_range(start: Int, end: Int, size: Int) fails Refusal {
  if not 0 <= start <= end <= size { fail :bad_range(BadRange { start, end, size }) }
}

fn check_count(count: Int) fails Refusal {
  if count < 0 { fail :negative_count(count) }
}
