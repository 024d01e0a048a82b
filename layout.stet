// Which stretches of one source are shown. An offset counts all of the source's items, and a
// position counts only those that are shown.

import ./totals { Totals }

// The offsets from start up to end.
pub data Span { start: Int, end: Int }

pub fn Span.size(self) -> Int { @end - @start }

// The spans are in order, with at least one hidden item between each two. A span may be empty.
// totals has the position at which each one starts.
pub type Layout { pub readonly spans: List<Span>, pub readonly totals: Totals }

pub fn Layout.new() -> Layout { Layout { spans: [], totals: Totals.new() } }

// The number of items that are shown.
pub fn Layout.size(self) -> Int { @totals.total() }

// Returns the offset of a position that's inside the span at this index, or on its border.
pub fn Layout.offset_in(self, index: Int, position: Int) -> Int {
  @spans[index].start + (position - @totals.starts[index])
}

// Returns the index of the span that has an offset inside it or on its border.
pub fn Layout.span_around(self, offset: Int) -> Int? {
  index = @spans.partition_point(span => span.end < offset)
  if index < @spans.size and @spans[index].start <= offset { index } else { none }
}

// Counts the items that are shown before an offset.
pub fn Layout.shown_before(self, offset: Int) -> Int {
  index = @spans.partition_point(span => span.end < offset)
  if index == @spans.size { return @size() }
  @totals.starts[index] + max(offset - @spans[index].start, 0)
}

// Returns the range of indexes of the spans that touch or overlap this one.
pub fn Layout.touching(self, span: Span) -> (Int, Int) {
  first = @spans.partition_point(other => other.end < span.start)
  stop = @spans.partition_point(other => other.start <= span.end)
  (first, stop)
}

// Lists the parts of a span that are hidden.
pub fn Layout.gaps(self, span: Span) -> List<Span> {
  (first, stop) = @touching(span)
  var gaps = List<Span>(), start = span.start
  for shown in @spans[first..stop] {
    if start < shown.start { gaps.push(Span { start, end: shown.start }) }
    start = shown.end
  }

  if start < span.end { gaps.push(Span { start, end: span.end }) }
  gaps
}

// Returns the smallest span that covers this one and all that it touches.
fn Layout.merged(self, span: Span) -> Span {
  (first, stop) = @touching(span)
  if first == stop { return span }
  Span { start: min(span.start, @spans[first].start), end: max(span.end, @spans[stop - 1].end) }
}

pub fn Layout.show(edit self, span: Span) {
  (first, stop) = @touching(span)
  @splice(first, stop, [@merged(span)])
}

// Cuts the span at an index down to a part of it.
pub fn Layout.narrow(edit self, index: Int, kept: Span) { @splice(index, index + 1, [kept]) }

pub fn Layout.close(edit self, index: Int) { @splice(index, index + 1, []) }

// Whether items that replace this span of the source are shown. They are if they're inserted in or
// next to what's shown, or replace any of it. What only replaces hidden items stays hidden.
pub fn Layout.shows_replacement(self, span: Span) -> Bool {
  (first, stop) = @touching(span)
  if span.size() == 0 { return first < stop }
  @spans[first..stop].any(other => other.start < span.end and span.start < other.end)
}

// Moves the borders to follow an edit of the source, which replaced a span with count items.
pub fn Layout.follow_source_edit(edit self, span: Span, count: Int) {
  (first, stop) = @touching(span)
  growth = count - span.size()
  if first < stop and (count == 0 or @shows_replacement(span)) {
    // Nothing hidden is left between the spans that the edit touched.
    merged = @merged(span)
    @splice(first, stop, [Span { start: merged.start, end: merged.end + growth }], growth)
  } else {
    next = @spans.partition_point(other => other.start < span.end)
    @splice(next, next, [], growth)
  }
}

// Moves the borders to follow an edit of what's shown, which began in the span at index first and
// ended in the one at index last. Within `edited`, the source now has count new items and then all
// of the hidden ones that it had there. So the spans stay as far apart as they were.
pub fn Layout.follow_shown_edit(edit self, first: Int, last: Int, edited: Span, count: Int) {
  var spans = List<Span>(), start = @spans[first].start, end = edited.start + count
  for index in first..last {
    spans.push(Span { start, end })
    end += @spans[index + 1].start - @spans[index].end
    start = end
  }

  growth = end - edited.end
  spans.push(Span { start, end: @spans[last].end + growth })
  @splice(first, last + 1, spans, growth)
}

// Replaces the spans from first up to stop with new ones, and moves the later ones by growth.
fn Layout.splice(edit self, first: Int, stop: Int, take spans: List<Span>, growth: Int = 0) {
  if growth != 0 { move_each(edit @spans[stop..], growth) }
  @totals.replace(first, stop, spans.map(span => span.size()))
  @spans.replace_range(first, stop, spans)
}

fn move_each(edit spans: [Span], distance: Int) {
  for i in 0..spans.size {
    spans[i] = Span { start: spans[i].start + distance, end: spans[i].end + distance }
  }
}
