// Which stretches of one source are shown. An offset counts all of the source's items, and a
// position counts only those that are shown.

import ./gap_list { GapList }
import ./serials { Serials }
import ./totals { Totals }

// The offsets from start up to end.
pub data Span { start: Int, end: Int }

pub fn Span.size(self) -> Int {
  proved require 0 <= @start <= @end

  @end - @start
}

// The spans are in order, with at least one hidden item between each two. A span may be empty.
// totals has the position at which each one starts.
//
// serials has a number for each span, which stays with it however it's moved or resized. They're
// given out in order, and never again.
//
// Only claims read spans and serials. Code reads `span` and `serial`, which use the last two
// fields.
pub type Layout {
  pub readonly spans: ProofOnly<List<Span>>,
  pub readonly totals: Totals,
  pub readonly serials: ProofOnly<List<Int>>,
  pub readonly next_serial: Int,
  span_starts: GapList,
  stored_serials: Serials,
}
  claim are_sorted_and_apart(@spans)
  claim @totals.count() == @spans.size
  claim every i, span in @spans {
    @totals.starts[i + 1] == @totals.starts[i] + span.end - span.start
  }

  claim @serials.size == @spans.size
  claim every j, serial in @serials {
    serial < @next_serial and every i in 0..j { @serials[i] != serial }
  }

  claim are_starts_of(@span_starts.numbers, @spans)
  claim identical(@stored_serials.list.numbers, @serials)

pub fn Layout.new() -> Layout {
  Layout {
    spans: proof_only([]),
    totals: Totals.new(),
    serials: proof_only([]),
    next_serial: 0,
    span_starts: GapList.new([]),
    stored_serials: Serials.new(),
  }
}

pub fn Layout.span_count(self) -> Int {
  claim result == @spans.size

  @span_starts.size()
}

pub fn Layout.span(self, index: Int) -> Span {
  proved require 0 <= index < @spans.size
  claim result == @spans[index]

  start = @span_starts.at(index)
  Span { start, end: start + @totals.size_of(index) }
}

pub fn Layout.serial(self, index: Int) -> Int {
  proved require 0 <= index < @spans.size
  claim result == @serials[index]

  @stored_serials.list.at(index)
}

// The number of items that are shown.
pub fn Layout.size(self) -> Int { @totals.total() }

// Returns the offset of a position that's inside the span at this index, or on its border.
pub fn Layout.offset_in(self, index: Int, position: Int) -> Int {
  proved require 0 <= index < @spans.size
  proved require @totals.starts[index] <= position <= @totals.starts[index + 1]

  @span_starts.at(index) + (position - @totals.start(index))
}

// Counts the spans that start at an offset or before it.
fn Layout.count_starting_by(self, offset: Int) -> Int {
  claim 0 <= result <= @spans.size
  claim every i, span in @spans { (i < result) == (span.start <= offset) }

  @span_starts.count_up_to(offset)
}

fn Layout.count_ending_before(self, offset: Int) -> Int {
  claim 0 <= result <= @spans.size
  claim every i, span in @spans { (i < result) == (span.end < offset) }

  count = @count_starting_by(offset)
  if count > 0 and offset <= @span(count - 1).end { count - 1 } else { count }
}

// Returns the index of the span that has an offset inside it or on its border.
pub fn Layout.span_around(self, offset: Int) -> Int? {
  claim if result is some(index) { 0 <= index < @spans.size }
  claim every i, span in @spans { (result == i) == (span.start <= offset <= span.end) }

  index = @count_starting_by(offset) - 1
  if index >= 0 and offset <= @span(index).end { index } else { none }
}

// Returns the index of the span that has a serial. That only takes a binary search if it still has
// the offset where it was last seen.
pub fn Layout.find(self, serial: Int, last_seen: Int) -> Int? {
  claim if result is some(index) { 0 <= index < @spans.size }
  claim every i, other in @serials { (result == i) == (other == serial) }

  if @span_around(last_seen) is some(index) and @serial(index) == serial { return index }
  @stored_serials.find(serial)
}

// Counts the items that are shown before an offset.
pub fn Layout.shown_before(self, offset: Int) -> Int {
  proved require offset >= 0
  claim never panics
  claim terminates
  claim 0 <= result <= @size()

  index = @count_ending_before(offset)
  if index == @span_count() { return @size() }
  @totals.start(index) + max(offset - @span(index).start, 0)
}

// Returns the range of indexes of the spans that touch or overlap this one.
pub fn Layout.touching(self, span: Span) -> (Int, Int) {
  proved require span.start <= span.end
  claim 0 <= result.0 <= result.1 <= @spans.size
  claim every i, other in @spans {
    (i < result.0) == (other.end < span.start) and (i < result.1) == (other.start <= span.end)
  }

  (@count_ending_before(span.start), @count_starting_by(span.end))
}

// Lists the parts of a span that are hidden.
pub fn Layout.hidden_ranges(self, span: Span) -> List<Span> {
  proved require 0 <= span.start <= span.end
  claim are_sorted_and_disjoint(result)
    and every range in result { range.start < range.end <= span.end }
  claim every offset: Int {
    (any range in result { range.has(offset) }) == (span.has(offset) and not @shows(offset))
  }

  (first, stop) = @touching(span)
  var ranges = List<Span>(), start = span.start
  for index in first..stop {
    invariant start == if index == first { span.start } else { @spans[index - 1].end }
    invariant are_sorted_and_disjoint(ranges)
      and every range in ranges { range.start < range.end <= min(start, span.end) }
    invariant every offset: Int {
      (any range in ranges { range.has(offset) })
        == (span.start <= offset < start and not @shows(offset))
    }

    shown = @span(index)
    if start < shown.start { ranges.push(Span { start, end: shown.start }) }
    start = shown.end
  }

  if start < span.end { ranges.push(Span { start, end: span.end }) }
  ranges
}

// Returns the smallest span that covers this one and all that it touches.
fn Layout.merged(self, span: Span) -> Span {
  proved require span.start <= span.end

  (first, stop) = @touching(span)
  if first == stop { return span }
  Span { start: min(span.start, @span(first).start), end: max(span.end, @span(stop - 1).end) }
}

pub fn Layout.show(edit self, span: Span) {
  proved require 0 <= span.start <= span.end
  claim every offset: Int {
    @shows(offset) == ((old self).shows(offset) or span.has(offset))
  }

  claim every offset: Int {
    @is_open(offset) == ((old self).is_open(offset) or span.has_caret(offset))
  }

  claim @extent() == max((old self).extent(), span.end)
  claim @size() <= old @size() + span.end - span.start
  claim @has_serials_of(old self, 0, 0, 0)
  claim before totals.too_many_items() { old @size() + span.end - span.start > 1 << 56 }
  claim before too_many_excerpts() { old @next_serial == Int.max_value() }

  (first, stop) = @touching(span)
  @splice(first, stop, [@merged(span)])
}

// Cuts the span at an index down to a part of it.
pub fn Layout.narrow(edit self, index: Int, kept: Span) {
  proved require 0 <= index < @spans.size
  proved require @spans[index].start <= kept.start <= kept.end <= @spans[index].end
  claim @spans == (old @spans).with_item_at(index, kept)
  claim @serials == old @serials and @next_serial == old @next_serial
  claim every offset: Int {
    @shows(offset)
      == if (old @spans[index]).has(offset) { kept.has(offset) } else { (old self).shows(offset) }
  }

  @splice(index, index + 1, [kept])
}

pub fn Layout.close(edit self, index: Int) {
  proved require 0 <= index < @spans.size
  claim @spans == (old @spans).without(index)
  claim @serials == (old @serials).without(index) and @next_serial == old @next_serial
  claim every offset: Int {
    @shows(offset) == ((old self).shows(offset) and not (old @spans[index]).has(offset))
  }

  @splice(index, index + 1, [])
}

// Whether items that replace this span of the source are shown. They are if they're inserted in or
// next to what's shown, or replace any of it. What only replaces hidden items stays hidden.
pub fn Layout.shows_replacement(self, span: Span) -> Bool {
  proved require 0 <= span.start <= span.end
  claim result == @is_hit(span.start, span.end)

  if span.size() == 0 { return @span_around(span.start) is not none }
  @count_ending_before(span.start + 1) < @count_starting_by(span.end - 1)
}

// Moves the borders to follow an edit of the source, which replaced a span with count items.
pub fn Layout.follow_source_edit(edit self, span: Span, count: Int) {
  proved require 0 <= span.start <= span.end <= Size.largest() and 0 <= count <= Size.max_items()
  proved require @extent() <= Size.largest()
  claim every offset in 0..span.start { @shows(offset) == (old self).shows(offset) }
  claim every offset in span.start..span.start + count {
    @shows(offset) == (old self).is_hit(span.start, span.end)
  }

  claim every offset: Int {
    if offset >= span.end {
      @shows(offset - span.end + span.start + count) == (old self).shows(offset)
    }
  }

  claim @has_carets_of(old self, span.start, span.end, span.start + count)
  claim @has_serials_of(old self, span.start, span.end, count)
  claim @opens_none_since(old self)
  claim @follows_inner_edit(old self, span.start, span.end, count)
  claim @extent() <= max((old self).extent(), span.end) + count - (span.end - span.start)
  claim @size() <= old @size() + count
  claim before totals.too_many_items() { old @size() + count > 1 << 56 }
  claim too_many_excerpts never called

  (first, stop) = @touching(span)
  growth = count - span.size()
  if first < stop and (count == 0 or @shows_replacement(span)) {
    // Nothing hidden is left between the spans that the edit touched.
    merged = @merged(span)
    @splice(first, stop, [Span { start: merged.start, end: merged.end + growth }], growth)
  } else {
    next = @count_starting_by(span.end - 1)
    @splice(next, next, [], growth)
  }
}

// Moves the borders to follow an edit of what's shown, which began in the span at index first and
// ended in the one at index last. Within `edited`, the source now has count new items and then all
// of the hidden ones that it had there. So the spans stay as far apart as they were.
pub fn Layout.follow_shown_edit(edit self, first: Int, last: Int, edited: Span, count: Int) {
  proved require @runs_between(edited, first, last) and 0 <= count <= Size.max_items()
  proved require @extent() <= Size.max_items()

  spec hidden = (old self).hidden_before(last) - (old self).hidden_before(first)
  spec new_end = edited.start + count + hidden
  claim hidden >= 0 and @spans.size == old @spans.size
  claim every offset in 0..edited.start { @shows(offset) == (old self).shows(offset) }
  claim every offset in edited.start..new_end { @shows(offset) == (offset < edited.start + count) }
  claim every offset: Int {
    if offset >= edited.end {
      @shows(offset - edited.end + new_end) == (old self).shows(offset)
    }
  }

  claim @extent() == (old self).extent() - edited.end + new_end
  claim @is_edit_of(
    old self,
    first,
    edited.start - (old self).hidden_before(first),
    edited.end - (old self).hidden_before(last),
    count,
  )

  claim before totals.too_many_items() { old @size() + count > 1 << 56 }
  claim too_many_excerpts never called

  var spans = List<Span>(), start = @span(first).start, end = edited.start + count
  for index in first..last {
    invariant spans.size == index - first and are_sorted_and_apart(spans)
    invariant end == edited.start + count + @hidden_before(index) - @hidden_before(first)
    invariant end >= edited.start + count
      and start == if index == first { @spans[first].start } else { end }
    invariant every i, span in spans {
      @spans[first].start <= span.start
        and span.end < start
        and if i == 0 {
          span.start == @spans[first].start and span.end == edited.start + count
        } else {
          span.start == span.end
            and span.end == edited.start + count + @hidden_before(first + i) - @hidden_before(first)
        }
    }

    spans.push(Span { start, end })
    end += @span(index + 1).start - @span(index).end
    start = end
  }

  growth = end - edited.end
  spans.push(Span { start, end: @span(last).end + growth })
  @splice(first, last + 1, spans, growth)
}

// Replaces the spans from first up to stop with new ones, and moves the later ones by growth. The
// new ones take over their serials in order, so spans that merge keep the first one's. A span that
// replaces none gets a new serial.
fn Layout.splice(edit self, first: Int, stop: Int, spans: [Span], growth: Int = 0) {
  proved require 0 <= first <= stop <= @spans.size and are_sorted_and_apart(spans)
  proved require spans.size <= max(stop - first, 1)
  proved require @extent() + growth <= Int.max_value()
  proved require every span in spans {
    (first == 0 or @spans[first - 1].end < span.start)
      and (stop == @spans.size or span.end < @spans[stop].start + growth)
  }

  proved require stop == @spans.size
    or @spans[stop].start + growth > if first == 0 { -1 } else { @spans[first - 1].end }

  spec before = old @spans
  spec added = old spans
  claim @spans.size == before.size - (stop - first) + added.size
  claim every i, span in @spans {
    if i < first {
      span == before[i]
    } else if i < first + added.size {
      span == added[i - first]
    } else {
      was = before[i - first - added.size + stop]
      span.start == was.start + growth and span.end == was.end + growth
    }
  }

  claim every offset: Int {
    @shows(offset)
      == ((any i in 0..first { before[i].has(offset) })
        or (any span in added { span.has(offset) })
        or (any i in stop..before.size { before[i].has(offset - growth) }))
  }

  claim every offset: Int {
    @is_open(offset)
      == ((any i in 0..first { before[i].has_caret(offset) })
        or (any span in added { span.has_caret(offset) })
        or (any i in stop..before.size { before[i].has_caret(offset - growth) }))
  }

  spec kept = old @size() - (old @totals.starts[stop] - old @totals.starts[first])
  spec size = kept + added.sum(span => span.end - span.start)
  claim @size() == size
  claim before totals.too_many_items() { size > 1 << 56 }
  claim before too_many_excerpts() {
    added.size > stop - first and old @next_serial == Int.max_value()
  }

  if spans.size > stop - first {
    @stored_serials.insert(first, @next_serial)
    @next_serial = @next_serial.checked_add(1) else too_many_excerpts()
  } else {
    @stored_serials.remove_range(first + spans.size, stop)
  }

  @totals.replace(first, stop, spans.map(span => span.size()))
  @span_starts.replace(first, stop, spans.map(span => span.start), growth)
  @serials = @stored_serials.list.numbers
  @spans = proof_only(
    before[..first]
      + added
      + before[stop..].map(span => Span { start: span.start + growth, end: span.end + growth })
  )
}

// That would take centuries, but a proof can't know that.
fn too_many_excerpts() -> never { panic("2^63 excerpts have been opened in one source") }

// The claims above are written in terms of these definitions, which are never compiled.

// All that there is to a layout, apart from how its GapLists store their numbers.
pub spec data Shape { spans: List<Span>, starts: List<Int>, serials: List<Int>, next_serial: Int }

pub spec fn Layout.shape(self) -> Shape {
  Shape { spans: @spans, starts: @totals.starts, serials: @serials, next_serial: @next_serial }
}

// These spans have at least one item between each two.
pub spec fn are_sorted_and_apart(spans: [Span]) -> Bool {
  every j, span in spans {
    0 <= span.start <= span.end and every i in 0..j { spans[i].end < span.start }
  }
}

spec fn are_starts_of(starts: [Int], spans: [Span]) -> Bool {
  opaque

  starts.size == spans.size and every i, span in spans { starts[i] == span.start }
}

// These spans may touch, but share no item.
pub spec fn are_sorted_and_disjoint(spans: [Span]) -> Bool {
  every j, span in spans {
    0 <= span.start <= span.end and every i in 0..j { spans[i].end <= span.start }
  }
}

pub spec fn Span.has(self, offset: Int) -> Bool { @start <= offset < @end }

pub spec fn Span.has_caret(self, offset: Int) -> Bool { @start <= offset <= @end }

// Whether the item at an offset is shown.
pub spec fn Layout.shows(self, offset: Int) -> Bool {
  any span in @spans { span.has(offset) }
}

// Whether the caret at an offset is inside a span or on its border. That's all there is to an empty
// span, so this and `shows` together settle what the spans are.
pub spec fn Layout.is_open(self, offset: Int) -> Bool {
  any span in @spans { span.has_caret(offset) }
}

// Whether an edit of the offsets from start up to end hits a span. An insertion does if it's inside
// one or on its border, and any other edit does if it takes in some of one, or all of an empty one.
pub spec fn Layout.is_hit(self, start: Int, end: Int) -> Bool {
  if start == end { return @is_open(start) }
  any span in @spans { span.start < end and start < span.end }
}

// Whether the open carets are those of `before`, after a range that now stops at new_end was
// replaced. So no span has been lost, and the only carets to open are those of an edit that hit
// one.
pub spec fn Layout.has_carets_of(self, before: Layout, start: Int, end: Int, new_end: Int) -> Bool {
  every offset: Int {
    @is_open(offset)
      == ((offset <= start and before.is_open(offset))
        or (start <= offset <= new_end and before.is_hit(start, end))
        or (offset >= new_end and before.is_open(offset - new_end + end)))
  }
}

// Whether each span has the serial of the first span of `before` that's now within it, or a new one
// if there's none. Since then, the offsets from start up to end were replaced by count items.
pub spec fn Layout.has_serials_of(self, before: Layout, start: Int, end: Int, count: Int) -> Bool {
  opaque

  every i, span in @spans {
    earliest = before.spans.find_where(was => {
      span.has_caret(
        if was.start <= start { was.start } else { moved_border(was.start, start, end, count) }
      )
    })

    if earliest is some(index) {
      @serials[i] == before.serials[index]
    } else {
      @serials[i] >= before.next_serial
    }
  }
}

// Whether no serial has been given since before, and each span has one that a span had then.
pub spec fn Layout.opens_none_since(self, before: Layout) -> Bool {
  opaque

  @next_serial == before.next_serial and every serial in @serials { before.serials.has(serial) }
}

// Where the last span ends.
pub spec fn Layout.extent(self) -> Int {
  if @spans.is_empty() { 0 } else { @spans[@spans.size - 1].end }
}

// The number of hidden items before the span at an index.
pub spec fn Layout.hidden_before(self, index: Int) -> Int {
  require 0 <= index < @spans.size

  @spans[index].start - @totals.starts[index]
}

// Whether a range begins in the span at index first and ends in the one at last, or on their
// borders.
pub spec fn Layout.runs_between(self, range: Span, first: Int, last: Int) -> Bool {
  0 <= first <= last < @spans.size
    and range.start <= range.end
    and @spans[first].start <= range.start <= @spans[first].end
    and @spans[last].start <= range.end <= @spans[last].end
}

// Whether this has the spans of `before`, each with its serial and as many hidden items before it.
pub spec fn Layout.has_spacing_of(self, before: Layout) -> Bool {
  @spans.size == before.spans.size
    and @serials == before.serials
    and @next_serial == before.next_serial
    and every i in 0..@spans.size { @hidden_before(i) == before.hidden_before(i) }
}

// Whether this has the spans of `before`, after the positions from start up to end were replaced by
// count items in the span at index first.
pub spec fn Layout.is_edit_of(
  self,
  before: Layout,
  first: Int,
  start: Int,
  end: Int,
  count: Int,
) -> Bool {
  @has_spacing_of(before) and every i, was in before.totals.starts {
    @totals.starts[i] == if i <= first { was } else { moved_border(was, start, end, count) }
  }
}

// Whether there's a span at an index, which has the offsets from start up to end.
pub spec fn Layout.holds(self, index: Int, start: Int, end: Int) -> Bool {
  0 <= index < @spans.size and @spans[index].start <= start <= end <= @spans[index].end
}

// Whether, if a span of `before` held a range that was replaced by count items, all that has
// changed is that span's size.
pub spec fn Layout.follows_inner_edit(
  self,
  before: Layout,
  start: Int,
  end: Int,
  count: Int,
) -> Bool {
  opaque

  every index in 0..before.spans.size {
    if before.holds(index, start, end) {
      @has_spacing_of(before) and every i, was in before.totals.starts {
        @totals.starts[i] == if i <= index { was } else { was + count - (end - start) }
      }
    }
  }
}

// Where a later border goes when the positions from start up to end are replaced by count items.
// One that was in that range ends up just after the new items.
pub spec fn moved_border(border: Int, start: Int, end: Int, count: Int) -> Int {
  start + count + max(border - end, 0)
}
