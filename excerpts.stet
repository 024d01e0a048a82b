// Presents chosen stretches of many sequences as one editable sequence.
//
// A position counts items in the combined sequence, and an offset counts items in one source. Both
// start at 0, and a range goes from its start up to its end, which it leaves out. A call that fails
// changes nothing.
//
// This file has the public types, and then each call with what it promises.

pub module

must be proved
must terminate

// The code behind the calls.
part sequence/checking, sequence/finding, sequence/routing, sequence/traveling

// The definitions that their claims are written in, which are never compiled, and some lemmas.
part specs/reading, specs/changing, specs/undoing, specs/locking, specs/failing, specs/former_names
part proofs/placing

import ./change { are_apart, explains, is_report, only_insert, only_remove }
import ./diff { Diff, Lists }
import ./history { Direction, History, are_indexes }
import ./layout { Span, moved_border }
import ./patch { carried_by_all }
import ./proofs/joining { has_its_share, is_counted, joined }
import ./proofs/picking
import ./source { Source }
import ./totals { Stride, Totals }

pub type Change = change.Change

// Sources are numbered from 0 in the order that they were added, so index suits a list of names.
pub data SourceId { index: Int }

// Identifies an excerpt from when it's opened until it's gone, which is when it's closed or merges
// into one that comes before it. A sequence never gives one id to two excerpts.
pub type ExcerptId { source: SourceId, serial: Int }

pub ExcerptId is Equal

pub ExcerptId is Shown {
  fn text(self) -> Text { "{@source.index}.{@serial}" }
}

// A stretch of a source that's shown, from offset start up to end. position is where it begins in
// the combined sequence.
//
// It's a snapshot. A call that takes one acts on the excerpt that has its id, as that is now.
pub data Excerpt { id: ExcerptId, source: SourceId, start: Int, end: Int, position: Int }

// An offset in a source.
pub data Place { source: SourceId, offset: Int }

// A caret is a point between two items, or at either end. Where excerpts meet, one caret is at the
// end of one and the start of the next. `before` means the first excerpt that the caret touches,
// and `after` means the last.
pub type Side = before | after

pub data BadRange { start: Int, end: Int, size: Int }

pub type Refusal =
  | unknown_source(SourceId)
  | bad_range(BadRange)
  | negative_count(Int)
  | no_excerpts
  | stale_excerpt(Excerpt)
  | too_short(Excerpt)
  | nothing_to_undo
  | nothing_to_redo
  | group_is_open
  | no_open_group
  | locked_source(SourceId)

Refusal is Shown {
  fn text(self) -> Text {
    match self {
      :unknown_source(source) => "there's no source number {source.index}"
      :bad_range(range) => "{range.start}..{range.end} isn't a range within 0..{range.size}"
      :negative_count(count) => "a number of items can't be negative, but {count} was given"
      :no_excerpts => "there's no excerpt to put the items in"
      :stale_excerpt(excerpt) => "{excerpt.start}..{excerpt.end} is no longer an excerpt"
      :too_short(excerpt) => "{excerpt.start}..{excerpt.end} is too short to shrink by that much"
      :nothing_to_undo => "there's nothing to undo"
      :nothing_to_redo => "there's nothing to redo"
      :group_is_open => "that can't be done while a group is open"
      :no_open_group => "there's no open group to end"
      :locked_source(source) => "source number {source.index} is locked"
    }
  }
}

// The excerpts come source by source, and within a source in order of offset. Their items are only
// stored in the sources. totals has the position at which each source's excerpts start, and locks
// says whether each source is locked.
pub type Sequence<T: Owned + Copy> {
  sources: List<Source<T>>,
  totals: Totals,
  history: History<T>,
  locks: List<Bool>,
}
  claim is_counted(@sources, @totals)
  claim @locks.size == @sources.size
  claim @history.source_count() == @sources.size and is_tracked(@sources, @history)
  claim if @history.is_mid_step() { @history.open_groups > 0 }

  // Every call promises these, as well as its own claims.
  claim every pub method {
    if fails { identical(self, old self) }
  }

  claim every pub method { @reuses_no_id(old self) }
  claim every pub method except [mark_saved] { @history.keeps_marks(old @history) }
  claim every pub method except [add_source, lock, unlock] { identical(@locks, old @locks) }
  claim every pub method { @keeps_locked_items(old self) }

// ---- Sources ----

pub fn Sequence.new() -> Sequence<T> {
  claim result.sources.is_empty()
  claim result.history.step_count() == 0 and result.history.open_groups == 0

  Sequence { sources: [], totals: Totals.new(), history: History.new(), locks: [] }
}

// Adds a source, none of which is shown yet.
pub fn Sequence.add_source(edit self, take items: List<T>) -> SourceId {
  claim result.index == old @sources.size and @sources.size == result.index + 1
  claim identical(@sources[..result.index], old @sources)
  claim identical(@sources[result.index].items, old items)
    and @sources[result.index].layout.spans.is_empty()
  claim @history.has_added(old @history, old items)
  claim @locks == old @locks + [false]

  index = @sources.size
  @sources.push(Source.new(items))
  @totals.replace(index, index, [0])
  @history.add_source(proof_only(@sources[index].all_items()))
  @locks.push(false)
  SourceId { index }
}

// Returns all of a source's items as they are now, shown or not.
pub fn Sequence.source_items(self, source: SourceId) -> [T] fails Refusal {
  claim succeeds == (0 <= source.index < @sources.size)
  claim if fails why { why == :unknown_source(source) }
  claim if succeeds { identical(result, @sources[source.index].items) }

  @check_source(source)
  @sources[source.index].items
}

// ---- Reading ----

// The number of items in the combined sequence.
pub fn Sequence.size(self) -> Int {
  claim result == @contents().size

  @totals.total()
}

// Returns the item at a position, or none if there isn't one.
pub fn Sequence.get(self, position: Int) -> read T? {
  claim identical(result, @contents().get(position))

  place = try @to_source(position)
  @sources[place.source.index].items[place.offset]
}

// Returns a copy of the combined sequence.
pub fn Sequence.list(self) -> List<T> {
  claim identical(result, @contents())

  var items = List<T>()
  for source in @sources { source.copy_shown(0, source.layout.size(), edit items) }
  items
}

// Returns a copy of a range of the combined sequence.
pub fn Sequence.slice(self, start: Int, end: Int) -> List<T> fails Refusal {
  claim succeeds == (0 <= start <= end <= @contents().size)
  claim if fails why { why.blames_range(start, end, @contents().size) }
  claim if succeeds { identical(result, @contents()[start..end]) }

  check_range(start, end, @size())

  var items = List<T>(), position = start
  while position < end {
    // What has been copied so far is the range up to position.
    invariant start <= position <= end and identical(items, @contents()[start..position])
    decreases end - position

    index = @totals.holder(position)
    base = @totals.start(index)
    count: Stride = min(end, @totals.start(index + 1)) - position
    proof joining.source_is_joined(@sources, @totals, index)
    @sources[index].copy_shown(position - base, position + count - base, edit items)
    position += count
  }

  items
}

// Lists the excerpts in the order that they're shown.
pub fn Sequence.excerpts(self) -> List<Excerpt> {
  claim every excerpt in result { @is_current(excerpt) and @presents(excerpt) }
  claim every excerpt: Excerpt {
    if @is_current(excerpt) { result.has(excerpt) }
  }

  claim fill(result, @contents().size)

  var excerpts = List<Excerpt>()
  for index, source in @sources {
    invariant every excerpt in excerpts { @presents(excerpt) and excerpt.source.index < index }

    for number in 0..source.layout.span_count() {
      invariant fill(excerpts, @totals.starts[index] + source.layout.totals.starts[number])
      invariant every excerpt: Excerpt {
        if @is_current(excerpt) and @comes_before(excerpt, index, number) { excerpts.has(excerpt) }
      }

      invariant every excerpt in excerpts {
        @presents(excerpt) and @comes_before(excerpt, index, number)
      }

      excerpts.push(@excerpt(index, number))
    }
  }

  excerpts
}

// Returns the excerpt at a caret. With the side `after`, that's the one that holds the item at this
// position. It's none if the caret is out of range or there are no excerpts.
pub fn Sequence.excerpt_at(self, caret: Int, side: Side) -> Excerpt? {
  claim (result is not none) == (0 <= caret <= @size() and @has_any_excerpt())
  claim if result is some(excerpt) { @presents(excerpt) and @is_chosen(excerpt, caret, side) }

  (index, number) = try @locate(caret, side)
  @excerpt(index, number)
}

// Returns a snapshot's excerpt as it is now, or none if it's gone.
pub fn Sequence.current(self, excerpt: Excerpt) -> Excerpt? {
  claim every now: Excerpt {
    (result == now) == (@is_current(now) and now.id == excerpt.id)
  }

  (index, number) = @look_up(excerpt) catch _ { return none }
  @excerpt(index, number)
}

// ---- Translating ----

// Says where the item at a position is stored, or returns none if there isn't one.
pub fn Sequence.to_source(self, position: Int) -> Place? {
  claim (result is not none) == (0 <= position < @contents().size)
  claim if result is some(place) { @holds(position, place) and @matches(position, place) }

  if 0 <= position < @size() { @caret_to_source(position, :after) } else { none }
}

// Returns the position of a source's item, or none if it's hidden or doesn't exist.
pub fn Sequence.to_combined(self, place: Place) -> Int? {
  claim (result is not none) == @shows(place)
  claim if result is some(position) { @holds(position, place) and @matches(position, place) }

  excerpt = try @excerpt_around(place)
  if place.offset == excerpt.end { return none }
  excerpt.position + (place.offset - excerpt.start)
}

// Translates a caret to its source. It's none if it's out of range or there are no excerpts.
pub fn Sequence.caret_to_source(self, caret: Int, side: Side) -> Place? {
  claim (result is not none) == (0 <= caret <= @size() and @has_any_excerpt())
  claim if result is some(place) {
    @stands_for(caret, place) and every other: Place {
      if @stands_for(caret, other) {
        if side == :before { not other.precedes(place) } else { not place.precedes(other) }
      }
    }
  }

  excerpt = try @excerpt_at(caret, side)
  Place { source: excerpt.source, offset: excerpt.start + (caret - excerpt.position) }
}

// Translates a caret in a source. It's none unless it's inside an excerpt or on its border.
pub fn Sequence.caret_to_combined(self, place: Place) -> Int? {
  claim (result is not none) == @is_open(place)
  claim every caret: Int { (result == caret) == @stands_for(caret, place) }

  excerpt = try @excerpt_around(place)
  excerpt.position + (place.offset - excerpt.start)
}

// ---- Showing and hiding ----

// Shows a range of a source, and up to `context` more items on each side of it. The new excerpt is
// merged with any that it touches or overlaps.
pub fn Sequence.show(
  edit self,
  source: SourceId,
  start: Int,
  end: Int,
  context: Int = 0,
) -> ignorable List<Change> fails Refusal {
  claim succeeds == ((old self).has_range(source, start, end) and context >= 0)
  claim if fails why {
    why.blames_source_range(self, source, start, end) or why.blames_count(context)
  }

  claim if succeeds {
    @has_revealed(old self, source, start - context, end + context)
  }

  claim if succeeds { @is_explained(old self, result) }
  claim if succeeds { only_insert(result) }
  claim before totals.too_many_items() { (old self).is_short_of_room(0) }
  claim before layout.too_many_excerpts() { (old self).is_out_of_ids() }
  claim identical(@history, old @history)

  check_range(start, end, @source_items(source).size)
  check_count(context)
  @show_around(source.index, Span { start, end }, context, context)
}

// Shows up to `before` more items at the start of an excerpt, and up to `after` more at its end. It
// merges with any excerpt that it reaches.
pub fn Sequence.expand(
  edit self,
  excerpt: Excerpt,
  before: Int = 0,
  after: Int = 0,
) -> ignorable List<Change> fails Refusal {
  spec named = (old self).with_id(excerpt.id)
  claim succeeds == (named is not none and before >= 0 and after >= 0)
  claim if fails why {
    why.blames_excerpt(self, excerpt) or why.blames_count(before) or why.blames_count(after)
  }

  claim if succeeds and named is some(target) {
    @has_revealed(old self, target.source, target.start - before, target.end + after)
  }

  claim if succeeds { @is_explained(old self, result) }
  claim if succeeds { only_insert(result) }
  claim before totals.too_many_items() { (old self).is_short_of_room(0) }
  claim before layout.too_many_excerpts() { (old self).is_out_of_ids() }
  claim identical(@history, old @history)

  (index, number) = @look_up(excerpt)
  check_count(before)
  check_count(after)
  @show_around(index, @sources[index].layout.span(number), before, after)
}

// Hides `before` items at the start of an excerpt, and `after` at its end. It stays open even if
// that's all of them.
pub fn Sequence.shrink(
  edit self,
  excerpt: Excerpt,
  before: Int = 0,
  after: Int = 0,
) -> ignorable List<Change> fails Refusal {
  spec named = (old self).with_id(excerpt.id)
  spec is_too_short = named is some(target) and before + after > target.end - target.start
  claim succeeds == (named is not none and before >= 0 and after >= 0 and not is_too_short)
  claim if fails why {
    why.blames_excerpt(self, excerpt)
      or why.blames_count(before)
      or why.blames_count(after)
      or (why == :too_short(excerpt) and is_too_short)
  }

  claim if succeeds and named is some(target) {
    start = target.start + before
    end = target.end - after
    @has_trimmed(old self, target, start, end) and every other: Excerpt {
      @has_id_and_offsets(other)
        == if other.id == target.id {
          other.covers_just(target.source, start, end)
        } else {
          (old self).has_id_and_offsets(other)
        }
    }
  }

  claim if succeeds { @is_explained(old self, result) }
  claim if succeeds { only_remove(result) }
  claim identical(@history, old @history)

  (index, number) = @look_up(excerpt)
  check_count(before)
  check_count(after)
  if after > @sources[index].layout.span(number).size() - before { fail :too_short(excerpt) }

  changes = @sources[index].shrink(number, before, after, @totals.start(index))
  proof joining.one_source_changed(old @sources, @sources, @totals, index, changes)
  @totals.resize(index, @sources[index].layout.size())
  changes
}

// Removes an excerpt. Its items stay in the source.
pub fn Sequence.close(edit self, excerpt: Excerpt) -> ignorable List<Change> fails Refusal {
  spec named = (old self).with_id(excerpt.id)
  claim succeeds == (named is not none)
  claim if fails why { why.blames_excerpt(self, excerpt) }
  claim if named is some(target) { @has_trimmed(old self, target, 0, 0) }
  claim every other: Excerpt {
    @has_id_and_offsets(other) == ((old self).has_id_and_offsets(other) and other.id != excerpt.id)
  }

  claim if succeeds { @is_explained(old self, result) }
  claim if succeeds { only_remove(result) }
  claim identical(@history, old @history)

  (index, number) = @look_up(excerpt)
  changes = @sources[index].close(number, @totals.start(index))
  proof joining.one_source_changed(old @sources, @sources, @totals, index, changes)
  @totals.resize(index, @sources[index].layout.size())
  changes
}

// ---- Editing ----

// Inserts items at a caret. Where excerpts meet, side says which of them gets the items.
pub fn Sequence.insert(edit self, caret: Int, items: [T], side: Side) -> ignorable List<Change>
    fails Refusal {
  claim succeeds == (old self).allows_edit(caret, caret, items, side)
  claim if fails why { why.refuses_edit(self, caret, caret, items, side) }
  claim if succeeds { @has_replaced(old self, caret, caret, items, side, result) }
  claim @can_retrace(old self)
  claim if succeeds and (old self).caret_to_source(caret, side) is some(place) {
    @stores(place, items)
  }

  // proved.stet limits the panics of every call. This is a closer limit.
  claim before totals.too_many_items() { old @size() + items.size > 1 << 56 }
  claim layout.too_many_excerpts never called

  @route_edit(caret, caret, items, side)
}

// Inserts items into an excerpt, after the first `distance` of those that it has now. Unlike
// `insert`, this can reach an empty excerpt that lies between two others.
pub fn Sequence.insert_into(
  edit self,
  excerpt: Excerpt,
  distance: Int,
  items: [T],
) -> ignorable List<Change> fails Refusal {
  spec named = (old self).with_id(excerpt.id)
  spec is_valid = named is some(target) and 0 <= distance <= target.end - target.start
  spec breaks_lock = not items.is_empty() and (old self).has_lock(excerpt.id.source)
  claim succeeds == (is_valid and not breaks_lock)
  claim if fails why {
    why.blames_excerpt(self, excerpt)
      or (named is some(target) and why.blames_range(distance, distance, target.end - target.start))
      or (is_valid and why == :locked_source(excerpt.id.source))
  }

  claim if items.is_empty() { identical(self, old self) }
  claim if succeeds and named is some(target) {
    caret = target.position + distance
    @is_edit_of(old self, caret, caret, items)
      and @has_moved_borders(old self, target, caret, caret, items.size)
      and @keeps_items(old self, caret, caret, items.size)
      and @is_explained(old self, result)
      and is_report(result, caret, 0, items.size)
  }

  claim if succeeds { @has_recorded(old self, 0, items.size) }
  claim @can_retrace(old self)

  // The items go into that excerpt's source, and no other.
  claim if succeeds and named is some(target) {
    @differs_only_in(old self, target.source)
      and @sources[target.source.index].stores(target.start + distance, items)
  }

  (index, number) = @look_up(excerpt)
  Excerpt { start, end, position, .. } = @excerpt(index, number)
  check_range(distance, distance, end - start)
  if items.is_empty() { return [] }
  @check_lock(index)

  at = position + distance
  @edit_sources(index, number, at, at, items)
  change.report(at, 0, items.size)
}

// Deletes a range of the combined sequence from its sources. Hidden items between its excerpts are
// kept, and an excerpt that loses all its items stays open.
pub fn Sequence.delete(edit self, start: Int, end: Int) -> ignorable List<Change> fails Refusal {
  claim succeeds == (old self).allows_edit(start, end, [], :after)
  claim if fails why { why.refuses_edit(self, start, end, [], :after) }
  claim if succeeds { @has_replaced(old self, start, end, [], :after, result) }
  claim @can_retrace(old self)

  @route_edit(start, end, [], :after)
}

// Deletes a range as `delete` does, and puts the new items where its first item was. If the range
// is empty, that's an insertion with the side `after`.
pub fn Sequence.replace(edit self, start: Int, end: Int, items: [T]) -> ignorable List<Change>
    fails Refusal {
  claim succeeds == (old self).allows_edit(start, end, items, :after)
  claim if fails why { why.refuses_edit(self, start, end, items, :after) }
  claim if succeeds { @has_replaced(old self, start, end, items, :after, result) }
  claim @can_retrace(old self)
  claim if succeeds and (old self).caret_to_source(start, :after) is some(place) {
    @stores(place, items)
  }

  @route_edit(start, end, items, :after)
}

// Replaces a range of a source, shown or not, and keeps its excerpts on the items that they had.
// The new items are shown if they replace any part of an excerpt, or if they replace nothing and go
// inside one or on its border.
pub fn Sequence.edit_source(
  edit self,
  source: SourceId,
  start: Int,
  end: Int,
  items: [T],
) -> ignorable List<Change> fails Refusal {
  spec is_valid = (old self).has_range(source, start, end)
  spec breaks_lock = (start < end or not items.is_empty()) and (old self).has_lock(source)
  claim succeeds == (is_valid and not breaks_lock)
  claim if fails why {
    why.blames_source_range(self, source, start, end)
      or (is_valid and why == :locked_source(source))
  }

  claim if succeeds { @differs_only_in(old self, source) }
  claim if succeeds {
    @sources[source.index].is_splice_of((old @sources)[source.index], start, end, items)
  }

  claim if succeeds { @is_explained(old self, result) }
  claim if succeeds {
    first = (old self).shown_before(Place { source, offset: start })
    stop = (old self).shown_before(Place { source, offset: end })
    is_shown = (old @sources)[source.index].layout.is_hit(start, end)
    is_report(result, first, stop - first, if is_shown { items.size } else { 0 })
  }

  claim if succeeds { @has_recorded(old self, end - start, items.size) }
  claim layout.too_many_excerpts never called

  check_range(start, end, @source_items(source).size)

  index = source.index
  changes_items = start < end or not items.is_empty()
  if changes_items { @check_lock(index) }

  proof joining.joined_is_counted(@sources, @totals, index)
  (changes, patch) = @sources[index].replace(Span { start, end }, items, @totals.start(index))
  proof joining.one_source_changed(old @sources, @sources, @totals, index, changes)
  @totals.resize(index, @sources[index].layout.size())
  if changes_items {
    @history.record(index, patch)
    @history.finish_step()
  }

  // No excerpt was opened, so no id has come back.
  proof none_is_opened(old self, self)
  changes
}

// ---- Undo and redo ----

// The number of steps that can be undone.
pub fn Sequence.undo_count(self) -> Int { @history.undo_count }

// The number of steps that can be redone.
pub fn Sequence.redo_count(self) -> Int {
  claim result == @history.step_count() - @history.undo_count

  @history.redo_count()
}

// Takes back the latest step that stands, even where its items have been hidden since. For what's
// shown, each piece of the step counts as a call of `edit_source`.
pub fn Sequence.undo(edit self) -> ignorable List<Change> fails Refusal {
  spec is_valid = old @history.open_groups == 0 and old @undo_count() > 0
  spec locked = (old self).lock_against_step(old @undo_count() - 1)
  claim succeeds == (is_valid and locked is none)
  claim if fails why {
    if is_valid {
      why.blames_lock(locked)
    } else {
      why == if @history.open_groups > 0 { :group_is_open } else { :nothing_to_undo }
    }
  }

  claim if succeeds { @has_traveled(old self, -1) }
  claim @can_retrace(old self)
  claim if succeeds { @is_explained(old self, result) and are_apart(result) }

  @check_no_group()
  if @undo_count() == 0 { fail :nothing_to_undo }
  @check_step_locks(:undo)
  @travel(:undo)
}

// Makes the latest undone step again, in the same way.
pub fn Sequence.redo(edit self) -> ignorable List<Change> fails Refusal {
  spec is_valid = old @history.open_groups == 0 and old @redo_count() > 0
  spec locked = (old self).lock_against_step(old @undo_count())
  claim succeeds == (is_valid and locked is none)
  claim if fails why {
    if is_valid {
      why.blames_lock(locked)
    } else {
      why == if @history.open_groups > 0 { :group_is_open } else { :nothing_to_redo }
    }
  }

  claim if succeeds { @has_traveled(old self, 1) }
  claim if succeeds { @is_explained(old self, result) and are_apart(result) }

  @check_no_group()
  if @redo_count() == 0 { fail :nothing_to_redo }
  @check_step_locks(:redo)
  @travel(:redo)
}

// Begins a group, whose edits are all one step. Groups nest.
pub fn Sequence.begin_group(edit self) {
  claim identical(@sources, old @sources) and @history.open_groups == old @history.open_groups + 1
  claim @history.has_steps_of(old @history) and @history.has_sources_of(old @history)
  claim @can_retrace(old self)

  @history.begin_group()
}

// Ends the innermost group. If that's also the outermost and has any edit, its step is counted now.
pub fn Sequence.end_group(edit self) fails Refusal {
  claim succeeds == (old @history.open_groups > 0)
  claim if fails why { why == :no_open_group }
  claim identical(@sources, old @sources)
  claim if succeeds { @history.open_groups == old @history.open_groups - 1 }
  claim if succeeds { @history.has_finished_step(old @history) }
  claim @can_retrace(old self)

  if @history.open_groups == 0 { fail :no_open_group }
  @history.end_group()
}

// Drops all that could be undone or redone, and frees its memory.
pub fn Sequence.forget_history(edit self) fails Refusal {
  claim succeeds == (old @history.open_groups == 0)
  claim if fails why { why == :group_is_open }
  claim identical(@sources, old @sources) and @history.has_sources_of(old @history)
  claim if succeeds { @history.step_count() == 0 and @history.open_groups == 0 }

  @check_no_group()
  @history.forget()
}

// ---- Saving ----

// Marks a source as saved. It counts as saved whenever the edits that stand in it are those that
// stand now. Call this when you read the items to write them, and not when the write ends.
pub fn Sequence.mark_saved(edit self, source: SourceId) fails Refusal {
  claim succeeds == (0 <= source.index < @sources.size)
  claim if fails why { why == :unknown_source(source) }
  claim identical(@sources, old @sources)
  claim if succeeds { @history.differs_only_in_mark(old @history, source.index) }
  claim if succeeds { @history.is_at_mark(source.index) }

  @check_source(source)
  @history.mark_saved(source.index)
}

// Marks a source as unsaved, as when writing it has failed. It stays so until it's next marked as
// saved, whatever is edited, undone, redone or forgotten.
pub fn Sequence.mark_unsaved(edit self, source: SourceId) fails Refusal {
  claim succeeds == (0 <= source.index < @sources.size)
  claim if fails why { why == :unknown_source(source) }
  claim identical(@sources, old @sources)
  claim if succeeds { @history.differs_only_in_mark(old @history, source.index) }
  claim if succeeds { @history.has_lost_mark(source.index) }

  @check_source(source)
  @history.mark_unsaved(source.index)
}

// Lists the sources that need saving, in the order that they were added.
pub fn Sequence.unsaved_sources(self) -> List<SourceId> {
  claim every index: Int {
    (any source in result { source.index == index })
      == (0 <= index < @sources.size and not @history.counts_as_saved(index))
  }

  claim every i in 1..result.size { result[i - 1].index < result[i].index }

  // A source that was marked as unsaved has lost its mark, so it's listed.
  claim every index in 0..@sources.size {
    if @history.has_lost_mark(index) { result.has(SourceId { index }) }
  }

  // No work is lost by saving only these.
  claim every index, source in @sources {
    result.has(SourceId { index }) or identical(source.items, @history.items_saved(index))
  }

  var unsaved = List<SourceId>()
  for index in 0..@sources.size {
    if not @history.is_saved(index) { unsaved.push(SourceId { index }) }
  }

  unsaved
}

// ---- Locks ----

// Locks a source, so that any call that would remove items from it or put items into it is refused.
pub fn Sequence.lock(edit self, source: SourceId) fails Refusal {
  claim succeeds == (0 <= source.index < @sources.size)
  claim if fails why { why == :unknown_source(source) }
  claim identical(@sources, old @sources) and identical(@history, old @history)
  claim if succeeds { @locks == (old @locks).with_item_at(source.index, true) }

  @check_source(source)
  @locks[source.index] = true
}

// Unlocks a source, however many times it was locked.
pub fn Sequence.unlock(edit self, source: SourceId) fails Refusal {
  claim succeeds == (0 <= source.index < @sources.size)
  claim if fails why { why == :unknown_source(source) }
  claim identical(@sources, old @sources) and identical(@history, old @history)
  claim if succeeds { @locks == (old @locks).with_item_at(source.index, false) }

  @check_source(source)
  @locks[source.index] = false
}

pub fn Sequence.is_locked(self, source: SourceId) -> Bool fails Refusal {
  claim succeeds == (0 <= source.index < @sources.size)
  claim if fails why { why == :unknown_source(source) }
  claim if succeeds { result == @has_lock(source) }

  @check_source(source)
  @locks[source.index]
}
