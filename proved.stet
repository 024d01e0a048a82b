// Laws about more than one call, or about every call. This file is only here for its proofs.

// This covers every module that's imported below. It can't go in excerpts.stet, where a user's
// release would check it again for their item type, without the claims that it rests on, and fail.
must only panic explicitly

import ./change { Change, explains }
import ./excerpts { Excerpt, Place, Sequence, Side, SourceId }
import ./history
import ./layout { Layout, Span }
import ./totals

pub proof fn a_position_comes_back(view: Sequence<Int>, position: Int) {
  claim if view.to_source(position) is some(place) { view.to_combined(place) == position }
}

pub proof fn a_place_comes_back(view: Sequence<Int>, place: Place) {
  claim if view.to_combined(place) is some(position) { view.to_source(position) == place }
}

pub proof fn a_caret_comes_back(view: Sequence<Int>, caret: Int, side: Side) {
  claim if view.caret_to_source(caret, side) is some(place) {
    view.caret_to_combined(place) == caret
  }
}

pub proof fn no_item_appears_twice(view: Sequence<Int>, position: Int, other: Int) {
  require 0 <= position < other < view.size()
  claim view.to_source(position) != view.to_source(other)
}

// With the first two laws, this leaves just one way to translate: position n is the nth shown item.
pub proof fn items_keep_their_order(view: Sequence<Int>, position: Int, other: Int) {
  require 0 <= position < other < view.size()
  claim view.to_source(position) is some(place)
    and view.to_source(other) is some(later)
    and place.precedes(later)
}

pub proof fn no_two_excerpts_share_an_id(view: Sequence<Int>, excerpt: Excerpt, other: Excerpt) {
  require view.is_current(excerpt) and view.is_current(other) and excerpt != other
  claim excerpt.id != other.id
}

// Several claims say just which items are shown and which carets are open. That settles the
// excerpts, since each is a longest run of shown items, or else an open caret with none beside it.
pub proof fn excerpts_are_the_longest_runs(layout: Layout, run: Span) {
  claim layout.spans.has(run)
    == (run.start <= run.end
      and layout.is_open(run.start)
      and every offset in run.start - 1..=run.end { layout.shows(offset) == run.has(offset) })

  if layout.spans.first_where(span => span.has_caret(run.start)) is some(span) {
    prove not layout.shows(span.end)
  }
}

// What a caller gets by making each change in turn to its own copy, with the new items read from
// `after`. It's none if a change is out of range.
spec fn applied(changes: [Change], before: [Int], after: [Int]) -> [Int]? {
  decreases changes.size

  Change { position, removed, inserted } = changes.last() else return before
  mirror = try applied(changes[..changes.size - 1], before, after)
  if not 0 <= position <= position + removed <= mirror.size { return none }
  if not position <= position + inserted <= after.size { return none }
  mirror[..position] + after[position..position + inserted] + mirror[position + removed..]
}

// Each call claims that its changes explain what it did. This is what that's worth to a caller.
pub proof fn changes_update_a_copy(changes: [Change], before: Sequence<Int>, after: Sequence<Int>) {
  require after.is_explained(before, changes)
  claim applied(changes, before.contents(), after.contents()) is some(mirror)
    and mirror == after.contents()

  changes_update_a_prefix(
    changes,
    before.contents(),
    after.contents(),
    before.contents().size,
    after.contents().size,
  )
}

proof fn changes_update_a_prefix(
  changes: [Change],
  before: [Int],
  after: [Int],
  end: Int,
  new_end: Int,
) {
  require 0 <= end <= before.size and 0 <= new_end <= after.size
  require explains(changes, before[..end], after[..new_end], 0)
  decreases changes.size
  claim applied(changes, before, after) is some(mirror)
    and mirror == after[..new_end] + before[end..]

  if changes.last() is some(last) {
    cut = end - (new_end - last.position - last.inserted) - last.removed
    changes_update_a_prefix(changes[..changes.size - 1], before, after, cut, last.position)
  }
}

// A Read or a Call stands for one call on a sequence, with any arguments. Between them they have
// every call, and test/every_call.sh sees that none is left out.
//
// The `must` line above allows any call of `panic`. The claims on `make` only allow running out of
// room.
pub type Read =
  | new
  | source_items(SourceId)
  | size
  | get(Int)
  | list
  | slice(Int, Int)
  | excerpts
  | excerpt_at(Int, Side)
  | current(Excerpt)
  | to_source(Int)
  | to_combined(Place)
  | caret_to_source(Int, Side)
  | caret_to_combined(Place)
  | undo_count
  | redo_count
  | unsaved_sources
  | is_locked(SourceId)

fn Read.make<T: Owned + Copy>(self, view: Sequence<T>) {
  claim never panics

  match self {
    :new => _ = Sequence<T>.new()
    :source_items(source) => _ = view.source_items(source)
    :size => _ = view.size()
    :get(position) => _ = view.get(position)
    :list => _ = view.list()
    :slice(start, end) => _ = view.slice(start, end)
    :excerpts => _ = view.excerpts()
    :excerpt_at(caret, side) => _ = view.excerpt_at(caret, side)
    :current(excerpt) => _ = view.current(excerpt)
    :to_source(position) => _ = view.to_source(position)
    :to_combined(place) => _ = view.to_combined(place)
    :caret_to_source(caret, side) => _ = view.caret_to_source(caret, side)
    :caret_to_combined(place) => _ = view.caret_to_combined(place)
    :undo_count => _ = view.undo_count()
    :redo_count => _ = view.redo_count()
    :unsaved_sources => _ = view.unsaved_sources()
    :is_locked(source) => _ = view.is_locked(source)
  }
}

pub type Call<T: Owned + Copy> =
  | insert(Int, List<T>, Side)
  | insert_into(Excerpt, Int, List<T>)
  | delete(Int, Int)
  | replace(Int, Int, List<T>)
  | edit_source(SourceId, Int, Int, List<T>)
  | add_source(List<T>)
  | show(SourceId, Int, Int, Int)
  | expand(Excerpt, Int, Int)
  | shrink(Excerpt, Int, Int)
  | close(Excerpt)
  | mark_saved(SourceId)
  | mark_unsaved(SourceId)
  | lock(SourceId)
  | unlock(SourceId)
  | begin_group
  | end_group
  | undo
  | redo
  | forget_history

fn Call.edits_combined(self) -> Bool {
  self is :insert(_, _, _) | :insert_into(_, _, _) | :delete(_, _) | :replace(_, _, _)
}

fn Call.edits(self) -> Bool { @edits_combined() or self is :edit_source(_, _, _, _) }

spec fn Call.item_count(self) -> Int {
  match self {
    :insert(_, items, _) | :insert_into(_, _, items) | :replace(_, _, items) => items.size
    :edit_source(_, _, _, items) => items.size
    else => 0
  }
}

spec fn Call.has_no_room_in(self, view: Sequence<T>) -> Bool {
  match self {
    :undo => view.is_too_large_after(view.undo_count() - 1)
    :redo => view.is_too_large_after(view.undo_count() + 1)
    :begin_group | :end_group | :forget_history | :mark_saved(_) | :mark_unsaved(_) => false
    else => view.is_short_of_room(@item_count())
  }
}

fn Call.make(self, edit view: Sequence<T>) {
  claim never panics except [
    totals.too_many_items,
    layout.too_many_excerpts,
    history.too_many_groups,
  ]
  claim before totals.too_many_items() { @has_no_room_in(old view) }
  claim before layout.too_many_excerpts() {
    self is :show(_, _, _, _) | :expand(_, _, _) and (old view).is_out_of_ids()
  }

  claim before history.too_many_groups() { self is :begin_group and (old view).is_out_of_groups() }

  // The two laws below rest on these.
  spec kept = old view.undo_count() + if @edits() { 0 } else { old view.redo_count() }
  claim if self is not :forget_history {
    view.keeps_steps(old view, kept)
      and view.undo_count() >= old view.undo_count() - if self is :undo { 1 } else { 0 }
  }

  claim if @edits_combined() or self is :begin_group | :end_group | :undo {
    view.can_retrace(old view)
  }

  match self {
    :insert(caret, items, side) => view.insert(caret, items, side)
    :insert_into(excerpt, distance, items) => view.insert_into(excerpt, distance, items)
    :delete(start, end) => view.delete(start, end)
    :replace(start, end, items) => view.replace(start, end, items)
    :edit_source(source, start, end, items) => view.edit_source(source, start, end, items)
    :add_source(items) => _ = view.add_source(items)
    :show(source, start, end, context) => view.show(source, start, end, context)
    :expand(excerpt, before, after) => view.expand(excerpt, before, after)
    :shrink(excerpt, before, after) => view.shrink(excerpt, before, after)
    :close(excerpt) => view.close(excerpt)
    :mark_saved(source) => view.mark_saved(source)
    :mark_unsaved(source) => view.mark_unsaved(source)
    :lock(source) => view.lock(source)
    :unlock(source) => view.unlock(source)
    :begin_group => view.begin_group()
    :end_group => view.end_group()
    :undo => view.undo()
    :redo => view.redo()
    :forget_history => view.forget_history()
  }
}

// Generic code is only proved for the types that it's given.
pub fn no_guard_fails_on_numbers(edit view: Sequence<Int>, reading: Read, call: Call<Int>) {
  reading.make(view)
  call.make(edit view)
}

pub fn no_guard_fails_on_bytes(edit view: Sequence<u8>, reading: Read, call: Call<u8>) {
  reading.make(view)
  call.make(edit view)
}

pub fn no_guard_fails_on_lines(edit view: Sequence<Text>, reading: Read, call: Call<Text>) {
  reading.make(view)
  call.make(edit view)
}

// Whenever undo or redo gets back to the steps that stand now, every source has all the items that
// it has now, whatever has been done in between.
pub fn coming_back_restores_every_source(edit view: Sequence<Int>, calls: [Call<Int>]) {
  proved require not view.has_open_group()
  claim if not view.has_open_group() and view.undo_count() == old view.undo_count() {
    view.has_items_of(old view)
  }

  steps = view.undo_count()
  for call in calls {
    invariant view.remembers(old view)

    // Forgetting drops those steps, as does an edit if some are undone. There'd be no way back.
    drops_steps = call is :forget_history or (call.edits() and view.undo_count() < steps)
    if not drops_steps { call.make(edit view) }
  }
}

// When any edits of the combined sequence, in any groups, have all been undone, every excerpt is as
// it was.
pub fn undoing_restores_every_excerpt(edit view: Sequence<Int>, calls: [Call<Int>]) {
  proved require not view.has_open_group()
  claim if not view.has_open_group() and view.undo_count() == old view.undo_count() {
    view.has_same_excerpts_as(old view)
  }

  steps = view.undo_count()
  for call in calls {
    invariant view.leads_back_to(old view)

    undoes_one_of_them = call is :undo and view.undo_count() > steps
    if call.edits_combined() or call is :begin_group | :end_group or undoes_one_of_them {
      spec before = view
      call.make(edit view)

      // It led back before the call, which can be retraced.
      proof still_leads_back(old view, before, view)
    }
  }
}

proof fn still_leads_back(earlier: Sequence<Int>, before: Sequence<Int>, after: Sequence<Int>) {
  require before.leads_back_to(earlier) and after.can_retrace(before)
  require earlier.undo_count() <= after.undo_count()
  claim after.leads_back_to(earlier)
}
