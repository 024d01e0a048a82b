// Makes the same calls on a Sequence and on the model, and compares all that can be read of them.

import excerpts { Change, Excerpt, Place, Refusal, Sequence, Side, SourceId }
import random
import ./model { Model, Stretch }

// Every item is a different number, so one that's out of place or repeated can't go unseen. `kept`
// has every snapshot that the session has seen, with the model's name for the excerpt that it's of.
type Session {
  view: Sequence<Int> = Sequence.new(),
  model: Model = Model.new(),
  rng: random.Rng,
  items_made: Int = 0,
  kept: Set<(Int, Excerpt)> = Set(),
}

type Step =
  | add_source
  | show
  | edit_source
  | insert
  | delete
  | replace
  | expand
  | shrink
  | close
  | insert_into
  | undo
  | redo
  | begin_group
  | end_group
  | forget_history
  | mark_saved
  | mark_unsaved
  | lock
  | unlock

// Locks refuse many edits, so the long sessions are each run without them too.
fn Step.is_allowed(self, has_locks: Bool) -> Bool { has_locks or self is not :lock | :unlock }

fn Session.new_items(edit self, most: Int) -> List<Int> {
  first = @items_made
  count = @rng.below(most + 1)
  @items_made += count
  List.filled_by(count, i => first + i)
}

// Most ranges are short, so that there are many excerpts for the long ones to cross.
fn Session.pick_range(edit self, size: Int) -> (Int, Int) {
  start = @rng.below(size + 1)
  longest = if @rng.below(5) == 0 { size - start } else { min(2, size - start) }
  (start, start + @rng.below(longest + 1))
}

fn Session.pick_source(edit self) -> SourceId {
  SourceId { index: @rng.below(@model.documents.size) }
}

fn Session.pick_source_range(edit self) -> (SourceId, Int, Int) {
  source = @pick_source()
  (start, end) = @pick_range(@model.documents[source.index].items.size)
  (source, start, end)
}

fn Session.make_call(edit self, step: Step) -> List<Change> {
  match step {
    :add_source => {
      items = @new_items(24)
      expect @view.add_source(items).index == @model.documents.size
      @model.add(items)
      []
    }
    :show => {
      (source, start, end) = @pick_source_range()
      context = @rng.below(3) / 2
      @model.show(source, start - context, end + context)
      @view.show(source, start, end, context)
    }
    :edit_source => {
      (source, start, end) = @pick_source_range()
      items = @new_items(4)
      @model.edit_source(source, start, end, items)
      @view.edit_source(source, start, end, items)
    }
    :insert | :delete | :replace => @edit_combined(step)
    :expand | :shrink | :close => @resize_excerpt(step)
    :insert_into => @insert_into_excerpt()
    :undo => expect_alike(() => @model.undo(), () => @view.undo()) else []
    :redo => expect_alike(() => @model.redo(), () => @view.redo()) else []
    :begin_group => {
      @model.begin_group()
      @view.begin_group()
      []
    }
    :end_group => {
      _ = expect_alike(() => @model.end_group(), () => @view.end_group())
      []
    }
    :forget_history => {
      _ = expect_alike(() => @model.forget_history(), () => @view.forget_history())
      []
    }
    :mark_saved => {
      source = @pick_source()
      @model.mark_saved(source)
      @view.mark_saved(source)
      []
    }
    :mark_unsaved => {
      source = @pick_source()
      @model.mark_unsaved(source)
      @view.mark_unsaved(source)
      []
    }
    :lock => {
      source = @pick_source()
      @model.lock(source)
      @view.lock(source)
      []
    }
    :unlock => {
      source = @pick_source()
      @model.unlock(source)
      @view.unlock(source)
      []
    }
  }
}

// If the model refuses a call, the sequence has to refuse it in the same way, and this returns
// none.
fn expect_alike<R>(on_model: fn() fails Refusal, on_view: fn() -> R fails Refusal) -> R? {
  on_model() catch refusal {
    expect on_view() fails refusal
    return none
  }

  on_view()
}

// The model goes first in each call, and is put back if that broke a lock.
fn Session.make_call_unless_locked(edit self, step: Step) -> List<Change> {
  before = @model
  changes = @make_call(step) catch :locked_source(source) {
    expect @model.broken_lock(before) == source
    @model = before
    return []
  }

  expect @model.broken_lock(before) is none
  changes
}

fn Session.edit_combined(edit self, step: Step) -> List<Change> {
  (start, picked_end) = @pick_range(@model.list().size)
  end = if step == :insert { start } else { picked_end }
  items = @new_items(if step == :delete { 0 } else { 4 })
  side = if step == :insert { Side.all[@rng.below(2)] } else { Side.after }

  if @model.caret_place(start, side) is some(target) {
    @model.replace(start, end, items, target)
  } else if not items.is_empty() {
    expect @view.insert(start, items, side) fails :no_excerpts
    return []
  }

  match step {
    :insert => @view.insert(start, items, side)
    :delete => @view.delete(start, end)
    else => @view.replace(start, end, items)
  }
}

// Picks a snapshot of any age. Most are of an excerpt that's still open.
fn Session.pick_kept(edit self) -> (Int, Excerpt)? {
  open = @model.excerpts().map(excerpt => excerpt.name)
  may_be_gone = @rng.below(4) == 0
  @rng.choice(@kept.keys().filter(((name, _)) => may_be_gone or open.has(name)))
}

fn Session.resize_excerpt(edit self, step: Step) -> List<Change> {
  (name, excerpt) = @pick_kept() else return []
  before = @rng.below(4)
  after = @rng.below(4)
  stretch = @model.find(name) else {
    expect @view.expand(excerpt, before, after) fails :stale_excerpt(_)
    expect @view.shrink(excerpt, before, after) fails :stale_excerpt(_)
    expect @view.close(excerpt) fails :stale_excerpt(_)
    return []
  }

  if step == :expand {
    @model.expand(stretch, before, after)
    @view.expand(excerpt, before, after)
  } else if step == :close {
    @model.close(stretch)
    @view.close(excerpt)
  } else if @model.shrink(stretch, before, after) {
    @view.shrink(excerpt, before, after)
  } else {
    expect @view.shrink(excerpt, before, after) fails :too_short(_)
    []
  }
}

fn Session.insert_into_excerpt(edit self) -> List<Change> {
  (name, excerpt) = @pick_kept() else return []
  items = @new_items(4)
  stretch = @model.find(name) else {
    expect @view.insert_into(excerpt, 0, items) fails :stale_excerpt(_)
    return []
  }

  // This may be just outside the excerpt, at either end.
  distance = @rng.below(stretch.end - stretch.start + 3) - 1
  if @model.insert_into(stretch, distance, items) {
    @view.insert_into(excerpt, distance, items)
  } else {
    expect @view.insert_into(excerpt, distance, items) fails :bad_range(_)
    []
  }
}

fn Session.take_step(edit self, step: Step) {
  before = @model.list()
  changes = @make_call_unless_locked(step)
  after = @model.list()
  expect_exact(changes, before, after)
  if step is :undo | :redo { expect_apart(changes) }

  expect @view.list() == after and @view.size() == after.size
  (start, end) = @pick_range(after.size)
  expect @view.slice(start, end) == after[start..end]
  for index, document in @model.documents {
    expect @view.source_items(SourceId { index }) == document.items
    expect @view.is_locked(SourceId { index }) == document.is_locked
  }

  @compare_excerpts()
  @compare_positions()
  @compare_places()
  @compare_history()
}

fn Session.compare_history(self) {
  expect @view.undo_count() == @model.done.size and @view.redo_count() == @model.undone.size
  expect @view.unsaved_sources() == @model.unsaved_sources()
}

fn Session.compare_excerpts(edit self) {
  excerpts = @view.excerpts()
  stretches = @model.excerpts()
  expect excerpts.size == stretches.size
  for i, stretch in stretches {
    Excerpt { source, start, end, position, .. } = excerpts[i]
    expect stretch == Stretch { name: stretch.name, source, start, end, position }
    @kept.add((stretch.name, excerpts[i]))
  }

  for (name, excerpt) in @kept {
    found = stretches.find_where(stretch => stretch.name == name)
    expect @view.current(excerpt) == found.map(i => excerpts[i])
  }

  // Over the whole session, each name has had one id, and each id one name.
  pairs = Set.of(@kept.map(((name, excerpt)) => (name, excerpt.id)))
  expect Set.of(pairs.map(pair => pair.0)).size == pairs.size
  expect Set.of(pairs.map(pair => pair.1)).size == pairs.size
}

fn Session.compare_positions(edit self) {
  items = @model.list()
  places = @model.places()
  for position in -1..=items.size {
    expect @view.get(position) == items.get(position)
    found = @view.to_source(position).map(place => (place.source.index, place.offset))
    expect found == places.get(position)
  }

  for caret in [-1, 0, @rng.below(items.size + 1), items.size, items.size + 1] {
    touched = @view.excerpts()
      .filter(excerpt => 0 <= caret - excerpt.position <= excerpt.end - excerpt.start)
    expect @view.excerpt_at(caret, :before) == touched.first()
    expect @view.excerpt_at(caret, :after) == touched.last()
    for side in Side.all {
      expect @view.caret_to_source(caret, side) == @model.caret_place(caret, side)
    }
  }
}

fn Session.compare_places(self) {
  places = @model.places()
  carets = Map.of(@model.carets(), ((caret, place)) => (place, caret))
  for index, document in @model.documents {
    for offset in -1..=document.items.size + 1 {
      place = Place { source: SourceId { index }, offset }
      expect @view.to_combined(place) == places.find((index, offset))
      expect @view.caret_to_combined(place) == carets.get(place)
    }
  }
}

// The changes have to turn before into after, and name no item that's in both.
fn expect_exact(changes: [Change], before: [Int], after: [Int]) {
  var mirror = copy before, done = 0
  for Change { position, removed, inserted } in changes {
    expect position >= done and removed + inserted > 0
    done = position + inserted
    expect not after[position..done].any(item => before.has(item))
    mirror.replace_range(position, position + removed, after[position..done])
  }

  expect mirror == after
}

fn expect_apart(changes: [Change]) {
  for i in 1..changes.size {
    expect changes[i - 1].position + changes[i - 1].inserted < changes[i].position
  }
}

// Takes up to `most` steps, each of which is one of the choices.
fn Session.take_some(edit self, most: Int, choices: [Step]) {
  for _ in 0..@rng.below(most + 1) { @take_step(choices[@rng.below(choices.size)]) }
}

fn session_of(seed: Int) -> Session {
  var session = Session { rng: random.new(seed) }
  for step in [Step.add_source, :show, :show, :add_source, :show, :show] { session.take_step(step) }
  session
}

test "a Sequence agrees with the model" (seed: u32, steps: List<Step>) {
  var session = session_of(seed)
  for step in steps { session.take_step(step) }
}

test "a Sequence agrees with the model through a long session" {
  var session = session_of(each(0..20))
  has_locks = each(false, true)
  choices = Step.all.filter(step => step.is_allowed(has_locks))
  for _ in 0..200 {
    step = choices[session.rng.below(choices.size)]
    if step != :add_source or session.model.documents.size < 4 { session.take_step(step) }
  }
}

// In the sessions above, a group is often open, and few steps are undone in a row.
test "a Sequence agrees with the model through runs of undoing and redoing" {
  edits = [Step.insert, :delete, :replace, :insert_into, :edit_source, :show, :mark_saved]
  has_locks = each(false, true)
  others = [Step.show, :expand, :shrink, :close, :mark_saved, :mark_unsaved, :lock, :unlock].filter(
    step => step.is_allowed(has_locks)
  )
  var session = session_of(each(0..40))
  for _ in 0..4 {
    session.take_some(3, edits)
    session.take_step(:begin_group)
    session.take_some(12, edits)
    session.take_step(:end_group)
    session.take_some(3, edits)
    for direction in [Step.undo, :redo, :undo] {
      for _ in 0..session.rng.below(7) {
        session.take_some(1, others)
        session.take_step(direction)
      }
    }
  }
}

test "undoing edits of the combined sequence leaves every excerpt as it was" (seed: u32) {
  var session = session_of(seed), earlier = List<List<Excerpt>>()
  session.take_some(8, [:show])
  for _ in 0..5 {
    excerpts = session.view.excerpts()
    session.take_step(:begin_group)
    session.take_some(3, [:insert, :delete, :replace, :insert_into])
    session.take_step(:end_group)
    if session.view.undo_count() > earlier.size { earlier.push(excerpts) }
  }

  for excerpts in reverse earlier {
    session.view.undo()
    expect session.view.excerpts() == excerpts
  }
}
