// A slow, plain version of the package. It keeps no ranges or totals, only a flag on each item and
// a name on each caret, so excerpts that touch are one without being merged.
//
// All of the model's rules are here. against_model.tests makes calls and compares the answers.

import excerpts { Place, Refusal, Side, SourceId }

// Caret i is just before item i, and there's one more after the last item. A caret that's inside an
// excerpt or on its border has that excerpt's name, which is all that there is to an empty excerpt.
//
// standing has the number of each piece that stands, and marked has those that stood when it was
// last marked as saved.
pub data Document {
  items: List<Int>,
  is_shown: List<Bool>,
  names: List<Int?>,
  standing: List<Int> = [],
  marked: List<Int> = [],
  marked_items: List<Int>,
  is_marked_unsaved: Bool = false,
  is_locked: Bool = false,
}

// `before` and `after` are all of the document's items.
pub data Piece {
  number: Int,
  document: Int,
  start: Int,
  old_items: List<Int>,
  new_items: List<Int>,
  before: List<Int>,
  after: List<Int>,
}

// A step is a list of pieces, and `pending` has those that aren't in a step yet.
pub type Model {
  pub readonly documents: List<Document> = [],
  names_made: Int = 0,
  pieces_made: Int = 0,
  pub readonly done: List<List<Piece>> = [],
  pub readonly undone: List<List<Piece>> = [],
  pending: List<Piece> = [],
  open_groups: Int = 0,
}

// The model's idea of an excerpt.
pub data Stretch { name: Int, source: SourceId, start: Int, end: Int, position: Int }

pub fn Model.new() -> Model { Model {} }

pub fn Model.add(edit self, items: [Int]) {
  is_shown = List.filled(items.size, false)
  names: List<Int?> = List.filled(items.size + 1, none)
  @documents.push(Document { items, is_shown, names, marked_items: items })
}

// The source and offset of each item of the combined sequence.
pub fn Model.places(self) -> List<(Int, Int)> {
  var places = List<(Int, Int)>()
  for index, document in @documents {
    for offset, is_shown in document.is_shown {
      if is_shown { places.push((index, offset)) }
    }
  }

  places
}

pub fn Model.list(self) -> List<Int> {
  @places().map(((index, offset)) => @documents[index].items[offset])
}

pub fn Model.excerpts(self) -> List<Stretch> {
  var excerpts = List<Stretch>(), position = 0
  for index, document in @documents {
    source = SourceId { index }
    for caret, named in document.names {
      if caret > 0 and document.is_shown[caret - 1] {
        excerpts[excerpts.size - 1].end += 1
        position += 1
      } else if named is some(name) {
        excerpts.push(Stretch { name, source, start: caret, end: caret, position })
      }
    }
  }

  excerpts
}

pub fn Model.find(self, name: Int) -> Stretch? {
  @excerpts().first_where(excerpt => excerpt.name == name)
}

// Every place that a caret of the combined sequence could stand for, in order.
pub fn Model.carets(self) -> List<(Int, Place)> {
  var carets = List<(Int, Place)>(), position = 0
  for index, document in @documents {
    for offset, name in document.names {
      if name is not none {
        carets.push((position, Place { source: SourceId { index }, offset }))
      }

      if document.is_shown.get(offset) == true { position += 1 }
    }
  }

  carets
}

pub fn Model.caret_place(self, caret: Int, side: Side) -> Place? {
  places = @carets().filter(((position, _)) => position == caret).map(((_, place)) => place)
  if side == :before { try places.first() } else { try places.last() }
}

// Edits each excerpt in turn, from the last. The new items go to the caret that was chosen.
pub fn Model.replace(edit self, start: Int, end: Int, items: [Int], target: Place) {
  for excerpt in reverse @excerpts() {
    shift = excerpt.start - excerpt.position
    first = (start + shift).clamp(excerpt.start, excerpt.end)
    stop = (end + shift).clamp(excerpt.start, excerpt.end)
    is_target = target == Place { source: excerpt.source, offset: first }
    @write_piece(excerpt.source.index, first, stop, if is_target { items } else { [] })
  }

  @finish_step()
}

// Returns false, and inserts nothing, if the distance is outside the stretch.
pub fn Model.insert_into(edit self, stretch: Stretch, distance: Int, items: [Int]) -> Bool {
  offset = stretch.start + distance
  if not stretch.start <= offset <= stretch.end { return false }
  @edit_source(stretch.source, offset, offset, items)
  true
}

pub fn Model.edit_source(edit self, source: SourceId, start: Int, end: Int, items: [Int]) {
  @write_piece(source.index, start, end, items)
  @finish_step()
}

fn Model.write_piece(edit self, index: Int, start: Int, end: Int, items: [Int]) {
  if start == end and items.is_empty() { return }
  @pieces_made += 1
  edit document = @documents[index]
  before = document.items
  document.replace(start, end, items)
  document.standing.push(@pieces_made)
  @undone.clear()
  @pending.push(Piece {
    number: @pieces_made,
    document: index,
    start,
    old_items: before[start..end],
    new_items: items,
    before,
    after: document.items,
  })
}

fn Model.finish_step(edit self) {
  if @open_groups == 0 and not @pending.is_empty() { @done.push(replace(edit @pending, [])) }
}

fn Model.check_no_group(self) fails Refusal {
  if @open_groups > 0 { fail :group_is_open }
}

pub fn Model.undo(edit self) fails Refusal {
  @check_no_group()
  step = @done.pop() else fail :nothing_to_undo
  for piece in reverse step {
    edit document = @documents[piece.document]
    document.replace(piece.start, piece.start + piece.new_items.size, piece.old_items)
    document.standing.retain(number => number != piece.number)
    expect document.items == piece.before
  }

  @undone.push(step)
}

pub fn Model.redo(edit self) fails Refusal {
  @check_no_group()
  step = @undone.pop() else fail :nothing_to_redo
  for piece in step {
    edit document = @documents[piece.document]
    document.replace(piece.start, piece.start + piece.old_items.size, piece.new_items)
    document.standing.push(piece.number)
    expect document.items == piece.after
  }

  @done.push(step)
}

pub fn Model.begin_group(edit self) { @open_groups += 1 }

pub fn Model.end_group(edit self) fails Refusal {
  if @open_groups == 0 { fail :no_open_group }
  @open_groups -= 1
  @finish_step()
}

pub fn Model.forget_history(edit self) fails Refusal {
  @check_no_group()
  @done.clear()
  @undone.clear()
}

pub fn Model.mark_saved(edit self, source: SourceId) {
  edit document = @documents[source.index]
  document.marked = document.standing
  document.marked_items = document.items
  document.is_marked_unsaved = false
}

pub fn Model.mark_unsaved(edit self, source: SourceId) {
  @documents[source.index].is_marked_unsaved = true
}

pub fn Model.unsaved_sources(self) -> List<SourceId> {
  var unsaved = List<SourceId>()
  for index, document in @documents {
    if document.standing == document.marked and not document.is_marked_unsaved {
      expect document.items == document.marked_items
    } else {
      unsaved.push(SourceId { index })
    }
  }

  unsaved
}

pub fn Model.lock(edit self, source: SourceId) { @documents[source.index].is_locked = true }

pub fn Model.unlock(edit self, source: SourceId) { @documents[source.index].is_locked = false }

// The edits above ignore locks. This finds the first locked document that has had a piece written
// or taken back since before, in which case the call should have been refused.
pub fn Model.broken_lock(self, before: Model) -> SourceId? {
  for index, was in before.documents {
    if was.is_locked and @documents[index].standing != was.standing { return SourceId { index } }
  }

  none
}

// Shows whatever a source has from start up to end. That only gets a new name if it reaches no
// excerpt.
pub fn Model.show(edit self, source: SourceId, start: Int, end: Int) {
  @names_made += 1
  edit document = @documents[source.index]
  reached = document.names[max(start, 0)..min(end, document.items.size) + 1]
  document.assign(start, end, first_name(reached) else @names_made)
}

pub fn Model.expand(edit self, stretch: Stretch, before: Int, after: Int) {
  @show(stretch.source, stretch.start - before, stretch.end + after)
}

// Returns false, and hides nothing, if the stretch is too short.
pub fn Model.shrink(edit self, stretch: Stretch, before: Int, after: Int) -> Bool {
  Stretch { name, source, start, end, .. } = stretch
  if before + after > end - start { return false }
  @close(stretch)
  @documents[source.index].assign(start + before, end - after, name)
  true
}

pub fn Model.close(edit self, stretch: Stretch) {
  @documents[stretch.source.index].assign(stretch.start, stretch.end, none)
}

// Gives an excerpt whatever the document has from start up to end, with the carets on both borders.
// With no name, it hides them.
fn Document.assign(edit self, start: Int, end: Int, name: Int?) {
  for offset in 0..=@items.size {
    if start <= offset <= end { @names[offset] = name }
    if start <= offset < end and offset < @items.size { @is_shown[offset] = name is not none }
  }

  @spread_names()
}

fn Document.replace(edit self, start: Int, end: Int, items: [Int]) {
  is_shown = if start == end {
    @names[start] is not none
  } else {
    @is_shown[start..end].has(true) or first_name(@names[start + 1..end]) is not none
  }

  // The two outer carets stay open if they were, and with no new items they become one.
  inner = if is_shown { first_name(@names[start..end + 1]) } else { none }
  var carets = List.filled(items.size + 1, inner)
  carets[items.size] = inner else @names[end]
  carets[0] = @names[start] else carets[0]

  @items.replace_range(start, end, items.list())
  @is_shown.replace_range(start, end, List.filled(items.size, is_shown))
  @names.replace_range(start, end + 1, carets)
  @spread_names()
}

// Excerpts that have become one take the name of the one that came first.
fn Document.spread_names(edit self) {
  for offset, is_shown in @is_shown {
    if is_shown { @names[offset + 1] = @names[offset] }
  }
}

fn first_name(names: [Int?]) -> Int? { names.filter_map(name => name).first() }
