// Definitions for claims about how one call changes the items and the excerpts.

part of excerpts

// ---- Any change ----

// Whether the combined sequence is the same as it was before, except where the changes say.
pub spec fn Sequence.is_explained(self, before: Sequence<T>, changes: [Change]) -> Bool {
  explains(changes, before.contents(), @contents(), 0)
}

// Whether every source but one is just as it was before.
pub spec fn Sequence.differs_only_in(self, before: Sequence<T>, source: SourceId) -> Bool {
  @sources.size == before.sources.size
    and 0 <= source.index < @sources.size
    and every i, other in @sources { i == source.index or identical(other, before.sources[i]) }
}

// Whether each id that had been given before still counts as given, and is still gone if it was.
pub spec fn Sequence.reuses_no_id(self, before: Sequence<T>) -> Bool {
  every id: ExcerptId {
    if before.has_given(id) {
      @has_given(id) and if before.with_id(id) is none { @with_id(id) is none }
    }
  }
}

// ---- Showing and hiding ----

// Whether nothing has changed since before, except that a source shows all it has from start up to
// end, with the carets at both ends. So an empty range opens an empty excerpt. Each excerpt has the
// id of the first one that it took in, or else a new id.
pub spec fn Sequence.has_revealed(
  self,
  before: Sequence<T>,
  source: SourceId,
  start: Int,
  end: Int,
) -> Bool {
  if not @differs_only_in(before, source) { return false }
  now = @sources[source.index]
  was = before.sources[source.index]
  identical(now.items, was.items)
    and now.layout.has_serials_of(was.layout, 0, 0, 0)
    and (every offset in 0..now.items.size {
      now.layout.shows(offset) == (was.layout.shows(offset) or start <= offset < end)
    })
    and every offset in 0..=now.items.size {
      now.layout.is_open(offset) == (was.layout.is_open(offset) or start <= offset <= end)
    }
}

// Whether nothing has changed since before, except that of an excerpt's items, only those from
// start up to end are still shown.
pub spec fn Sequence.has_trimmed(
  self,
  before: Sequence<T>,
  excerpt: Excerpt,
  start: Int,
  end: Int,
) -> Bool {
  if not @differs_only_in(before, excerpt.source) { return false }
  now = @sources[excerpt.source.index]
  was = before.sources[excerpt.source.index]
  identical(now.items, was.items) and every offset in 0..now.items.size {
    now.layout.shows(offset)
      == if excerpt.start <= offset < excerpt.end {
        start <= offset < end
      } else {
        was.layout.shows(offset)
      }
  }
}

// ---- Editing the combined sequence ----

// What `insert`, `delete` and `replace` all promise. A range was replaced by some items, which went
// to the excerpt on one side of start. Nothing else moved, and the edit was reported and recorded.
pub spec fn Sequence.has_replaced(
  self,
  before: Sequence<T>,
  start: Int,
  end: Int,
  items: [T],
  side: Side,
  changes: [Change],
) -> Bool {
  @is_edit_of(before, start, end, items)
    and @keeps_excerpts(before, start, end, items.size, side)
    and @keeps_items(before, start, end, items.size)
    and @is_explained(before, changes)
    and is_report(changes, start, end - start, items.size)
    and @has_recorded(before, end - start, items.size)
}

// Whether the combined sequence is the one from before with a range replaced, while every source
// still has the hidden items that it had, in the same order.
pub spec fn Sequence.is_edit_of(
  self,
  before: Sequence<T>,
  start: Int,
  end: Int,
  items: [T],
) -> Bool {
  0 <= start <= end <= before.contents().size
    and identical(@contents(), before.contents()[..start] + items + before.contents()[end..])
    and @sources.size == before.sources.size
    and every i, source in @sources { identical(source.hidden(), before.sources[i].hidden()) }
}

// Whether the excerpts are those from before, after a range was replaced by count items, which went
// to the excerpt on one side of start.
pub spec fn Sequence.keeps_excerpts(
  self,
  before: Sequence<T>,
  start: Int,
  end: Int,
  count: Int,
  side: Side,
) -> Bool {
  if start == end and count == 0 { return identical(self, before) }
  any target: Excerpt {
    before.is_chosen(target, start, side) and @has_moved_borders(before, target, start, end, count)
  }
}

// Whether every excerpt from before is still open, with its id, in its own source and after as many
// hidden items. The borders up to the target's start stay where they were, and the rest move with
// the edit.
pub spec fn Sequence.has_moved_borders(
  self,
  before: Sequence<T>,
  target: Excerpt,
  start: Int,
  end: Int,
  count: Int,
) -> Bool {
  @sources.size == before.sources.size and every index, source in before.sources {
    @sources[index].layout.has_spacing_of(source.layout)
      and every number in 0..=source.layout.spans.size {
        was = before.border(index, number)
        @border(index, number)
          == if before.comes_before(target, index, number) {
            moved_border(was, start, end, count)
          } else {
            was
          }
      }
  }
}

// Whether each shown item outside a range that was replaced by count items is still in its own
// source, after as many hidden items. `is_edit_of` keeps those, so it's between the same two.
pub spec fn Sequence.keeps_items(
  self,
  before: Sequence<T>,
  start: Int,
  end: Int,
  count: Int,
) -> Bool {
  opaque

  every position: Int {
    every was: Place {
      every now: Place {
        if not start <= position < end
            and before.holds(position, was)
            and @holds(
              if position < start { position } else { moved_border(position, start, end, count) },
              now,
            ) {
          now.source == was.source and @hidden_before(now) == before.hidden_before(was)
        }
      }
    }
  }
}
