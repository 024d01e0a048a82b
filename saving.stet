// Which sources are saved. Each source has a mark, at the point in its edits where it was last
// marked as saved, or else added. It's saved just when it stands at that mark.
//
// A source loses its mark in two ways: it's edited after being undone to before the mark, or it's
// marked as unsaved. Both leave the same state, :lost, in which no edit, undo or redo can make it
// saved. That lasts until it's next marked as saved.

part of history

// A lead is how many more of the source's entries stand than at its mark. It's negative if some
// have been undone.
type Mark = lead(Int) | lost

fn Mark.here() -> Mark { :lead(0) }

// A new edit drops the undone ones, and with them any way forward to the mark.
fn Mark.after_edit(self) -> Mark {
  if self is :lead(lead) and lead < 0 { :lost } else { @after_travel(1) }
}

// `distance` more of the source's entries stand now, which is negative for an undo.
fn Mark.after_travel(self, distance: Int) -> Mark {
  :lead(lead) = self else return :lost

  // A lead that overflows could never get back to 0, since no history holds that many entries.
  :lead(lead.checked_add(distance) else return :lost)
}

// Updates the mark of each source that an undo or redo writes to.
fn follow_plan<T: Owned + Copy>(edit marks: List<Mark>, plan: Plan<T>, direction: Direction) {
  proved require plan.is_within(marks.size)
  claim marks.size == old marks.size
  claim every source, mark in marks {
    if mark is :lead(now) {
      (old marks)[source] is :lead(was)
        and now == was + direction.sign * plan.patches_for(source).size
    }
  }

  for i, index in plan.sources {
    marks[index] = marks[index].after_travel(direction.sign * plan.patches[i].size)
  }
}

pub fn History.is_saved(self, source: Int) -> Bool {
  proved require 0 <= source < @source_count()
  claim result == @counts_as_saved(source)
  claim if result { identical(@items_now(source), @items_saved(source)) }

  @marks[source] == Mark.here()
}

pub fn History.mark_saved(edit self, source: Int) {
  proved require 0 <= source < @source_count()
  claim @differs_only_in_mark(old self, source) and @is_at_mark(source)

  @marks[source] = Mark.here()
  @saved = proof_only(@saved.with_item_at(source, (old self).now()[source]))
}

pub fn History.mark_unsaved(edit self, source: Int) {
  proved require 0 <= source < @source_count()
  claim @differs_only_in_mark(old self, source) and @has_lost_mark(source)
  claim identical(@items_saved(source), (old self).items_saved(source))

  @marks[source] = :lost
}

// The claims above are written in terms of these definitions, which are never compiled.

pub spec fn History.counts_as_saved(self, source: Int) -> Bool {
  0 <= source < @marks.size and @marks[source] == :lead(0)
}

pub spec fn History.has_lost_mark(self, source: Int) -> Bool {
  0 <= source < @marks.size and @marks[source] == :lost
}

// A source's items when it was last marked as saved, or else added.
pub spec fn History.items_saved(self, source: Int) -> [T] { items_in(@saved, source) }

// Whether no source has been marked as saved since before, so each lost mark is still lost.
pub spec fn History.keeps_marks(self, before: History<T>) -> Bool {
  every source in 0..before.source_count() {
    identical(@items_saved(source), before.items_saved(source))
      and if before.has_lost_mark(source) { @has_lost_mark(source) }
  }
}

// Whether a source counts as saved, with the items that it has now.
pub spec fn History.is_at_mark(self, source: Int) -> Bool {
  @counts_as_saved(source) and identical(@items_saved(source), @items_now(source))
}

// Whether all that's new since before is one source's mark.
pub spec fn History.differs_only_in_mark(self, before: History<T>, source: Int) -> Bool {
  @source_count() == before.source_count()
    and @keeps_all_but(before, source)
    and identical(@items_now(source), before.items_now(source))
}

// Whether each lead counts from the saved version, and no other version has that count of edits.
spec fn are_marked<T: Owned + Copy>(
  marks: [Mark],
  saved: [Version<T>],
  versions: [List<Version<T>>],
  now: Int,
) -> Bool {
  opaque

  require 0 <= now < versions.size and saved.size == marks.size
  require every row in versions { row.size == marks.size }

  every source in 0..marks.size {
    if marks[source] is :lead(lead) {
      lead == versions[now][source].edits - saved[source].edits and every row in versions {
        if row[source].edits == saved[source].edits { identical(row[source], saved[source]) }
      }
    }
  }
}
