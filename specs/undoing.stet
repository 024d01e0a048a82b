// Definitions for claims about steps, and what undoing or redoing them brings back.

part of excerpts

// ---- Steps ----

// Whether the history knows just what items each source has.
spec fn is_tracked<T: Owned + Copy>(sources: [Source<T>], history: History<T>) -> Bool {
  opaque

  every i, source in sources { identical(history.items_now(i), source.items) }
}

pub spec fn Sequence.has_open_group(self) -> Bool { @history.open_groups > 0 }

// Whether the history has one more edit than before, or is just the same if no item was removed or
// inserted.
pub spec fn Sequence.has_recorded(self, before: Sequence<T>, removed: Int, inserted: Int) -> Bool {
  if removed == 0 and inserted == 0 { return identical(@history, before.history) }
  @history.has_recorded_edit(before.history)
}

// Whether `distance` more steps stand than before, and each source has all the items that it
// had when those steps last stood.
pub spec fn Sequence.has_traveled(self, before: Sequence<T>, distance: Int) -> Bool {
  @history.has_traveled(before.history, distance)
    and @sources.size == before.sources.size
    and every i, source in @sources {
      identical(source.items, before.history.items_after(@history.undo_count, i))
    }
}

// ---- Bringing back items ----

// Whether the history still has the first `count` steps that it had before, standing or not.
pub spec fn Sequence.keeps_steps(self, before: Sequence<T>, count: Int) -> Bool {
  before.sources.size <= @sources.size
    and count <= @history.step_count()
    and @history.keeps_steps(before.history, count)
}

// Whether the history still has the steps that stood in an earlier sequence, with the items that
// each source had then.
pub spec fn Sequence.remembers(self, earlier: Sequence<T>) -> Bool {
  steps = earlier.history.undo_count
  steps <= @history.step_count()
    and earlier.sources.size <= @sources.size
    and every i, source in earlier.sources {
      identical(@history.items_after(steps, i), source.items)
    }
}

// Whether each source from before has all the items that it had, shown or hidden.
pub spec fn Sequence.has_items_of(self, before: Sequence<T>) -> Bool {
  before.sources.size <= @sources.size
    and every i, source in before.sources { identical(@sources[i].items, source.items) }
}

// ---- Bringing back excerpts ----

// Whether undoing back to any step that stood before still gives the excerpts that it would have
// then. proved.stet shows what that's worth to a caller.
pub spec fn Sequence.can_retrace(self, before: Sequence<T>) -> Bool {
  lead_back(@sources, @history, before)
}

spec fn lead_back<T: Owned + Copy>(
  sources: [Source<T>],
  history: History<T>,
  before: Sequence<T>,
) -> Bool {
  opaque

  sources.size == before.sources.size and every i, source in sources {
    every steps in 0..=min(history.undo_count, before.history.undo_count) {
      if before.history.shape_after(steps, i, before.sources[i].layout.shape()) is some(expected) {
        identical(history.shape_after(steps, i, source.layout.shape()), expected)
      }
    }
  }
}

// Whether undoing back to where an earlier sequence stood is sure to give just its excerpts.
pub spec fn Sequence.leads_back_to(self, earlier: Sequence<T>) -> Bool {
  steps = earlier.history.undo_count
  steps <= @history.undo_count
    and @sources.size == earlier.sources.size
    and every i, source in @sources {
      identical(
        @history.shape_after(steps, i, source.layout.shape()),
        earlier.sources[i].layout.shape(),
      )
    }
}

// Whether each source has the excerpts that it had before, with the same offsets and ids.
pub spec fn Sequence.has_same_excerpts_as(self, before: Sequence<T>) -> Bool {
  @sources.size == before.sources.size and every i, source in @sources {
    identical(source.layout.shape(), before.sources[i].layout.shape())
  }
}
