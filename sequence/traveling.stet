// How an undo or redo reaches the sources. The history makes a plan, each source applies its
// patches, and then the totals are put right and the sources' diffs are joined into one report.

part of excerpts

// Undoes or redoes a step.
fn Sequence.travel(edit self, direction: Direction) -> List<Change> {
  proved require @history.open_groups == 0
  proved require 0 <= @history.undo_count + direction.sign <= @history.step_count()
  spec before = old self
  claim @has_traveled(before, direction.sign)
  claim @is_explained(before, result) and are_apart(result)
  claim @reuses_no_id(before) by { none_is_opened(before, self) }
  claim if direction == :undo { @can_retrace(before) }
  claim before totals.too_many_items() {
    (old self).is_too_large_after(old @history.undo_count + direction.sign)
  }

  claim layout.too_many_excerpts never called

  plan = @history.travel(direction)
  var diffs = List<Diff<T>>()
  for slot, index in plan.sources {
    invariant @sources.size == before.sources.size and diffs.size == slot
    invariant every k, diff in diffs {
      @sources[plan.sources[k]].differs_by(before.sources[plan.sources[k]], diff)
    }

    invariant every i, source in @sources {
      if plan.sources[..slot].has(i) {
        identical(source.items, @history.items_now(i))
          and source.layout.opens_none_since(before.sources[i].layout)
          and if carried_by_all(plan.patches_for(i), before.sources[i].layout.shape())
              is some(expected) {
                identical(source.layout.shape(), expected)
              }
      } else {
        identical(source, before.sources[i])
      }
    }

    diffs.push(@sources[index].apply_all(plan.patches[slot], proof_only(@history.all_items(index))))
  }

  proof shown_are_stored(before.history, @sources, @history.undo_count, @sources.size)
  recount(edit @totals, @sources, plan.sources)
  @net_changes(plan.sources, diffs, proof_only(before))
}

// Brings the totals up to date, when only the sources at these indexes have changed. Those that
// shrank go first, so that there's room for those that grew.
fn recount<T: Owned + Copy>(edit counts: Totals, sources: [Source<T>], indexes: [Int]) {
  proved require counts.count() == sources.size and are_indexes(indexes, sources.size)
  proved require every i, source in sources {
    indexes.has(i) or counts.size_of(i) == source.layout.size()
  }

  claim is_counted(sources, counts)
  claim before totals.too_many_items() { joined(sources).size > 1 << 56 }

  for slot, index in indexes {
    invariant counts.count() == sources.size
    invariant every k in 0..slot {
      counts.size_of(indexes[k]) <= sources[indexes[k]].layout.size()
    }

    invariant every i, source in sources {
      indexes.has(i) or counts.size_of(i) == source.layout.size()
    }

    counts.resize(index, min(counts.size_of(index), sources[index].layout.size()))
  }

  for slot, index in reverse indexes {
    invariant counts.count() == sources.size
    invariant every i, source in sources {
      counts.size_of(i) <= source.layout.size()
        and (indexes[..slot].has(i) or counts.size_of(i) == source.layout.size())
    }

    proof joining.falls_short(sources, counts, index, sources.size)
    counts.resize(index, sources[index].layout.size())
  }
}

// Joins the diffs of the sources at some indexes, which are all that have changed.
fn Sequence.net_changes(
  self,
  indexes: [Int],
  diffs: [Diff<T>],
  before: ProofOnly<Sequence<T>>,
) -> List<Change> {
  proved require are_indexes(indexes, @sources.size) and diffs.size == indexes.size
  proved require before.sources.size == @sources.size
  proved require every k, i in indexes { @sources[i].differs_by(before.sources[i], diffs[k]) }
  proved require every i, source in @sources {
    indexes.has(i) or identical(source, before.sources[i])
  }

  claim @is_explained(before, result) and are_apart(result)

  var whole = Diff<T>.unchanged(0, proof_only(Lists { before: [], after: [] })), done = 0
  for slot, index in indexes {
    invariant done == if slot == 0 { 0 } else { indexes[slot - 1] + 1 }
    invariant @differs_up_to(before, whole, done)

    @append_unchanged(edit whole, done, index, before)
    proof {
      joining.joined_is_counted(@sources, @totals, index + 1)
      joining.joined_is_counted(before.sources, before.totals, index + 1)
    }

    whole.append(diffs[slot])
    done = index + 1
  }

  @append_unchanged(edit whole, done, @sources.size, before)
  whole.changes()
}

// Extends a diff over the sources from first up to stop, which haven't changed, without visiting
// them.
fn Sequence.append_unchanged(
  self,
  edit whole: Diff<T>,
  first: Int,
  stop: Int,
  before: ProofOnly<Sequence<T>>,
) {
  proved require 0 <= first <= stop <= @sources.size and before.sources.size == @sources.size
  proved require @differs_up_to(before, whole, first)
  proved require every i in first..stop { identical(@sources[i], before.sources[i]) }
  claim @differs_up_to(before, whole, stop)

  proof {
    joining.joined_is_counted(@sources, @totals, first)
    joining.joined_is_counted(@sources, @totals, stop)
    joining.joined_is_counted(before.sources, before.totals, stop)
    joining.joined_splits(before.sources[..stop], first)
  }

  spec kept = joined(@sources[first..stop])
  size = @totals.start(stop) - @totals.start(first)
  whole.append(Diff.unchanged(size, proof_only(Lists { before: kept, after: kept })))
}

// Whether a diff is between what the first `count` sources showed before and what they show now.
spec fn Sequence.differs_up_to(self, before: Sequence<T>, diff: Diff<T>, count: Int) -> Bool {
  0 <= count <= min(@sources.size, before.sources.size)
    and identical(diff.lists.before, joined(before.sources[..count]))
    and identical(diff.lists.after, joined(@sources[..count]))
}
