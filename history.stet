// The edits that can be undone or redone, and which sources they leave saved. The rules for saving
// are all in saving.stet.

part saving

import ./layout { Shape }
import ./patch { Patch, AllItems, carried, carried_by_all, connect }

pub table Direction | sign: Int {
  undo              | -1
  redo              | 1
}

// An edit's share in the source at an index.
data Entry<T: Owned + Copy> { source: Int, patch: Patch<T> }

// What has to be written to undo or redo a step. sources has the index of each one that the step
// changes, from the lowest up. Each has a list of patches, in the order to apply them.
pub data Plan<T: Owned + Copy> { sources: List<Int>, patches: List<List<Patch<T>>> }

// A source's items, and how many entries stand in it, including any that have been forgotten.
spec data Version<T: Owned + Copy> { all_items: AllItems<T>, edits: Int }

// The entries are in the order that they were made. Step n has those from borders[n] up to
// borders[n + 1]. The first undo_count steps stand, and the rest have been undone. Any entries
// after the last border belong to a group that's still open.
//
// marks says, for each source, how far it is from where it was saved.
//
// The last two fields are only there for proofs, and take no memory. versions[k] has each source as
// it is when the first k entries stand, and saved has each as it was when marked as saved.
pub type History<T: Owned + Copy> {
  entries: List<Entry<T>>,
  borders: List<Int>,
  pub readonly undo_count: Int,
  pub readonly open_groups: Int,
  marks: List<Mark>,
  versions: ProofOnly<List<List<Version<T>>>>,
  saved: ProofOnly<List<Version<T>>>,
}
  claim 0 <= @undo_count < @borders.size and @open_groups >= 0
  claim every n, border in @borders {
    0 <= border <= @entries.size and every earlier in 0..n { @borders[earlier] < border }
  }

  claim @undo_count == @borders.size - 1 or @borders[@borders.size - 1] == @entries.size
  claim @versions.size == @entries.size + 1 and @saved.size == @marks.size
  claim every row in @versions { row.size == @marks.size }
  claim are_linked(@entries, @versions, @marks.size)
  claim are_counted(@versions, @marks.size)
  claim are_marked(@marks, @saved, @versions, standing(@entries.size, @borders, @undo_count))

pub fn History.new() -> History<T> {
  claim result.source_count() == 0 and result.undo_count == 0 and result.step_count() == 0
  claim result.open_groups == 0 and not result.is_mid_step()

  History {
    entries: [],
    borders: [0],
    undo_count: 0,
    open_groups: 0,
    marks: [],
    versions: proof_only([[]]),
    saved: proof_only([]),
  }
}

pub fn History.redo_count(self) -> Int { @borders.size - 1 - @undo_count }

pub fn History.add_source(edit self, all_items: ProofOnly<AllItems<T>>) {
  claim @has_added(old self, all_items.items)

  @marks.push(Mark.here())
  spec version = Version { all_items, edits: 0 }
  @versions = proof_only(@versions.map(row => row + [version]))
  @saved = proof_only(@saved + [version])
}

// Adds a source's share of a new edit, which drops all that could be redone.
pub fn History.record(edit self, source: Int, take patch: Patch<T>) {
  proved require 0 <= source < @source_count() and identical(patch.before.items, @items_now(source))
  claim @is_recording_since(old self) and @source_count() == (old self).source_count()
  claim every i in 0..@source_count() {
    identical(
      @items_now(i),
      if i == source { (old patch).after.items } else { (old self).items_now(i) },
    ) and @counts_as_saved(i) == (i != source and (old self).counts_as_saved(i))
  }

  claim every steps in 0..=@undo_count {
    every i in 0..@source_count() {
      every shape: Shape {
        if (if i == source { carried((old patch).inverse_placement(), shape) } else { shape })
            is some(earlier) {
          identical(@shape_after(steps, i, shape), (old self).shape_after(steps, i, earlier))
        }
      }
    }
  } by {
    prove identical(
      @entries_since(steps),
      (old self).entries_since(steps) + @entries[@entries.size - 1..],
    )
    rewound_splits((old self).entries_since(steps), @entries[@entries.size - 1..], i, shape)
  }

  spec now = @now()
  spec next =
    now.with_item_at(source, Version { all_items: patch.after, edits: now[source].edits + 1 })
  if @redo_count() > 0 {
    @entries.truncate(@borders[@undo_count])
    @borders.truncate(@undo_count + 1)
  }

  @entries.push(Entry { source, patch })
  @versions = proof_only(@versions[..@entries.size] + [next])
  @marks[source] = @marks[source].after_edit()
}

// Makes a step of what has been recorded since the last one, if anything has and no group is open.
pub fn History.finish_step(edit self) {
  claim @has_finished_step(old self) and @open_groups == old @open_groups
  claim @rewinds_like(old self)

  if @open_groups == 0 and @entries.size > @borders[@borders.size - 1] {
    @borders.push(@entries.size)
    @undo_count += 1
  }
}

pub fn History.begin_group(edit self) {
  claim @open_groups == old @open_groups + 1 and @rewinds_like(old self)
  claim @has_steps_of(old self) and @has_sources_of(old self)
  claim before too_many_groups() { old @open_groups == Int.max_value() }

  @open_groups = @open_groups.checked_add(1) else too_many_groups()
}

// That would take centuries, but a proof can't know that.
fn too_many_groups() -> never { panic("2^63 groups are open") }

pub fn History.end_group(edit self) {
  proved require @open_groups > 0
  claim @has_finished_step(old self) and @open_groups == old @open_groups - 1
  claim @rewinds_like(old self)

  @open_groups -= 1
  @finish_step()
}

pub fn History.forget(edit self) {
  claim @step_count() == 0 and not @is_mid_step() and @open_groups == old @open_groups
  claim @has_sources_of(old self)

  @versions = proof_only([@now()])

  // Unlike `clear`, this frees the lists' memory.
  @entries = []
  @borders = [0]
  @undo_count = 0
}

// The number of the step that an undo or redo would take.
pub fn History.next_step(self, direction: Direction) -> Int {
  if direction == :undo { @undo_count - 1 } else { @undo_count }
}

// Returns the lowest index of a locked source that an undo or redo would write to.
pub fn History.first_locked(self, direction: Direction, locks: [Bool]) -> Int? {
  proved require 0 <= @undo_count + direction.sign <= @step_count()
  proved require locks.size == @source_count()
  claim if result is some(found) {
    locks.get(found) == true and @has_piece(@next_step(direction), found)
  }

  claim every i, is_locked in locks {
    if is_locked and @has_piece(@next_step(direction), i) { result is some(found) and found <= i }
  }

  claim if result is none { @spares(locks, @undo_count + direction.sign) }

  step = @next_step(direction)
  var lowest: Int? = none
  for at in @borders[step]..@borders[step + 1] {
    invariant every k in @borders[step]..at {
      if locks[@entries[k].source] { lowest is some(found) and found <= @entries[k].source }
    }

    invariant every i, is_locked in locks {
      if is_locked and lowest is none { identical(@versions[at][i], @versions[@borders[step]][i]) }
    }

    source = @entries[at].source
    if locks[source] { lowest = min(source, lowest else source) }
  }

  lowest
}

// Undoes or redoes a step here, and returns what the caller has to do to the sources.
pub fn History.travel(edit self, direction: Direction) -> Plan<T> {
  proved require 0 <= @undo_count + direction.sign <= @step_count() and not @is_mid_step()
  claim @has_traveled(old self, direction.sign) and @source_count() == (old self).source_count()
  claim result.is_within(@source_count())
  claim every i in 0..@source_count() {
    connect(result.patches_for(i), (old self).all_items(i), @all_items(i))
  }

  claim every steps in 0..=@undo_count {
    every i in 0..@source_count() {
      every shape: Shape {
        if direction == :undo and (old self).shape_after(steps, i, shape) is some(earliest) {
          carried_by_all(result.patches_for(i), shape) is some(earlier)
            and identical(@shape_after(steps, i, earlier), earliest)
        }
      }
    }
  } by {
    if direction == :undo {
      undone = (old self).entries_since(@undo_count)
      prove identical((old self).entries_since(steps), @entries_since(steps) + undone)
      rewound_splits(@entries_since(steps), undone, i, shape)
    }
  }

  step = @next_step(direction)
  plan = @plan(@borders[step], @borders[step + 1], direction)
  follow_plan(edit @marks, plan, direction)
  @undo_count += direction.sign
  plan
}

// Sorts the entries from start up to end by source. Sources don't affect one another, and it's
// faster to finish each one while it's in the cache.
fn History.plan(self, start: Int, end: Int, direction: Direction) -> Plan<T> {
  proved require 0 <= start < end <= @entries.size
  spec origin = if direction == :undo { end } else { start }
  claim result.is_within(@source_count())
  claim result.connects(@versions[origin], @versions[start + end - origin], direction)
  claim if direction == :undo { result.rewinds(@entries[start..end]) }

  sources = @sources_within(start, end)
  spec listed = sources
  var plan = Plan { patches: List.filled(sources.size, List<Patch<T>>()), sources }
  for done in 0..end - start {
    invariant identical(plan.sources, listed) and plan.patches.size == listed.size
    invariant plan.connects(@versions[origin], @versions[origin + direction.sign * done], direction)
    invariant if direction == :undo { plan.rewinds(@entries[end - done..end]) }

    Entry { source, patch } =
      @entries[if direction == :undo { end - 1 - done } else { start + done }]
    slot = plan.sources.partition_point(other => other < source)
    plan.patches[slot].push(if direction == :undo { patch.inverse() } else { patch })
  }

  plan
}

// Lists the sources of the entries from start up to end.
fn History.sources_within(self, start: Int, end: Int) -> List<Int> {
  proved require 0 <= start <= end <= @entries.size
  claim are_indexes(result, @source_count())
  claim every k in start..end { result.has(@entries[k].source) }

  var sources = @entries[start..end].map(entry => entry.source)
  sources.sort()
  sources.dedup()
  sources
}

// The claims above are written in terms of these definitions, which are never compiled.

pub spec fn History.source_count(self) -> Int { @marks.size }

pub spec fn History.step_count(self) -> Int { @borders.size - 1 }

// Whether there are edits that aren't in a step yet.
pub spec fn History.is_mid_step(self) -> Bool { @entries.size > @borders[@borders.size - 1] }

pub spec fn History.all_items(self, source: Int) -> AllItems<T> {
  require 0 <= source < @source_count()

  @now()[source].all_items
}

pub spec fn History.items_now(self, source: Int) -> [T] { items_in(@now(), source) }

// A source's items when this many steps stand.
pub spec fn History.items_after(self, steps: Int, source: Int) -> [T] {
  border = @borders.get(steps) else return []
  items_in(@versions[border], source)
}

// How many items the first `count` sources have when this many steps stand.
pub spec fn History.size_after(self, steps: Int, count: Int) -> Int {
  if count <= 0 { return 0 }
  @size_after(steps, count - 1) + @items_after(steps, count - 1).size
}

// Whether the first `count` steps do what they did before, to each source that there was then.
pub spec fn History.keeps_steps(self, before: History<T>, count: Int) -> Bool {
  every steps in 0..=count {
    every source in 0..before.source_count() {
      identical(@items_after(steps, source), before.items_after(steps, source))
    }
  }
}

// Whether the step of this number has a piece in a source.
pub spec fn History.has_piece(self, step: Int, source: Int) -> Bool {
  0 <= step < @step_count()
    and any k in @borders[step]..@borders[step + 1] { @entries[k].source == source }
}

// Whether going to where this many steps stand would leave each locked source its items.
pub spec fn History.spares(self, locks: [Bool], steps: Int) -> Bool {
  every source, is_locked in locks {
    if is_locked {
      identical(@items_after(steps, source), @items_after(@undo_count, source))
    }
  }
}

// Whether there are the same steps as before, and the same ones stand.
pub spec fn History.has_steps_of(self, before: History<T>) -> Bool {
  @undo_count == before.undo_count
    and @step_count() == before.step_count()
    and @is_mid_step() == before.is_mid_step()
    and @keeps_steps(before, @step_count())
}

// Whether each source has the items and the mark that it had, and is saved just if it was.
pub spec fn History.has_sources_of(self, before: History<T>) -> Bool {
  @source_count() == before.source_count()
    and every source in 0..@source_count() { @keeps_source(before, source) }
}

pub spec fn History.keeps_source(self, before: History<T>, source: Int) -> Bool {
  identical(@items_now(source), before.items_now(source))
    and identical(@items_saved(source), before.items_saved(source))
    and @counts_as_saved(source) == before.counts_as_saved(source)
    and @has_lost_mark(source) == before.has_lost_mark(source)
}

// Whether the steps and the groups are as they were before, and so is every source but one.
spec fn History.keeps_all_but(self, before: History<T>, source: Int) -> Bool {
  @has_steps_of(before)
    and @open_groups == before.open_groups
    and every other in 0..before.source_count() { other == source or @keeps_source(before, other) }
}

// Whether all that's new is a source, which is saved and has these items throughout.
pub spec fn History.has_added(self, before: History<T>, items: [T]) -> Bool {
  added = before.source_count()
  @source_count() == added + 1
    and @keeps_all_but(before, added)
    and @is_at_mark(added)
    and identical(@items_now(added), items)
    and every steps in 0..=@step_count() { identical(@items_after(steps, added), items) }
}

// Whether there have been edits since before, which aren't in a step yet.
pub spec fn History.is_recording_since(self, before: History<T>) -> Bool {
  opaque

  @is_mid_step()
    and @undo_count == before.undo_count
    and @step_count() == @undo_count
    and @open_groups == before.open_groups
    and @keeps_steps(before, @undo_count)
    and @keeps_marks(before)
}

// Whether the edits that weren't in a step have become one, if there were any and no group is open.
pub spec fn History.has_finished_step(self, before: History<T>) -> Bool {
  @has_sources_of(before)
    and if before.is_mid_step() and @open_groups == 0 {
      not @is_mid_step()
        and @undo_count == before.undo_count + 1
        and @step_count() == @undo_count
        and @keeps_steps(before, before.undo_count)
    } else {
      @has_steps_of(before)
    }
}

// Whether there has been one edit since before. It has dropped all that could be redone, and is a
// step unless a group is open.
pub spec fn History.has_recorded_edit(self, before: History<T>) -> Bool {
  opaque

  @open_groups == before.open_groups
    and @is_mid_step() == (@open_groups > 0)
    and @undo_count == before.undo_count + (if @open_groups > 0 { 0 } else { 1 })
    and @step_count() == @undo_count
    and @keeps_steps(before, before.undo_count)
    and @keeps_marks(before)
}

// Whether there are the same steps as before, of which `distance` more stand.
pub spec fn History.has_traveled(self, before: History<T>, distance: Int) -> Bool {
  @undo_count == before.undo_count + distance
    and @step_count() == before.step_count()
    and not @is_mid_step()
    and @open_groups == before.open_groups
    and @keeps_steps(before, @step_count())
    and @keeps_marks(before)
}

// Whether these are indexes into a list of this size, from the lowest up and with no repeats.
pub spec fn are_indexes(indexes: [Int], size: Int) -> Bool {
  every j, index in indexes {
    0 <= index < size and every i in 0..j { indexes[i] < index }
  }
}

pub spec fn Plan.is_within(self, source_count: Int) -> Bool {
  @patches.size == @sources.size and are_indexes(@sources, source_count)
}

pub spec fn Plan.patches_for(self, source: Int) -> [Patch<T>] {
  if @sources.find(source) is some(slot) and slot < @patches.size { @patches[slot] } else { [] }
}

// Whether the plan takes each source from one version to the other.
spec fn Plan.connects(
  self,
  before: [Version<T>],
  after: [Version<T>],
  direction: Direction,
) -> Bool {
  before.size == after.size and every source, was in before {
    patches = @patches_for(source)
    connect(patches, was.all_items, after[source].all_items)
      and after[source].edits == was.edits + direction.sign * patches.size
  }
}

// The shape that a source is sure to get by undoing all but this many steps, given the one that it
// has now. It's none if anything but edits of what's shown has changed its shape since then.
pub spec fn History.shape_after(self, steps: Int, source: Int, shape: Shape) -> Shape? {
  opaque

  rewound(@entries_since(steps), source, shape)
}

pub spec fn History.rewinds_like(self, before: History<T>) -> Bool {
  every steps in 0..=before.undo_count {
    every source: Int {
      every shape: Shape {
        identical(@shape_after(steps, source, shape), before.shape_after(steps, source, shape))
      }
    }
  }
}

// The entries that stand, apart from those of the first steps.
spec fn History.entries_since(self, steps: Int) -> [Entry<T>] {
  if not 0 <= steps <= @undo_count { return [] }
  @entries[@borders[steps]..standing(@entries.size, @borders, @undo_count)]
}

// Carries a source's shape back through some entries, latest first.
spec fn rewound<T: Owned + Copy>(entries: [Entry<T>], source: Int, shape: Shape) -> Shape? {
  decreases entries.size

  first = entries.first() else return shape
  later = try rewound(entries[1..], source, shape)
  if first.source == source { carried(first.patch.inverse_placement(), later) } else { later }
}

proof fn rewound_splits<T: Owned + Copy>(
  earlier: [Entry<T>],
  later: [Entry<T>],
  source: Int,
  shape: Shape,
) {
  decreases earlier.size
  claim identical(
    rewound(earlier + later, source, shape),
    if rewound(later, source, shape) is some(between) {
      rewound(earlier, source, between)
    } else {
      none
    },
  )

  if not earlier.is_empty() { rewound_splits(earlier[1..], later, source, shape) }
}

// Whether the plan carries each shape back through some entries.
spec fn Plan.rewinds(self, entries: [Entry<T>]) -> Bool {
  every source: Int {
    every shape: Shape {
      identical(carried_by_all(@patches_for(source), shape), rewound(entries, source, shape))
    }
  }
}

// How many of the entries stand.
spec fn standing(entry_count: Int, borders: [Int], undo_count: Int) -> Int {
  if 0 <= undo_count < borders.size - 1 { borders[undo_count] } else { entry_count }
}

spec fn History.now(self) -> [Version<T>] {
  @versions[standing(@entries.size, @borders, @undo_count)]
}

spec fn items_in<T: Owned + Copy>(row: [Version<T>], source: Int) -> [T] {
  if 0 <= source < row.size { row[source].all_items.items } else { [] }
}

// Whether each entry takes its source to the next version, and leaves the others as they were.
spec fn are_linked<T: Owned + Copy>(
  entries: [Entry<T>],
  versions: [List<Version<T>>],
  source_count: Int,
) -> Bool {
  opaque

  require versions.size == entries.size + 1 and every row in versions { row.size == source_count }

  every k, entry in entries {
    0 <= entry.source < source_count and every source in 0..source_count {
      was = versions[k][source]
      now = versions[k + 1][source]
      if source == entry.source {
        identical(was.all_items, entry.patch.before)
          and identical(now.all_items, entry.patch.after)
          and now.edits == was.edits + 1
      } else {
        identical(now, was)
      }
    }
  }
}

// Whether a source's count of edits never goes down, and goes up wherever its items change.
spec fn are_counted<T: Owned + Copy>(versions: [List<Version<T>>], source_count: Int) -> Bool {
  opaque

  require every row in versions { row.size == source_count }

  every k in 0..versions.size {
    every earlier in 0..k {
      every source in 0..source_count {
        was = versions[earlier][source]
        was.edits < versions[k][source].edits or identical(was, versions[k][source])
      }
    }
  }
}
