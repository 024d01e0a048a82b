// The edits that can be undone or redone.

import ./patch { Patch }

pub table Direction | sign: Int {
  undo              | -1
  redo              | 1
}

// An edit's share in the source at an index.
data Entry<T: Owned + Copy> { source: Int, patch: Patch<T> }

// What has to be written to undo or redo a step. Each source from the one at index first on has a
// list of patches, in the order to apply them.
pub data Plan<T: Owned + Copy> { first: Int, patches: List<List<Patch<T>>> }

// The entries are in the order that they were made. Step n has those from borders[n] up to
// borders[n + 1]. The first undo_count steps stand, and the rest have been undone. Any entries
// after the last border belong to a group that's still open.
//
// leads has, for each source, how many more of its entries stand than when it was marked as saved.
// That's negative if some have been undone, and none once a new edit has taken their place.
pub type History<T: Owned + Copy> {
  entries: List<Entry<T>>,
  borders: List<Int>,
  pub readonly undo_count: Int,
  pub readonly open_groups: Int,
  leads: List<Int?>,
}

pub fn History.new() -> History<T> {
  History { entries: [], borders: [0], undo_count: 0, open_groups: 0, leads: [] }
}

pub fn History.redo_count(self) -> Int { @borders.size - 1 - @undo_count }

pub fn History.add_source(edit self) { @leads.push(0) }

pub fn History.mark_saved(edit self, source: Int) { @leads[source] = 0 }

pub fn History.is_saved(self, source: Int) -> Bool { @leads[source] == 0 }

// Adds a source's share of a new edit, which drops all that could be redone.
pub fn History.record(edit self, source: Int, take patch: Patch<T>) {
  if @redo_count() > 0 {
    @entries.truncate(@borders[@undo_count])
    @borders.truncate(@undo_count + 1)
  }

  @entries.push(Entry { source, patch })
  @leads[source] = if @leads[source] is some(lead) and lead < 0 {
    none
  } else {
    moved(@leads[source], 1)
  }
}

// Makes a step of what has been recorded since the last one, if anything has and no group is open.
pub fn History.finish_step(edit self) {
  if @open_groups == 0 and @entries.size > @borders[@borders.size - 1] {
    @borders.push(@entries.size)
    @undo_count += 1
  }
}

pub fn History.begin_group(edit self) {
  @open_groups = @open_groups.checked_add(1) else too_many_groups()
}

// That would take centuries, but a proof can't know that.
fn too_many_groups() -> never { panic("2^63 groups are open") }

pub fn History.end_group(edit self) {
  @open_groups -= 1
  @finish_step()
}

pub fn History.forget(edit self) {
  // Unlike `clear`, this frees the lists' memory.
  @entries = []
  @borders = [0]
  @undo_count = 0
}

// Undoes or redoes a step here, and returns what the caller has to do to the sources.
pub fn History.travel(edit self, direction: Direction) -> Plan<T> {
  step = if direction == :undo { @undo_count - 1 } else { @undo_count }
  plan = @plan(@borders[step], @borders[step + 1], direction)
  for i, patches in plan.patches {
    @leads[plan.first + i] = moved(@leads[plan.first + i], direction.sign * patches.size)
  }

  @undo_count += direction.sign
  plan
}

// Sorts the entries from start up to end by source. Sources don't affect one another, and it's
// faster to finish each one while it's in the cache.
fn History.plan(self, start: Int, end: Int, direction: Direction) -> Plan<T> {
  var first = @entries[start].source, last = first
  for entry in @entries[start..end] {
    first = min(first, entry.source)
    last = max(last, entry.source)
  }

  var patches = List.filled(last - first + 1, List<Patch<T>>())
  for done in 0..end - start {
    Entry { source, patch } =
      @entries[if direction == :undo { end - 1 - done } else { start + done }]
    patches[source - first].push(if direction == :undo { patch.inverse() } else { patch })
  }

  Plan { first, patches }
}

// A lead that overflows could never get back to 0, since no history holds that many entries.
fn moved(lead: Int?, distance: Int) -> Int? { (try lead).checked_add(distance) }
