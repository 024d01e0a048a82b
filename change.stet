// How a call reports what it did to the combined sequence.

// At `position`, `removed` items were taken out and `inserted` items were put in their place.
//
// A call lists its changes from left to right, and each position allows for the changes before it.
// So the new items are always those from position up to position + inserted, once the call is over.
pub data Change { position: Int, removed: Int, inserted: Int }

// Returns a list of one change, or of none if no item was removed or inserted.
pub fn report(position: Int, removed: Int, inserted: Int) -> List<Change> {
  claim is_report(result, position, removed, inserted)

  if removed == 0 and inserted == 0 { [] } else { [Change { position, removed, inserted }] }
}

// The definitions below are for claims, and are never compiled.

pub spec fn is_report(changes: [Change], position: Int, removed: Int, inserted: Int) -> Bool {
  if removed == 0 and inserted == 0 { return changes.is_empty() }
  changes is [only]
    and only.position == position
    and only.removed == removed
    and only.inserted == inserted
}

// Changes that explain a difference, and all go one way, name no more items than they have to.
pub spec fn only_insert(changes: [Change]) -> Bool {
  every change in changes { change.removed == 0 and change.inserted > 0 }
}

pub spec fn only_remove(changes: [Change]) -> Bool {
  every change in changes { change.removed > 0 and change.inserted == 0 }
}

// Whether no change is empty, and each starts at least one item after the previous one ends.
pub spec fn are_apart(changes: [Change]) -> Bool {
  every i, change in changes {
    change.removed + change.inserted > 0
      and (i == 0 or changes[i - 1].position + changes[i - 1].inserted < change.position)
  }
}

// Whether two lists, which start at position base, are the same except where the changes say. Then
// making those changes to a copy of before, with the new items read from after, gives after.
pub spec fn explains<T: Exact>(changes: [Change], before: [T], after: [T], base: Int) -> Bool {
  decreases changes.size

  last = changes.last() else return identical(before, after)
  at = last.position - base
  kept = after.size - at - last.inserted
  cut = before.size - kept - last.removed
  at >= 0
    and last.inserted >= 0
    and last.removed >= 0
    and kept >= 0
    and cut >= 0
    and identical(before[cut + last.removed..], after[at + last.inserted..])
    and explains(changes[..changes.size - 1], before[..cut], after[..at], base)
}
