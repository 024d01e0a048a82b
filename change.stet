// How a call reports what it did to the combined sequence.

// At `position`, `removed` items were taken out and `inserted` items were put in their place.
//
// A call lists its changes from left to right, and each position allows for the changes before it.
// So the new items are always those from position up to position + inserted, once the call is over.
pub data Change { position: Int, removed: Int, inserted: Int }

// Returns a list of one change, or of none if no item was removed or inserted.
pub fn report(position: Int, removed: Int, inserted: Int) -> List<Change> {
  if removed == 0 and inserted == 0 { [] } else { [Change { position, removed, inserted }] }
}
