data Stretch { kept: List<u8>, old_items: List<u8>, new_items: List<u8> }

test "a patch makes its edit, and its inverse takes it back" (
  stretches: List<Stretch>,
  tail: List<u8>,
) {
  var before = List<u8>(), after = List<u8>(), pieces = List<Piece<u8>>()
  for Stretch { kept, old_items, new_items } in stretches {
    before += kept
    after += kept
    pieces.push(Piece { old_start: before.size, old_items, new_start: after.size, new_items })
    before += old_items
    after += new_items
  }

  before += tail
  after += tail
  patch = Patch.new(
    pieces,
    proof_only(AllItems { items: before }),
    proof_only(AllItems { items: after }),
    proof_only(none),
  )
  var items = copy before
  patch.apply(edit items)
  expect items == after
  patch.inverse().apply(edit items)
  expect items == before
}
