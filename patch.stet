// What one edit did to one source, in a form that can be taken back and made again.

part proofs/carrying

import ./layout { Layout, Shape }

// All of a source's items at some time. Only proofs keep one, so it takes no memory. It's a record,
// since a proof's bare list would lose the limits that a real list and its items have.
pub data AllItems<T: Owned + Copy> { items: List<T> }

// The old items were replaced by the new ones. old_start is their offset before the whole edit, and
// new_start is their offset after it.
pub data Piece<T: Owned + Copy> {
  old_start: Int,
  old_items: List<T>,
  new_start: Int,
  new_items: List<T>,
}

// A source's layout before and after an edit of what's shown, and the index of each piece's span.
pub spec data Placement { before: Layout, after: Layout, indexes: List<Int> }

// The pieces go from left to right. An edit that went straight into the source has no placement.
pub type Patch<T: Owned + Copy> {
  pub readonly pieces: List<Piece<T>>,
  pub readonly before: ProofOnly<AllItems<T>>,
  pub readonly after: ProofOnly<AllItems<T>>,
  pub readonly placement: ProofOnly<Placement?>,
}
  claim turn(@pieces, @before.items, @after.items)
  claim if @placement is some(placement) { placement.fits(@pieces) }

pub fn Patch.new(
  take pieces: List<Piece<T>>,
  before: ProofOnly<AllItems<T>>,
  after: ProofOnly<AllItems<T>>,
  placement: ProofOnly<Placement?>,
) -> Patch<T> {
  proved require turn(pieces, before.items, after.items)
  proved require if placement is some(given) { given.fits(pieces) }

  Patch { pieces, before, after, placement }
}

// Returns the patch that takes this one back.
pub fn Patch.inverse(self) -> Patch<T> {
  claim identical(result.before, @after) and identical(result.after, @before)
  claim identical(result.placement, @inverse_placement())

  pieces = @pieces.map(piece => Piece {
    old_start: piece.new_start,
    old_items: piece.new_items,
    new_start: piece.old_start,
    new_items: piece.old_items,
  })

  Patch { pieces, before: @after, after: @before, placement: proof_only(@inverse_placement()) }
}

// Writes each piece's new items over its old ones. The rest of the list only moves once, however
// many pieces there are.
pub fn Patch.apply(self, edit items: List<T>) {
  proved require identical(items, @before.items)
  claim identical(items, @after.items)

  first = @pieces.first() else return
  var replacement = List<T>(), end = first.old_start
  for i, piece in @pieces {
    invariant end == if i == 0 { first.old_start } else { @pieces[i - 1].old_end() }
    invariant identical(
      items[..first.old_start] + replacement,
      @after.items[..if i == 0 { first.new_start } else { @pieces[i - 1].new_end() }],
    )

    replacement.extend(items[end..piece.old_start])
    replacement.extend(piece.new_items)
    end = piece.old_start + piece.old_items.size
  }

  items.replace_range(first.old_start, end, replacement)
}

// The claims above are written in terms of these definitions, which are never compiled.

pub spec fn Piece.old_end(self) -> Int { @old_start + @old_items.size }

pub spec fn Piece.new_end(self) -> Int { @new_start + @new_items.size }

// Where the first `count` pieces end, before the edit and after it.
pub spec fn ends<T: Owned + Copy>(pieces: [Piece<T>], count: Int) -> (Int, Int) {
  require 0 <= count <= pieces.size

  if count == 0 { (0, 0) } else { (pieces[count - 1].old_end(), pieces[count - 1].new_end()) }
}

// Whether before has each piece's old items and after has its new ones, with the same items between
// it and the previous piece.
pub spec fn are_placed<T: Owned + Copy>(pieces: [Piece<T>], before: [T], after: [T]) -> Bool {
  every i, piece in pieces {
    (old_end, new_end) = ends(pieces, i)
    0 <= old_end <= piece.old_start
      and 0 <= new_end <= piece.new_start
      and piece.old_end() <= before.size
      and piece.new_end() <= after.size
      and identical(before[old_end..piece.old_start], after[new_end..piece.new_start])
      and identical(before[piece.old_start..piece.old_end()], piece.old_items)
      and identical(after[piece.new_start..piece.new_end()], piece.new_items)
  }
}

// Whether the pieces are all that's different between before and after.
pub spec fn turn<T: Owned + Copy>(pieces: [Piece<T>], before: [T], after: [T]) -> Bool {
  opaque

  (old_end, new_end) = ends(pieces, pieces.size)
  are_placed(pieces, before, after) and identical(before[old_end..], after[new_end..])
}

// The source's items when only the first `count` pieces have been written.
pub spec fn Patch.partway(self, count: Int) -> [T] {
  opaque

  require 0 <= count <= @pieces.size
  claim result.size <= 2 * Size.max_items()
  claim if count == 0 { identical(result, @before.items) }
  claim if count == @pieces.size { identical(result, @after.items) }

  (old_end, new_end) = ends(@pieces, count)
  @after.items[..new_end] + @before.items[old_end..]
}

// Writing the piece at an index is one replacement, at its new start.
pub proof fn piece_is_written<T: Owned + Copy>(patch: Patch<T>, index: Int) {
  require 0 <= index < patch.pieces.size

  spec piece = patch.pieces[index]
  spec before = patch.partway(index)
  spec end = piece.new_start + piece.old_items.size
  claim 0 <= piece.new_start <= end <= before.size
    and identical(
      patch.partway(index + 1),
      before[..piece.new_start] + piece.new_items + before[end..],
    )
}

// Whether applying each patch in turn to before gives after.
pub spec fn connect<T: Owned + Copy>(
  patches: [Patch<T>],
  before: AllItems<T>,
  after: AllItems<T>,
) -> Bool {
  identical(after, if patches.is_empty() { before } else { patches[patches.size - 1].after })
    and every i, patch in patches {
      identical(patch.before, if i == 0 { before } else { patches[i - 1].after })
    }
}
