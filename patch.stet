// What one edit did to one source, in a form that can be taken back and made again.

// The old items were replaced by the new ones. old_start is their offset before the whole edit, and
// new_start is their offset after it.
pub data Piece<T: Owned + Copy> {
  old_start: Int,
  old_items: List<T>,
  new_start: Int,
  new_items: List<T>,
}

// The pieces go from left to right.
pub type Patch<T: Owned + Copy> { pub readonly pieces: List<Piece<T>> }

pub fn Patch.new(take pieces: List<Piece<T>>) -> Patch<T> { Patch { pieces } }

// Returns the patch that takes this one back.
pub fn Patch.inverse(self) -> Patch<T> {
  pieces = @pieces.map(piece => Piece {
    old_start: piece.new_start,
    old_items: piece.new_items,
    new_start: piece.old_start,
    new_items: piece.old_items,
  })

  Patch { pieces }
}

// Writes each piece's new items over its old ones. The rest of the list only moves once, however
// many pieces there are.
pub fn Patch.apply(self, edit items: List<T>) {
  first = @pieces.first() else return
  var replacement = List<T>(), end = first.old_start
  for piece in @pieces {
    replacement.extend(items[end..piece.old_start])
    replacement.extend(piece.new_items)
    end = piece.old_start + piece.old_items.size
  }

  items.replace_range(first.old_start, end, replacement)
}
