// What a patch does to a source's layout, if it finds the one that it was placed in. This is how
// undoing an edit of what's shown is proved to restore every excerpt.

part of patch

// How many items the first `count` pieces add.
pub spec fn growth_of<T: Owned + Copy>(pieces: [Piece<T>], count: Int) -> Int {
  require 0 <= count <= pieces.size

  ends(pieces, count).1 - ends(pieces, count).0
}

// Whether each piece lies in the span that has its index, and no two share a span.
pub spec fn lie_in<T: Owned + Copy>(pieces: [Piece<T>], layout: Layout, indexes: [Int]) -> Bool {
  indexes.size == pieces.size and every i, index in indexes {
    layout.holds(index, pieces[i].old_start, pieces[i].old_end())
      and (i == 0 or indexes[i - 1] < index)
  }
}

// Whether just `count` of the indexes are below this one.
pub spec fn comes_after(index: Int, indexes: [Int], count: Int) -> Bool {
  0 <= count <= indexes.size
    and (count == 0 or indexes[count - 1] < index)
    and (count == indexes.size or index <= indexes[count])
}

// Whether the two layouts only differ in that each piece has resized the span that it lies in.
pub spec fn Placement.fits<T: Owned + Copy>(self, pieces: [Piece<T>]) -> Bool {
  opaque

  lie_in(pieces, @before, @indexes)
    and @after.has_spacing_of(@before)
    and every count in 0..=pieces.size {
      every index, was in @before.totals.starts {
        if comes_after(index, @indexes, count) {
          @after.totals.starts[index] == was + growth_of(pieces, count)
        }
      }
    }
}

// Whether a layout has followed just the first `count` pieces.
pub spec fn Patch.is_partway(self, layout: Layout, count: Int) -> Bool {
  opaque

  require 0 <= count <= @pieces.size

  Placement { before, after, indexes } = @placement else return false
  layout.has_spacing_of(before) and every index, start in layout.totals.starts {
    start
      == if count > 0 and index <= indexes[count - 1] {
        after.totals.starts[index]
      } else {
        before.totals.starts[index] + growth_of(@pieces, count)
      }
  }
}

// Each piece is still within its span when its turn comes, so it only resizes that span.
pub proof fn piece_is_followed<T: Owned + Copy>(
  patch: Patch<T>,
  index: Int,
  before: Layout,
  after: Layout,
) {
  require 0 <= index < patch.pieces.size

  spec piece = patch.pieces[index]

  require after.follows_inner_edit(
    before,
    piece.new_start,
    piece.new_start + piece.old_items.size,
    piece.new_items.size,
  )

  claim if patch.is_partway(before, index) { patch.is_partway(after, index + 1) }

  if patch.is_partway(before, index) and patch.placement is some(placement) {
    prove before.holds(
      placement.indexes[index],
      piece.new_start,
      piece.new_start + piece.old_items.size,
    )
  }
}

pub proof fn all_pieces_are_followed<T: Owned + Copy>(
  patch: Patch<T>,
  before: Layout,
  after: Layout,
) {
  require if patch.is_partway(before, 0) { patch.is_partway(after, patch.pieces.size) }
  claim if carried(patch.placement, before.shape()) is some(shape) {
    identical(after.shape(), shape)
  }
}

pub spec fn Patch.inverse_placement(self) -> Placement? {
  Placement { before, after, indexes } = try @placement
  Placement { before: after, after: before, indexes }
}

// The shape that a patch is sure to leave a layout in, if it finds the one that it was placed in.
pub spec fn carried(placement: Placement?, shape: Shape) -> Shape? {
  Placement { before, after, .. } = try placement
  if identical(shape, before.shape()) { after.shape() } else { none }
}

pub spec fn carried_by_all<T: Owned + Copy>(patches: [Patch<T>], shape: Shape) -> Shape? {
  decreases patches.size

  last = patches.last() else return shape
  carried(last.placement, try carried_by_all(patches[..patches.size - 1], shape))
}
