// Where each of a row of parts starts, when they're laid end to end.

import ./gap_list { GapList }

// The last entry of starts is where the row ends, so there's one more entry than there are parts.
// Claims read starts, and code reads the same numbers from stored.
pub type Totals { stored: GapList, pub readonly starts: ProofOnly<List<Int>> }
  claim identical(@starts, @stored.numbers)
  claim @starts.size > 0 and @starts[0] == 0
  claim every start in @starts { 0 <= start <= Size.largest() }
  claim every j in 0..@starts.size {
    every i in 0..j { @starts[i] <= @starts[j] }
  }

// How far a loop over the parts moves on. A program that imports the package can't tell from the
// claims that such a loop ends, but it can from this type.
pub type Stride = Int where it > 0

pub spec fn Totals.count(self) -> Int { @starts.size - 1 }

pub fn Totals.new() -> Totals {
  stored = GapList.new([0])
  Totals { starts: stored.numbers, stored }
}

// Where the part at an index starts, and the one before it ends.
pub fn Totals.start(self, index: Int) -> Int {
  proved require 0 <= index < @starts.size
  claim result == @starts[index]

  @stored.at(index)
}

pub fn Totals.size_of(self, index: Int) -> Int {
  proved require 0 <= index < @count()
  claim result == @starts[index + 1] - @starts[index]

  @start(index + 1) - @start(index)
}

pub fn Totals.total(self) -> Int {
  claim result == @starts[@starts.size - 1]

  @stored.at(@stored.size() - 1)
}

// Returns the index of the part that holds the item at a position. That's never an empty part.
pub fn Totals.holder(self, position: Int) -> Int {
  proved require 0 <= position < @total()
  claim 0 <= result < @count()
  claim @starts[result] <= position < @starts[result + 1]

  @stored.count_up_to(position) - 1
}

// Returns the index of the part in which a range ends, given the part in which it begins.
pub fn Totals.reached(self, first: Int, end: Int) -> Int {
  proved require 0 <= first < @count() and end <= @total()

  if end <= @start(first + 1) { first } else { @holder(end - 1) }
}

// Replaces the parts from first up to stop with new ones of the given sizes.
pub fn Totals.replace(edit self, first: Int, stop: Int, sizes: [Int]) {
  proved require 0 <= first <= stop < @starts.size
  proved require every size in sizes { size >= 0 }

  spec before = old @starts
  spec after = first + sizes.size
  claim @starts.size == before.size - (stop - first) + sizes.size
  claim every i in 0..=first { @starts[i] == before[i] }
  claim every i in first..after { @starts[i + 1] == @starts[i] + sizes[i - first] }
  claim every i in after..@starts.size {
    @starts[i] == before[i - after + stop] + @starts[after] - before[stop]
  }

  // A row that fits is never turned away.
  spec kept = (old self).total() - (before[stop] - before[first])
  claim before too_many_items() { kept + sizes.sum() > 1 << 56 }

  var ends = List<Int>(), end = @start(first)
  for at, size in sizes {
    invariant ends.size == at and end == if at == 0 { @starts[first] } else { ends[at - 1] }
    invariant end == @starts[first] + sizes[..at].sum()
    invariant @starts[first] <= end <= Size.largest()
    invariant every j, later in ends {
      @starts[first] <= later <= end and every i in 0..j { ends[i] <= later }
    }

    if size > Size.largest() - end { too_many_items() }
    end += size
    ends.push(end)
  }

  growth = end - @start(stop)
  if growth > Size.largest() - @total() { too_many_items() }
  prove every start in before { start <= @total() }
  @stored.replace(first + 1, stop + 1, ends, growth)
  @starts = @stored.numbers
}

pub fn Totals.resize(edit self, index: Int, size: Int) {
  proved require 0 <= index < @count() and size >= 0
  claim @starts.size == old @starts.size
  claim every i, start in old @starts {
    @starts[i]
      == if i <= index {
        start
      } else {
        start + size - (old @starts[index + 1] - old @starts[index])
      }
  }

  spec kept = (old self).total() - (old @starts[index + 1] - old @starts[index])
  claim before too_many_items() { kept + size > 1 << 56 }

  @replace(index, index + 1, [size])
}

// A position has to fit in a Size. No memory holds that many items, but a proof can't know that.
fn too_many_items() -> never { panic("more than 2^56 items are shown") }
