// Where each of a row of parts starts, when they're laid end to end.

// The last entry of starts is where the row ends, so there's one more entry than there are parts.
pub type Totals { pub readonly starts: List<Int> }

pub fn Totals.new() -> Totals { Totals { starts: [0] } }

pub fn Totals.total(self) -> Int { @starts[@starts.size - 1] }

// Returns the index of the part that holds the item at a position. That's never an empty part.
pub fn Totals.holder(self, position: Int) -> Int {
  require 0 <= position < @total()

  @starts.partition_point(start => start <= position) - 1
}

// Returns the index of the part in which a range ends, given the part in which it begins.
pub fn Totals.reached(self, first: Int, end: Int) -> Int {
  if end <= @starts[first + 1] { first } else { @holder(end - 1) }
}

// Replaces the parts from first up to stop with new ones of the given sizes.
pub fn Totals.replace(edit self, first: Int, stop: Int, sizes: [Int]) {
  require 0 <= first <= stop < @starts.size

  var ends = List<Int>(), end = @starts[first]
  for size in sizes {
    end += size
    ends.push(end)
  }

  growth = end - @starts[stop]
  if growth != 0 { add_to_each(edit @starts[stop + 1..], growth) }
  @starts.replace_range(first + 1, stop + 1, ends)
}

pub fn Totals.resize(edit self, index: Int, size: Int) { @replace(index, index + 1, [size]) }

simd fn add_to_each(edit numbers: [Int], amount: Int) {
  for i in 0..numbers.size { numbers[i] += amount }
}
