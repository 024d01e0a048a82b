// A list of numbers that's quick to change near where it was last changed, even if the change adds
// to every later number.

// cells has the numbers in order, with gap_size spare cells before the one at index gap_start. A
// change moves the gap to itself, so it takes time in proportion to its distance from the last one.
//
// Each cell after the gap holds its number less shift, so changing shift adds to them all at once.
// Those cells and shift are kept modulo 2^64, which gives the exact number, since that's an Int.
pub type GapList {
  cells: List<Int>,
  gap_start: Int,
  gap_size: Int,
  shift: Int,
  pub readonly numbers: ProofOnly<List<Int>>,
}
  claim 0 <= @gap_start <= @numbers.size and @gap_size >= 0
  claim @cells.size == @numbers.size + @gap_size
  claim are_stored(@numbers, @cells, @gap_start, @shift)

pub fn GapList.new(take numbers: List<Int>) -> GapList {
  claim result.numbers == old numbers

  spec given = numbers
  GapList {
    gap_start: numbers.size,
    gap_size: 0,
    shift: 0,
    cells: numbers,
    numbers: proof_only(given),
  }
}

pub fn GapList.size(self) -> Int { @cells.size - @gap_size }

pub fn GapList.at(self, index: Int) -> Int {
  proved require 0 <= index < @numbers.size
  claim result == @numbers[index]

  if index < @gap_start { @cells[index] } else { @cells[index + @gap_size] +% @shift }
}

// Counts the numbers that are no more than a limit, in a list that never goes down.
pub fn GapList.count_up_to(self, limit: Int) -> Int {
  proved require every j in 0..@numbers.size {
    every i in 0..j { @numbers[i] <= @numbers[j] }
  }

  claim 0 <= result <= @numbers.size
  claim every i, number in @numbers { (i < result) == (number <= limit) }

  if @gap_start > 0 and @cells[@gap_start - 1] > limit {
    return @cells[..@gap_start].partition_point(cell => cell <= limit)
  }

  @gap_start + @cells[@gap_start + @gap_size..].partition_point(cell => cell +% @shift <= limit)
}

// Returns an index that has a number. It searches outward from the index `near`, so it takes time
// in proportion to their distance.
pub fn GapList.find_near(self, number: Int, near: Int) -> Int? {
  proved require 0 <= near <= @numbers.size
  claim if result is some(index) { 0 <= index < @numbers.size and @numbers[index] == number }
  claim if result is none {
    every other in @numbers { other != number }
  }

  size = @size()
  var reach = 0
  while reach < size {
    invariant every i, other in @numbers {
      if near - reach <= i < near + reach { other != number }
    }

    decreases size - reach

    wider = reach + reach / 2 + 32
    found = @find_within(number, min(near + reach, size), min(near + wider, size))
      else @find_within(number, max(near - wider, 0), max(near - reach, 0))
    if found is not none { return found }
    reach = wider
  }

  none
}

// Returns the index of a number, if it's among those from index first up to stop.
fn GapList.find_within(self, number: Int, first: Int, stop: Int) -> Int? {
  proved require 0 <= first <= stop <= @numbers.size
  claim if result is some(index) { first <= index < stop and @numbers[index] == number }
  claim if result is none {
    every i in first..stop { @numbers[i] != number }
  }

  middle = @gap_start.clamp(first, stop)
  if @cells[first..middle].find(number) is some(distance) { return first + distance }
  middle + try @cells[middle + @gap_size..stop + @gap_size].find(number -% @shift)
}

// Replaces the numbers from index first up to stop with new ones, and adds growth to the later
// ones.
pub fn GapList.replace(edit self, first: Int, stop: Int, numbers: [Int], growth: Int = 0) {
  proved require 0 <= first <= stop <= @numbers.size
  proved require every i in stop..@numbers.size {
    Int.min_value() <= @numbers[i] + growth <= Int.max_value()
  }

  claim is_replaced(@numbers, old @numbers, first, stop, numbers, growth)

  // If no later number changes, the gap can stay where it is, however far away that may be.
  if numbers.size == stop - first and growth == 0 {
    for i, number in numbers {
      invariant every k, now in @numbers {
        now == if first <= k < first + i { numbers[k - first] } else { (old @numbers)[k] }
      }

      @set(first + i, number)
    }

    return
  }

  @move_gap(stop)
  @make_room(numbers.size - (stop - first))
  @replace_before_gap(first, numbers, growth)
}

fn GapList.set(edit self, index: Int, number: Int) {
  proved require 0 <= index < @numbers.size
  claim @numbers == (old @numbers).with_item_at(index, number)

  if index < @gap_start {
    @cells[index] = number
  } else {
    @cells[index + @gap_size] = number -% @shift
  }

  @numbers = proof_only(@numbers.with_item_at(index, number))
}

fn GapList.move_gap(edit self, index: Int) {
  proved require 0 <= index <= @numbers.size
  claim @gap_start == index and identical(@numbers, old @numbers)

  // With no cell after the gap, any shift will do, and this one saves a pass.
  if @gap_start == @size() { @shift = 0 }
  if index < @gap_start {
    add_to_each(edit @cells[index..@gap_start], 0 -% @shift)
    @cells.copy_items(index, index + @gap_size, @gap_start - index)
  } else {
    @cells.copy_items(@gap_start + @gap_size, @gap_start, index - @gap_start)
    add_to_each(edit @cells[@gap_start..index], @shift)
  }

  @gap_start = index
}

// Widens the gap if it has fewer than `count` cells. That moves every cell after it, so it gets
// enough spare ones to pay for that.
fn GapList.make_room(edit self, count: Int) {
  proved require count <= Size.max_items()
  claim @gap_size >= count and @gap_start == old @gap_start and identical(@numbers, old @numbers)

  if count <= @gap_size { return }
  added = count - @gap_size + (@size() - @gap_start) / 8
  @cells.replace_range(@gap_start, @gap_start, List.filled(added, 0))
  @gap_size += added
}

fn GapList.replace_before_gap(edit self, first: Int, numbers: [Int], growth: Int) {
  proved require 0 <= first <= @gap_start and first + numbers.size <= @gap_start + @gap_size
  proved require every i in @gap_start..@numbers.size {
    Int.min_value() <= @numbers[i] + growth <= Int.max_value()
  }

  claim is_replaced(@numbers, old @numbers, first, old @gap_start, numbers, growth)

  end = first + numbers.size
  @numbers =
    proof_only(@numbers[..first] + numbers + @numbers[@gap_start..].map(number => number + growth))
  @cells[first..end].copy_from(numbers)
  @gap_size -= end - @gap_start
  @gap_start = end
  @shift = @shift +% growth
}

simd fn add_to_each(edit cells: [Int], amount: Int) {
  claim every i in 0..cells.size { cells[i] == (old cells)[i] +% amount }

  if amount == 0 { return }
  for i in 0..cells.size { cells[i] = cells[i] +% amount }
}

// The claims above are written in terms of these definitions, which are never compiled.

spec fn are_stored(numbers: [Int], cells: [Int], gap_start: Int, shift: Int) -> Bool {
  opaque

  require numbers.size <= cells.size

  every i, number in numbers {
    number == if i < gap_start { cells[i] } else { cells[i + cells.size - numbers.size] +% shift }
  }
}

// Whether after is before with a range replaced by some numbers, and growth added to the later
// ones.
pub spec fn is_replaced(
  after: [Int],
  before: [Int],
  first: Int,
  stop: Int,
  numbers: [Int],
  growth: Int,
) -> Bool {
  end = first + numbers.size
  0 <= first <= stop <= before.size
    and after.size == before.size - stop + end
    and every i, number in after {
      number
        == if i < first {
          before[i]
        } else if i < end {
          numbers[i - first]
        } else {
          before[i - end + stop] + growth
        }
    }
}
