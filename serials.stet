// The serials of one source's spans, in the spans' order, and how to find where one is.

import ./gap_list { GapList, is_replaced }

// `known` has each serial that's in the list, so one that's gone takes no search. A search starts
// at last_changed, since a pass over the spans asks for one that's next to it.
pub type Serials { pub readonly list: GapList, known: Set<Int>, last_changed: Size }
  claim are_distinct(@list.numbers)
  claim every serial in @list.numbers { @known.has(serial) }

pub fn Serials.new() -> Serials {
  claim result.list.numbers.is_empty()

  Serials { list: GapList.new([]), known: Set(), last_changed: 0 }
}

// Returns a serial's index, in time that's in proportion to its distance from the last change.
pub fn Serials.find(self, serial: Int) -> Int? {
  claim if result is some(index) { 0 <= index < @list.numbers.size }
  claim every i, other in @list.numbers { (result == i) == (other == serial) }

  if not @known.has(serial) { return none }
  @list.find_near(serial, min(@last_changed, @list.size()))
}

pub fn Serials.insert(edit self, index: Int, serial: Int) {
  proved require 0 <= index <= @list.numbers.size and not @list.numbers.has(serial)
  claim is_replaced(@list.numbers, old @list.numbers, index, index, [serial], 0)

  @known.add(serial)
  @list.replace(index, index, [serial])
  @last_changed = index
}

pub fn Serials.remove_range(edit self, first: Int, stop: Int) {
  proved require 0 <= first <= stop <= @list.numbers.size
  claim is_replaced(@list.numbers, old @list.numbers, first, stop, [], 0)

  for index in first..stop {
    invariant every i, serial in @list.numbers { first <= i < index or @known.has(serial) }

    @known.swap_remove(@list.at(index))
  }

  @list.replace(first, stop, [])
  @last_changed = first
}

spec fn are_distinct(serials: [Int]) -> Bool {
  every j, serial in serials {
    every i in 0..j { serials[i] != serial }
  }
}
