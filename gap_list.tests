fn GapList.list(self) -> List<Int> { List.filled_by(@size(), index => @at(index)) }

data Step { first: u8, count: u8, numbers: List<i32>, growth: i8 }

test "a GapList has the numbers that a List would" (steps: List<Step>) {
  var list = GapList.new([]), model = List<Int>()
  for step in steps {
    first = Int(step.first) % (model.size + 1)
    stop = first + Int(step.count) % min(model.size - first + 1, 4)
    numbers = step.numbers.first_items(5).map(number => Int(number))
    growth = step.growth / 64
    list.replace(first, stop, numbers, growth)
    for edit number in model[stop..] { number += growth }
    model.replace_range(first, stop, numbers)
    expect list.list() == model
  }
}

test "numbers are counted on both sides of the gap" {
  var list = GapList.new([1, 3, 3, 5, 7])
  gap = each(0..=5)
  list.replace(gap, gap, [], 1)
  limit = each(0..10)
  expect list.count_up_to(limit) == list.list().count(number => number <= limit)
}

test "a number is found from anywhere, on either side of the gap" {
  var list = GapList.new(List.filled_by(300, i => i))
  gap = each(0, 100, 299)
  list.replace(gap, gap + 1, [], 1000)
  near = each(0, 1, 100, 250, 299)
  for index, number in list.list() { expect list.find_near(number, near) == index }
  expect list.find_near(gap, near) is none
}

test "the numbers are exact, however much has been added to them in all" {
  var list = GapList.new([0, 0])
  for _ in 0..3 {
    list.replace(1, 1, [], Int.max_value())
    expect list.list() == [0, Int.max_value()]
    list.replace(1, 2, [0])
  }
}
