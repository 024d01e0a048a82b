test "a position is held by the part that has an item there" {
  var totals = Totals.new()
  totals.replace(0, 0, [0, 2, 0, 0, 1, 0])
  expect totals.total() == 3
  expect [0, 1, 2].map(position => totals.holder(position)) == [1, 1, 4]
}

data Step { first: u8, count: u8, sizes: List<u8> }

test "each part starts at the sum of the sizes before it" (steps: List<Step>) {
  var totals = Totals.new(), model = List<Int>()
  for step in steps {
    first = Int(step.first) % (model.size + 1)
    stop = first + Int(step.count) % (model.size - first + 1)
    sizes = step.sizes.first_items(4).map(size => Int(size))
    totals.replace(first, stop, sizes)
    model.replace_range(first, stop, sizes)
    for i in 0..=model.size { expect totals.start(i) == model[..i].sum() }
    expect totals.total() == model.sum()
  }
}

test "the parts can add up to the largest Size" {
  var totals = Totals.new()
  totals.replace(0, 0, [1, Size.largest() - 1])
  totals.resize(0, 0)
  totals.resize(0, 1)
  expect totals.total() == Size.largest()
}
