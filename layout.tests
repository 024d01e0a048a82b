fn layout_of(spans: [(Int, Int)]) -> Layout {
  require spans.all(((start, end)) => 0 <= start <= end)

  var layout = Layout.new()
  for (start, end) in spans { layout.show(Span { start, end }) }
  layout
}

fn Layout.borders(self) -> List<(Int, Int)> {
  List.filled_by(@span_count(), i => (@span(i).start, @span(i).end))
}

test "spans are kept in order" {
  layout = layout_of([(6, 9), (0, 2), (3, 3), (4, 5)])
  expect layout.borders() == [(0, 2), (3, 3), (4, 5), (6, 9)]
  expect List.filled_by(5, i => layout.totals.start(i)) == [0, 2, 2, 3, 6]
  expect layout.size() == 6
}

test "spans that touch or overlap are merged" {
  expect layout_of([(0, 2), (2, 4)]).borders() == [(0, 4)]
  expect layout_of([(2, 4), (0, 2)]).borders() == [(0, 4)]
  expect layout_of([(0, 5), (1, 2), (5, 5)]).borders() == [(0, 5)]
  expect layout_of([(0, 2), (3, 4), (5, 7), (8, 9), (1, 6)]).borders() == [(0, 7), (8, 9)]
}
