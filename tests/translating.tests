import excerpts { Place, Sequence, Side, SourceId }
import ./helpers { digits, letters, unshown }

// Shows "bc", an empty excerpt, and "45".
fn three_excerpts() -> Sequence<u8> {
  var view = unshown()
  view.show(letters, 1, 3)
  view.show(letters, 7, 7)
  view.show(digits, 4, 6)
  view
}

test "an item's position translates both ways" {
  view = three_excerpts()
  expect view.get(2) == '4'
  expect view.to_source(2) == Place { source: digits, offset: 4 }
  expect view.to_combined(Place { source: digits, offset: 4 }) == 2
}

test "the item just after an excerpt is hidden, though the caret before it isn't" {
  view = three_excerpts()
  expect view.to_combined(Place { source: letters, offset: 3 }) is none
  expect view.caret_to_combined(Place { source: letters, offset: 3 }) == 2
  expect view.caret_to_combined(Place { source: letters, offset: 4 }) is none
}

test "where excerpts meet, the side chooses the first or the last" {
  view = three_excerpts()
  expect view.caret_to_source(2, :before) == Place { source: letters, offset: 3 }
  expect view.caret_to_source(2, :after) == Place { source: digits, offset: 4 }
  expect view.excerpt_at(2, :before) == view.excerpts()[0]
  expect view.excerpt_at(2, :after) == view.excerpts()[2]
}

test "what's out of range translates to none" {
  view = three_excerpts()
  far = each(Int.min_value(), -1, 11, Int.max_value())
  expect view.get(far) is none and view.to_source(far) is none
  expect view.caret_to_source(far, each(Side.all)) is none
  expect view.caret_to_combined(Place { source: letters, offset: far }) is none
  expect view.to_combined(Place { source: SourceId { index: far }, offset: 1 }) is none
}

test "with no excerpts, a caret is in no source" {
  expect unshown().caret_to_source(0, each(Side.all)) is none
}
