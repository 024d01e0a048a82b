import excerpts { SourceId }
import ./helpers { changed, digits, letters, picture, sample, unshown }

test "an edit of hidden items moves the excerpts after it, and reports nothing" {
  var view = sample()
  expect view.edit_source(letters, 4, 4, "XYZ") == []
  expect view.edit_source(letters, 0, 1, "") == []
  expect picture(view) == "[bc]dXYZe[fg]hij 0123[45]6789"
}

test "an insertion inside an excerpt or on its border is shown" {
  var view = sample()
  expect view.edit_source(digits, 6, 6, "Z") == changed(6, 0, 1)
  expect view.edit_source(digits, 5, 5, "Y") == changed(5, 0, 1)
  expect view.edit_source(digits, 4, 4, "X") == changed(4, 0, 1)
  expect picture(view) == "a[bc]de[fg]hij 0123[X4Y5Z]6789"
}

test "what replaces the hidden items next to an excerpt stays hidden" {
  var view = sample()
  expect view.edit_source(letters, 3, 5, "X") == []
  expect picture(view) == "a[bc]X[fg]hij 0123[45]6789"
}

test "what replaces part of an excerpt is shown" {
  var view = sample()
  expect view.edit_source(digits, 2, 5, "XY") == changed(4, 1, 2)
  expect view.edit_source(letters, 2, 6, "Z") == changed(1, 2, 1)
  expect picture(view) == "a[bZg]hij 01[XY5]6789"
}

test "excerpts merge when all that's between them is deleted" {
  var view = sample()
  expect view.edit_source(letters, 3, 5, "") == []
  expect picture(view) == "a[bcfg]hij 0123[45]6789"
}

test "an excerpt outlives its items, and takes new ones" {
  var view = sample()
  expect view.edit_source(letters, 0, 10, "") == changed(0, 4, 0)
  expect picture(view) == "[] 0123[45]6789"
  expect view.edit_source(letters, 0, 0, "X") == changed(0, 0, 1)
  expect picture(view) == "[X] 0123[45]6789"
}

test "an empty excerpt takes a replacement that surrounds it, but not one beside it" {
  var view = sample()
  view.show(digits, 8, 8)
  expect view.edit_source(digits, 8, 9, "YZ") == []
  expect view.edit_source(digits, 7, 8, "WX") == []
  expect picture(view) == "a[bc]de[fg]hij 0123[45]6WX[]YZ9"
  expect view.edit_source(digits, 8, 10, "-") == changed(6, 0, 1)
  expect picture(view) == "a[bc]de[fg]hij 0123[45]6W[-]Z9"
}

test "replacing a whole source shows it, unless its only excerpts are empty and at its ends" {
  var view = unshown()
  view.show(letters, 0, 0)
  view.show(letters, 10, 10)
  view.show(digits, 0, 1)
  expect view.edit_source(letters, 0, 10, "XY") == []
  expect view.edit_source(digits, 0, 10, "XY") == changed(0, 1, 2)
  expect picture(view) == "[]XY[] [XY]"
}

test "a bad source or range is refused" {
  var view = sample()
  expect view.edit_source(SourceId { index: 2 }, 0, 0, "X") fails :unknown_source(_)
  (start, end) = each((-1, 2), (3, 2), (9, 11))
  expect view.edit_source(letters, start, end, "X") fails :bad_range(_)
  expect picture(view) == picture(sample())
}
