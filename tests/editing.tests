import excerpts { Side }
import ./helpers { changed, letters, picture, pictured, sample, unshown }

test "an edit goes to the source of the excerpt that it's in" {
  var view = sample()
  expect view.replace(5, 6, "XY") == changed(5, 1, 2)
  expect view.insert(1, "Z", each(Side.all)) == changed(1, 0, 1)
  expect picture(view) == "a[bZc]de[fg]hij 0123[4XY]6789"
}

test "where excerpts meet, the side says which one gets an insertion" {
  var view = sample()
  view.insert(4, "A", :after)
  view.insert(4, "B", :before)
  view.insert(2, "C", :after)
  view.insert(2, "D", :before)
  expect picture(view) == "a[bcD]de[CfgB]hij 0123[A45]6789"
}

test "deleting across excerpts keeps what's hidden between them" {
  var view = sample()
  expect view.delete(1, 5) == changed(1, 4, 0)
  expect picture(view) == "a[b]de[]hij 0123[5]6789"
}

test "a replacement goes where the first item that it replaces was" {
  var view = sample()
  expect view.replace(2, 5, "XYZ") == changed(2, 3, 3)
  expect picture(view) == "a[bc]de[XYZ]hij 0123[5]6789"
}

test "after everything is deleted, each excerpt can be typed in again" {
  var view = sample()
  view.delete(0, 6)
  expect picture(view) == "a[]de[]hij 0123[]6789"

  view.insert(0, "X", :before)
  view.insert(1, "Z", :after)
  middle = view.excerpts()[1]
  view.edit_source(middle.source, middle.start, middle.end, "Y")
  expect picture(view) == "a[X]de[Y]hij 0123[Z]6789"
}

test "an insertion where a middle excerpt was emptied goes to a neighbor" {
  var view = sample()
  view.delete(2, 4)
  view.insert(2, "A", :after)
  view.insert(2, "B", :before)
  expect picture(view) == "a[bcB]de[]hij 0123[A45]6789"
}

test "an insertion that names its excerpt reaches an emptied one between two others" {
  var view = pictured("a[b]c d[e]f g[h]i")
  middle = view.excerpts()[1]
  view.delete(1, 2)
  expect view.insert_into(middle, 0, "XY") == changed(1, 0, 2)
  expect picture(view) == "a[b]c d[XY]f g[h]i"
  expect view.insert_into(middle, 2, "Z") == changed(3, 0, 1)
  expect view.insert_into(middle, each(4, -1), "W") fails :bad_range(_)
  expect view.insert_into(middle, 3, "") == []
  expect picture(view) == "a[b]c d[XYZ]f g[h]i"
}

test "with no excerpts, items have nowhere to go" {
  var view = unshown()
  expect view.insert(0, "X", each(Side.all)) fails :no_excerpts
  expect view.replace(0, 0, "X") fails :no_excerpts
  expect view.delete(0, 0) == []
  expect view.source_items(letters) == "abcdefghij".bytes
}

test "a bad range is refused" {
  var view = sample()
  (start, end) = each((-1, 2), (3, 2), (5, 7), (Int.min_value(), Int.max_value()))
  expect view.delete(start, end) fails :bad_range(_)
  expect view.replace(start, end, "X") fails :bad_range(_)
  expect view.insert(7, "X", :before) fails :bad_range(_)
  expect picture(view) == picture(sample())
}
