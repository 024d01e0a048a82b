import ./helpers { changed, letters, picture, pictured }

test "a kept excerpt closes its own result, though another has moved to its offsets" {
  var view = pictured("a[b]cd[e]fgh")
  kept = view.excerpts()[1]
  view.edit_source(letters, 0, 0, "XYZ")

  changes = view.close(kept)
  expect picture(view) == "XYZa[b]cdefgh"
  expect changes == changed(1, 1, 0)
  expect view.close(kept) fails :stale_excerpt(_)
}
