import excerpts { Excerpt }
import ./helpers { changed, ids, letters, picture, pictured }

test "a kept excerpt closes its own result, though another has moved to its offsets" {
  var view = pictured("a[b]cd[e]fgh")
  kept = view.excerpts()[1]
  view.edit_source(letters, 0, 0, "XYZ")
  expect view.current(kept) == Excerpt { ..kept, start: 7, end: 8, position: 1 }

  changes = view.close(kept)
  expect picture(view) == "XYZa[b]cdefgh"
  expect changes == changed(1, 1, 0)
  expect view.close(kept) fails :stale_excerpt(_)
}

test "one snapshot serves while its excerpt is edited, expanded and shrunk" {
  var view = pictured("ab[cd]efgh")
  kept = view.excerpts()[0]
  view.insert(1, "X", :after)
  view.expand(kept, 1, 1)
  expect picture(view) == "a[bcXde]fgh"
  view.shrink(kept, 2, 2)
  expect picture(view) == "abc[X]defgh"
  expect view.shrink(kept, 1, 1) fails :too_short(_)
}

test "excerpts that merge keep the id of the one that came first in the source" {
  var view = pictured("a[b]c[d]e[f]gh")
  [b, d, f] = view.excerpts() else panic("there are three excerpts")
  view.expand(f, before: 1)
  expect picture(view) == "a[b]c[def]gh" and ids(view) == [b.id, d.id]
  view.edit_source(letters, 2, 3, "")
  expect picture(view) == "a[bdef]gh" and ids(view) == [b.id]
  view.show(letters, 0, 1)
  expect picture(view) == "[abdef]gh" and ids(view) == [b.id]

  gone = each(d, f)
  expect view.current(gone) is none
  expect view.close(gone) fails :stale_excerpt(_)
}

test "showing a closed excerpt's range again opens a different excerpt" {
  var view = pictured("ab[cd]ef")
  closed = view.excerpts()[0]
  view.close(closed)
  view.show(letters, 2, 4)
  expect view.excerpts()[0].id != closed.id

  expect view.expand(closed, 1, 1) fails :stale_excerpt(_)
  expect view.shrink(closed, 1, 1) fails :stale_excerpt(_)
  expect view.close(closed) fails :stale_excerpt(_)
  expect view.insert_into(closed, each(0, 9), each("X", "")) fails :stale_excerpt(_)
  expect picture(view) == "ab[cd]ef"
}

test "replacing a whole source leaves just its first excerpt" {
  var view = pictured("a[b]cd[e]fgh")
  [first, second] = view.excerpts() else panic("there are two excerpts")
  expect view.edit_source(letters, 0, 8, "12345") == changed(0, 2, 5)
  expect picture(view) == "[12345]" and ids(view) == [first.id]
  expect view.current(second) is none
  expect view.close(second) fails :stale_excerpt(_)
}

test "an excerpt of a source that this sequence lacks has no current snapshot" {
  expect pictured("[a]").current(pictured("a [b]").excerpts()[0]) is none
}

test "ids can be a map's keys, across sources" {
  var view = pictured("[a]b[c] [d]")
  labels = Map.of(view.excerpts(), excerpt => (excerpt.id, "hit {excerpt.position}"))
  view.delete(0, 3)
  expect ids(view).filter_map(id => labels.get(id)) == ["hit 0", "hit 1", "hit 2"]
}

test "only a snapshot's id says which excerpt is meant" {
  var view = pictured("[a]b [c]d[e]")
  far = each(Int.min_value(), -1, 0, Int.max_value())
  view.close(Excerpt { id: ids(view)[2], source: letters, start: far, end: far, position: far })
  expect picture(view) == "[a]b [c]de"
}

test "an excerpt can be printed, with its id" {
  excerpt = pictured("a [b]").excerpts()[0]
  expect "{excerpt}".starts_with("Excerpt \{ id: 1.0, ")
}
