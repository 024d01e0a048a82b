import excerpts { Change, Sequence, SourceId }
import ./helpers { changed, digits, ids, letters, picture, pictured, unshown }

test "a new sequence is empty" {
  view = Sequence<Text>.new()
  expect view.size() == 0 and view.list() == [] and view.slice(0, 0) == []
  expect view.excerpts() == []
}

test "excerpts are read in the order of their sources and offsets" {
  var view = unshown()
  view.show(digits, 4, 6)
  view.show(letters, 7, 9)
  view.show(letters, 1, 3)
  expect view.size() == 6 and view.list() == "bchi45".bytes
  expect view.slice(1, 5) == "chi4".bytes
  expect view.excerpts().map(excerpt => excerpt.position) == [0, 2, 4]
}

test "context stops at the ends of the source" {
  var view = unshown()
  view.show(letters, 1, 2, context: 2)
  view.show(letters, 9, 10, context: 2)
  view.show(digits, 5, 5, context: Int.max_value())
  expect picture(view) == "[abcd]efg[hij] [0123456789]"
}

test "excerpts whose context touches are merged, but not across sources" {
  var view = unshown()
  view.show(letters, 5, 6, context: 1)
  view.show(letters, 8, 9, context: 1)
  view.show(digits, 0, 1)
  expect picture(view) == "abcd[efghij] [0]123456789"
}

test "showing reports just the items that were hidden" {
  var view = unshown()
  view.show(letters, 0, 1)
  view.show(digits, 3, 5)
  expect view.show(digits, 3, 4) == []
  expect view.show(digits, 1, 8) == [
    Change { position: 1, removed: 0, inserted: 2 },
    Change { position: 5, removed: 0, inserted: 3 },
  ]
}

test "two million items can be shown at once" {
  var view = Sequence<u8>.new()
  source = view.add_source(List.filled(2_000_000, u8('a')))
  expect view.show(source, 0, 2_000_000) == changed(0, 0, 2_000_000)
  expect view.size() == 2_000_000
}

test "a bad source, range or context is refused" {
  var view = unshown()
  expect view.show(SourceId { index: each(-1, 2) }, 0, 0) fails :unknown_source(_)
  (start, end) = each((-1, 2), (3, 2), (9, 11), (Int.min_value(), Int.max_value()))
  expect view.show(letters, start, end) fails :bad_range(_)
  expect view.show(letters, 0, 1, context: -1) fails :negative_count(-1)
  expect view.slice(0, 1) fails :bad_range(_)
  expect picture(view) == "abcdefghij 0123456789"
}

test "context counts items, so it can cut a character of several bytes" {
  var view = Sequence<u8>.new()
  view.show(view.add_source(copy "café pear".bytes), 6, 10, context: 2)
  expect view.excerpts().map(excerpt => (excerpt.start, excerpt.end)) == [(4, 10)]
}

test "context keeps characters whole when they're the items" {
  var view = Sequence<Char>.new()
  source = view.add_source("café pear".char_list())
  view.show(source, 5, 9, context: 2)
  expect Text.from_chars(view.list()) == "é pear"
  view.delete(0, 6)
  expect Text.from_chars(view.source_items(source)) == "caf"
  expect view.excerpts().map(excerpt => (excerpt.start, excerpt.end)) == [(3, 3)]
}

test "showing around an empty excerpt reports two changes that touch, and keeps its id" {
  var view = pictured("ab[]cde")
  kept = ids(view)
  expect view.show(letters, 0, 5) == changed(0, 0, 2) + changed(2, 0, 3)
  expect picture(view) == "[abcde]" and ids(view) == kept
}
