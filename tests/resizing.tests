import ./helpers { changed, letters, picture, pictured, sample }

test "an excerpt that grows into another merges with it" {
  var view = sample()
  expect view.expand(view.excerpts()[0], after: 1) == changed(2, 0, 1)
  expect picture(view) == "a[bcd]e[fg]hij 0123[45]6789"
  expect view.expand(view.excerpts()[1], before: 1) == changed(3, 0, 1)
  expect picture(view) == "a[bcdefg]hij 0123[45]6789"
}

test "expanding stops at the ends of the source" {
  var view = sample()
  far = Int.max_value()
  expect view.expand(view.excerpts()[2], far, far) == changed(4, 0, 4) + changed(10, 0, 4)
  expect picture(view) == "a[bc]de[fg]hij [0123456789]"
}

test "shrinking hides items, and can leave an excerpt empty" {
  var view = sample()
  expect view.shrink(view.excerpts()[2], after: 1) == changed(5, 1, 0)
  expect view.shrink(view.excerpts()[1], 1, 1) == changed(2, 1, 0) + changed(2, 1, 0)
  expect picture(view) == "a[bc]def[]ghij 0123[4]56789"
}

test "closing an excerpt leaves its source alone, and the other snapshots usable" {
  var view = sample()
  for excerpt in view.excerpts() { expect view.close(excerpt) == changed(0, 2, 0) }
  expect picture(view) == "abcdefghij 0123456789"
}

test "an excerpt that has been closed, or merged into an earlier one, is refused" {
  var view = sample()
  stale = view.excerpts()[1]
  _ = if each(true, false) { view.show(letters, 3, 5) } else { view.close(stale) }

  before = picture(view)
  expect view.expand(stale, 1, 1) fails :stale_excerpt(_)
  expect view.shrink(stale, 1, 0) fails :stale_excerpt(_)
  expect view.close(stale) fails :stale_excerpt(_)
  expect picture(view) == before
}

test "a bad count or source is refused" {
  var view = sample()
  excerpt = view.excerpts()[0]
  (before, after) = each((-1, 0), (0, -1))
  expect view.expand(excerpt, before, after) fails :negative_count(-1)
  expect view.shrink(excerpt, before, after) fails :negative_count(-1)
  expect view.shrink(excerpt, 2, 1) fails :too_short(_)
  expect view.shrink(excerpt, Int.max_value(), Int.max_value()) fails :too_short(_)
  expect view.close(pictured("a b [c]").excerpts()[0]) fails :unknown_source(_)
  expect picture(view) == picture(sample())
}

test "every excerpt can be widened from one list of snapshots, though they merge" {
  var view = sample()
  for excerpt in view.excerpts() {
    view.show(excerpt.source, excerpt.start, excerpt.end, context: 2)
  }

  expect picture(view) == "[abcdefghi]j 01[234567]89"
}
