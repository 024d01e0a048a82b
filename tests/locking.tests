import excerpts { SourceId }
import ./helpers { changed, picture, pictured, unsaved }

const first = SourceId { index: 0 }
const second = SourceId { index: 1 }

test "locking isn't a step, doesn't nest and leaves saving alone" {
  var view = pictured("[ab]")
  expect not view.is_locked(first)
  view.insert(2, "c", :after)
  view.lock(first)
  view.lock(first)
  expect view.is_locked(first) and unsaved(view) == [0] and view.undo_count() == 1

  view.mark_saved(first)
  view.unlock(first)
  expect not view.is_locked(first) and unsaved(view).is_empty()
  view.unlock(first)
  expect not view.is_locked(first)

  expect view.lock(second) fails :unknown_source(second)
  expect view.unlock(second) fails :unknown_source(second)
  expect view.is_locked(second) fails :unknown_source(second)
}

test "a locked source can be shown and hidden" {
  var view = pictured("a[b]cd[e]f")
  view.lock(first)
  kept = view.excerpts()
  expect view.expand(kept[0], after: 2) == changed(1, 0, 2)
  expect picture(view) == "a[bcde]f" and unsaved(view).is_empty()
  expect view.insert_into(kept[1], 0, "X") fails :stale_excerpt(_)

  view.shrink(kept[0], before: 1)
  expect picture(view) == "ab[cde]f" and unsaved(view).is_empty()
  expect view.close(kept[0]) == changed(0, 3, 0)
  view.show(first, 0, 1)
  expect picture(view) == "[a]bcdef" and unsaved(view).is_empty() and view.is_locked(first)
}
