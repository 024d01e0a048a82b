import ./helpers { changed, first, picture, pictured, second, third, unsaved }

test "locking isn't a step, doesn't nest and leaves saving alone" {
  var view = pictured("[ab]")
  expect not view.is_locked(first)
  view.insert(2, "c", :after)
  view.lock(first)
  view.lock(first)
  expect view.is_locked(first) and unsaved(view) == [0] and view.undo_count() == 1

  view.mark_saved(first)
  view.unlock(first)
  expect not view.is_locked(first) and unsaved(view).is_empty()
  view.unlock(first)
  expect not view.is_locked(first)

  expect view.lock(second) fails :unknown_source(second)
  expect view.unlock(second) fails :unknown_source(second)
  expect view.is_locked(second) fails :unknown_source(second)
}

test "a locked source can be shown and hidden" {
  var view = pictured("a[b]cd[e]f")
  view.lock(first)
  kept = view.excerpts()
  expect view.expand(kept[0], after: 2) == changed(1, 0, 2)
  expect picture(view) == "a[bcde]f" and unsaved(view).is_empty()
  expect view.insert_into(kept[1], 0, "X") fails :stale_excerpt(_)

  view.shrink(kept[0], before: 1)
  expect picture(view) == "ab[cde]f" and unsaved(view).is_empty()
  expect view.close(kept[0]) == changed(0, 3, 0)
  view.show(first, 0, 1)
  expect picture(view) == "[a]bcdef" and unsaved(view).is_empty() and view.is_locked(first)
}

test "each way of editing a locked source is refused, until it's unlocked" {
  var view = pictured("a[bc]d e[fg]h")
  view.lock(second)
  expect view.replace(2, 3, each("X", "f")) fails :locked_source(second)
  expect view.delete(3, 4) fails :locked_source(second)
  expect view.insert_into(view.excerpts()[1], 0, "X") fails :locked_source(second)
  expect view.edit_source(second, 0, 1, "e") fails :locked_source(second)

  expect view.replace(0, 2, "X") == changed(0, 2, 1)
  expect picture(view) == "a[X]d e[fg]h"
  view.unlock(second)
  expect view.delete(1, 2) == changed(1, 1, 0)
  expect picture(view) == "a[X]d e[g]h"
}

test "a lock doesn't alter where new items go" {
  var view = pictured("[ab] [cd]")
  view.lock(first)
  expect view.insert(2, "X", :before) fails :locked_source(first)
  expect view.insert(2, "X", :after) == changed(2, 0, 1)
  expect picture(view) == "[ab] [Xcd]"
  view.replace(2, 2, "Y")
  expect picture(view) == "[ab] [YXcd]"
  expect view.delete(1, 1).is_empty()
}

test "the side can pick a locked source's empty excerpt at either end" {
  var view = pictured("a[]b [cd] e[]f")
  view.lock(first)
  view.lock(third)
  expect view.insert(0, "X", :before) fails :locked_source(first)
  expect view.insert(2, "X", :after) fails :locked_source(third)
  expect view.replace(2, 2, "X") fails :locked_source(third)
  view.replace(0, 2, "X")
  expect picture(view) == "a[]b [X] e[]f"
}

test "the refusal names the first source that was added, and comes after any other" {
  var view = pictured("[ab] [cd] [ef]")
  view.lock(third)
  view.lock(second)
  expect view.delete(each(1, 3), 5) fails :locked_source(second)
  expect view.delete(4, 5) fails :locked_source(third)
  expect view.delete(3, 9) fails :bad_range(_)
  expect view.insert_into(view.excerpts()[1], 3, "X") fails :bad_range(_)
  expect view.edit_source(second, 0, 3, "X") fails :bad_range(_)
  expect picture(view) == "[ab] [cd] [ef]" and view.undo_count() == 0
}

test "an edit passes over a locked source that shows no items" {
  var view = pictured("[ab] c[]d ef [gh]")
  view.lock(second)
  view.lock(third)
  expect view.replace(1, 3, "X") == changed(1, 2, 1)
  expect picture(view) == "[aX] c[]d ef [h]"
  expect view.insert_into(view.excerpts()[1], 0, "Y") fails :locked_source(second)
}

test "an edit of nothing succeeds in a locked source" {
  var view = pictured("[ab]")
  view.lock(first)
  expect view.insert(1, "", :before).is_empty()
  expect view.replace(1, 1, "").is_empty()
  expect view.insert_into(view.excerpts()[0], 1, "").is_empty()
  expect view.edit_source(first, 1, 1, "").is_empty()
  expect picture(view) == "[ab]" and view.undo_count() == 0
}

test "a step with a piece in a locked source can't be undone or redone, even in part" {
  var view = pictured("[ab] [cd]")
  view.delete(1, 3)
  view.lock(second)
  expect view.undo() fails :locked_source(second)
  expect picture(view) == "[a] [d]" and view.undo_count() == 1 and unsaved(view) == [0, 1]
  view.unlock(second)
  view.undo()

  view.lock(second)
  expect view.redo() fails :locked_source(second)
  expect view.delete(1, 3) fails :locked_source(second)
  expect picture(view) == "[ab] [cd]" and view.redo_count() == 1 and unsaved(view).is_empty()
  view.unlock(second)
  expect view.redo() == changed(1, 2, 0)
}

test "a step that only passed over a locked source can be undone and redone" {
  var view = pictured("[ab] c[x]d [ef]")
  view.delete(2, 3)
  view.delete(1, 3)
  view.lock(second)
  expect view.undo() == changed(1, 0, 2)
  expect view.undo() fails :locked_source(second)
  expect view.redo() == changed(1, 2, 0)
}

test "undoing a group names the first source that was added, even if its pieces cancel out" {
  var view = pictured("[ab] cd [ef]")
  view.begin_group()
  view.delete(3, 4)
  view.edit_source(second, 0, 0, "X")
  view.edit_source(second, 0, 1, "")
  view.delete(2, 3)
  view.lock(third)
  view.lock(second)
  expect view.undo() fails :group_is_open

  view.end_group()
  expect view.undo() fails :locked_source(second)
  expect view.redo() fails :nothing_to_redo
  view.forget_history()
  expect view.undo() fails :nothing_to_undo
  expect view.is_locked(second) and view.is_locked(third)
}

test "a group with pieces on both sides of a locked source can be undone and redone" {
  var view = pictured("[ab] [cd] [ef]")
  view.begin_group()
  view.delete(0, 2)
  view.insert(4, "XYZ", :after)
  view.end_group()
  expect picture(view) == "[] [cd] [efXYZ]"

  view.lock(second)
  expect view.undo() == changed(0, 0, 2) + changed(6, 3, 0)
  expect view.redo() == changed(0, 2, 0) + changed(4, 0, 3)
  expect unsaved(view) == [0, 2]
}
