import ./helpers { changed, ids, letters, picture, pictured, unsaved }

test "an edit across sources is one step, and undoing it restores each excerpt" {
  var view = pictured("a[bc]d[ef]g h[]i j[kl]m")
  excerpts = view.excerpts()
  view.replace(1, 5, "X")
  expect picture(view) == "a[bX]d[]g h[]i j[l]m" and unsaved(view) == [0, 2]

  expect view.undo() == changed(1, 1, 4)
  expect picture(view) == "a[bc]d[ef]g h[]i j[kl]m" and view.excerpts() == excerpts
  expect unsaved(view).is_empty()
  expect view.undo() fails :nothing_to_undo

  expect view.redo() == changed(1, 4, 1)
  expect picture(view) == "a[bX]d[]g h[]i j[l]m"
  expect view.redo() fails :nothing_to_redo
}

test "items that were hidden between an edit's pieces stay, though they're shown now" {
  var view = pictured("a[b]cd[e]f")
  view.delete(0, 2)
  view.undo()
  view.expand(view.excerpts()[0], after: 2)
  expect picture(view) == "a[bcde]f"

  expect view.redo() == changed(0, 1, 0) + changed(2, 1, 0)
  expect picture(view) == "a[cd]f"
  expect view.undo() == changed(0, 0, 1) + changed(3, 0, 1)
  expect picture(view) == "a[bcde]f"
}

test "undo and redo reach items that have been hidden since, and reopen no excerpt" {
  var view = pictured("a[bc]d e[f]g")
  closed = view.excerpts()[0]
  view.replace(0, 2, "XYZ")
  view.close(closed)
  expect view.undo().is_empty()
  expect picture(view) == "abcd e[f]g" and unsaved(view).is_empty()

  view.show(letters, 2, 3)
  shown = ids(view)
  expect view.redo() == changed(0, 1, 3)
  expect picture(view) == "a[XYZ]d e[f]g" and ids(view) == shown
  expect view.current(closed) is none
}

test "edits of a source are steps, and excerpts that they merged stay merged" {
  var view = pictured("a[b]cd[e]fgh")
  [first, second] = view.excerpts() else panic("there are two excerpts")
  view.edit_source(letters, 6, 7, "XY")
  view.edit_source(letters, 2, 4, "")
  expect picture(view) == "a[be]fXYh" and view.undo_count() == 2

  expect view.undo() == changed(1, 0, 2)
  expect picture(view) == "a[bcde]fXYh" and ids(view) == [first.id]
  expect view.current(second) is none

  expect view.undo().is_empty()
  expect picture(view) == "a[bcde]fgh" and view.redo_count() == 2 and unsaved(view).is_empty()
}

test "an emptied excerpt between two others gets its own items back" {
  var view = pictured("a[b]c d[e]f g[h]i")
  kept = view.excerpts()[1]
  view.delete(1, 2)
  expect unsaved(view) == [1]
  view.insert_into(kept, 0, "XY")
  expect unsaved(view) == [1]

  expect view.undo() == changed(1, 2, 0)
  expect picture(view) == "a[b]c d[]f g[h]i" and unsaved(view) == [1]
  expect view.undo() == changed(1, 0, 1)
  expect picture(view) == "a[b]c d[e]f g[h]i" and view.current(kept) == kept
  expect unsaved(view).is_empty()
}

test "replacing items with equal ones is a step" {
  var view = pictured("[ab]")
  view.replace(0, 1, "a")
  expect view.undo() == changed(0, 1, 1)
}

test "only a call that removes or inserts items drops what could be redone" {
  var view = pictured("[ab]c[d]")
  excerpt = view.excerpts()[0]
  view.delete(0, 1)
  view.undo()

  view.show(view.add_source(copy "ef".bytes), 0, 1)
  view.shrink(excerpt, 1)
  view.expand(excerpt, 1)
  view.close(view.excerpts()[1])
  view.insert(0, "", :after)
  view.insert_into(excerpt, 0, "")
  view.replace(1, 1, "")
  view.edit_source(letters, 3, 3, "")
  expect view.edit_source(letters, 3, 9, "X") fails :bad_range(_)
  expect view.undo_count() == 0 and view.redo_count() == 1

  view.edit_source(letters, 3, 4, "")
  expect view.undo_count() == 1 and view.redo_count() == 0
}

test "forgetting the history keeps the sources, and leaves nothing to undo or redo" {
  var view = pictured("[abc]")
  view.delete(0, 1)
  view.delete(0, 1)
  view.undo()
  view.forget_history()
  expect picture(view) == "[bc]" and view.undo_count() == 0 and view.redo_count() == 0

  view.delete(1, 2)
  view.undo()
  expect picture(view) == "[bc]"
  expect view.undo() fails :nothing_to_undo
}

test "undoing a deletion that merged excerpts shows the items that were hidden" {
  var view = pictured("a[b]cd[e]fgh")
  kept = view.excerpts()[0]
  expect view.edit_source(letters, 1, 8, "") == changed(0, 2, 0)
  expect picture(view) == "a[]"
  expect view.undo() == changed(0, 0, 7)
  expect picture(view) == "a[bcdefgh]" and ids(view) == [kept.id]
}

test "a copy of a sequence has its own history, marks and locks" {
  var view = pictured("a[bc]d")
  kept = view.excerpts()[0]
  view.delete(0, 1)
  var other = copy view
  view.lock(letters)

  expect other.undo() == changed(0, 0, 1)
  other.expand(kept, after: 1)
  expect picture(other) == "a[bcd]" and unsaved(other).is_empty() and not other.is_locked(letters)
  expect picture(view) == "a[c]d" and unsaved(view) == [0] and view.undo_count() == 1
}
