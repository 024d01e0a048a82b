import ./helpers { changed, picture, pictured, second }

test "nested groups are one step, whose changes go from left to right" {
  var view = pictured("[abcde] [fg]")
  view.begin_group()
  view.replace(6, 7, "XY")
  view.begin_group()
  view.replace(0, 1, "PQ")
  view.end_group()
  expect view.undo() fails :group_is_open
  expect view.undo_count() == 0 and view.redo_count() == 0

  view.delete(4, 5)
  view.replace(1, 3, "R")
  view.end_group()
  expect picture(view) == "[PRce] [fXY]" and view.undo_count() == 1
  expect view.end_group() fails :no_open_group

  expect view.undo() == changed(0, 2, 2) + changed(3, 0, 1) + changed(6, 2, 1)
  expect picture(view) == "[abcde] [fg]"
  expect view.redo() == changed(0, 2, 2) + changed(3, 1, 0) + changed(5, 1, 2)
}

test "an open group refuses undo, redo and forgetting, and its first edit drops what could be redone" {
  var view = pictured("[abc]")
  view.delete(0, 1)
  view.delete(0, 1)
  view.undo()
  view.begin_group()
  expect view.undo() fails :group_is_open
  expect view.redo() fails :group_is_open
  expect view.forget_history() fails :group_is_open
  expect view.undo_count() == 1 and view.redo_count() == 1

  view.delete(1, 2)
  expect view.undo_count() == 1 and view.redo_count() == 0
}

test "a group with no edit is no step" {
  var view = pictured("[ab]")
  view.delete(0, 1)
  view.undo()
  view.begin_group()
  view.delete(1, 1)
  view.end_group()
  expect view.undo_count() == 0 and view.redo_count() == 1
}

test "a group's pieces in two sources are one change, until an item is shown between them" {
  var view = pictured("[ab] c[]d ef [gh]")
  view.begin_group()
  view.replace(2, 3, "Y")
  view.replace(1, 2, "X")
  view.end_group()
  expect view.undo() == changed(1, 2, 2)

  view.show(second, 0, 1)
  expect view.redo() == changed(1, 1, 1) + changed(3, 1, 1)
  expect picture(view) == "[aX] [c]d ef [Yh]"
}
