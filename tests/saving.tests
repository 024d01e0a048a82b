import ./helpers { first, picture, pictured, second, unsaved }

test "a source is saved when the same edits stand, and not when it has the same items" {
  var view = pictured("[ab]")
  view.insert(2, "c", :after)
  view.undo()
  view.begin_group()
  view.delete(1, 1)
  view.end_group()
  expect view.delete(0, 9) fails :bad_range(_)
  view.redo()
  expect picture(view) == "[abc]"

  view.mark_saved(first)
  view.undo()
  expect unsaved(view) == [0]
  view.redo()
  expect unsaved(view).is_empty()

  view.undo()
  view.insert(2, "c", :after)
  expect picture(view) == "[abc]" and unsaved(view) == [0] and view.redo_count() == 0

  view.forget_history()
  expect unsaved(view) == [0]
  expect view.undo() fails :nothing_to_undo
}

test "a mark in the middle of a group can't be reached again" {
  var view = pictured("[ab]")
  view.begin_group()
  view.insert(2, "c", :after)
  view.mark_saved(first)
  expect unsaved(view).is_empty()
  view.delete(2, 3)
  view.end_group()
  expect view.undo_count() == 1 and unsaved(view) == [0]

  expect view.undo().is_empty()
  expect picture(view) == "[ab]" and unsaved(view) == [0]
  expect view.redo().is_empty()
  expect picture(view) == "[ab]" and unsaved(view) == [0]
}

test "a mark inside a group lasts if the rest of the group leaves that source alone" {
  var view = pictured("[ab] [01]")
  view.begin_group()
  view.delete(0, 1)
  view.mark_saved(first)
  view.delete(1, 2)
  view.end_group()
  expect unsaved(view) == [1]
  view.undo()
  expect unsaved(view) == [0]
  view.redo()
  expect unsaved(view) == [1]
}

test "forgetting the history keeps each mark" {
  var view = pictured("[ab] [01]")
  view.delete(1, 3)
  view.mark_saved(second)
  view.forget_history()
  expect unsaved(view) == [0]
  view.delete(0, 2)
  expect unsaved(view) == [0, 1]
  view.undo()
  expect unsaved(view) == [0]
}

test "a source stays unsaved when an edit of another drops the step that it was saved at" {
  var view = pictured("[ab] [01]")
  view.delete(0, 1)
  view.mark_saved(first)
  view.undo()
  view.delete(2, 3)
  view.delete(1, 2)
  expect unsaved(view) == [0, 1]
}

test "a source that's marked as unsaved stays so until it's next marked as saved" {
  var view = pictured("[abc]")
  view.insert(3, "d", :after)
  view.mark_saved(first)
  view.insert(4, "e", :after)
  expect unsaved(view) == [0]
  view.undo()
  expect unsaved(view).is_empty()
  view.redo()
  expect unsaved(view) == [0]

  view.mark_unsaved(first)
  view.undo()
  expect picture(view) == "[abcd]" and unsaved(view) == [0]
  view.undo()
  expect picture(view) == "[abc]" and unsaved(view) == [0]
  view.redo()
  expect picture(view) == "[abcd]" and unsaved(view) == [0]

  view.mark_saved(first)
  expect unsaved(view).is_empty()
  view.redo()
  expect picture(view) == "[abcde]" and unsaved(view) == [0]
  view.undo()
  expect unsaved(view).is_empty()
}

test "marking a source as unsaved isn't a step, and works in a group and on a locked source" {
  var view = pictured("[ab] [cd]")
  view.delete(0, 1)
  view.undo()
  view.lock(second)
  view.begin_group()
  view.mark_unsaved(second)
  view.mark_unsaved(second)
  view.end_group()
  expect picture(view) == "[ab] [cd]" and unsaved(view) == [1] and view.is_locked(second)
  expect view.undo_count() == 0 and view.redo_count() == 1

  view.forget_history()
  expect unsaved(view) == [1]
}

test "marking as saved in a group replaces a lost mark, and a lost mark stays lost through undo" {
  var view = pictured("[ab] [cd]")
  view.begin_group()
  view.mark_unsaved(first)
  view.delete(0, 1)
  view.mark_saved(first)
  view.end_group()
  expect unsaved(view).is_empty()
  view.undo()
  expect unsaved(view) == [0]
  view.redo()
  expect unsaved(view).is_empty()

  view.mark_unsaved(second)
  view.delete(1, 2)
  view.undo()
  expect picture(view) == "[b] [cd]" and unsaved(view) == [1]
}
