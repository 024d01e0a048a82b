// A log has 1,200,000 lines, and a search has found every third one. Each undo, redo or pass over
// those 400,000 results has to take two seconds at most, and give the right result.
//
// These are the things that a user does to a log. any_pass.stet times many more, on bytes, but
// doesn't check their results.

import excerpts { Change, Sequence, SourceId }
import ./timing { check, timed }

const time_limit = 2s
const line_count = 1_200_000
const result_count = line_count / 3
const log = SourceId { index: 0 }

fn lines() -> List<Text> { List.filled_by(line_count, i => "line {i}") }

fn unshown_log() -> Sequence<Text> {
  var view = Sequence<Text>.new()
  _ = view.add_source(lines())
  view
}

fn log_with_results() -> Sequence<Text> {
  var view = unshown_log()
  for line in 0..line_count by 3 { view.show(log, line, line + 1) }
  view
}

fn undo_a_deletion() {
  var view = log_with_results()
  results = view.excerpts()
  view.delete(0, result_count)

  undone = timed("undo", time_limit, () => view.undo())
  check(undone == [Change { position: 0, removed: 0, inserted: result_count }], "undo")
  check(view.source_items(log) == lines() and view.excerpts() == results, "undo")

  redone = timed("redo", time_limit, () => view.redo())
  check(redone == [Change { position: 0, removed: result_count, inserted: 0 }], "redo")
  check(view.source_items(log).size == 800_000 and view.size() == 0, "redo")
  check(view.excerpts().size == result_count, "redo")
}

fn undo_a_deletion_after_showing_all() {
  var view = log_with_results()
  view.delete(0, result_count)
  view.show(log, 0, 800_000)

  undone = timed("undo, with all shown", time_limit, () => view.undo())
  check(view.excerpts().size == 1 and view.list() == lines(), "undo")
  check(
    undone
      == List.filled_by(result_count, i => Change { position: 3 * i, removed: 0, inserted: 1 }),
    "undo",
  )

  redone = timed("redo, with all shown", time_limit, () => view.redo())
  check(
    redone
      == List.filled_by(result_count, i => Change { position: 2 * i, removed: 1, inserted: 0 }),
    "redo",
  )
}

fn resize_and_close_each() {
  var view = unshown_log()
  timed("showing from the last", time_limit, () => {
    for i in reverse 0..result_count { view.show(log, 3 * i, 3 * i + 1) }
  })

  results = view.excerpts()
  check(results.size == result_count, "showing")
  timed("expanding", time_limit, () => {
    for result in results { view.expand(result, after: 1) }
  })

  check(view.size() == 800_000, "expanding")
  timed("shrinking", time_limit, () => {
    for result in results { view.shrink(result, after: 1) }
  })

  check(view.excerpts() == results, "shrinking")
  timed("closing", time_limit, () => {
    for result in results { view.close(result) }
  })

  check(view.excerpts().is_empty() and view.source_items(log) == lines(), "closing")
}

fn show_between_and_widen() {
  var view = unshown_log()
  for line in 0..line_count by 6 { view.show(log, line, line + 1) }
  timed("showing between", time_limit, () => {
    for line in 3..line_count by 6 { view.show(log, line, line + 1) }
  })

  results = view.excerpts()
  check(results.size == result_count, "showing between")
  timed("widening", time_limit, () => {
    for result in results { view.show(log, result.start, result.end, context: 1) }
  })

  left = view.excerpts().map(excerpt => (excerpt.id, excerpt.start, excerpt.end))
  check(left == [(results[0].id, 0, line_count - 1)], "widening")
}

fn main() {
  show_between_and_widen()
  resize_and_close_each()
  undo_a_deletion()
  undo_a_deletion_after_showing_all()
}
