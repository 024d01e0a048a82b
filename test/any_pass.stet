// Going through a source's excerpts from either end, to show or hide, has to take time about in
// proportion to their number. So does undoing or redoing one edit across them. This tries each way
// to do those on 400,000 excerpts, where any that's quadratic takes far more than two seconds.
//
// It has too many combinations to say what each should give, so it only checks the time.
// large_log.stet checks the results of a few, on lines of text.

import excerpts { Excerpt, Sequence, SourceId }
import ./timing { Direction, timed }

const time_limit = 2s
const excerpt_count = 400_000
const item_count = 4 * excerpt_count
const log = SourceId { index: 0 }

type Action =
  | show_again
  | show_between
  | widen
  | expand_by_nothing
  | expand_before
  | expand_after
  | expand_until_merged
  | shrink_before
  | shrink_after
  | close
  | close_twice

// What has happened since the snapshots were taken.
type Setting = nothing | excerpts_moved | sources_added

type Edit = delete_all | replace_all | replace_source

type Since = nothing | all_shown | more_shown | half_closed | all_closed

// Of each four items, the second is shown.
fn with_results() -> Sequence<u8> {
  var view = Sequence<u8>.new()
  _ = view.add_source(List.filled(item_count, u8('a')))
  for offset in 1..item_count by 4 { view.show(log, offset, offset + 1) }
  view
}

// `kept` is an older snapshot of the excerpt that was `now` when the pass began.
fn Action.apply(self, edit view: Sequence<u8>, kept: Excerpt, now: Excerpt) {
  match self {
    :show_again => view.show(log, now.start, now.end)
    :show_between => view.show(log, now.end + 1, now.end + 2)
    :widen => view.show(log, now.start, now.end, context: 2)
    :expand_by_nothing => view.expand(kept)
    :expand_before => view.expand(kept, before: 1)
    :expand_after => view.expand(kept, after: 1)
    :expand_until_merged => _ = view.expand(kept, 2, 3) catch :stale_excerpt(_) {}
    :shrink_before => view.shrink(kept, before: 1)
    :shrink_after => view.shrink(kept, after: 1)
    :close => view.close(kept)
    :close_twice => {
      view.close(kept)
      _ = view.close(kept) catch :stale_excerpt(_) {}
    }
  }
}

fn try_passes(setting: Setting) {
  var before = with_results()
  kept = before.excerpts()
  match setting {
    :nothing => {}
    :excerpts_moved => before.edit_source(log, 0, 0, List.filled(item_count / 2, u8('b')))
    :sources_added => for _ in 0..100_000 { before.show(before.add_source(['a']), 0, 1) }
  }

  now = before.excerpts()
  for action in Action.all {
    for is_backward in [false, true] {
      var view = copy before
      name = "{action}, {if is_backward { "backward" } else { "forward" }}, {setting}"
      timed(name, time_limit, () => {
        for step in 0..excerpt_count {
          i = if is_backward { excerpt_count - 1 - step } else { step }
          action.apply(edit view, kept[i], now[i])
        }
      })
    }
  }
}

fn try_undoing(step: Edit, since: Since) {
  var view = with_results()
  match step {
    :delete_all => view.delete(0, excerpt_count)
    :replace_all => view.replace(0, excerpt_count, List.filled(excerpt_count, u8('b')))
    :replace_source => view.edit_source(log, 1, item_count, "b")
  }

  for i, excerpt in reverse view.excerpts() {
    match since {
      :nothing => {}
      :all_shown => view.show(log, excerpt.start, excerpt.end, context: 2)
      :more_shown => view.show(log, excerpt.start - 1, excerpt.end)
      :half_closed => if i % 2 == 0 { view.close(excerpt) }
      :all_closed => view.close(excerpt)
    }
  }

  for direction in Direction.all {
    _ = timed("{direction} of {step}, {since}", time_limit, () => direction.travel(edit view))
  }
}

fn main() {
  for step in Edit.all {
    for since in Since.all { try_undoing(step, since) }
  }

  for setting in Setting.all { try_passes(setting) }
}
