// The claims say when a call is refused, and with which refusal. These tests give examples, and
// check the two things that the claims leave open: which of several bad arguments is named, and how
// a refusal reads.

import excerpts { BadRange, Excerpt, Refusal, SourceId }
import ./helpers { letters, pictured, sample }

test "a bad range is given back with the size that it had to fit" {
  var view = sample()
  in_combined = Refusal.bad_range(BadRange { start: 2, end: 11, size: 6 })
  expect view.slice(2, 11) fails in_combined
  expect view.delete(2, 11) fails in_combined
  expect view.replace(2, 11, "X") fails in_combined
  expect view.insert(7, "", :after) fails :bad_range(BadRange { start: 7, end: 7, size: 6 })

  in_source = Refusal.bad_range(BadRange { start: 2, end: 11, size: 10 })
  expect view.show(letters, 2, 11) fails in_source
  expect view.edit_source(letters, 2, 11, "X") fails in_source

  distance = each(Int.min_value(), -1, 3, Int.max_value())
  in_excerpt = Refusal.bad_range(BadRange { start: distance, end: distance, size: 2 })
  expect view.insert_into(view.excerpts()[1], distance, each("X", "")) fails in_excerpt
}

test "a bad source or excerpt is given back as it was passed" {
  var view = sample()
  excerpt = view.excerpts()[1]
  too_short = Refusal.too_short(excerpt)
  expect view.shrink(excerpt, 2, 1) fails too_short

  view.close(excerpt)
  foreign = pictured("a b [c]").excerpts()[0]
  (bad, refusal) = each(
    (excerpt, Refusal.stale_excerpt(excerpt)),
    (foreign, Refusal.unknown_source(foreign.source)),
  )
  expect view.expand(bad) fails refusal
  expect view.shrink(bad) fails refusal
  expect view.close(bad) fails refusal
  expect view.insert_into(bad, 0, "X") fails refusal

  source = SourceId { index: each(Int.min_value(), -1, 6, Int.max_value()) }
  expect view.source_items(source) fails :unknown_source(_)
  unknown = Refusal.unknown_source(source)
  expect view.mark_saved(source) fails unknown
  expect view.mark_unsaved(source) fails unknown
  expect view.lock(source) fails unknown
  expect view.unlock(source) fails unknown
  expect view.is_locked(source) fails unknown
}

test "of several bad arguments, the refusal names the first, and too short comes last" {
  var view = pictured("a[bc]d")
  kept = view.excerpts()[0]
  expect view.show(letters, 2, 9, context: -1) fails :bad_range(BadRange {
    start: 2,
    end: 9,
    size: 4,
  })

  expect view.expand(kept, -1, -2) fails :negative_count(-1)
  expect view.shrink(kept, 9, -2) fails :negative_count(-2)

  view.close(kept)
  expect view.expand(kept, before: -1) fails :stale_excerpt(_)
  expect view.shrink(kept, before: -1) fails :stale_excerpt(_)
}

fn sample_excerpt() -> Excerpt { sample().excerpts()[1] }

fn message(refusal: Refusal) -> Text { "{refusal}" }

test message {
  :unknown_source(SourceId { index: 3 })              => "there's no source number 3"
  :bad_range(BadRange { start: 2, end: 11, size: 6 }) => "2..11 isn't a range within 0..6"
  :negative_count(-2)                                 => "a number of items can't be negative, but -2 was given"
  :no_excerpts                                        => "there's no excerpt to put the items in"
  :stale_excerpt(sample_excerpt())                    => "5..7 is no longer an excerpt"
  :too_short(sample_excerpt())                        => "5..7 is too short to shrink by that much"
  :nothing_to_undo                                    => "there's nothing to undo"
  :nothing_to_redo                                    => "there's nothing to redo"
  :group_is_open                                      => "that can't be done while a group is open"
  :no_open_group                                      => "there's no open group to end"
  :locked_source(SourceId { index: 3 })               => "source number 3 is locked"
}
