// Among 100,000 sources, undoing 1,000 small steps has to take under half a second, however far
// apart their sources are. So does redoing them.

import excerpts { Change, Sequence, SourceId }
import random
import ./timing { Direction, check, timed }

const time_limit = 500ms
const source_count = 100_000
const step_count = 1000
const last = source_count - 1

fn many_sources() -> Sequence<u8> {
  var view = Sequence<u8>.new()
  for _ in 0..source_count { view.show(view.add_source(['a']), 0, 1) }
  view
}

// Undoes every step or redoes every step, and returns what each reported.
fn travel_all(edit view: Sequence<u8>, direction: Direction, name: Str) -> List<List<Change>> {
  timed("{direction}, {name}", time_limit, () => {
    List.filled_by(step_count, _ => direction.travel(edit view))
  })
}

fn try_first_and_last() {
  name = "the first and last"
  var view = many_sources()
  for _ in 0..step_count {
    view.begin_group()
    view.replace(0, 1, "b")
    view.replace(last, last + 1, "b")
    view.end_group()
  }

  changes = [0, last].map(position => Change { position, removed: 1, inserted: 1 })
  check(travel_all(edit view, :undo, name).all(report => report == changes), name)
  check(view.unsaved_sources().is_empty(), name)
  check(travel_all(edit view, :redo, name).all(report => report == changes), name)
  check(view.unsaved_sources().map(source => source.index) == [0, last], name)
}

// Each step has two edits, in sources that are drawn from anywhere. It may grow or shrink either.
fn try_drawn_steps(seed: Int) {
  name = "seed {seed}"
  var view = many_sources(), rng = random.new(seed)
  before = view.list()
  for _ in 0..step_count {
    view.begin_group()
    for _ in 0..2 {
      source = SourceId { index: rng.below(source_count) }
      removed = min(rng.below(2), view.source_items(source).size)
      view.edit_source(source, 0, removed, List.filled(1 - removed + rng.below(2), u8('b')))
    }

    view.end_group()
  }

  after = view.list()
  _ = travel_all(edit view, :undo, name)
  check(view.list() == before, name)
  _ = travel_all(edit view, :redo, name)
  check(view.list() == after, name)
}

// One deletion can also have far-apart sources, if those between them show nothing.
fn try_deleting_across() {
  name = "deleting across"
  var view = Sequence<u8>.new()
  for index in 0..source_count {
    source = view.add_source(List.filled(if index % last == 0 { step_count } else { 1 }, u8('a')))
    if index % last == 0 { view.show(source, 0, step_count) }
  }

  for seam in reverse 1..=step_count { view.delete(seam - 1, seam + 1) }
  _ = travel_all(edit view, :undo, name)
  check(view.size() == 2 * step_count, name)
  _ = travel_all(edit view, :redo, name)
  check(view.size() == 0, name)
}

fn main() {
  for seed in 0..3 { try_drawn_steps(seed) }
  try_deleting_across()
  try_first_and_last()
}
