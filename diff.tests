// Tests don't look at proof-only values.
fn unread() -> ProofOnly<Lists<Int>> { proof_only(Lists { before: [], after: [] }) }

// Each replacement is a start, an end and a number of new items.
fn diff_of(size: Int, replacements: [(Int, Int, Int)]) -> Diff<Int> {
  var diffs: List<Diff<Int>> = [Diff.unchanged(size, unread())], now = size
  for (start, end, count) in replacements {
    diffs.push(Diff.of_replacement(now, start, end, count, unread()))
    now += count - (end - start)
  }

  Diff.of_series(diffs)
}

fn triples(diff: Diff<Int>) -> List<(Int, Int, Int)> {
  diff.changes().map(change => (change.position, change.removed, change.inserted))
}

test "changes go from left to right, and each position allows for those before it" {
  expect triples(diff_of(9, [(7, 8, 0), (0, 1, 3), (5, 5, 1)]))
    == [(0, 1, 3), (5, 0, 1), (10, 1, 0)]
}

test "replacements that touch or overlap are one change" {
  expect triples(diff_of(9, [(2, 3, 2), (4, 5, 0), (1, 3, 1)])) == [(1, 3, 2)]
}

test "items that are inserted and removed again aren't reported" {
  expect diff_of(each(0, 3), [(0, 0, 2), (0, 2, 0)]).changes().is_empty()
}

test "changes that meet where two lists are joined are one change" {
  var diff = diff_of(3, [(2, 3, 0)])
  diff.append(Diff.unchanged(0, unread()))
  diff.append(diff_of(3, [(0, 1, 2), (3, 4, 0)]))
  expect triples(diff) == [(2, 2, 2), (5, 1, 0)]
}

data Step { start: u8, removed: u8, inserted: u8 }

test "the changes cover just the items that were replaced" (size: u8, steps: List<Step>) {
  // The old items are numbered from 0, and every new one is -1.
  before = List.filled_by(size, i => i)
  var after = copy before, replacements = List<(Int, Int, Int)>()
  for step in steps {
    start = Int(step.start) % (after.size + 1)
    end = min(start + Int(step.removed) % 4, after.size)
    count = Int(step.inserted) % 4
    after.replace_range(start, end, List.filled(count, -1))
    replacements.push((start, end, count))
  }

  var mirror = copy before, done = -1
  for (position, removed, inserted) in triples(diff_of(size, replacements)) {
    expect position > done and removed + inserted > 0
    mirror.replace_range(position, position + removed, List.filled(inserted, -1))
    done = position + inserted
  }

  expect mirror == after
}
