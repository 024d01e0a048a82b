// Times each kind of call on 100,000 excerpts, spread over many sources or few.

import excerpts { Sequence, Side, SourceId }

const excerpt_count = 100_000
const bytes_per_excerpt = 200

// Visits each number below excerpt_count once, in no useful order.
fn scattered(step: Int) -> Int { step * 7919 % excerpt_count }

fn time_calls<E>(name: Str, count: Int, call: fn(Int) fails E) fails E {
  start = Clock.monotonic()
  for step in 0..count { call(step) }
  elapsed = Clock.monotonic() - start
  Console.print("  {name.pad_end(12)} {(F64(elapsed.micros()) / F64(count)).to_fixed(2)} us a call")
}

fn run(source_count: Int) {
  per_source = excerpt_count / source_count
  Console.print("{source_count} sources of {per_source * bytes_per_excerpt} bytes")

  var view = Sequence<u8>.new(), checksum = 0
  for _ in 0..source_count {
    _ = view.add_source(List.filled(per_source * bytes_per_excerpt, u8('a')))
  }

  time_calls("show", excerpt_count, step => {
    hit = scattered(step)
    start = hit % per_source * bytes_per_excerpt + 50
    view.show(SourceId { index: hit / per_source }, start, start + 10, context: 20)
  })

  time_calls("translate", excerpt_count, step => {
    place = view.to_source(scattered(step) * 50) else panic("each excerpt has 50 items")
    checksum += view.to_combined(place) else panic("the item is shown")
  })

  kept = view.excerpts()
  time_calls("replace", 10_000, step => {
    position = scattered(step) * 50
    view.replace(position, position + 2, "xyz")
  })

  time_calls("edit source", 10_000, step => {
    hit = scattered(step)
    start = hit % per_source * bytes_per_excerpt
    view.edit_source(SourceId { index: hit / per_source }, start, start + 2, "xyz")
  })

  time_calls("undo", 1000, _ => { view.undo() })
  time_calls("redo", 1000, _ => { view.redo() })
  time_calls("current", 10_000, step => {
    excerpt = view.current(kept[scattered(step)]) else panic("no excerpt has merged")
    checksum += excerpt.start
  })

  time_calls("slice", excerpt_count, step => {
    position = scattered(step) * 50
    checksum += view.slice(position, position + 50).size
  })

  time_calls("excerpts", 1, _ => { checksum += view.excerpts().size })
  time_calls("list", 1, _ => { checksum += view.list().size })
  time_calls("delete all", 1, _ => { view.delete(0, view.size()) })
  time_calls("undo that", 1, _ => { view.undo() })
  time_calls("redo that", 1, _ => { view.redo() })
  Console.print("  checksum     {checksum}")
}

// Some calls pass over the sources that have no excerpt. Here that's all but two.
fn run_sparse(source_count: Int) {
  Console.print("{source_count} sources, of which two have an excerpt")

  var view = Sequence<u8>.new(), checksum = 0
  for index in 0..source_count {
    has_hit = index == source_count / 3 or index == source_count * 2 / 3
    source = view.add_source(List.filled(bytes_per_excerpt, u8('a')))
    if has_hit { view.show(source, 0, bytes_per_excerpt) }
  }

  time_calls("outer caret", 1000, step => {
    (caret, side) = if step % 2 == 0 { (0, Side.before) } else { (view.size(), Side.after) }
    place = view.caret_to_source(caret, side) else panic("there are excerpts")
    checksum += place.offset
  })

  time_calls("delete seam", 100, _ => {
    seam = view.size() / 2
    view.delete(seam - 1, seam + 1)
  })

  Console.print("  checksum     {checksum}")
}

// Undoes and redoes a replace-all, whose replacements were made in no useful order.
fn run_group(source_count: Int, source_size: Int) {
  Console.print("A group of 100000 replacements, in {source_count} sources of {source_size} bytes")

  var view = Sequence<u8>.new(), checksum = 0
  for _ in 0..source_count {
    view.show(view.add_source(List.filled(source_size, u8('a'))), 0, source_size)
  }

  view.begin_group()
  time_calls("replace", excerpt_count, step => {
    position = scattered(step) * (view.size() - 2) / excerpt_count
    view.replace(position, position + 2, "xyz")
  })

  view.end_group()

  time_calls("undo", 1, _ => { checksum += view.undo().size })
  time_calls("redo", 1, _ => { checksum += view.redo().size })
  Console.print("  checksum     {checksum}")
}

fn main() {
  for source_count in [100_000, 1000, 1] { run(source_count) }
  run_sparse(100_000)
  for source_count in [1000, 1] { run_group(source_count, 20_000) }
}
