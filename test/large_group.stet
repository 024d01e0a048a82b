// Undoing or redoing a group of 100,000 small replacements, made in any order over 1,000 sources of
// 20 KB, has to take two seconds at most.

import excerpts { Sequence, SourceId }
import ./timing { Direction, check, timed }

const time_limit = 2s
const source_count = 1000
const hits_per_source = 100
const hit_count = source_count * hits_per_source
const bytes_per_hit = 200

type Order = forward | backward | scattered

fn Order.hit_at(self, step: Int) -> Int {
  match self {
    :forward => step
    :backward => hit_count - 1 - step
    :scattered => step * 7919 % hit_count
  }
}

fn all_items(view: Sequence<u8>) -> List<List<u8>> {
  List.filled_by(source_count, index => view.source_items(SourceId { index }).list())
}

fn try_order(order: Order) {
  var view = Sequence<u8>.new()
  for _ in 0..source_count {
    source = view.add_source(List.filled_by(hits_per_source * bytes_per_hit, i => u8(i % 251)))
    for hit in 0..hits_per_source {
      view.show(source, hit * bytes_per_hit, hit * bytes_per_hit + 50)
    }
  }

  before = all_items(view)
  hits = view.excerpts()
  view.begin_group()
  for step in 0..hit_count {
    hit = view.current(hits[order.hit_at(step)]) else panic("no excerpt has merged")
    view.replace(hit.position + 20, hit.position + 22, "xyz")
  }

  view.end_group()
  after = all_items(view)

  for (direction, expected) in [(Direction.undo, before), (Direction.redo, after)] {
    name = "{direction}, {order}"
    changes = timed(name, time_limit, () => direction.travel(edit view))
    check(changes.size == hit_count and all_items(view) == expected, name)
  }
}

fn main() {
  for order in Order.all { try_order(order) }
}
