// What it means to read several sources one after another, and the lemmas about that.

import ../source { Source }
import ../totals { Totals }

// The shown items of each source in turn.
pub spec fn joined<T: Owned + Copy>(sources: [Source<T>]) -> [T] {
  sources.flat_map(source => source.shown())
}

// Whether totals has the number of items that each source shows.
pub spec fn is_counted<T: Owned + Copy>(sources: [Source<T>], totals: Totals) -> Bool {
  totals.count() == sources.size and every i, source in sources {
    totals.starts[i + 1] == totals.starts[i] + source.layout.size()
  }
}

pub proof fn joined_splits<T: Owned + Copy>(sources: [Source<T>], index: Int) {
  require 0 <= index <= sources.size
  claim identical(joined(sources), joined(sources[..index]) + joined(sources[index..]))

  flat_map_join(sources[..index], sources[index..], source => source.shown())
}

pub proof fn joined_grows<T: Owned + Copy>(sources: [Source<T>], index: Int) {
  require 0 <= index < sources.size
  claim identical(joined(sources[..index + 1]), joined(sources[..index]) + sources[index].shown())

  joined_splits(sources[..index + 1], index)
}

pub proof fn joined_is_counted<T: Owned + Copy>(sources: [Source<T>], totals: Totals, index: Int) {
  require is_counted(sources, totals) and 0 <= index <= sources.size
  decreases index
  claim joined(sources[..index]).size == totals.starts[index]

  if index > 0 {
    joined_is_counted(sources, totals, index - 1)
    joined_grows(sources, index - 1)
  }
}

// A source's shown items can be found in the whole, at the position that the totals give.
pub proof fn source_is_joined<T: Owned + Copy>(sources: [Source<T>], totals: Totals, index: Int) {
  require is_counted(sources, totals) and 0 <= index < sources.size

  spec whole = joined(sources)
  claim whole.size == totals.total()
  claim identical(whole[..totals.starts[index]], joined(sources[..index]))
  claim identical(whole[totals.starts[index]..totals.starts[index + 1]], sources[index].shown())
  claim identical(whole[totals.starts[index + 1]..], joined(sources[index + 1..]))

  joined_is_counted(sources, totals, index)
  joined_is_counted(sources, totals, sources.size)
  joined_grows(sources, index)
  joined_splits(sources, index + 1)
}
