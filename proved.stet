// Laws about more than one call. This file is only here for its proofs.

import ./excerpts { Place, Sequence, Side }

pub proof fn a_position_comes_back(view: Sequence<Int>, position: Int) {
  claim if view.to_source(position) is some(place) { view.to_combined(place) == position }
}

pub proof fn a_place_comes_back(view: Sequence<Int>, place: Place) {
  claim if view.to_combined(place) is some(position) { view.to_source(position) == place }
}

pub proof fn a_caret_comes_back(view: Sequence<Int>, caret: Int, side: Side) {
  claim if view.caret_to_source(caret, side) is some(place) {
    view.caret_to_combined(place) == caret
  }
}

pub proof fn no_item_appears_twice(view: Sequence<Int>, position: Int, other: Int) {
  require 0 <= position < other < view.size()
  claim view.to_source(position) != view.to_source(other)
}
