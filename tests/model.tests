// A slow, plain version of the package. It keeps no ranges or totals, only a flag on each item and
// on each caret, so excerpts that touch are one without being merged.

import excerpts { Excerpt, Place, Side, SourceId }

// Caret i is just before item i, and there's one more after the last item. A caret is open if it's
// inside an excerpt or on its border, which is all that there is to an empty excerpt.
pub data Document { items: List<Int>, is_shown: List<Bool>, is_open: List<Bool> }

pub data Model { documents: List<Document> = [] }

pub fn Model.add(edit self, items: [Int]) {
  is_shown = List.filled(items.size, false)
  @documents.push(Document { items, is_shown, is_open: is_shown + [false] })
}

// The source and offset of each item of the combined sequence.
pub fn Model.places(self) -> List<(Int, Int)> {
  var places = List<(Int, Int)>()
  for index, document in @documents {
    for offset, is_shown in document.is_shown {
      if is_shown { places.push((index, offset)) }
    }
  }

  places
}

pub fn Model.list(self) -> List<Int> {
  @places().map(((index, offset)) => @documents[index].items[offset])
}

pub fn Model.excerpts(self) -> List<Excerpt> {
  var excerpts = List<Excerpt>(), position = 0
  for index, document in @documents {
    for caret, is_open in document.is_open {
      if caret > 0 and document.is_shown[caret - 1] {
        excerpts[excerpts.size - 1].end += 1
        position += 1
      } else if is_open {
        excerpts.push(Excerpt { source: SourceId { index }, start: caret, end: caret, position })
      }
    }
  }

  excerpts
}

// Every place that a caret of the combined sequence could stand for, in order.
pub fn Model.carets(self) -> List<(Int, Place)> {
  var carets = List<(Int, Place)>(), position = 0
  for index, document in @documents {
    for offset, is_open in document.is_open {
      if is_open {
        carets.push((position, Place { source: SourceId { index }, offset }))
      }

      if document.is_shown.get(offset) == true { position += 1 }
    }
  }

  carets
}

pub fn Model.caret_place(self, caret: Int, side: Side) -> Place? {
  places = @carets().filter(((position, _)) => position == caret).map(((_, place)) => place)
  if side == :before { try places.first() } else { try places.last() }
}

// Deletes the items one at a time, and then inserts the new ones at the caret that was chosen.
pub fn Model.replace(edit self, start: Int, end: Int, items: [Int], target: Place) {
  places = @places()
  for (index, offset) in reverse places[start..end] {
    @documents[index].replace(offset, offset + 1, [])
  }

  @documents[target.source.index].replace(target.offset, target.offset, items)
}

// Shows or hides whatever the document has from start up to end, with the carets on both borders.
pub fn Document.mark(edit self, start: Int, end: Int, is_shown: Bool) {
  for offset in 0..=@items.size {
    if start <= offset <= end { @is_open[offset] = is_shown }
    if start <= offset < end and offset < @items.size { @is_shown[offset] = is_shown }
  }
}

pub fn Document.replace(edit self, start: Int, end: Int, items: [Int]) {
  is_shown = if start == end {
    @is_open[start]
  } else {
    @is_shown[start..end].has(true) or @is_open[start + 1..end].has(true)
  }

  // The two outer carets stay open if they were, and with no new items they become one.
  var carets = List.filled(items.size + 1, is_shown)
  if @is_open[start] { carets[0] = true }
  if @is_open[end] { carets[items.size] = true }

  @items.replace_range(start, end, items.list())
  @is_shown.replace_range(start, end, List.filled(items.size, is_shown))
  @is_open.replace_range(start, end + 1, carets)
}
