import excerpts { Change, ExcerptId, Sequence, SourceId }

// The sources of a picture, from the left.
pub const first = SourceId { index: 0 }
pub const second = SourceId { index: 1 }
pub const third = SourceId { index: 2 }

// The sources of `unshown` and `sample`.
pub const letters = first
pub const digits = second

// Two sources, with nothing shown.
pub fn unshown() -> Sequence<u8> {
  var view = Sequence<u8>.new()
  _ = view.add_source(copy "abcdefghij".bytes)
  _ = view.add_source(copy "0123456789".bytes)
  view
}

// The combined sequence is "bc", "fg" and "45".
pub fn sample() -> Sequence<u8> {
  var view = unshown()
  view.show(letters, 1, 3)
  view.show(letters, 5, 7)
  view.show(digits, 4, 6)
  view
}

pub fn changed(position: Int, removed: Int, inserted: Int) -> List<Change> {
  [Change { position, removed, inserted }]
}

pub fn ids(view: Sequence<u8>) -> List<ExcerptId> { view.excerpts().map(excerpt => excerpt.id) }

pub fn unsaved(view: Sequence<u8>) -> List<Int> {
  view.unsaved_sources().map(source => source.index)
}

// Draws each source with its excerpts in brackets, as in "a[bc]defghij 0123456789".
pub fn picture(view: Sequence<u8>) -> Text {
  var drawings = List<Text>()
  loop {
    source = SourceId { index: drawings.size }
    var items = view.source_items(source).list() catch :unknown_source(_) { break }
    for excerpt in reverse view.excerpts() {
      if excerpt.source != source { continue }
      items.insert(excerpt.end, ']')
      items.insert(excerpt.start, '[')
    }

    drawings.push(items.into_text_lossy())
  }

  drawings.join(" ")
}

// Builds the sequence that `picture` would draw like this.
pub fn pictured(drawings: Str) -> Sequence<u8> {
  var view = Sequence<u8>.new()
  for drawing in drawings.split(' ') {
    source = view.add_source(drawing.bytes.filter(byte => byte != '[' and byte != ']'))
    var start = 0, offset = 0
    for byte in drawing.bytes {
      match byte {
        '[' => start = offset
        ']' => view.show(source, start, offset)
        else => offset += 1
      }
    }
  }

  view
}
