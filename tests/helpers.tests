import excerpts { Change, Sequence, SourceId }

pub const letters = SourceId { index: 0 }
pub const digits = SourceId { index: 1 }

// Two sources, with nothing shown.
pub fn unshown() -> Sequence<u8> {
  var view = Sequence<u8>.new()
  _ = view.add_source(copy "abcdefghij".bytes)
  _ = view.add_source(copy "0123456789".bytes)
  view
}

// The combined sequence is "bc", "fg" and "45".
pub fn sample() -> Sequence<u8> {
  var view = unshown()
  view.show(letters, 1, 3)
  view.show(letters, 5, 7)
  view.show(digits, 4, 6)
  view
}

pub fn changed(position: Int, removed: Int, inserted: Int) -> List<Change> {
  [Change { position, removed, inserted }]
}

// Draws each source with its excerpts in brackets, as in "a[bc]defghij 0123456789".
pub fn picture(view: Sequence<u8>) -> Text {
  [letters, digits]
    .map(source => {
      var items = view.source_items(source).list()
      for excerpt in reverse view.excerpts() {
        if excerpt.source != source { continue }
        items.insert(excerpt.end, ']')
        items.insert(excerpt.start, '[')
      }

      items.into_text_lossy()
    })
    .join(" ")
}
