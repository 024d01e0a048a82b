// Searches three documents for a word, and fixes the results in one place. The items are lines.

import excerpts { Change, Sequence, SourceId }

const documents: List<(Text, Text)> = [
  ("paint.txt", "Sand the door.\nPick a colour.\nStir well.\nTest the colour.\nWait.\nPaint."),
  ("shop.txt", "Brushes\nTape\nRags"),
  ("notes.txt", "Monday\nCall Ana.\nTuesday\nAsk about the colour.\nWednesday\nRest."),
]

fn print_excerpts(title: Str, view: Sequence<Text>) {
  Console.print("== {title}")
  for excerpt in view.excerpts() {
    (name, _) = documents[excerpt.source.index]
    Console.print("{name}, from line {excerpt.start + 1}")
    for line in view.source_items(excerpt.source)[excerpt.start..excerpt.end] {
      Console.print("  {line}")
    }
  }
}

fn print_changes(changes: [Change]) {
  for Change { position, removed, inserted } in changes {
    Console.print("(at {position}: {removed} removed, {inserted} inserted)")
  }
}

fn main() {
  var view = Sequence<Text>.new()
  for (_, text) in documents {
    lines = text.lines().map(line => copy line)
    source = view.add_source(lines)
    for offset, line in lines {
      if line.contains("colour") { view.show(source, offset, offset + 1, context: 1) }
    }
  }

  print_excerpts("Three hits with a line of context, of which the first two have merged", view)

  for position, line in view.list() {
    if line.contains("colour") {
      print_changes(view.replace(position, position + 1, [line.replace("colour", "color")]))
    }
  }

  print_changes(view.delete(4, 6))
  print_excerpts("Respelled, and two lines deleted across the documents", view)

  // The deletion left a seam at 4, with an excerpt on each side.
  if view.excerpt_at(4, :after) is some(next) { print_changes(view.expand(next, before: 2)) }
  if view.excerpt_at(4, :before) is some(previous) {
    print_changes(view.expand(previous, after: 2))
  }

  print_excerpts("Expanded, to show that the lines hidden between those two are still there", view)

  // When a document is edited somewhere else, only the lines that changed have to be drawn again.
  Console.print("== Redrawn, after notes.txt was edited directly")
  for change in view.edit_source(SourceId { index: 2 }, 1, 2, ["Call Ana and Bo."]) {
    for line in view.slice(change.position, change.position + change.inserted) {
      Console.print("  {line}")
    }
  }
}
