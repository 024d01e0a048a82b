#!/bin/sh
# Adds the package to a new program and releases that, as a user would. Such a release checks the
# generic code again, for the program's own items and just the calls that it makes. So it can fail
# though the package's proofs pass.
#
# This tries each call by itself, which takes a minute or two. Run it from the project's top.
set -eu

package=$PWD
work=$(mktemp -d)
trap 'rm -rf "$work"' EXIT

cd "$work"
stet new . tool empty
stet add "$package" local/excerpts

# Releases a program that makes one call, on items of a type that the package has never seen.
release_call() {
  declaration=$1 call=$2
  cat > src/main.stet <<END
must only panic explicitly
must terminate

import local/excerpts { Place, Sequence, SourceId }

data Row { name: Text, weight: F64 }
data Given { at: Int, source: SourceId, place: Place, rows: List<Row> }

fn main() {
  at = Env.args().size
  source = SourceId { index: at }
  place = Place { source, offset: at }
  given = Given { at, source, place, rows: [Row { name: "bolt", weight: 1.5 }] }
  Console.print("{given}")

  $declaration = Sequence<Row>.new()
  _ = view.$call
}
END
  echo "Releasing a program that calls $call"
  stet release
  echo "${call%%(*}" >> "$work/called"
}

reads() { release_call 'view' "$1"; }
edits() { release_call 'var view' "$1"; }

# An excerpt's id can only come from a sequence. This one's items are of another type, so that the
# program still makes just one call on rows.
excerpt='Sequence<Bool>.new().excerpt_at(at, :after) else return'

echo new > "$work/called"
edits 'add_source(given.rows)'
reads 'source_items(source)'
reads 'size()'
reads 'get(at)'
reads 'list()'
reads 'slice(0, at)'
reads 'excerpts()'
reads 'excerpt_at(at, :after)'
reads "current($excerpt)"
reads 'to_source(at)'
reads 'to_combined(place)'
reads 'caret_to_source(at, :before)'
reads 'caret_to_combined(place)'
edits 'show(source, 0, at, context: at)'
edits "expand($excerpt, at, at)"
edits "shrink($excerpt, at, at)"
edits "close($excerpt)"
edits 'insert(at, given.rows, :before)'
edits "insert_into($excerpt, at, given.rows)"
edits 'delete(0, at)'
edits 'replace(0, at, given.rows)'
edits 'edit_source(source, 0, at, given.rows)'
reads 'undo_count()'
reads 'redo_count()'
reads 'unsaved_sources()'
edits 'undo()'
edits 'redo()'
edits 'begin_group()'
edits 'end_group()'
edits 'forget_history()'
edits 'mark_saved(source)'
edits 'mark_unsaved(source)'
edits 'lock(source)'
edits 'unlock(source)'
reads 'is_locked(source)'

# A call that's added to the package has to be added above.
cat "$package/excerpts.stet" "$package"/sequence/*.stet |
  sed -n 's/^pub fn Sequence\.\([a-z0-9_]*\).*/\1/p' | sort > "$work/offered"
sort "$work/called" | diff "$work/offered" -
