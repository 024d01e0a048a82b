# excerpts
This package presents chosen stretches of many sequences as one editable sequence. Its main use is to show the search results from many documents together, so that they can be fixed in one place.

You hand over each document as a *source*, and choose the *excerpts* of it to show. An edit of the *combined sequence* passes through to the sources, and leaves their hidden items alone. Borders stay in place as the sources change, and excerpts that grow into each other merge. The items can be bytes, characters, lines or any other type that can be copied.

You can also [undo and redo](#undoing-and-redoing), [keep track of what needs saving](#saving-safely) and [lock a source](#locking-a-source). The last sections say [what each call costs](#what-each-call-costs), [what's proved](#whats-proved) and [what's only tested](#whats-only-tested).

## An example
Add the package to a program with `stet add DIR local/excerpts`, where DIR is this folder. This program shows a passage from each of two documents, makes one edit across both, and takes it back. Its comments show what it prints.

```stet
import local/excerpts { Sequence }

fn main() {
  var view = Sequence<Char>.new()
  fruit = view.add_source("apple, pear, plum".char_list())
  trees = view.add_source("oak, pear tree".char_list())
  view.show(fruit, 8, 10, context: 1)
  view.show(trees, 5, 14)
  Console.print(Text.from_chars(view.list()))  // pearpear tree

  view.replace(0, 9, "fig".char_list())  // This runs across both excerpts.
  Console.print(Text.from_chars(view.source_items(fruit)))  // apple, fig, plum
  Console.print(Text.from_chars(view.source_items(trees)))  // oak, tree

  view.mark_saved(trees)
  view.undo()
  Console.print(Text.from_chars(view.list()))  // pearpear tree
  Console.print("{view.unsaved_sources() == [trees]}")  // true
}
```

demo/main.stet is a longer example, which fixes a word in three documents.

## The calls
A *position* counts items in the combined sequence, and an *offset* counts them in a source. A *caret* is a point between two items. A range runs from `start` up to `end`, which it leaves out. Excerpts come in the order that their sources were added, and then by offset.

| Call | What it does |
|-|-|
| `add_source(items)`, `source_items(source)` | Hands over a source, and reads all of it as it is now. |
| `show(source, start, end, context)` | Shows a range, with up to `context` more items on each side. |
| `expand(excerpt, before, after)` | Shows more at each end, as far as the source goes. |
| `shrink(excerpt, before, after)`, `close(excerpt)` | Hides some of an excerpt, or removes it. |
| `size()`, `get(position)`, `slice(start, end)`, `list()` | Reads the combined sequence. |
| `excerpts()`, `excerpt_at(caret, side)` | Gives each excerpt's id, source, offsets and position. |
| `current(excerpt)` | Brings a snapshot up to date. An excerpt that's gone has none. |
| `to_source(position)`, `to_combined(place)` | Translates an item's position. A hidden item has none. |
| `caret_to_source(caret, side)`, `caret_to_combined(place)` | Translates a caret. |
| `insert(caret, items, side)`, `delete(start, end)`, `replace(start, end, items)` | Edits the sources through the combined sequence. A replacement goes where its first item was. |
| `insert_into(excerpt, distance, items)` | Inserts into that excerpt, at a distance from 0 to its current size. |
| `edit_source(source, start, end, items)` | Replaces a range of a source, shown or not. |
| `undo()`, `redo()` | Takes back the latest step that stands, or makes the latest undone one again. |
| `undo_count()`, `redo_count()` | Says how many steps can be undone, or redone. |
| `begin_group()`, `end_group()` | Makes one step of the edits in between. Groups nest. |
| `forget_history()` | Drops every step, and frees their memory. |
| `mark_saved(source)`, `mark_unsaved(source)` | Marks a source as saved, or as unsaved until it's next marked as saved. |
| `unsaved_sources()` | Lists the sources that need saving. |
| `lock(source)`, `unlock(source)`, `is_locked(source)` | Stops a source's items from changing, lets them again, and says whether it's locked. |

### What a call reports
Each call that edits, undoes, redoes, shows or hides returns a list of `Change { position, removed, inserted }`. They go from left to right, and each position allows for the changes before it.

The changes from showing, expanding or shrinking may touch. In `ab[]cde`, where the brackets mark an excerpt, showing everything reports 2 items inserted at 0, and then 3 at 2. Shrinking an excerpt to nothing from both ends reports two removals at one position.

### When a call is refused
A refused call fails with a `Refusal`, and changes nothing. That happens for a bad range, source or count, for an excerpt that's gone, for shrinking by more than an excerpt has, and for inserting when there's no excerpt. Undoing and locking have refusals of their own, which are given below.

## Showing and editing
Context is a number of items, and stops at the ends of the source. For context in lines, make the lines the items.

**With bytes as items, a border can cut a character in two.** The package never looks at items, so `context`, `expand` and `shrink` just count bytes, and editing such an excerpt can leave invalid UTF-8. For text, make characters or lines the items, as the examples do. If you need bytes, choose offsets that lie between characters yourself, and pass them to `show` with no context.

An excerpt whose items are all deleted stays open, so that there's still a place to type. Where excerpts meet, the side `:before` means the first one that the caret touches, and `:after` the last. To write in an empty excerpt between those, use `insert_into`.

What `edit_source` writes is shown if it's inserted inside an excerpt or on its border, or if it replaces any part of one. A replacement has to surround an empty excerpt to be shown there.

**Don't reload a file by replacing its whole source.** That shows all of the file as one excerpt, which has the first one's id, and the others are gone. It only stays hidden if the source has no excerpts, or just empty ones at its ends. To keep your excerpts, pass each difference to `edit_source` as its own edit.

A source can't be removed. Close its excerpts and delete its items instead.

## Keeping an excerpt
An excerpt keeps its `id` through every edit, and when it's expanded, shrunk, emptied or reached by `show`. You can compare ids with `==` and use them as a Map's keys. A sequence never gives one to two excerpts. When excerpts merge, the result has the id of the one that came first in the source, and the others are *gone*, like closed ones.

An `Excerpt` is a *snapshot* that you can keep. A call acts on that excerpt as it is now, however old the snapshot, and refuses one that's gone as stale.

No call closes or widens every excerpt at once. To widen them all, pass each range that `excerpts()` lists to `show` with some context, which doesn't mind that they merge on the way.

**Keep each snapshot with its own sequence.** One from another sequence may not be detected, and can act on an unrelated excerpt. A copy of a sequence has the same ids for the excerpts that were open then, but counts as another sequence for any that are opened later. So if you go back to an earlier copy, drop the snapshots of excerpts that were opened since.

## Undoing and redoing
Call `undo` to take back the latest step, and `redo` to make it again. They fail with `:nothing_to_undo` or `:nothing_to_redo` if there's no step to take.

Each call that removes or inserts items is a *step*, even if they're hidden or replaced by equal ones, and it drops all that could be redone. Adding a source, showing, hiding, marking and locking aren't steps, so they're never undone. All the sources share one history. It has no limit, and grows until you call `forget_history`.

### Making several edits one step
Put the edits between `begin_group` and `end_group`. Groups nest, and the step is counted when the outermost one ends. Inside a group, undoing, redoing and forgetting fail with `:group_is_open`. Outside one, `end_group` fails with `:no_open_group`.

**A refusal doesn't end a group, so end it on that path too.** For example, a lock can stop a replace-all halfway, and the replacements that were already made stay. If the group is left open, every undo is refused from then on, and no call says whether one is open.

### What's shown afterward
An edit has a *piece* in each excerpt that it changed. Undo and redo write each piece back as if by `edit_source`, with the excerpts as they are now. So hidden items are reached, what comes back inside an excerpt or on its border is shown, and a closed or merged excerpt stays gone.

**Undo can show items that were hidden.** In `a[b]cd[e]fgh`, deleting offsets 1..8 with `edit_source` leaves `a[]`, and undoing that gives `a[bcdefgh]`. Deleting all the results would then remove five items that were never results.

**Undo can change a source with nothing to see.** If you edit an excerpt, save its source and close the excerpt, undo still takes the edit back, and reports no change. Only `unsaved_sources` shows that the source needs saving again.

## Saving safely
The package writes no files, but `unsaved_sources` lists the sources that need writing. To save one:

1. Read it with `source_items`, and call `mark_saved` at the same time.
2. Write the items.
3. If the write fails, call `mark_unsaved`.

**Don't wait for the write to end before you call `mark_saved`.** What's typed during the write has to leave the source unsaved, and marking it at the end would count that typing as saved. The source isn't listed while the write is under way, so let that end before you quit or write the source again.

A source is saved just when the edits that stand in it are those that stood when it was last marked as saved, or else added, and it hasn't been marked as unsaved since. So undoing or redoing back to that point makes it saved again, unless the point is between two of a group's edits of that source. Items are never compared, so typing the same text again doesn't make it saved.

## Locking a source
Call `lock` to stop a source's items from changing, and `unlock` to allow it again. A source starts unlocked. Locks don't nest, so locking or unlocking twice is the same as once.

A call that would remove items from a locked source or put items into it fails with `:locked_source(source)`, unless it has another reason to be refused. Of several such sources, that names the one that was added first. A lock doesn't alter where new items go, and doesn't stop showing, hiding or marking.

**A lock stops undo and redo too,** if their step has any piece in that source, even pieces that cancel out. None of the step is taken, and the steps beyond it have to wait, so unlock the source to get past it.

**Updating a locked source blocks the undo of everything before it.** If you unlock a source, rewrite it and lock it again, that update is a step like any other. To reach an earlier step, you have to unlock the source and undo the update too. The next edit then drops the update from what can be redone.

## What each call costs
The times are from bench/main.stet and the programs in test/. Unless a row says otherwise, they're for 100,000 excerpts in 20 MB.

| Calls | What they do | Measured |
|-|-|-|
| `size`, `source_items`, the counts of steps, grouping, marking and locking | They take constant time. | |
| `get`, `excerpt_at` and translating | They make a few binary searches. | About 0.5 µs or less to translate there and back |
| `slice` | It makes binary searches for each excerpt in its range, and copies the items. | |
| `list`, `excerpts`, `unsaved_sources` | They pass over every source, and copy what they return. | |
| `add_source`, `show`, `expand`, `shrink`, `close` | They move no items, but update the excerpts and sources on the way from the last change. | 0.1 to 0.4 s for a pass over 400,000 excerpts of one source |
| `current`, and any call that takes a snapshot | They find the excerpt by a binary search or a scan. | About 10 µs for a scan of one source |
| Edits | They update excerpts and sources as `show` does. One that changes a source's size also moves the rest of that source's items. | About 3 µs with 1,000 sources, 10 µs with 100,000, and 700 µs with one |
| `undo` or `redo` of a small step | It takes about as long as making the step, however far apart its sources are. | |
| `undo` or `redo` of a large step | A group takes about as long as its edits did. One edit across many excerpts takes time about in proportion to their number. | 0.3 s for one edit across 400,000 excerpts of one source, and 0.1 s for a group of 100,000 replacements over 1,000 sources of 20 KB |
| `forget_history` | It frees every step. | |

The history keeps each piece's old and new items, and about 140 bytes more for a small edit.

### What's slow
- **A replace-all that's made call by call in one large source is slow,** and so are its undo and redo. For 100,000 replacements in 20 MB, each takes about a minute.
- **Go through a source's excerpts from one end or the other.** A call that shows, hides or edits may update the excerpts between itself and the last change in its source, and the sources between that and the last one that changed. So a pass from either end takes time about in proportion to the number of excerpts, and other orders are slower. With 100,000 excerpts in one source, showing them in no useful order took 10 µs each.
- **A snapshot of an excerpt that has moved takes a scan to find.** One that hasn't moved, or is gone, only takes a binary search. The scan goes through its own source's ids, outward from the last excerpt that was shown, hidden or edited there. That's short in a pass that shows or hides, but `current` and a refused call leave the scan's starting point where it was.
- **Some calls pass over sources that have no excerpt.** They are `list` and `excerpts`, finding the outermost excerpt for a caret at either end, and an edit that runs across sources. With 100,000 sources and just two excerpts, such a caret took 200 µs and such an edit 400 µs.

## What's proved
Stet's prover has checked these for every input, within the limits that the next section gives.

**Reading**
- The combined sequence, however it's read, is its excerpts read from the current sources.
- Excerpts in one source never touch or overlap, and no item appears twice.
- `excerpts()` lists just the excerpts that are open, empty ones too, in order and with their true ids, offsets and positions.
- Position n translates to the nth shown item, every shown item translates back, and a hidden one translates to none.
- Where excerpts meet, `:before` picks the first one that the caret touches and `:after` the last, counting empty ones. A caret that's translated to its source comes back, and one in a source translates just if it's inside an excerpt or on its border.

**Changing**
- Inserting, deleting or replacing changes just that range of the combined sequence, and the new items go to the excerpt that the side picks, or that `insert_into` names.
- Such an edit keeps all of every source's hidden items, in order. Each shown item outside the range stays in its own source, between the same hidden items. So does each excerpt, even one that's emptied, and none is opened or merged.
- `edit_source` replaces just that range, and every other item stays shown or hidden as it was. The new items are shown just if they're inserted inside an excerpt or on its border, or if the range overlaps an excerpt or surrounds an empty one. Excerpts may merge or be emptied, but none is lost or made up.
- Showing, expanding, shrinking and closing show or hide just the items asked for, and alter no source's items. Every other excerpt stays as it was, unless it's reached and merges. Showing an empty range or shrinking to nothing leaves an excerpt open there.
- Applying the reported changes to a copy of the combined sequence brings it up to date. An edit reports just the shown range that it replaced. Showing and expanding report only insertions, and shrinking and closing only removals.

**Ids**
- No two open excerpts share an id, and no call brings back an id that's gone.
- `current`, `expand`, `shrink`, `close` and `insert_into` find the excerpt that has the snapshot's id, whatever the snapshot's offsets. They refuse it as stale, or return none, just if its source has no such excerpt.
- An excerpt keeps its id through `show`, `expand`, `shrink` and every edit, unless it merges. Merged excerpts take the id of the first, and a new excerpt gets a new id. Closing one leaves the others their ids. For undo and redo, only the case under History is proved.
- `insert_into` puts its items at that distance into that excerpt, and leaves every other source as it was.

**History**
- Undo leaves every source, hidden items included, exactly as it was before that step, and redo as it was after, whatever calls came between.
- If you only edit the combined sequence, in any groups, and undo all of that, every excerpt is as it was, with its id.
- An edit that removes or inserts items drops all that could be redone. It's one step, or part of its group's step, which is counted when the outermost group ends.
- An edit of nothing, a group with no edit, adding a source, showing, hiding and marking leave the steps as they are. Forgetting leaves none.
- Applying the changes that undo or redo reports to a copy of the combined sequence brings it up to date. They go from left to right, no two touch, and none is empty.

**Saving**
- A source that isn't listed as unsaved has exactly the items that it had when it was last marked as saved, or else added. The list is in the order that they were added.
- A source counts as saved right after it's added or marked as saved, and that doesn't affect any other source. Showing, hiding, grouping and forgetting don't change which sources are saved.
- A source that's marked as unsaved is listed until it's next marked as saved, whatever calls come between. Marking it changes no item, excerpt, lock, step or other source.

**Locks**
- No call changes the items of a locked source, shown or hidden. That includes undo and redo.
- A lock refuses an edit just if it would remove items from that source or put items into it.
- A lock refuses an undo or redo just if the history lists that source for the step. That it lists the right sources is only tested.
- A lock refuses no other call, and any other reason to refuse comes first. If several locks stop a call, the refusal names the source that was added first.
- A source starts unlocked, and only `lock` and `unlock` change that. They leave every other lock, item, excerpt, step and mark as it was.

**Every call**
- A call is refused just if an argument isn't valid, new items have no excerpt to go in, there's no step to take or group to end, a lock stops it, or it's an undo, a redo or forgetting while a group is open.
- A refused call changes nothing. Its `Refusal` names something that really is wrong, with the values that were passed.
- Whatever its arguments, a call ends, no index is out of range and no sum overflows.
- Reading never panics. A change only does if it runs out of room, which takes more than 2^55 items, 2^63 ids in one source, or 2^63 open groups.

## Where the proofs stop
- What's proved of each call, including that no guard fails, is checked for items of Int, u8 and Text. The laws that relate several calls or excerpts, such as that a position translates back, are checked for Int. The code only copies and moves items, and never looks at one. To have a claim proved for your own type, put it on a function of yours that makes the call. There, write `contents()` for the combined sequence, since a claim can only use `list()` if your code calls it too.
- Your program keeps the package's run-time checks, so `stet add` reports about 170 "unproved guards" beside three calls of `panic`. proved.stet is what proves that those guards never fail. Because of the panics, code under `must not panic` can't change a sequence.
- The proofs don't cover running out of memory, or how long a call takes.

## What's only tested
No proof covers the following.
- Which items and excerpts are shown, and which id each excerpt has, after a redo, or after an undo that follows anything but edits of the combined sequence. Each piece goes through the same proved code as `edit_source`, but no claim covers the whole step.
- That the changes of an undo or redo cover no item that was left in place.
- That `unsaved_sources` lists no more than it should: an edit, undo or redo leaves other sources saved, and undoing or redoing back to a mark makes a source saved again. Also that a source is unsaved after its items are replaced by equal ones.
- That the history lists just the sources that a step removed items from or put items into, so that a lock on any other doesn't stop its undo or redo.
- That a group of 100,000 replacements over 1,000 sources of 20 KB is undone or redone within two seconds, by test/large_group.stet. The history's memory was only measured by hand.
- That a pass from either end over 400,000 excerpts of one source takes two seconds at most, as does undoing or redoing one edit across them, by test/large_log.stet and test/any_pass.stet.
- That 1,000 small steps among 100,000 sources are undone or redone in under half a second, by test/many_sources.stet.
- Which of several bad arguments a `Refusal` names, how its message reads, and that an id can be printed and used as a Map's key.
- That a program which imports the package can be released. test/importing.sh tries the example above. slow/importing_each_call.sh tries each call, and has to be run by hand.
- What the demo prints.

The proved rules are also tested by examples, and by random sessions against a plain model in tests/model.tests, which shares no code with the package or its claims.
