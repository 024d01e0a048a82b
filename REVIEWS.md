# Reviews

## 2027-01-08, after locks were added
One bug, which is about time. No wrong answer, lost data or panic was seen. Brackets mark a source's excerpts.

### What was tried
All of it ran in programs that import the package, as a user's would.
- 1.4 million random calls on Text items, against a model written for this review. They had many equal items, old snapshots, nested groups, marks, locks, and arguments as far out as the ends of Int. Every refusal, change, id, item, count of steps and unsaved list matched.
- Items of other types: an empty record, Bool, `Int?`, F64 with NaN, Char, lists, a record of lists, and `Frozen`. A copy of a source was inserted into that source.
- Times with up to 100,000 sources or 400,000 excerpts. The ticket's group of 100,000 replacements was undone in 0.07 s, and in 1 s with all of them in one 20 KB source of 10,000 excerpts.
- Memory: a million small edits took 138 MB, and forgetting the history let that be used again.
- Each gap that README.md or NOTES.md names.

### Bug: undoing one deletion across many excerpts of one source takes minutes
**Input.** A log has 1,200,000 lines, and a search matches every third one. Delete the matches, and undo.

```stet
var view = Sequence<Text>.new()
log = view.add_source(List.filled_by(1_200_000, i => "line {i}"))
for i in 0..1_200_000 by 3 { view.show(log, i, i + 1) }
view.delete(0, view.size())
view.undo()
view.redo()
```

**The right answer.** The undo and the redo should each take a second or so at most. The deletion takes 0.07 s, and with as many lines and excerpts spread over 1,000 sources, each takes 0.3 s.

**What it did.** In a release build, the undo took 170 s and the redo 167 s. The items were right. Twice the excerpts take four times as long: with bytes as items, the undo took 2 s for 50,000 excerpts, 8 s for 100,000 and 32 s for 200,000. README.md admits to 10 s for 100,000, but an editor that makes an edit at once shouldn't freeze for minutes to take it back.

### For the owner to decide
Each of these follows the documented rules, but could hurt a user.
1. **A replace-all in one large source takes a minute, and so does its undo.** With 100,000 excerpts in one source of 20 MB, a group with a small replacement in each took 65 s to make, 64 s to undo and 67 s to redo. Over 1,000 sources, each took under 0.1 s.
2. **Regenerating a locked document blocks the undo of everything before it.** With `[ab]` and a locked `[cd]`, delete `ab`. Unlock the second, write `X` over its `c`, and lock it again. Undo is now refused. The only way to get `ab` back by undoing is to unlock the second source and undo its update too, and the next edit then drops that update from what can be redone.
3. **A lock can stop a replace-all halfway, with its group still open.** With `[ab]` and a locked `[cd]`, begin a group, replace `a` by `X`, and then try `c`. The refusal leaves `[Xb]`. If the caller lets it pass up without `end_group`, every undo is refused from then on. Locks make such a refusal an everyday event, and no call says whether a group is open.
4. **Undo can show what was hidden.** In `a[b]cd[e]fgh`, delete offsets 1..8 of the source, and undo. That gives `a[bcdefgh]`, so deleting all the results now removes five items that were never results. Reloading a file by replacing its whole source has the same effect, as README.md warns.
5. **After going back to a copy of a sequence, a kept snapshot can act on another excerpt.** Copy a sequence of `abcdef` with no excerpts, show 0..1 and keep that excerpt. Go back to the copy, and show 4..6. Inserting `X` into the kept excerpt succeeds, and gives `abcd[Xef]`.

## 2027-01-08, a second look
One more bug, which is also about time. No wrong answer, lost data or panic was seen. The code hasn't changed since the review above, so its bug is still open.

### What was tried
- The time to show, close and widen many excerpts, changing only their order or how many sources they're in. Also the time to undo small steps among 100,000 sources.
- A million random calls on large layouts, of up to 150 sources and about 100 excerpts, against a new model in Python. Every item was different, so the right changes could be worked out from the lists before and after. Every item, excerpt, id, kind of refusal, count of steps and unsaved list matched. So did the changes, apart from point 5 below.
- The package's 92 tests as JavaScript and as Wasm, which passed, and an importing program's development build.
- One sequence shared by 1,000 tasks, sequences as the items of another, and the same document added twice.
- README.md's advice on proving a claim for your own type of item, which worked.

### Bug: closing or widening all the results in one large source takes minutes
**Input.** A log has 3,000,000 lines, and a search matches every third one. Clear the results for the next search, or widen them in the way that README.md gives.

```stet
var view = Sequence<Text>.new()
log = view.add_source(List.filled_by(3_000_000, i => "line {i}"))
for i in 0..3_000_000 by 3 { view.show(log, i, i + 1) }
for excerpt in view.excerpts() { view.close(excerpt) }
```

To widen them, have the last loop call `view.show(log, excerpt.start, excerpt.end, context: 1)`.

**The right answer.** Either loop should take a second or so. Showing the results takes 0.3 s. Each loop takes 0.3 s or less if it goes over `excerpts().reversed()`, or if the lines are spread over 1,000 sources. No call clears or widens them all at once, so this is the loop that a user would write. README.md gives no cost for showing or hiding, and doesn't say that the order matters.

**What it did.** In an optimized build, each loop took four and a half minutes or more. The size and the number of excerpts were right afterward. Twice the excerpts take four times as long:

| Excerpts in one source | Closing | Widening | Showing them, last line first |
|-|-|-|-|
| 100,000 | 2.2 s | 2.3 s | 2.2 s |
| 400,000 | 38 s | 35 s | 33 s |
| 1,000,000 | 278 s | 268 s | not run |

A second search is slow too. Adding 200,000 results between 200,000 that were already shown took 8 s, where the first search took 0.04 s. None of this involves the history, so mending undo alone would leave it.

### For the owner to decide
None of these breaks a documented rule, but each could hurt or surprise a user.
1. **What's typed during a slow save counts as saved.** With `[abc]`, read the source and start writing it to disk. Insert `d`, and call `mark_saved` when the write finishes. The disk has `abc` and the source has `abcd`, but no source is listed as unsaved, so quitting loses the `d`. Marking before the write would be wrong if the write failed, since no call takes a mark back.
2. **With bytes as items, context can cut a character in two.** README.md's example uses bytes with context, and gives no warning. In `café pear`, show `pear` with a context of 2, and delete the result. The source is left as `caf` and half of the `é`, which isn't valid UTF-8.
3. **Undo can change a saved document with nothing to see.** In `[abc]`, replace `a` by `X`, mark it as saved, and close the excerpt. Undo takes the `X` back and reports no change, as the ticket on undo asked. It looks as if nothing happened, and only `unsaved_sources` shows otherwise.
4. **A small step is slow to undo if its sources are far apart.** With 100,000 sources, a group that replaces one line in the first and one in the last took under 1 µs to make, and 3 ms to undo. Undoing 1,000 of those took 3.3 s, against 0.3 ms for neighboring sources. README.md says that undoing a small edit takes about as long as making it.
5. **Showing, expanding and shrinking can report changes that touch,** though undo and redo never do. Showing all of `ab[]cde` reports (0, 0, 2), (2, 0, 3), and shrinking an excerpt to nothing from both ends reports two removals at one position. Applying them gives the right items.
