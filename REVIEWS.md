# Reviews

## 2027-01-08, after locks were added
One bug, which is about time. No wrong answer, lost data or panic was seen. Brackets mark a source's excerpts.

### What was tried
All of it ran in programs that import the package, as a user's would.
- 1.4 million random calls on Text items, against a model written for this review. They had many equal items, old snapshots, nested groups, marks, locks, and arguments as far out as the ends of Int. Every refusal, change, id, item, count of steps and unsaved list matched.
- Items of other types: an empty record, Bool, `Int?`, F64 with NaN, Char, lists, a record of lists, and `Frozen`. A copy of a source was inserted into that source.
- Times with up to 100,000 sources or 400,000 excerpts. The ticket's group of 100,000 replacements was undone in 0.07 s, and in 1 s with all of them in one 20 KB source of 10,000 excerpts.
- Memory: a million small edits took 138 MB, and forgetting the history let that be used again.
- Each gap that README.md or NOTES.md names.

### Bug: undoing one deletion across many excerpts of one source takes minutes
**Input.** A log has 1,200,000 lines, and a search matches every third one. Delete the matches, and undo.

```stet
var view = Sequence<Text>.new()
log = view.add_source(List.filled_by(1_200_000, i => "line {i}"))
for i in 0..1_200_000 by 3 { view.show(log, i, i + 1) }
view.delete(0, view.size())
view.undo()
view.redo()
```

**The right answer.** The undo and the redo should each take a second or so at most. The deletion takes 0.07 s, and with as many lines and excerpts spread over 1,000 sources, each takes 0.3 s.

**What it did.** In a release build, the undo took 170 s and the redo 167 s. The items were right. Twice the excerpts take four times as long: with bytes as items, the undo took 2 s for 50,000 excerpts, 8 s for 100,000 and 32 s for 200,000. README.md admits to 10 s for 100,000, but an editor that makes an edit at once shouldn't freeze for minutes to take it back.

### For the owner to decide
Each of these follows the documented rules, but could hurt a user.
1. **A replace-all in one large source takes a minute, and so does its undo.** With 100,000 excerpts in one source of 20 MB, a group with a small replacement in each took 65 s to make, 64 s to undo and 67 s to redo. Over 1,000 sources, each took under 0.1 s.
2. **Regenerating a locked document blocks the undo of everything before it.** With `[ab]` and a locked `[cd]`, delete `ab`. Unlock the second, write `X` over its `c`, and lock it again. Undo is now refused. The only way to get `ab` back by undoing is to unlock the second source and undo its update too, and the next edit then drops that update from what can be redone.
3. **A lock can stop a replace-all halfway, with its group still open.** With `[ab]` and a locked `[cd]`, begin a group, replace `a` by `X`, and then try `c`. The refusal leaves `[Xb]`. If the caller lets it pass up without `end_group`, every undo is refused from then on. Locks make such a refusal an everyday event, and no call says whether a group is open.
4. **Undo can show what was hidden.** In `a[b]cd[e]fgh`, delete offsets 1..8 of the source, and undo. That gives `a[bcdefgh]`, so deleting all the results now removes five items that were never results. Reloading a file by replacing its whole source has the same effect, as README.md warns.
5. **After going back to a copy of a sequence, a kept snapshot can act on another excerpt.** Copy a sequence of `abcdef` with no excerpts, show 0..1 and keep that excerpt. Go back to the copy, and show 4..6. Inserting `X` into the kept excerpt succeeds, and gives `abcd[Xef]`.
