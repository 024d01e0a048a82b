# Notes

## Open questions about the spec
None.

## Rules that must always hold
1. What I read is my excerpts, as they stand in the sources right now.
2. No item appears twice: excerpts that touch or overlap in one source become one.
3. An edit of the combined sequence never removes or alters anything that I can't see.
4. My edit lands where I made it, and an edit elsewhere in a source doesn't slide an excerpt onto other items.
5. A position translates to the same item in its source, and back again.
6. If I apply the reported changes to my own copy of the combined sequence, it's up to date.
7. A call that's refused changes nothing.
8. An excerpt stays open until I close it or it merges, even with nothing in it.
9. No argument that I pass can make a call crash or hang, short of running out of room.
10. An `Excerpt` that I kept acts on the excerpt that I got it for, or is refused. It never acts on another.
11. A sequence never gives one id to two excerpts, even after a close.
12. What I insert into a named excerpt goes into that excerpt and its source, and nowhere else.
13. Undo leaves every source, hidden items included, exactly as it was before that step, and redo as it was after, whatever I've shown or closed in between.
14. If I do nothing but edit the combined sequence and undo that, every excerpt is as it was, with its id.
15. A source that isn't listed as unsaved has exactly the items that it had when last marked as saved, or else added.
16. A source's items never change while it's locked.
17. With no source locked, every call answers as it would if there were no locks.
18. A source that I marked as unsaved is listed as unsaved until I next mark it as saved.
19. Going through a source's excerpts from either end, to show or hide, takes time about in proportion to their number. So does undoing or redoing one edit across them.

## Other rules
- Context is a number of items. For context in lines, make the lines the items.
- An excerpt whose items are all deleted stays open and empty, so that there's still a place to type in that source.
- Where excerpts meet, the side that the caller gives decides which of them gets what `insert` adds.
- What's written straight into a source is shown if it's inserted inside an excerpt or on its border, or if it replaces any part of one. An empty excerpt has to be surrounded. So replacing a whole source that has excerpts shows all of it, unless they're all empty and at its ends.
- Changes are about items. A call that only opens or closes an empty excerpt, or merges two by deleting what's hidden between them, reports none.
- Replacing items with equal ones is still reported as a change.
- Shrinking by more than an excerpt has is refused, while context and expanding stop at the ends of the source.
- An edit at a valid position that removes and inserts nothing succeeds, even with no excerpts.
- Merging is for good: excerpts don't split again. A snapshot of the first one now shrinks or closes the whole of the merged excerpt.
- A refusal gives back the snapshot that was passed, so its message has that snapshot's offsets, however old they are.
- `insert_into` refuses a gone excerpt as stale, whatever the distance. A bad distance is a bad range within the excerpt's size. Both are refused even with no items.
- A source can't be removed. Close its excerpts and delete its items instead.
- Each call that removes or inserts items is a step of one history, even if they're hidden or replaced by equal ones. No other call is a step. There's no limit on steps.
- Undo takes back the latest step that stands, and redo makes the latest undone one again. Either is refused if there's none.
- A new edit drops all that could be redone. Inside a group it does so at once.
- Forgetting the history frees its memory, and leaves nothing to undo or redo. The same sources are unsaved afterward.
- A group's edits are one step, which is counted when the outermost group ends. A group with no edit is no step.
- While a group is open, undo, redo and forgetting are refused for that reason, even if there's also no step to take. Ending a group when none is open is refused.
- An edit has a piece in each excerpt that it changed. Undo and redo write each piece straight into its source, with the excerpts as they are now. So they reach hidden items, and bring back no excerpt that's gone.
- The changes that undo and redo report cover no shown item that was left in place. They never touch, and none is empty. Items that a step both inserts and removes aren't reported.
- A source is saved just when the edits that stand in it are those that stood when it was last marked as saved, or else added, and it hasn't been marked as unsaved since. Items are never compared. So a mark between two of a group's edits of that source can't be reached again.
- Marking a source as unsaved isn't a step, and changes no item, excerpt, lock or other source. It works inside a group, on a locked source and on one that's already unsaved.
- Unsaved sources are listed in the order that they were added.
- A source starts unlocked. Locks don't nest: locking or unlocking twice is the same as once. Neither is a step, or changes any item, excerpt or mark.
- A call that would remove items from a locked source or put items into it is refused, even if they're hidden or replaced by equal ones. It names the first such source that was added, and any other refusal comes before it.
- That includes undoing or redoing a step with a piece in a locked source, even if a group's pieces there cancel out. The whole step is refused and stays next, so the steps beyond it wait until that source is unlocked.
- A lock doesn't alter where new items go. It doesn't stop an edit of nothing, one that only touches its source's border or passes over it where it shows no items, or any call that leaves items alone.
