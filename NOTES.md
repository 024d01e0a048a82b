# Notes

## Open questions about the spec
None.

## Rules that must always hold
1. What I read is my excerpts, as they stand in the sources right now.
2. No item appears twice: excerpts that touch or overlap in one source become one.
3. An edit of the combined sequence never removes or alters anything that I can't see.
4. My edit lands where I made it, or in the excerpt that I named, and nowhere else. An edit elsewhere in a source doesn't slide an excerpt onto other items.
5. A position translates to the same item in its source, and back again.
6. If I apply the reported changes to my own copy of the combined sequence, it's up to date.
7. A call that's refused changes nothing.
8. An excerpt stays open until I close it or it merges, even with nothing in it.
9. No argument that I pass can make a call crash or hang, short of running out of room.
10. A sequence never gives one id to two excerpts, even after a close. So an `Excerpt` that I kept from it acts on the excerpt that I got it for, or is refused.
11. Undo leaves every source, hidden items included, exactly as it was before that step, and redo as it was after, whatever I've shown or closed in between. If I do nothing but edit the combined sequence and undo that, every excerpt is as it was too, with its id.
12. A source that isn't listed as unsaved has exactly the items that it had when last marked as saved, or else added. One that I marked as unsaved is listed until I next mark it as saved.
13. A source's items never change while it's locked.
14. Going through a source's excerpts from either end, to show or hide, takes time about in proportion to their number. So does undoing or redoing one edit across them.

## Other rules
These are the ones that neither SPEC.md nor README.md gives.
- Changes are about items. A call that only opens or closes an empty excerpt, or merges two by deleting what's hidden between them, reports none.
- Replacing items with equal ones is still reported as a change.
- Undo and redo don't report items that their step both inserts and removes.
- An edit at a valid position that removes and inserts nothing succeeds, even with no excerpts or in a locked source.
- Merging is for good: excerpts don't split again. A snapshot of the first one now shrinks or closes the whole of the merged excerpt.
- Of several bad arguments, a refusal names the first. An excerpt is only refused as too short if neither count is negative.
- A refusal gives back the snapshot that was passed, so its message has that snapshot's offsets, however old they are.
- `insert_into` refuses a bad distance as a bad range within the excerpt's size. It refuses that, or a gone excerpt, even with no items.
- Inside a group, an edit drops all that could be redone at once, without waiting for the group to end.
- While a group is open, undo and redo are refused for that reason, even if there's also no step to take.
- Marking a source as unsaved works inside a group, and on a source that's already unsaved.
- A lock doesn't stop an edit that only touches its source's border, or passes over it where it shows no items.
