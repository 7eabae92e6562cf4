# Notes

## Rules that always hold
1. **No overlap.** No two shown labels overlap at any supported zoom level.
2. **Steady views.** Zooming in never hides a label or changes its side, and panning never changes placement.
3. **Hands win.** A pinned label is shown just where it was pinned, and nothing displaces it. The pin stays until the caller unpins the name, gives it another pin, removes its feature, or takes back a receipt that changed it.
4. **Clear obstacles.** No automatic label lies on an obstacle.
5. **Local repair.** An edit changes only labels within three neighbors of what was edited, and reports exactly those that changed.
6. **No needless hiding.** A label that's wanted is hidden only if something blocks it, and the library says what.
7. **All or nothing.** A refused edit changes nothing, and accepted ones are all made.
8. **Saved sheets.** Every snapshot that the library gives can be restored, with each label where it was.
9. **Whole tiles.** Tiles drawn one by one show the same text and symbols as one view of their whole area.
10. **Quiet pins.** Pinning a name by the side that it's on, from the level at which it appears, changes nothing that's drawn. This doesn't cover a pin by offset.
11. **Room goes to those who waited.** Room that a name gives up never goes to a lesser automatic name ahead of a greater one that was waiting for it and could use it without turning or pushing, even if the same batch edits the one that was waiting. A name that has turned is no longer waiting on its old side. Going back by a receipt comes ahead of this rule, and of importance.
12. **Exact undo.** Taking back the latest batches, newest first, always succeeds, and leaves every feature, pin, placement and obstacle exactly as it was before them. Redoing them in order is just as exact.
13. **Later work is kept.** Outside a receipt that's taken back, no feature, pin or obstacle changes, and no label changes side or appears later.
14. **Any receipt is safe.** Whatever sheet or hand a receipt came from, taking it back leaves no overlaps, clear obstacles, no needless hiding and a snapshot that can be restored. A refused one changes nothing.
15. **Ruled-out sides.** The library never chooses a side that's ruled out, whether it's placing a sheet, repairing one or taking a receipt back. Ruling out a side that a name isn't on changes nothing that's drawn.

## Other rules
Collisions:
- Boxes that only touch don't overlap. The caller adds any spacing to a label's size.
- A symbol is taken to appear with its label. Text never covers another shown label's symbol or point, even if both are pinned. Symbols may overlap each other, and lie on obstacles.

Choosing a side:
- Of the sides that appear equally early, a label takes the one that it had, even by a pin that's now gone, then the one that pushes the fewest labels, then the first of NE, SE, NW, SW, E, W, N and S.
- Between labels of equal importance, the one that's already there stays, even if the same batch edits it or something stronger delays it. One that's moved or resized counts as being there only where it would be in the way both before and after. On a new sheet, the lower id goes first.
- A label that has yet to choose holds its old side against its equals, even if it then goes elsewhere. They may appear earlier once it has gone, but don't change side for that. On a side that's now ruled out, it holds no place against anyone.
- An edit to an automatic label never moves or delays one that's more important than it, both before the edit and after.

What gives no label a reason to choose again:
- Sending a feature or an obstacle again unchanged.
- Changing nothing in a feature but to pin it as in rule 10, by `pin` or `put_feature`, or to change sides that its name needn't leave, or both. The rest of the batch goes as if the feature had always been so. But a name that's allowed a side again counts as edited if it can appear earlier when its turn comes, on any of its sides.
- The going of something that was only in the way of a ruled-out side.

Waiting, in rule 11:
- A name was waiting for another if, before the batch, that kept it from appearing a level earlier on its own side, or on any if it never appeared. Once the other gives up its room, it appears as early as it can on that side without pushing anything. That's no reason for it to change side.
- A name gives up room only if its feature is removed, its point is moved, it's pinned in another position, or it has to leave a ruled-out side, which it may on being unpinned. It doesn't if it's only made smaller, wanted later, allowed a side or unpinned. Nor does a moved name that the same batch then pushes away, which can't happen in a batch that only moves one automatic name. In those cases a lesser name may get the room.
- A name that was waiting doesn't take the place of an edited or pushed name that's still in its way: one that was in its way before, would be on its old side, and would be on the side that it then chooses. A moved name whose old side is out of the way of all who waited can't turn into their room.
- If an edited name would turn while only equals that may yet go elsewhere keep it from appearing earlier where it waited, it lets them choose first, once. If it then turns, it waits on its new side. A name that the batch doesn't edit may turn just before an equal leaves its old side to a lesser name.

Answers:
- A change is reported if a label's position or first level differs, or if it's shown at some level and its point, size or symbol differs.
- `explain` may show a side other than the label's own as free, which `reconsider` would then take. That can be so even just after all labels were reconsidered, if one waited for an equal that then moved.
- Every list of labels is in order of id.

Refusals:
- A batch that leaves two pins colliding names the two. New pins are checked in the order in which the batch first changes their features. If one collides with several, the refusal names the lowest id among those that were there or have been checked.
- A feature that rules out all eight sides is refused, and named, even if it's pinned or a later edit in the batch replaces it.

Snapshots and receipts:
- They give whole features, so there a feature without a pin is automatic. They may have a pin on a ruled-out side.
- A receipt that's made by hand may be in any order. Damage on either of its sides counts, and something that's the same on both still has to be so on the sheet.
- Room that's left over by a batch or a take-back goes to the most important label first, then to the one that appeared earlier just before the call, and then to the lower id. The level that a receipt returns a label to doesn't count. So of two equals, the one that's on the map keeps its place, and one that returns from removal counts as never having appeared.
