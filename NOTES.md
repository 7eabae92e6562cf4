# Notes

## Open questions about the spec
- **Must a name gain by the very side that's allowed again?** The ticket lets it choose again if it "can then appear earlier". That's taken to mean on any of its sides, pushing lesser names if need be. So a name that wasn't on its best side may turn to that, though the side that was allowed is blocked.
- **Is a name that has turned still waiting on its old side?** Rule 11 is taken not to cover that, since it would have to turn back. So a name that the batch doesn't edit may turn to appear earlier, just before an equal leaves its old side to a lesser name. An edited name lets such equals go first, as is said below. Doing so for every name would change today's answers to plain removals.

## Rules that always hold
1. **No overlap.** No two shown labels overlap at any supported zoom level.
2. **Steady views.** Zooming in never hides a label or changes its side, and panning never changes placement.
3. **Hands win.** A label fixed by hand is shown just where it was fixed, and nothing displaces it.
4. **Clear obstacles.** No automatic label lies on an obstacle.
5. **Local repair.** An edit changes only labels within three neighbors of what was edited, and reports exactly those that changed.
6. **No needless hiding.** A label that's wanted is hidden only if something blocks it, and the library says what.
7. **All or nothing.** A refused edit changes nothing, and accepted ones are all made.
8. **Saved sheets.** Every snapshot that the library gives can be restored, with each label where it was.
9. **Whole tiles.** Tiles drawn one by one show the same text and symbols as one view of their whole area.
10. **Quiet pins.** Pinning a name where it is changes nothing that's drawn.
11. **Room goes to those who waited.** Room that a name gives up never goes to a lesser automatic name ahead of a greater one that was waiting for it and could use it without turning or pushing, even if the same batch edits the one that was waiting. Going back by a receipt comes ahead of this, and of importance.
12. **Exact undo.** Taking back the latest batches, newest first, always succeeds, and leaves every feature, pin, placement and obstacle exactly as it was before them. Redoing them in order is just as exact.
13. **Later work is kept.** Outside a receipt that's taken back, no feature, pin or obstacle changes, and no label changes side or appears later.
14. **Any receipt is safe.** Whatever sheet or hand a receipt came from, taking it back leaves no overlaps, clear obstacles, no needless hiding and a snapshot that can be restored. A refused one changes nothing.
15. **Ruled-out sides.** The library never chooses a side that's ruled out, whether it's placing a sheet, repairing one or taking a receipt back.
16. **Pins stay.** A pin stays until the caller unpins the name, gives it another pin, removes its feature, or takes back a receipt that changed it.
17. **Quiet sides.** Ruling out a side that a name isn't on changes nothing that's drawn.

## Other rules
- An edit that leaves two pins colliding is refused, and names the two. That's so even if one's text only covers the other's point. A pin may lie on an obstacle.
- Steadiness beats importance, apart from rule 11. After edits, a label can be left waiting for a less important one, or on a side that's no longer its best, until the caller asks to reconsider it.
- A small obstacle under a city's name turns it, and may reach three neighbors however far off they are. That's better than hiding the city.
- The supported levels are the resolutions that the caller lists. Nothing is promised between them.
- An obstacle is an upright rectangle on the ground, with a margin in pixels. A winding road is a row of them.
- Boxes that only touch don't overlap. The caller adds any spacing to a label's size.
- A symbol is taken to appear with its label. Text never covers another shown label's symbol or point, but symbols may overlap each other. Symbols may lie on obstacles.
- A label's sides are those that its feature doesn't rule out, and "any side" means any of those. What's only in the way of a ruled-out side isn't holding the label back, so its going is no reason to choose again.
- If a batch changes nothing in a feature but to rule out sides that its name isn't on, that gives no label a reason to choose again, not even its own. Nor does any change to just a pinned name's sides. The rest of the batch goes as if the feature had always had those sides.
- The same goes for allowing a side again, unless the name can appear earlier when its turn comes. Then it's an edit like any other.
- A pin overrides the ruled-out sides, and a snapshot or a receipt may have such a pin. The name leaves that side once it's unpinned.
- A feature that rules out all eight sides is refused, and named, in an edit, a snapshot or a receipt. That's so even if it's pinned, or a later edit in the batch replaces it.
- A snapshot or a receipt that has an automatic label on a ruled-out side is refused, as a placement that the feature couldn't have.
- Of the sides that appear equally early, a label takes the one that it had, then the one that pushes the fewest labels, then the first of NE, SE, NW, SW, E, W, N and S.
- Between labels of equal importance, the one that's already there stays, even if the same batch edits it or something stronger delays it. One that's moved or resized counts as being there only where it would be in the way both before and after. On a new sheet, the lower id goes first.
- A label that has yet to choose holds its old side against its equals, even if it then goes elsewhere. They may appear earlier once it has gone, but don't change side for that. A label whose old side is now ruled out holds no place there, against an equal or a name that was waiting.
- A name was waiting for another if that kept it from appearing a level earlier on its own side, or on any if it never appeared. Once the other gives up its room, it appears as early as it can on that side without pushing anything. That's no reason for it to change side.
- An edited name was waiting if it was so before the batch. It chooses as any edited name does, but if it would turn while only equals that may yet go elsewhere keep it from appearing earlier where it waited, it lets them choose first, once. If it then turns, it waits on its new side.
- A name gives up room only if its feature is removed, its point is moved, it's pinned in another position, or it has to leave a ruled-out side, which it may on being unpinned. Otherwise, if it's only made smaller, wanted later, allowed a side or unpinned, a lesser name may get its room ahead of a greater one.
- A moved name that the same batch then pushes away hasn't given up its room, since a name that was waiting would have had to push it. So a lesser name that chose in the meantime may keep that room. This can't happen in a batch that only moves one automatic name.
- A name that was waiting doesn't take the place of an edited or pushed name that's still in its way: one that was in its way before, would be on its old side, and would be on the side that it then chooses. A moved name whose old side is out of the way of all who waited can't turn into their room.
- An edit to an automatic label never moves or delays one that's more important than it, both before the edit and after.
- A pin gives the label's first level too, and overrides `min_zoom`. An unpinned label keeps its side unless another lets it appear earlier.
- If a batch changes nothing in a feature but its pin, and the pin gives the side and first level that the label has, that gives no other label a reason to choose again. It's so by `pin` or by `put_feature`, and even if the batch also changes its ruled-out sides.
- New pins are checked in the order in which the batch first changes their features. If one collides with several, the refusal names the lowest id among those that were there or have been checked.
- A feature that's sent without a pin keeps the one that it has at that point in the batch, even if it's moved or resized, and that pin may collide like any other. One that's sent with a pin takes it. Snapshots and receipts give whole features, so there a feature without a pin is automatic.
- Sending a feature or an obstacle again unchanged does nothing.
- A change is reported if a label's position or first level differs, or if it's shown at some level and its point, size or symbol differs.
- A hidden label is blocked on its own side, or on all of its sides if it never appears. `explain` may show another side as free, which `reconsider` would then take. That can be so even just after all labels were reconsidered, if one waited for an equal that then moved.
- Every list of labels is in order of id.
- A snapshot that breaks a rule is refused, and not mended. It may be restored with other resolutions if it breaks no rule.
- A receipt has just the features, placements and obstacles that ended up different, drawn or not, as they were before and after. Asking for one doesn't affect the batch.
- Taking a receipt back returns all that's in it to what it was, and pushes nothing. Then each automatic label that has nothing to keep it hidden appears as early as it can in free room, on its own side, or on any if it's hidden at every level.
- Leftover room goes to the most important label first, then to the one that appeared earlier before the call, and then to the lower id. When a receipt is taken back, that's the level just before the take-back, and not the one that the receipt returns a label to. So of two equals, the one that's on the map keeps its place, and one that returns from removal counts as never having appeared.
- A receipt is refused if it's damaged, on either of its sides. Next it's refused if something in it isn't now as the batch left it, which names the lowest such feature, or else the lowest such obstacle. Last it's refused if going back would leave two labels colliding or an automatic label on an obstacle, which names two such things.
- A receipt that's made by hand may be in any order. Something that's the same on both of its sides still has to be so on the sheet.
- Coordinates are within ±10^18, sizes and offsets within 10^6 pixels, and resolutions at most 10^12, so that all arithmetic is exact in 64 bits.
