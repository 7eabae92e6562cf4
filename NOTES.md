# Notes

## Open questions about the spec
- **What if two labels that are fixed by hand collide?** Neither can give way without undoing a cartographer's choice, so the edit is refused, and names the two.
- **May a label that's fixed by hand lie on an obstacle?** Yes. The cartographer's choice wins.
- **Which wins, steadiness or importance?** Strict order of importance would let one edit ripple across the sheet, so steadiness wins. After edits, a label can be left waiting for a less important one, or on a side that's no longer its best, until the caller asks to reconsider it.
- **Is zoom continuous?** The supported levels are taken to be a list of scales that the caller gives. Nothing is promised between them.
- **What shape is an obstacle?** An upright rectangle on the ground, with a margin in pixels. A winding road is a row of them.

## Rules that always hold
1. **No overlap.** No two shown labels overlap at any supported zoom level.
2. **Steady views.** Zooming in never hides a label or changes its side, and panning never changes placement.
3. **Hands win.** A label fixed by hand is shown just where it was fixed, and nothing displaces it.
4. **Clear obstacles.** No automatic label lies on an obstacle.
5. **Local repair.** An edit changes only labels within three neighbors of what was edited, and reports exactly those that changed.
6. **No needless hiding.** A label that's wanted is hidden only if something blocks it, and the library says what.
7. **All or nothing.** A refused edit changes nothing.
