# Reviews

## 2027-01-08, at 2c89632

Two bugs, both seen from C++. Unless a case says otherwise, the resolutions are 10 and 1, and every label is automatic, 40 by 10 pixels, without a symbol and wanted from level 0. Obstacles have no margin, and an area is west, south, east, north. "NE 1" means north-east from level 1.

### Bug 1. A hamlet takes the room that a city was waiting for, if the batch also edits the city
Restore these labels, with obstacle 8 on (-5000, -5000, 5000, 0) at level 0 only:

| Feature | Point | Importance | Placement |
|-|-|-|-|
| 1 | (0, 0) | 900 | NE 1 |
| 2 | (100, 0) | 50 | NE 0 |
| 3 | (90, 70) | 900 | NW 0 |
| 4 | (200, 0) | 5 | NE 1 |

In one batch, remove 2, put obstacle 7 on (-5000, 110, 5000, 120) at level 0 only, and send 1 again with SW ruled out.

- **Right:** 1 is NE 0, 3 is NW 1, and 4 stays NE 1. Label 1 was waiting for 2, and obstacle 7 takes 3 out of its way, so it can use the room without turning or pushing. By rule 11 of NOTES.md, a lesser name never gets that room first. The library gives this answer if 1 is left out of the batch.
- **Seen:** 4 becomes NE 0, and 1 stays NE 1. `explain(1, 0)` names 4 as the only blocker on NE. The same happens if the edit to 1 is a width of 39, with nothing ruled out.

It's rare: about a dozen of 24 million random batches looked like this.

### Bug 2. Clearing a pile one place at a time takes minutes
Use the 12 resolutions of cpp/scale.cpp. Put features 0 to 4,999 on (0, 0), all of importance 5, as a failed import would. Then, in order of id and with one `apply` each, move feature i to (70,000 × (i % 100 + 1), 70,000 × (i / 100 + 1)).

- **Right:** a few seconds. README.md said that a pile isn't much slower than an ordinary sheet. The same calls take 3.3 s if the places start spread out, and the same moves take 0.06 s as one batch.
- **Seen:** 250 s. Half as many places take 54 s, so the time grows about as the square. Removing a pile of 2,500 one at a time takes 26 s in order of id, and 0.08 s in random order.

### For the owner to decide
Each was tried, and README.md or NOTES.md allows it.
1. **Ruling out a side that a name isn't using turns its neighbors.** Restore just 1 as NE 0 and 2 as NE 1, and rule out SW for 1. It stays put, but 2 turns to SE 0. On a much edited sheet of 20,000, ruling out the south for a town that then stayed put changed other names in 196 of 1,046 tries. A name that's pinned stirs its neighbors in the same way. An earlier ticket called this a fault when a pin did it.
2. **So does pinning a name where it is by an offset.** On that sheet, pin 1 at the offset (0, 0) from level 0. Its box is the same, but it's reported as changed, and 2 turns to SE 0. Rule 10 only holds for a pin that names the side.
3. **Room that's left by ruling out a side can go to a hamlet.** Restore just 1, 2 and 4 of the table, and rule out NE for 2. It turns to SE 0, and 4 takes NE 0 while 1 stays NE 1. This is an open question in NOTES.md.
4. **A pinned name stays on a side that's then ruled out,** with no warning, though the ticket says that a name leaves such a side. This is the other open question.
5. **A pushed name can vanish at every level while a lesser one stays.** With the one resolution 1, restore three names as NW 0, at x = 45, 90 and 135 on y = 0, of importance 99, 98 and 97, with only NE and NW left. An obstacle on (10, 1, 11, 2) turns the first to NE, and the second is then hidden by the first and the third.
6. **Running out of memory in an edit loses the sheet,** with all work since the last snapshot. cpp/tests.cpp shows it.

### What else was tried, with nothing found
- 37 million random batches on small crowded sheets, with many ties, pins, obstacles and ruled-out sides, against a checker with its own geometry. It checked overlap, obstacles, sides, needless hiding, the number of blockers, that a name keeps its place from equals and lesser ones, and allowing a side again. A quarter were also shuffled, applied to a restored sheet and taken back.
- Placing, shifting, reranking, ruling out sides, undoing and restoring 40,000 names in whole batches, on five lists of levels: all tied, all on one line, with one side each, and among grid lines. No call took over 6 s.
- Bad tags, sides, levels and areas, junk in unused bytes, the largest numbers, a caller in two source files, readers on several threads, a small stack, a fiber, and memory over 90,000 rounds of edits, undos and refusals.

## 2027-01-08, a second review, at 68c396a

One more bug, which is a matter of time, and no wrong answer. All was tried from C++, on a release build. The cases have the same defaults as above.

### Bug 3. Editing a town's buildings one at a time takes minutes, if two levels are far apart
Use the resolutions 200 and 1, as cpp/scale.cpp does for a built-up area. For each i from 0 to 25,599, let x be 70 × (i % 160) and y be 70 × (i / 160). In one batch, put feature i on (x, y), of importance 5, and obstacle i on (x + 50, y + 30, x + 60, y + 40), at both levels. Then, for j from 0 to 1,999 and with one `apply` each, move obstacle 7,919 × j % 25,600 one unit to the east.

- **Right:** a few seconds. The agency makes small edits, repair is meant to be local, and none of these calls changes a label. They take 1.2 s with the resolutions 200, 100, 50, 25, 12, 6, 3 and 1, and README.md says that any list will do, and that it's more levels that add time.
- **Seen:** 279 s, so three calls cost as much as placing the whole sheet. The same moves take 0.6 s as one batch. With 200, 100 and 1 the calls take 91 s, and with the demo's levels 4 s. Removing the buildings is about as slow as moving them.

Unlike bug 2, it needs no pile, and no edit to a name.

### For the owner to decide
Each was tried, and README.md or NOTES.md allows it. The large sheet has 20,000 places like those of cpp/scale.cpp, with its 12 levels and no obstacles.

7. **Ruling out sides as README.md shows drops a pin, and no change is reported.** Put a town, and `pin` it at SW 0. Send the caller's own copy of it again with the east ruled out. There are no changes, but the pin is gone, and a city that's then put at (-200, -50) delays the town to SW 1. Any refresh from the source data loses pins in this way, unless the caller copies them in, and only a snapshot or a receipt says which names have one.
8. **A new sheet can hide a village at every level, though there's room for both names.** In one batch, put a city at (0, 0) and a village at (20, 5). The city takes NE 0, over the village's point, and the village never appears, even if both are reconsidered. If the village is put first, the city takes SE 0 and the village keeps NE 0.
9. **Removing a name can take others off the map.** On the large sheet, freshly placed, 2,777 of the 20,000 possible single removals made another name appear later. In 14, a name that had been shown was then hidden at every level.
10. **A saved sheet can't safely gain a level.** With the resolutions 100 and 10, put a city at (0, 0) and a village at (200, 50). Restoring that with 100, 10 and 1 is refused, since the hidden village would now have room. A level that's added in front shifts the others without warning: a lone pin at NE 1, saved with 10 and 1 and restored with 100, 10 and 1, is now shown at resolution 10.
11. **Editing one end of a long obstacle turns a name at the other.** Restore a city at (0, 0) as NE 0 and a village at (-100, 0) as NE 1, with an obstacle on (-300, -60, 1000000, -50) at both levels. Extend it one unit to the east, and the village turns to NW 0.
12. **One cartographer's undo can block another's.** One puts an obstacle on (-5000, -5000, 5000, 5000) at level 0, and the other then adds a town at (0, 0). Once the obstacle is taken back, the town appears earlier, so taking back its addition is refused with `feature_changed`.
13. **Loading places one at a time, least important first, is slow.** The large sheet takes 143 s that way, and 0.6 s as one batch. It isn't counted as a bug, since the newcomers really do push other names.

### What else was tried, with nothing found
- Rule 11, in 26 million random batches of one to three removals or pins, or of one small move, against a checker with its own geometry. It left out names that the batch edits, which bug 1 covers.
- 790,000 random batches of every kind of edit, each repeated at the largest coordinates, ids and resolutions, beside an unrelated batch far away, and after removing and putting back everything in the same batch. The placements were always the same. Sending the edited features again did nothing, and `reconsider` never turned or delayed an equal or greater neighbor.
- Moving, demoting, pinning, enlarging and removing up to 30,000 names in a batch, and undoing that, with 1 to 23 levels, sparse ids, mixed `min_zoom`, many piles, overlapping large obstacles and 150,000 pieces of road. No call took over 12 s. With 111 levels, or with one name in 50 being 3,000 pixels wide, calls took up to 47 s, and I stopped each of those two runs after 150 s.
- 20,000 short-lived threads, separate sheets edited at once, a forked process, a plugin that's loaded and unloaded, C++20 and 23, link-time optimization, a caller under three sanitizers, and a failure of each allocation in turn, in reading, editing, restoring and taking back.
