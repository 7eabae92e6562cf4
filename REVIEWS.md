# Reviews

## 2027-01-08, at 2c89632

Two bugs, both seen from C++. Unless a case says otherwise, the resolutions are 10 and 1, and every label is automatic, 40 by 10 pixels, without a symbol and wanted from level 0. Obstacles have no margin, and an area is west, south, east, north. "NE 1" means north-east from level 1.

### Bug 1. A hamlet takes the room that a city was waiting for, if the batch also edits the city
Restore these labels, with obstacle 8 on (-5000, -5000, 5000, 0) at level 0 only:

| Feature | Point | Importance | Placement |
|-|-|-|-|
| 1 | (0, 0) | 900 | NE 1 |
| 2 | (100, 0) | 50 | NE 0 |
| 3 | (90, 70) | 900 | NW 0 |
| 4 | (200, 0) | 5 | NE 1 |

In one batch, remove 2, put obstacle 7 on (-5000, 110, 5000, 120) at level 0 only, and send 1 again with SW ruled out.

- **Right:** 1 is NE 0, 3 is NW 1, and 4 stays NE 1. Label 1 was waiting for 2, and obstacle 7 takes 3 out of its way, so it can use the room without turning or pushing. By rule 11 of NOTES.md, a lesser name never gets that room first. The library gives this answer if 1 is left out of the batch.
- **Seen:** 4 becomes NE 0, and 1 stays NE 1. `explain(1, 0)` names 4 as the only blocker on NE. The same happens if the edit to 1 is a width of 39, with nothing ruled out.

It's rare: about a dozen of 24 million random batches looked like this.

### Bug 2. Clearing a pile one place at a time takes minutes
Use the 12 resolutions of cpp/scale.cpp. Put features 0 to 4,999 on (0, 0), all of importance 5, as a failed import would. Then, in order of id and with one `apply` each, move feature i to (70,000 × (i % 100 + 1), 70,000 × (i / 100 + 1)).

- **Right:** a few seconds. README.md said that a pile isn't much slower than an ordinary sheet. The same calls take 3.3 s if the places start spread out, and the same moves take 0.06 s as one batch.
- **Seen:** 250 s. Half as many places take 54 s, so the time grows about as the square. Removing a pile of 2,500 one at a time takes 26 s in order of id, and 0.08 s in random order.

### For the owner to decide
Each was tried, and README.md or NOTES.md allows it.
1. **Ruling out a side that a name isn't using turns its neighbors.** Restore just 1 as NE 0 and 2 as NE 1, and rule out SW for 1. It stays put, but 2 turns to SE 0. On a much edited sheet of 20,000, ruling out the south for a town that then stayed put changed other names in 196 of 1,046 tries. A name that's pinned stirs its neighbors in the same way. An earlier ticket called this a fault when a pin did it.
2. **So does pinning a name where it is by an offset.** On that sheet, pin 1 at the offset (0, 0) from level 0. Its box is the same, but it's reported as changed, and 2 turns to SE 0. Rule 10 only holds for a pin that names the side.
3. **Room that's left by ruling out a side can go to a hamlet.** Restore just 1, 2 and 4 of the table, and rule out NE for 2. It turns to SE 0, and 4 takes NE 0 while 1 stays NE 1. This is an open question in NOTES.md.
4. **A pinned name stays on a side that's then ruled out,** with no warning, though the ticket says that a name leaves such a side. This is the other open question.
5. **A pushed name can vanish at every level while a lesser one stays.** With the one resolution 1, restore three names as NW 0, at x = 45, 90 and 135 on y = 0, of importance 99, 98 and 97, with only NE and NW left. An obstacle on (10, 1, 11, 2) turns the first to NE, and the second is then hidden by the first and the third.
6. **Running out of memory in an edit loses the sheet,** with all work since the last snapshot. cpp/tests.cpp shows it.

### What else was tried, with nothing found
- 37 million random batches on small crowded sheets, with many ties, pins, obstacles and ruled-out sides, against a checker with its own geometry. It checked overlap, obstacles, sides, needless hiding, the number of blockers, that a name keeps its place from equals and lesser ones, and allowing a side again. A quarter were also shuffled, applied to a restored sheet and taken back.
- Placing, shifting, reranking, ruling out sides, undoing and restoring 40,000 names in whole batches, on five lists of levels: all tied, all on one line, with one side each, and among grid lines. No call took over 6 s.
- Bad tags, sides, levels and areas, junk in unused bytes, the largest numbers, a caller in two source files, readers on several threads, a small stack, a fiber, and memory over 90,000 rounds of edits, undos and refusals.
