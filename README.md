# labels

This library places the names on a map for a C++ renderer, so that they never overlap at any zoom level. It's made for maps that are edited a few places at a time. After an edit it mends only the names nearby, so names don't jump across the whole sheet. The renderer keeps its own fonts and does the drawing.

## How names are placed

A *sheet* is one map. You give it a list of resolutions, in map units to the pixel, and each is a zoom *level*. Level 0 is the farthest out. Nothing is promised between the levels.

A *feature* is a point that has a name, which is also called its *label*. You give the label's size in pixels, and the feature's importance. The library gives the label one of the eight *sides* of its point, and the level at which it first appears. The label then stays on that side at every closer level. So to "appear earlier" is to be shown from farther out, and to "turn" is to change side. A feature's `min_zoom` is the first level at which its label is wanted.

An *obstacle* is an upright rectangle on the ground, with a margin in pixels, that names keep off at the levels you choose. A winding road is a row of them.

A *pin* fixes a label's position and first level by hand. A label without a pin is *automatic*.

A new sheet is placed pins first, and then in order of importance. Each label takes the side on which it can appear earliest and stay clear at every closer level. If another label or an obstacle keeps it from appearing earlier, it's *waiting* for that. After an edit, a label may *push* a less important automatic one, which means that it takes that one's room and makes it choose again. Pins and obstacles push any automatic label.

## Placing a sheet and editing it

Save this program as example.cpp:

```cpp
#include <iostream>
#include "labels.hpp"

int main() {
  labels::Sheet sheet({100, 10, 1});  // Map units in a pixel, at levels 0, 1 and 2.

  // A feature has an id, x and y, its label's width and height in pixels, and an importance.
  auto city = labels::feature(1, 0, 0, 40, 10, 900);
  auto village = labels::feature(2, 1000, 500, 40, 10, 5);
  sheet.apply({labels::put_feature(city), labels::put_feature(village)});

  for (auto& label : sheet.view({-5000, -5000, 5000, 5000}, 0))
    std::cout << "draw " << label.id << "\n";
  std::cout << "2 waits for " << sheet.explain(2, 0).blockers[0].id << "\n";

  // Pin the village's name north of its point, from level 0. That pushes the city's name.
  auto done = sheet.apply_with_receipt({labels::pin(2, labels::on_side(labels_Side_north, 0))});
  for (auto& change : done.changes) std::cout << "the pin changes " << change.id << "\n";

  auto undone = sheet.take_back(done.receipt);
  for (auto& change : undone.changes) std::cout << "the undo changes " << change.id << "\n";
}
```

Then build the library, and compile and run the program:

```sh
stet build --lib c labels.stet -o dist
cc -O2 -c dist/labels_rt.c -o dist/labels_rt.o
c++ -std=c++17 -O2 -Idist -Icpp example.cpp dist/labels_rt.o dist/liblabels.a -pthread -o dist/example
dist/example
```

It prints:

```text
draw 1
2 waits for 1
the pin changes 1
the pin changes 2
the undo changes 1
the undo changes 2
```

To ship the library, write `release` in place of `build`. cpp/demo.cpp is a longer example.

## The calls

| Call | What it does |
|-|-|
| `Sheet(resolutions)` | Makes an empty sheet. Any list of ever smaller resolutions will do, though each level adds to the time that edits take. |
| `apply(edits)` | Makes a *batch* of edits, all or none, and returns the labels that changed. The edits are `put_feature`, `remove_feature`, `pin`, `unpin`, `reconsider`, `put_obstacle` and `remove_obstacle`. |
| `apply_with_receipt(edits)` | Does the same, and returns the `changes` with a `receipt`. |
| `take_back(receipt)` | Returns all that's in a receipt to what it was. It gives the `changes` and a `receipt` of its own, and taking that one back is a redo. |
| `view(area, zoom)` | Returns the labels whose text or symbol overlaps the area, each with its text's box in map units. A feature whose symbol radius is 0 goes by its text alone. |
| `hidden(area, zoom)` | Returns the features whose points are there and whose labels are hidden. |
| `explain(id, zoom)` | Returns the labels and obstacles that block each side of a hidden label, apart from sides that are ruled out. |
| `placement(id)` | Returns a label's side and first level. |
| `snapshot()`, `Sheet(resolutions, snapshot)` | Carry a sheet to the next run, as plain structs for you to store. Placement depends on past edits, so placing the same features afresh would move names. |

Coordinates are whole numbers in a unit of your choice, and y grows to the north. A pixel is a whole number of units, so choose a small one, such as the millimeter. Coordinates are within ±10^18, sizes and offsets within 10^6 pixels, and resolutions at most 10^12, so that all arithmetic is exact in 64 bits. dist/labels.h describes each field and gives its range. A number that's out of range throws `std::invalid_argument`, and any other refusal throws `labels::Refused`. Either leaves the sheet as it was.

A snapshot that breaks a rule is refused, and not mended. It may be restored with other resolutions if it breaks no rule.

### Pins

A pin gives a side (`on_side`) or an offset in pixels (`at_offset`), and a first level, which overrides `min_zoom`. A pinned label may lie on an obstacle, but a batch that leaves two pins colliding is refused.

A feature that's sent with a pin takes it. One that's sent without keeps the pin that it has at that point in the batch, even if it's moved or resized, so a refresh from your source data loses no hand work. To drop a pin, use `unpin`.

### Ruling out sides

To keep a name off some sides, set its feature's `ruled_out`, as in `city.ruled_out = labels::sides({labels_Side_north_east, labels_Side_east})`, and send the feature again. The name leaves a side that's ruled out, and chooses among those that are left. If those are blocked, it appears later or stays hidden, however free the others are. In the rest of this page and in NOTES.md, a label's sides are those that are left.

Ruling out a side that a name isn't on moves no name. Nor does allowing one again, unless the name can then appear earlier, on any of its sides. A pin overrides the ruled-out sides until it's removed, so changing a pinned name's sides moves nothing either.

`ruled_out` is one byte, with the bit `1 << side` for each side, and is 0 by default. Store it with the other fields of a snapshot or a receipt, and leave it 0 for one that was saved without it. A feature that rules out all eight is refused with `no_side_left`, in an edit, a snapshot or a receipt. An automatic label on a ruled-out side is refused with `misplaced_label` in a snapshot, and `impossible_placement` in a receipt.

### Undo and redo

A *receipt* has each label and obstacle that a call left different, drawn or not, in two lists like a snapshot's: `before` and `after`. What was added is only in `after`, and what was removed is only in `before`. It's plain data for you to store, and works on a restored sheet. The sheet keeps no history.

Taking a receipt back returns all that's in it to what it was, and it needn't be the latest. No label chooses a side afresh, and nothing is pushed. If that leaves an automatic label with nothing to keep it hidden, it appears as early as it can in free room, on its own side, or on any if it has none. Nothing else changes.

| A receipt is refused, in this order, if | `Refused::problem` |
|-|-|
| It's damaged | `unsupported_zoom`, `repeated_feature`, `repeated_obstacle`, `no_side_left` or `impossible_placement` |
| Something in it isn't now as its batch left it | `feature_changed` with the lowest such id, or else `obstacle_changed` |
| Going back would leave two labels colliding, or an automatic label on an obstacle | `labels_collide` or `label_on_obstacle`, with both ids |

## How an edit stays local

An edited label may push less important ones. A label that the edit pushed or freed may push in turn, but the next ones only take free room. Last, labels may appear earlier in what's left over, without changing side. So a change travels three neighbors at most. *Neighbors* are labels that could meet at some level, so a city's are farther off than a village's.

If a label gives up its room, as when it's removed or moved, one that was waiting for it takes what it can use without turning or pushing, before any less important label chooses. NOTES.md has the exact rules for that, and for ties.

## Limits

- Steadiness comes before importance. After edits, a label can be left waiting for a less important one, or on a side that's no longer its best, until you `reconsider` it.
- A name can be hidden at every level though there's room for all. A greater name doesn't plan for lesser ones that have yet to be placed, so it may cover one's point. Reconsidering them doesn't help, but ruling out the greater name's side can.
- Removing a name can delay or hide another, since a name that was waiting for it may then push others.
- An edit that leaves a name where it's drawn can still turn its neighbors. Changing its importance can, and so can pinning it by an offset that gives the same box.
- Three neighbors can be a long way. A small obstacle under a city's name, even at the closest level only, turns that name at every level, and may change three neighbors however far off they are. To avoid that, pin the city by the side and level that it has, in the same batch as the obstacle. Such a pin changes no other name.
- Taking back one receipt can make another stale. If it lets a name appear earlier, a later receipt that has that name is refused with `feature_changed`.
- A saved sheet may be refused if you add a closer level, since a hidden name may have room there. A level that's added in front shifts what the saved levels mean, with no warning.
- Loading places one at a time, least important first, is slow, since each newcomer pushes others. Load them in one batch.

## Speed

| With a million names, 100,000 obstacles and 12 levels (cpp/scale.cpp) | Time |
|-|-|
| Place the whole sheet | 58 s |
| Take a snapshot and restore it, with 1.5 GB at most for both sheets | 42 s |
| Move three places, which changes 6 labels on average, and changed 58 at most | 0.7 ms |
| The same with a receipt, which has 1.9 kB on average | 0.9 ms |
| Take that back, or redo it | 0.5 ms |
| Rule out the east for one place | 0.2 ms |
| Rule it out for every place, in one batch | 275 s |
| View a screen, or explain a label | 0.1 ms |

| With one edit in each batch (cpp/single_edits.cpp) | Time in all |
|-|-|
| Move or remove 2,000 of a town's 25,600 buildings, with the resolutions 200 and 1 | 1 s |
| Move 2,500 places off one point | 6 s |
| Remove them instead | 3 s |

These times vary by up to a factor of two between runs.

**An edit still takes a few microseconds for each name that was waiting for what it changes,** unless other obstacles block that name on every side. In a pile, every hidden name waits for the few that are shown. So each edit to one of those is slower in a larger pile, and clearing it one place at a time grows as the square: moving 5,000 places takes 25 s, and 10,000 would take about 100 s. Clear a larger pile in one batch, which takes about a second for 200,000. In the same way, moving a lone obstacle in that town takes 8 ms.

## What's proved, and what's only tested

`stet prove --thorough` proves the claims in labels.stet, which say the following of every sheet and every call that returns.
- **No overlap.** No two shown labels' boxes overlap at any supported level. A box has its label's size, and is where its side or offset says.
- **Steady views.** A label that's shown is still shown at every closer level, on the same side. Two views of one level agree on each label that they share.
- **Whole tiles.** A view has just the shown labels whose text overlaps its area, or whose symbol does and has a radius above 0, each once and in order of id. Touching isn't overlapping. If an area is cut in two, the views of its parts together have just the labels of the whole.
- **Hands win.** Once `apply` accepts a pin, the label is in that position from that level on, until it's unpinned, given another pin or removed, or a receipt that has the label is taken back. Sending its feature without a pin leaves it pinned.
- **Clear obstacles.** No automatic label's box lies on an obstacle or its margin at a level where both are shown.
- **Ruled-out sides.** No automatic label is shown on a side that its feature rules out, whether the sheet was placed, repaired, restored or had a receipt taken back.
- **Quiet sides.** `apply` lists no change for a batch that only rules out sides that automatic names aren't on, or changes the sides of pinned ones.
- **Local repair.** `apply` lists exactly the labels that are drawn differently, in order of id, with their old and new placements. Each is three neighbors at most from something that the batch names, even if that was sent unchanged. A label's neighbor is anything that's in the way of one of its sides at some level, before the edit or after it. Far out, a city's name has a whole region for neighbors, so this sets no fixed limit on distance, or on how many labels change.
- **No needless hiding.** An automatic label never appears before its `min_zoom`. If it appears later, its own side is blocked at the level before, though another side may be free. If it never appears, all of its sides are blocked. What blocks it may be a less important name.
- **Explanations.** `explain` says truly whether a label is shown, not yet wanted or blocked. For one that's blocked it names at least one blocker, and just those that are in the way of one of its sides, at that level or a closer one. `hidden` has just the features in its area whose labels are hidden.
- **All or nothing.** Edits are refused just when one names a feature, an obstacle or a level that isn't there, when one rules out all eight sides, or when two pins would collide in the end. Then nothing changes. Otherwise the sheet has just the features and obstacles that the edits, taken in order, leave on it.
- **Saved sheets.** Given the same resolutions, `restore` accepts any sheet's snapshot, and gives the same features, placements and obstacles.
- **Receipts.** `apply_with_receipt` accepts the same edits as `apply`, leaves the same sheet and lists the same changes. Its receipt has just the labels and obstacles that differ, as they were before and after, each once. So does the one from `take_back`, which also lists exactly the labels that are drawn differently.
- **Exact undo.** If a sheet's features, placements and obstacles are as a receipt's call left them, and its resolutions are the same, `take_back` succeeds and makes them just what they were before that call. So undoing the latest calls, newest first, is exact, and so is redoing them in order.
- **Later work is kept.** Outside the receipt, no feature, pin or obstacle changes, and no label changes side or appears later. All that's in the receipt goes back, except that an automatic label may appear earlier.
- **Any receipt is safe.** A receipt is refused just for the three reasons above, and then every feature, placement and obstacle is as it was. No overlap, clear obstacles, no needless hiding and saved sheets hold after any `take_back`.

It's also proved that no index, lookup or sum in the library's Stet code goes out of range, and that code has no `panic` of its own.

The proofs stop short in these places.
- "Blocked", "in the way" and "collide" mean what the code's own test, `Occupant.blocks`, says. It's proved to catch boxes that overlap each other or an obstacle. That it keeps text off symbols, and objects to nothing else, is only tested.
- No call is proved to finish, or to have enough memory. Running out of memory in a call that edits the sheet loses it.
- The R-tree's stack depth, and the ranges of the caller's numbers, are checked at run time.
- It isn't proved that the more important name gets the room, even on a new sheet. What's proved is that, of the labels that have yet to choose, the most important goes next, and that it never pushes a pin or a label that's at least as important. Where each label ends up is only tested.

The rest is only tested. `stet test --thorough --scripts` runs the examples, the C++ programs, and random editing sessions that compare every placement with plain models of the repair and of taking back. They check:
- Which labels an edit lets choose again, how ties between labels and sides are settled, that a label keeps its place from its equals, and that an edit to an automatic label never moves or delays a more important one.
- That room which a label gives up goes first to those that were waiting for it, even if the same batch edits them.
- That sending a feature or an obstacle again unchanged does nothing.
- That pinning a label on the side and from the level that it has changes no other. A pin by offset may change others, even if the box is the same.
- That allowing a side again moves no name unless that one can then appear earlier, and that such a change of sides gives no label a reason to choose again in a batch that has other edits too.
- Which label gets the room that's left when a receipt is taken back, and the order in which a receipt's problems are checked.
- The order of the other lists, that they have no repeats, and which problem a refusal names.
- That a restored sheet takes later edits as the original would.
- That a pile of places on one point, or an area that's dense with obstacles, isn't much slower than an ordinary sheet when it's edited in one batch. cpp/scale.cpp times them, and checks that taking a small batch back isn't much slower than making it. cpp/single_edits.cpp times editing them one thing at a time.
- All of cpp/labels.hpp, including its handling of numbers that are out of range, and the example above.
