# labels

A library that places the names on a map for a C++ renderer. The renderer supplies points, label sizes, importance, obstacles and positions fixed by hand. The library gives each label one of eight sides and the zoom level at which it first appears, and after an edit it mends only the labels nearby.

## Build and run

    stet build --lib c labels.stet -o dist
    cc -O2 -c dist/labels_rt.c -o dist/labels_rt.o
    c++ -std=c++17 -O2 -Idist -Icpp cpp/demo.cpp dist/labels_rt.o dist/liblabels.a -pthread -o dist/demo
    dist/demo

To ship it, write `release` in place of `build`. Your own program is compiled as the demo is:

```cpp
#include <iostream>
#include "labels.hpp"

int main() {
  labels::Sheet sheet({100, 10, 1});  // Map units in a pixel, at zoom levels 0, 1 and 2.

  // A feature has an id, x and y, its label's width and height in pixels, and an importance.
  sheet.apply({labels::put_feature(labels::feature(1, 0, 0, 40, 10, 900)),
               labels::put_feature(labels::feature(2, 1000, 500, 40, 10, 5))});

  for (auto& label : sheet.view({-5000, -5000, 5000, 5000}, 0))
    std::cout << "draw " << label.id << "\n";  // draw 1
  std::cout << "2 waits for " << sheet.explain(2, 0).blockers[0].id << "\n";  // 2 waits for 1

  for (auto& change : sheet.apply({labels::pin(2, labels::on_side(labels_Side_north, 0))}))
    std::cout << "redraw " << change.id << "\n";  // redraw 1, redraw 2
}
```

## The calls

| Call | What it does |
|-|-|
| `Sheet(resolutions)` | Makes an empty sheet. Any list of ever smaller resolutions will do. |
| `apply(edits)` | Makes all of the edits or none, and returns the labels that changed. The edits are `put_feature`, `remove_feature`, `pin`, `unpin`, `reconsider`, `put_obstacle` and `remove_obstacle`. |
| `view(area, zoom)` | Returns the labels to draw, each with its box in map units. |
| `hidden(area, zoom)` | Returns the features there whose labels are hidden. |
| `explain(id, zoom)` | Returns the labels and obstacles that block each side of a hidden label. |
| `placement(id)` | Returns a label's side and first level. |
| `snapshot()`, `Sheet(resolutions, snapshot)` | Carry a sheet to the next run, as plain structs for you to store. Placement depends on past edits, so placing the same features afresh would move names. |

Coordinates are whole numbers in a unit of your choice, and y grows to the north. A pixel is a whole number of units, so choose a small one, such as the millimeter. dist/labels.h describes each field and gives its range. A number that's out of range throws `std::invalid_argument`, and any other refusal throws `labels::Refused`. Either leaves the sheet as it was.

## How it stays steady

A new sheet is placed in order of importance. Each label takes the side on which it can appear earliest and stay clear at every closer level.

After that, an edited label may push less important ones. A label that the edit pushed or freed may push in turn, but the next ones only take free room. Last, labels may appear earlier in what's left over, without changing side. So a change travels three neighbors at most. Neighbors are labels that could meet at some level, so a city's are farther off than a village's.

| With a million names, 100,000 obstacles and 12 levels (cpp/scale.cpp) | Time |
|-|-|
| Place the whole sheet, in about 1 GB | 42 s |
| Take a snapshot and restore it | 28 s |
| Move three places, which changes 6 labels on average, and changed 58 at most | 1.2 ms |
| View a screen, or explain a label | 0.1 ms |

## What's proved, and what isn't

Proved, for every sheet and every call that returns:
- No two shown labels' boxes overlap at any supported level.
- A label that's shown is still shown at every closer level, on the same side.
- A view has just the shown labels whose boxes overlap its area, and two views of one level agree on each label that they share.
- No automatic label's box lies on an obstacle at a level where both are shown.
- A label that has a pin is in that position from that level on, and no automatic label chooses a place that collides with it.
- Edits that the library refuses change nothing.

Checked on every call: a repair never takes a label that's fixed by hand off the sheet. Given that check, it's proved that only an edit to such a label changes it.

Only tested, mostly by random editing sessions against a plain model in tests/:
- That a side, an offset or a margin gives the right box, that each edit is recorded as it was given, and that only bad edits are refused.
- That automatic labels are shown when there's room, in order of importance.
- That a repair stays local, and that its list of changes is exact.
- What `hidden` and `explain` return, and that a restored sheet behaves as the original did.
- That no call panics, and all of cpp/labels.hpp, including its handling of numbers that are out of range. test/hosts.sh builds and runs the C++ programs.
