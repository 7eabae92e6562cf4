// Records what a batch changed, for the caller to keep. The sheet keeps no history of its own.

import ./board { Board }
import ./changes { Change, list_changes }
import ./features { Id, Obstacle }
import ./occupants { Label }
import ./snapshots { Snapshot }

// The labels and obstacles that ended up different, as they were before and after. One that was
// added is only in `after`, and one that was removed is only in `before`.
pub data Receipt { before: Snapshot, after: Snapshot }

// The labels that changed, in order of id, and the receipt that takes the change back.
pub data Outcome { changes: List<Change>, receipt: Receipt }

// Some labels and obstacles as they were at one time. An id maps to none if it wasn't on the sheet.
pub data Versions { labels: Map<Id, Label?> = Map(), obstacles: Map<Id, Obstacle?> = Map() }

// `originals` has all that may have changed since the board was `was`.
pub fn Outcome.of(originals: Versions, was: ProofOnly<Board>, now: Board) -> Outcome {
  Outcome { changes: list_changes(originals.labels, was, now), receipt: Receipt.of(originals, now) }
}

fn Receipt.of(originals: Versions, now: Board) -> Receipt {
  Versions { labels, obstacles } = originals
  label_ids = labels.keys().filter(id => labels[id] != now.labels.get(id)).sorted()
  obstacle_ids = obstacles.keys().filter(id => obstacles[id] != now.obstacles.get(id)).sorted()
  Receipt {
    before: Snapshot {
      labels: label_ids.filter_map(id => labels[id]),
      obstacles: obstacle_ids.filter_map(id => obstacles[id]),
    },
    after: Snapshot {
      labels: label_ids.filter_map(id => now.labels.get(id)),
      obstacles: obstacle_ids.filter_map(id => now.obstacles.get(id)),
    },
  }
}
