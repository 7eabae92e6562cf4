// Records what a batch changed, for the caller to keep. The sheet keeps no history of its own.

import ./board { Board }
import ./changes { Change, are_changes_between, list_changes }
import ./features { Id, Obstacle }
import ./occupants { Label }
import ./originals { has_originals }
import ./snapshots { Snapshot }

// The labels and obstacles that ended up different, as they were before and after. One that was
// added is only in `after`, and one that was removed is only in `before`.
pub data Receipt { before: Snapshot, after: Snapshot }

// The labels that changed, in order of id, and the receipt that takes the change back.
pub data Outcome { changes: List<Change>, receipt: Receipt }

// Some labels and obstacles as they were at one time. An id maps to none if it wasn't on the sheet.
pub data Versions { labels: Map<Id, Label?> = Map(), obstacles: Map<Id, Obstacle?> = Map() }

// This has all that differs between two boards, once each, and nothing else.
pub spec fn Receipt.is_between(self, was: Board, now: Board) -> Bool {
  is_difference(@before, was, now) and is_difference(@after, now, was)
}

pub spec fn is_difference(side: Snapshot, board: Board, other: Board) -> Bool {
  side.has_no_repeats()
    and (every label: Label {
      side.labels.has(label) == (board.has(label) and not other.has(label))
    })
    and every obstacle: Obstacle {
      side.obstacles.has(obstacle)
        == (board.obstacles.get(obstacle.id) == obstacle
          and other.obstacles.get(obstacle.id) != obstacle)
    }
}

// These are from the board `was`, and nothing else has changed since.
pub spec fn Versions.are_originals(self, was: Board, now: Board) -> Bool {
  has_originals(@labels, was, now)
    and (every id, original in @obstacles { original == was.obstacles.get(id) })
    and every id: Id {
      @obstacles.has(id) or now.obstacles.get(id) == was.obstacles.get(id)
    }
}

pub fn Outcome.of(originals: Versions, was: ProofOnly<Board>, now: Board) -> Outcome {
  proved require originals.are_originals(was, now)
  claim are_changes_between(result.changes, was, now) and result.receipt.is_between(was, now)

  Outcome {
    changes: list_changes(originals.labels, was, now),
    receipt: Receipt.of(originals, was, now),
  }
}

fn Receipt.of(originals: Versions, was: ProofOnly<Board>, now: Board) -> Receipt {
  proved require originals.are_originals(was, now)
  claim result.is_between(was, now)

  (old_labels, new_labels) = differences(originals.labels, now.labels)
  (old_obstacles, new_obstacles) = differences(originals.obstacles, now.obstacles)
  Receipt {
    before: side_of(old_labels, old_obstacles, was, proof_only(now)),
    after: side_of(new_labels, new_obstacles, proof_only(now), was),
  }
}

// Returns the things that differ from their originals, as they were and as they are.
fn differences<T: Equal + Copy + Owned>(
  originals: Map<Id, T?>,
  now: Map<Id, T>,
) -> (Map<Id, T>, Map<Id, T>) {
  claim every id: Id {
    (result.0.get(id), result.1.get(id))
      == if originals.get(id) is some(was) and was != now.get(id) {
        (was, now.get(id))
      } else {
        (none, none)
      }
  }

  var before = Map<Id, T>(), after = Map<Id, T>()
  for id, original in originals {
    invariant every done: Id {
      (before.get(done), after.get(done))
        == if not _rest.has(done) and originals.get(done) is some(was) and was != now.get(done) {
          (was, now.get(done))
        } else {
          (none, none)
        }
    }

    if original == now.get(id) { continue }
    if original is some(was) { before[id] = was }
    if now.get(id) is some(present) { after[id] = present }
  }

  (before, after)
}

fn side_of(
  labels: Map<Id, Label>,
  obstacles: Map<Id, Obstacle>,
  board: ProofOnly<Board>,
  other: ProofOnly<Board>,
) -> Snapshot {
  proved require every id: Id {
    labels.get(id)
      == if board.labels.get(id) == other.labels.get(id) { none } else { board.labels.get(id) }
  }

  proved require every id: Id {
    obstacles.get(id)
      == if board.obstacles.get(id) == other.obstacles.get(id) {
        none
      } else {
        board.obstacles.get(id)
      }
  }

  claim is_difference(result, board, other)

  Snapshot {
    labels: labels.values().sorted_by(label => label.feature.id),
    obstacles: obstacles.values().sorted_by(obstacle => obstacle.id),
  }
}
