// Some edits leave a label just where it is: pinning it there, and any change of sides that doesn't
// take it off its own. Those are made in place before the repair, so they free no room.

part proofs/amendments

import ./board { Board }
import ./edits { Batch, Edit, names_feature }
import ./features { Feature, Id, Placement }
import ./locality { borders, is_within_steps }
import ./occupants { Label, Occupant }

// The boards differ only in amendments to these labels.
pub spec fn are_between(originals: Map<Id, Label>, was: Board, now: Board) -> Bool {
  identical(was.scales, now.scales) and identical(was.obstacles, now.obstacles) and every id: Id {
    if originals.get(id) is some(original) {
      was.labels.get(id) == original
        and now.labels.get(id) is some(label)
        and label.placement == original.placement
        and original.is_amended_by(label.feature)
    } else {
      now.labels.get(id) == was.labels.get(id)
    }
  }
}

pub spec fn amends(batch: Batch, id: Id, board: Board) -> Bool {
  batch.features.get(id) is some(some(feature))
    and board.labels.get(id) is some(label)
    and label.is_amended_by(feature)
}

// Makes those edits, and takes them out of the batch. Returns their labels as they were.
pub fn make(edit batch: Batch, edit board: Board) -> Map<Id, Label> {
  claim are_between(result, old board, board)
  claim identical(batch, Batch { ..old batch, features: batch.features })
  claim every id: Id { result.has(id) == amends(old batch, id, old board) }
  claim every id, _ in result {
    (old batch.features).get(id) == some(board.labels.get(id)?.feature)
  }

  claim every id: Id {
    batch.features.get(id) == if result.has(id) { none } else { (old batch.features).get(id) }
  }

  var originals = Map<Id, Label>()
  for id, edited in batch.features {
    invariant are_between(originals, old board, board)
    invariant every one: Id {
      originals.has(one) == (amends(batch, one, old board) and not _rest.has(one))
    }

    invariant every one, _ in originals {
      batch.features.get(one) == some(board.labels.get(one)?.feature)
    }

    feature = edited else continue
    label = board.labels.get(id) else continue
    if not label.is_amended_by(feature) { continue }

    originals[id] = label
    board.amend(feature)
  }

  batch.features.retain((id, _) => not originals.has(id))
  originals
}

// Says whether an amendment allows an automatic label a side that it didn't have.
pub fn allows_a_side(was: Feature, now: Feature) -> Bool {
  now.pin is none and now.allows_more_than(was)
}

// Finds the labels whose amendments have done that.
pub fn allowing_sides(originals: Map<Id, Label>, board: Board) -> List<Id> {
  proved require every id, _ in originals { board.labels.has(id) }
  claim every id: Id {
    result.has(id)
      == (originals.get(id) is some(was) and allows_a_side(was.feature, board.labels[id].feature))
  }

  originals.keys().filter(id => allows_a_side(originals[id].feature, board.labels[id].feature))
}
