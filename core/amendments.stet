// Some edits leave a label just where it is: pinning it there, and any change of sides that doesn't
// take it off its own. Those are made in place before the repair, so they free no room.

import ./board { Board }
import ./edits { Batch }
import ./features { Id }
import ./occupants { Label }

// Makes those edits, and takes them out of the batch. Returns their labels as they were.
pub fn make(edit batch: Batch, edit board: Board) -> Map<Id, Label> {
  var originals = Map<Id, Label>()
  for id, edited in batch.features {
    feature = edited else continue
    label = board.labels.get(id) else continue
    if not label.is_amended_by(feature) { continue }

    originals[id] = label
    board.amend(feature)
  }

  batch.features.retain((id, _) => not originals.has(id))
  originals
}
