// Keeps the labels that a call changes, as they were before it.

import ./board { Board }
import ./features { Id }
import ./occupants { Label }

// A label that wasn't on the sheet maps to none.
pub type Originals = Map<Id, Label?>

// This has the original of each label that may differ.
pub spec fn has_originals(originals: Map<Id, Label?>, was: Board, now: Board) -> Bool {
  (every id, original in originals { original == was.labels.get(id) }) and every id: Id {
    originals.has(id) or now.labels.get(id) == was.labels.get(id)
  }
}

// Returns any label as it was before the call.
pub fn original_of(id: Id, originals: Originals, board: Board) -> Label? {
  if originals.get(id) is some(was) { was } else { board.labels.get(id) }
}

// Returns the level at which a label appeared before the call. If it never did, that's the one
// after the last.
pub fn former_zoom(id: Id, originals: Originals, board: Board) -> Size {
  original_of(id, originals, board)?.placement?.first_zoom else board.scales.count()
}

// **Hands win.** Each label that the library moves of its own accord comes through here.
pub fn remember(label: Label, edit originals: Originals) {
  proved require label.feature.pin is none

  _ = originals.get_or_insert(label.feature.id, label)
}
