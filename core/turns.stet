// The labels that are waiting to choose a place, from the most important to the least.

import ./choice { Manner }
import ./features { Feature, Id }
import ./occupants { Label }
import ./queue { Queue, Queued }

// How many steps a label is from an edit.
pub table Ring | manner: Manner {
  edited       | :pushing
  // Pushed by something that was edited, or delayed by it until now.
  touched      | :pushing
  // Pushed by a label that was touched, or offered the room that's left over.
  outer        | :yielding
}

// A late turn comes after the other turns of its importance.
pub data Turn { feature: Feature, ring: Ring, is_late: Bool = false }

// Among equals, an edited label goes before those that it delayed.
pub Turn is Queued {
  fn owner(self) -> Feature { @feature }
  fn precedence(self) -> Int {
    if @is_late { Ring.all.size } else { Int(@ring) }
  }
}

// These are the earlier turns, and one in this ring for each automatic label that had none.
pub spec fn extends(turns: Queue<Turn>, earlier: Queue<Turn>, labels: [Label], ring: Ring) -> Bool {
  (every id, turn in earlier.waiting { turns.waiting.get(id) == turn })
    and (every label in labels {
      label.feature.pin is not none or turns.waiting.has(label.feature.id)
    })
    and every id, turn in turns.waiting {
      earlier.waiting.get(id) == turn
        or (turn.ring == ring and any label in labels { label.feature == turn.feature })
    }
}
