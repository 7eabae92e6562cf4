// Says, for claims, how far a label is from an edit.

part proofs/locality

import ./board { Board }
import ./edits { Edit, names_feature, names_obstacle }
import ./features { Feature, Id, Obstacle }
import ./occupants { Label, Occupant }
import ./scales { Scales }

// A chain of at most this many neighbors leads to the label from something that was edited. A
// label counts as a neighbor where it was before the edits, and where it is now.
pub spec fn is_within_steps(steps: Int, id: Id, edits: [Edit], was: Board, now: Board) -> Bool {
  if names_feature(edits, id) { return true }
  if steps <= 0 { return false }

  feature = was.labels.get(id)?.feature else return false
  (any obstacle: Obstacle {
    names_obstacle(edits, obstacle, was)
      and Occupant.obstacle(obstacle).is_neighbor_of(feature, was.scales)
  })
    or any other: Id {
      (borders(was.labels.get(other), feature, was.scales)
          or borders(now.labels.get(other), feature, was.scales))
        and is_within_steps(steps - 1, other, edits, was, now)
    }
}

pub spec fn borders(label: Label?, feature: Feature, scales: Scales) -> Bool {
  label is some(there) and Occupant.label(there).is_neighbor_of(feature, scales)
}
