// Says, for claims, how far a label is from an edit.

import ./board { Board }
import ./edits { Edit, names_feature, names_obstacle }
import ./features { Feature, Id, Obstacle, Placement }
import ./occupants { Label, Occupant, covering_blocks_as_much }
import ./scales { Scales }

// A chain of at most this many neighbors leads to the label from something that was edited. A
// label counts as a neighbor where it was before the edits, and where it is now.
pub spec fn is_within_steps(steps: Int, id: Id, edits: [Edit], was: Board, now: Board) -> Bool {
  if names_feature(edits, id) { return true }
  if steps <= 0 { return false }

  feature = was.labels.get(id)?.feature else return false
  (any obstacle: Obstacle {
    names_obstacle(edits, obstacle, was)
      and Occupant.obstacle(obstacle).is_neighbor_of(feature, was.scales)
  })
    or any other: Id {
      (borders(was.labels.get(other), feature, was.scales)
          or borders(now.labels.get(other), feature, was.scales))
        and is_within_steps(steps - 1, other, edits, was, now)
    }
}

pub spec fn borders(label: Label?, feature: Feature, scales: Scales) -> Bool {
  label is some(there) and Occupant.label(there).is_neighbor_of(feature, scales)
}

// Each label that has been placed since the start is still there, and appears no later.
pub spec fn keeps_placed(start: Board, was: Board, now: Board) -> Bool {
  every id, label in was.labels {
    start.has(label) or (now.labels.get(id) is some(kept) and kept.covers(label))
  }
}

pub proof fn chains_remain(
  steps: Int,
  more: Int,
  edits: [Edit],
  start: Board,
  was: Board,
  now: Board,
) {
  require keeps_placed(start, was, now), steps <= more

  claim every id: Id {
    if is_within_steps(steps, id, edits, start, was) {
      is_within_steps(more, id, edits, start, now)
    }
  }

  if steps > 0 { chains_remain(steps - 1, more - 1, edits, start, was, now) }
  prove every other, label in was.labels {
    every feature: Feature {
      if not start.has(label) and borders(label, feature, start.scales) {
        borders(now.labels.get(other), feature, start.scales)
      }
    }
  } by {
    covering_keeps_neighbors(now.labels[other], label, feature, start.scales)
  }
}

proof fn covering_keeps_neighbors(early: Label, late: Label, feature: Feature, scales: Scales) {
  require early.covers(late), borders(late, feature, scales)

  claim borders(early, feature, scales)

  prove every placement: Placement {
    if Occupant.label(early).leaves_room(feature, placement, scales) {
      Occupant.label(late).leaves_room(feature, placement, scales)
    }
  } by {
    covering_blocks_as_much(early, late, feature, placement, scales)
  }
}

pub proof fn neighbors_are_a_step_farther(
  steps: Int,
  from: Label,
  edits: [Edit],
  was: Board,
  now: Board,
) {
  require steps > 0, was.has(from) or now.has(from)

  claim if is_within_steps(steps - 1, from.feature.id, edits, was, now) {
    every id, label in was.labels {
      if Occupant.label(from).is_neighbor_of(label.feature, was.scales) {
        is_within_steps(steps, id, edits, was, now)
      }
    }
  }
}

pub proof fn an_obstacle_is_one_step(obstacle: Obstacle, edits: [Edit], was: Board, now: Board) {
  require names_obstacle(edits, obstacle, was)

  claim every id, label in was.labels {
    if Occupant.obstacle(obstacle).is_neighbor_of(label.feature, was.scales) {
      is_within_steps(1, id, edits, was, now)
    }
  }
}
