// How chains of neighbors grow, and why they last until a repair ends.

part of locality

// Each label that has been placed since the start is still there, and appears no later.
pub spec fn keeps_placed(start: Board, was: Board, now: Board) -> Bool {
  every id, label in was.labels {
    start.has(label) or (now.labels.get(id) is some(kept) and kept.covers(label))
  }
}

pub proof fn chains_remain(
  steps: Int,
  more: Int,
  id: Id,
  edits: [Edit],
  start: Board,
  was: Board,
  now: Board,
) {
  require keeps_placed(start, was, now), steps <= more
  require is_within_steps(steps, id, edits, start, was)

  claim is_within_steps(more, id, edits, start, now)

  if steps > 0 and start.labels.get(id)?.feature is some(feature) {
    // The rest of the chain remains, by induction.
    prove every other: Id {
      if is_within_steps(steps - 1, other, edits, start, was) {
        is_within_steps(more - 1, other, edits, start, now)
      }
    } by {
      chains_remain(steps - 1, more - 1, other, edits, start, was, now)
    }

    // So does its last link.
    prove every other: Id {
      if borders(was.labels.get(other), feature, start.scales)
          and start.labels.get(other) != was.labels.get(other) {
        borders(now.labels.get(other), feature, start.scales)
      }
    } by {
      covering_keeps_neighbors(now.labels[other], was.labels[other], feature, start.scales)
    }
  }
}

proof fn covering_keeps_neighbors(early: Label, late: Label, feature: Feature, scales: Scales) {
  require early.covers(late), borders(late, feature, scales)

  claim borders(early, feature, scales)
}

pub proof fn neighbors_are_a_step_farther(
  steps: Int,
  from: Label,
  edits: [Edit],
  was: Board,
  now: Board,
) {
  require steps > 0, was.has(from) or now.has(from)

  claim if is_within_steps(steps - 1, from.feature.id, edits, was, now) {
    every id, label in was.labels {
      if Occupant.label(from).is_neighbor_of(label.feature, was.scales) {
        is_within_steps(steps, id, edits, was, now)
      }
    }
  }
}

pub proof fn an_obstacle_is_one_step(obstacle: Obstacle, edits: [Edit], was: Board, now: Board) {
  require names_obstacle(edits, obstacle, was)

  claim every id, label in was.labels {
    if Occupant.obstacle(obstacle).is_neighbor_of(label.feature, was.scales) {
      is_within_steps(1, id, edits, was, now)
    }
  }
}
