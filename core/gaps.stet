// Lets a label use room that has come free. That frees no more room, so it starts no chain.

import ./board { Board }
import ./choice
import ./features { Feature, Placement }
import ./holds { Hold }
import ./occupants { Label, Occupant, clearance_is_mutual, covering_blocks_as_much }

// Each label is still where it was, and appears no later.
pub spec fn only_advances(was: Board, now: Board) -> Bool {
  identical(was.scales, now.scales)
    and identical(was.obstacles, now.obstacles)
    and every id, label in was.labels {
      now.labels.get(id) is some(advanced) and advanced.covers(label)
    }
}

// Lets a label appear earlier, in room that's free and isn't held. Says whether it did.
pub fn advance(label: Label, holds: [Hold], edit board: Board) -> Bool {
  proved require board.has(label) and label.feature.pin is none
  claim only_advances(old board, board)
  claim result or identical(board, old board)
  claim if holds.is_empty() and (old board).is_settled(label) { not result }
  claim every id, now in board.labels { id == label.feature.id or (old board).has(now) }
  claim board.labels.get(label.feature.id) is some(now)
    and (now == label or now.placement == choice.advance(old board, label, holds))
    and if holds.is_empty() { (old board).is_settled(now) }

  advanced = Label { ..label, placement: choice.advance(board, label, holds) }
  earlier = advanced.placement else return false
  if label.placement is some(shown) and shown.first_zoom <= earlier.first_zoom { return false }

  _ = board.remove_label(label.feature.id)
  prove every _, other in board.labels {
    Occupant.label(advanced).is_clear_of(other, board.scales)
  } by {
    clearance_is_mutual(other, advanced, board.scales)
  }

  spec lifted = board
  _ = board.add_label(advanced)

  // It only took free room, so it displaced nothing.
  prove every _, other in lifted.labels { board.has(other) }
  prove every id, other in old board.labels { id == label.feature.id or board.has(other) }
  true
}

pub proof fn advancing_frees_nothing(was: Board, now: Board) {
  require only_advances(was, now)

  claim every label: Label {
    if was.is_settled(label) { now.is_settled(label) }
  }

  claim every feature: Feature {
    every placement: Placement {
      if now.labels_leave_room(feature, placement) { was.labels_leave_room(feature, placement) }
    }
  }

  prove every feature: Feature {
    every placement: Placement {
      if now.labels_leave_room(feature, placement) { was.labels_leave_room(feature, placement) }
    }
  } by {
    prove every id, label in was.labels {
      Occupant.label(label).leaves_room(feature, placement, was.scales)
    } by {
      covering_blocks_as_much(now.labels[id], label, feature, placement, was.scales)
    }
  }
}
