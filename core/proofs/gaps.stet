// Why offering the room of each label that has changed leaves no label hidden for nothing.

part of gaps

// Each offer is to a label on the board, which is beside one of the originals if none was named.
spec fn are_called_for(
  offers: Queue<Feature>,
  named: [Label],
  originals: Originals,
  board: Board,
) -> Bool {
  every id, feature in offers.waiting {
    board.labels.get(id)?.feature == feature
      and if named.is_empty() { is_beside_any(originals, feature, board.scales) }
  }
}

spec fn has_all_gaps(offers: Queue<Feature>, board: Board) -> Bool {
  every id, label in board.labels { offers.waiting.has(id) or board.is_settled(label) }
}

// If this label has left its place, each one that it delayed there has an offer or needs none.
spec fn has_room_of(offers: Queue<Feature>, id: Id, start: Board, board: Board) -> Bool {
  if start.labels.get(id) is some(was) and not board.has(was) {
    every other, label in board.labels {
      offers.waiting.has(other)
        or board.is_settled(label)
        or Occupant.label(was).lets_advance(label, board.scales)
    }
  }
}

proof fn all_gaps_are_found(offers: Queue<Feature>, start: Board, board: Board) {
  require identical(start.scales, board.scales)
  require every id, label in board.labels {
    offers.waiting.has(id) or has_cause(label, start, board)
  }

  require every id, _ in start.labels { has_room_of(offers, id, start, board) }

  claim has_all_gaps(offers, board)

  prove every id, label in board.labels {
    if not offers.waiting.has(id) { board.is_settled(label) }
  } by {
    cause_is_still_there(label, start, board)
  }
}

proof fn cause_is_still_there(label: Label, start: Board, board: Board) {
  require identical(start.scales, board.scales), has_cause(label, start, board)
  require every _, was in start.labels {
    board.has(was) or Occupant.label(was).lets_advance(label, board.scales)
  }

  claim board.is_settled(label)
}

pub proof fn advancing_frees_nothing(was: Board, now: Board) {
  require only_advances(was, now)

  claim every label: Label {
    if was.is_settled(label) { now.is_settled(label) }
  }

  claim every feature: Feature {
    every placement: Placement {
      if now.labels_leave_room(feature, placement) { was.labels_leave_room(feature, placement) }
    }
  }

  prove every feature: Feature {
    every placement: Placement {
      if now.labels_leave_room(feature, placement) { was.labels_leave_room(feature, placement) }
    }
  } by {
    prove every id, label in was.labels {
      Occupant.label(label).leaves_room(feature, placement, was.scales)
    } by {
      covering_blocks_as_much(now.labels[id], label, feature, placement, was.scales)
    }
  }
}
