// Hands out the room that's left over, at the end of a repair or a take-back. A label that takes it
// frees no more room, so that starts no chain.

part proofs/gaps

import ./board { Board }
import ./choice
import ./features { Feature, Id, Placement }
import ./holds { Hold }
import ./lookout { freed_by_label }
import ./occupants { Label, Occupant, clearance_is_mutual, covering_blocks_as_much }
import ./originals { Originals, former_zoom, has_originals, remember }
import ./queue { Queue }
import ./scales { Scales }

// Each label is still where it was, and appears no later.
pub spec fn only_advances(was: Board, now: Board) -> Bool {
  identical(was.scales, now.scales)
    and identical(was.obstacles, now.obstacles)
    and every id, label in was.labels {
      now.labels.get(id) is some(advanced) and advanced.covers(label)
    }
}

// Labels only appear earlier, and only those that had nothing to keep them hidden.
pub spec fn only_fills_gaps(was: Board, now: Board) -> Bool {
  only_advances(was, now)
    and (every id, _ in now.labels { was.labels.has(id) })
    and every _, label in was.labels {
      if was.is_settled(label) { now.has(label) }
    }
}

// What the label waits for is on the board, or is a label that was there at the start.
pub spec fn has_cause(label: Label, start: Board, board: Board) -> Bool {
  every earlier: Placement {
    if label.wants(earlier, board.scales) {
      not board.is_free_for(label.feature, earlier)
        or not start.labels_leave_room(label.feature, earlier)
    }
  }
}

pub spec fn is_beside_any(originals: Originals, feature: Feature, scales: Scales) -> Bool {
  any _, original in originals {
    original is some(was) and Occupant.label(was).is_neighbor_of(feature, scales)
  }
}

pub spec fn adds_only_neighbors(earlier: Originals, later: Originals, start: Board) -> Bool {
  every id, _ in later {
    earlier.has(id)
      or (start.labels.get(id) is some(label)
        and is_beside_any(earlier, label.feature, start.scales))
  }
}

// Lets labels appear earlier, if they can without turning or pushing. It finds those that were
// delayed by a label that has changed, and the caller names any others that may have room.
pub fn fill(named: [Label], edit originals: Originals, start: ProofOnly<Board>, edit board: Board) {
  proved require identical(start.scales, board.scales) and has_originals(originals, start, board)
  proved require every label in named { board.has(label) }
  proved require every _, label in board.labels {
    named.has(label) or has_cause(label, start, board)
  }

  claim board.has_no_gaps() and has_originals(originals, start, board)
  claim only_fills_gaps(old board, board)
  claim if named.is_empty() { adds_only_neighbors(old originals, originals, start) }

  var offers = find_gaps(named, originals, start, board)
  while offers.pop() is some(feature) {
    invariant has_all_gaps(offers, board) and are_called_for(offers, named, old originals, board)
    invariant has_originals(originals, start, board) and only_fills_gaps(old board, board)
    invariant if named.is_empty() { adds_only_neighbors(old originals, originals, start) }

    spec earlier = board
    proof advancing_frees_nothing(old board, board)
    label = board.labels[feature.id]
    if advance(label, [], edit board) { remember(label, edit originals) }
    proof advancing_frees_nothing(earlier, board)
  }
}

fn find_gaps(
  named: [Label],
  originals: Originals,
  start: ProofOnly<Board>,
  board: Board,
) -> Queue<Feature> {
  proved require identical(start.scales, board.scales) and has_originals(originals, start, board)
  proved require every label in named { board.has(label) }
  proved require every _, label in board.labels {
    named.has(label) or has_cause(label, start, board)
  }

  claim has_all_gaps(result, board) and are_called_for(result, named, originals, board)

  var offers = Queue<Feature>.new()
  make_offers(named, originals, board, edit offers)
  for id, original in originals {
    invariant are_called_for(offers, named, originals, board)
    invariant every one, label in board.labels {
      offers.waiting.has(one) or has_cause(label, start, board)
    }

    invariant every done, _ in originals {
      _rest.has(done) or has_room_of(offers, done, start, board)
    }

    was = original else continue
    if board.labels.get(id) != was {
      make_offers(freed_by_label(was, board), originals, board, edit offers)
    }

    prove has_room_of(offers, id, start, board)
  }

  proof all_gaps_are_found(offers, start, board)
  offers
}

fn make_offers(labels: [Label], originals: Originals, board: Board, edit offers: Queue<Feature>) {
  claim every id, feature in old offers.waiting { offers.waiting.get(id) == feature }
  claim every label in labels {
    label.feature.pin is not none or offers.waiting.has(label.feature.id)
  }

  claim every id, feature in offers.waiting {
    (old offers.waiting).get(id) == feature or any label in labels { label.feature == feature }
  }

  for label in labels {
    offers.add(label.feature, former_zoom(label.feature.id, originals, board))
  }
}

// Lets a label appear earlier, in room that's free and isn't held. Says whether it did.
pub fn advance(label: Label, holds: [Hold], edit board: Board) -> Bool {
  proved require board.has(label) and label.feature.pin is none
  claim only_advances(old board, board)
  claim result or identical(board, old board)
  claim if holds.is_empty() and (old board).is_settled(label) { not result }
  claim every id, now in board.labels { id == label.feature.id or (old board).has(now) }
  claim board.labels.get(label.feature.id) is some(now)
    and (now == label or now.placement == choice.advance(old board, label, holds))
    and if holds.is_empty() { (old board).is_settled(now) }

  advanced = Label { ..label, placement: choice.advance(board, label, holds) }
  earlier = advanced.placement else return false
  if label.placement is some(shown) and shown.first_zoom <= earlier.first_zoom { return false }

  _ = board.remove_label(label.feature.id)
  prove every _, other in board.labels {
    Occupant.label(advanced).is_clear_of(other, board.scales)
  } by {
    clearance_is_mutual(other, advanced, board.scales)
  }

  spec lifted = board
  _ = board.add_label(advanced)

  // It only took free room, so it displaced nothing.
  prove every _, other in lifted.labels { board.has(other) }
  prove every id, other in old board.labels { id == label.feature.id or board.has(other) }
  true
}
