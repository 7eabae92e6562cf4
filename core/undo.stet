// Takes a receipt back. Nothing chooses or is pushed: each thing returns to where it was, or the
// receipt is refused. Then whatever room is left over goes to labels that can use it.

part proofs/undo

import ./board { Board }
import ./changes { are_changes_between }
import ./features { Id, Obstacle }
import ./gaps { has_cause }
import ./lookout { freed_by_obstacles }
import ./occupants { Label, Occupant }
import ./problems { Obstruction, Pair, Problem, check_sides, check_zoom }
import ./receipts { Outcome, Receipt, Versions, is_difference }
import ./scales { Scales }
import ./snapshots { Snapshot }

spec fn label_in(side: Snapshot, id: Id) -> Label? {
  side.labels.first_where(label => label.feature.id == id)
}

spec fn obstacle_in(side: Snapshot, id: Id) -> Obstacle? {
  side.obstacles.first_where(obstacle => obstacle.id == id)
}

pub spec fn has_feature(receipt: Receipt, id: Id) -> Bool {
  label_in(receipt.before, id) is not none or label_in(receipt.after, id) is not none
}

pub spec fn has_obstacle(receipt: Receipt, id: Id) -> Bool {
  obstacle_in(receipt.before, id) is not none or obstacle_in(receipt.after, id) is not none
}

// What going back leaves of the label with this id, before any appears earlier.
spec fn label_back(receipt: Receipt, id: Id, board: Board) -> Label? {
  if has_feature(receipt, id) { label_in(receipt.before, id) } else { board.labels.get(id) }
}

spec fn obstacle_back(receipt: Receipt, id: Id, board: Board) -> Obstacle? {
  if has_obstacle(receipt, id) { obstacle_in(receipt.before, id) } else { board.obstacles.get(id) }
}

spec fn is_sound(side: Snapshot, scales: Scales) -> Bool {
  side.has_no_repeats()
    and (every label in side.labels { label.is_valid() and label.fits(scales) })
    and every obstacle in side.obstacles { obstacle.last_zoom < scales.count() }
}

spec fn is_current(receipt: Receipt, board: Board) -> Bool {
  (every id: Id {
    if has_feature(receipt, id) { board.labels.get(id) == label_in(receipt.after, id) }
  })
    and every id: Id {
      if has_obstacle(receipt, id) { board.obstacles.get(id) == obstacle_in(receipt.after, id) }
    }
}

// Neither this label nor this obstacle is in the way of the last label.
spec fn leave_clear(other: Label?, obstacle: Obstacle?, last: Label?, scales: Scales) -> Bool {
  label = last else return true
  (if other is some(rival) { Occupant.label(rival).is_clear_of(label, scales) })
    and if obstacle is some(ground) { Occupant.obstacle(ground).is_clear_of(label, scales) }
}

spec fn has_room(receipt: Receipt, board: Board) -> Bool {
  every one: Id {
    every other: Id {
      leave_clear(
        label_back(receipt, other, board),
        obstacle_back(receipt, other, board),
        label_back(receipt, one, board),
        board.scales,
      )
    }
  }
}

pub spec fn is_acceptable(receipt: Receipt, board: Board) -> Bool {
  is_sound(receipt.before, board.scales)
    and is_sound(receipt.after, board.scales)
    and is_current(receipt, board)
    and has_room(receipt, board)
}

// Everything is as going back leaves it, except that a label may appear earlier.
pub spec fn has_gone_back(receipt: Receipt, was: Board, now: Board) -> Bool {
  (every id: Id { now.obstacles.get(id) == obstacle_back(receipt, id, was) }) and every id: Id {
    if label_back(receipt, id, was) is some(back) {
      now.labels.get(id) is some(label) and label.covers(back)
    } else {
      not now.labels.has(id)
    }
  }
}

pub fn take_back(receipt: Receipt, edit board: Board) -> Outcome fails Problem {
  proved require board.has_no_gaps()
  claim board.has_no_gaps() and identical(board.scales, old board.scales)
  claim succeeds == is_acceptable(receipt, old board)
  claim if fails { board.is_same_as(old board) }
  claim if succeeds {
    has_gone_back(receipt, old board, board)
      and are_changes_between(result.changes, old board, board)
      and result.receipt.is_between(old board, board)
  }

  claim every goal: Board {
    if receipt.is_between(goal, old board)
        and identical(goal.scales, board.scales)
        and goal.has_no_gaps() {
      succeeds and board.is_same_as(goal)
    }
  }

  spec start = board
  prove every goal: Board {
    if receipt.is_between(goal, start) and identical(goal.scales, start.scales) {
      is_acceptable(receipt, start) and leads_back(receipt, start, goal)
    }
  } by {
    a_true_receipt_leads_back(receipt, start, goal)
  }

  earlier = read_side(receipt.before, receipt.after, board.scales)
  var originals = read_side(receipt.after, receipt.before, board.scales)
  proof sides_agree(receipt, earlier, originals, board)
  check_current(originals, board)

  // Far out, a label may be on thousands of obstacles that are about to go. So it's much quicker to
  // try the exchange and reverse it than to work out first whether it would fit.
  exchange(earlier, edit board) catch problem {
    proof originals_fit(originals, start, board)
    exchange(originals, edit board)
    proof same_boards_are_settled(start, board)
    fail problem
  }

  spec back = board
  prove leads_back(receipt, start, back) and originals.are_originals(start, back)
  prove every goal: Board {
    if leads_back(receipt, start, goal) and goal.has_no_gaps() {
      back.is_same_as(goal) and back.has_no_gaps()
    }
  }

  unsettled = unsettled_labels(originals, proof_only(start), board)
  gaps.fill(unsettled, edit originals.labels, proof_only(start), edit board)
  Outcome.of(originals, proof_only(start), board)
}

// Returns what one side of a receipt says of each id that's on either.
fn read_side(side: Snapshot, other: Snapshot, scales: Scales) -> Versions fails Problem {
  claim succeeds == is_sound(side, scales)
  claim if succeeds { is_side(result, side, other) and are_sound(result, scales) }

  var versions = Versions {}
  for at, label in side.labels {
    invariant versions.obstacles.is_empty() and are_sound(versions, scales)
    invariant is_sound(Snapshot { labels: side.labels[..at], obstacles: [] }, scales)
    invariant every i in 0..at {
      versions.labels.get(side.labels[i].feature.id) == some(side.labels[i])
    }

    invariant every id, version in versions.labels {
      any i in 0..at {
        side.labels[i].feature.id == id and version == side.labels[i]
      }
    }

    check_label(label, scales)
    id = label.feature.id
    if versions.labels.has(id) { fail :repeated_feature(id) }
    versions.labels[id] = label
  }

  for at, obstacle in side.obstacles {
    invariant are_sound(versions, scales)
    invariant is_sound(Snapshot { labels: side.labels, obstacles: side.obstacles[..at] }, scales)
    invariant every i in 0..at {
      versions.obstacles.get(side.obstacles[i].id) == some(side.obstacles[i])
    }

    invariant every id, version in versions.obstacles {
      any i in 0..at { side.obstacles[i].id == id and version == side.obstacles[i] }
    }

    check_zoom(obstacle.last_zoom, scales)
    if versions.obstacles.has(obstacle.id) { fail :repeated_obstacle(obstacle.id) }
    versions.obstacles[obstacle.id] = obstacle
  }

  prove is_side(versions, side, Snapshot { labels: [], obstacles: [] })
  for at, label in other.labels {
    invariant is_side(versions, side, Snapshot { labels: other.labels[..at], obstacles: [] })

    _ = versions.labels.get_or_insert(label.feature.id, none)
  }

  for at, obstacle in other.obstacles {
    invariant is_side(versions, side, Snapshot { ..other, obstacles: other.obstacles[..at] })

    _ = versions.obstacles.get_or_insert(obstacle.id, none)
  }

  versions
}

// Unlike a snapshot, a receipt is refused for a pin's level even if the label isn't at its pin.
fn check_label(label: Label, scales: Scales) fails Problem {
  claim succeeds == (label.is_valid() and label.fits(scales))

  check_sides(label.feature)
  check_zoom(max(label.needed_zoom(), label.feature.wanted_zoom()), scales)
  if not label.is_possible() { fail :impossible_placement(label.feature.id) }
}

fn check_current(versions: Versions, board: Board) fails Problem {
  claim succeeds == versions.are_originals(board, board)

  Versions { labels, obstacles } = versions
  if labels.keys().filter(id => labels[id] != board.labels.get(id)).min() is some(id) {
    fail :feature_changed(id)
  }

  if obstacles.keys().filter(id => obstacles[id] != board.obstacles.get(id)).min() is some(id) {
    fail :obstacle_changed(id)
  }
}

// Puts these versions in place of the board's. It stops at the first that doesn't fit, and never
// touches anything else.
fn exchange(versions: Versions, edit board: Board) fails Problem {
  proved require are_sound(versions, board.scales)
  claim differ_only_in(versions, old board, board)
  claim succeeds == fit(versions, old board)
  claim if succeeds { versions.are_originals(board, old board) }

  for id, _ in versions.labels {
    invariant differ_only_in(versions, old board, board)
    invariant every done, _ in versions.labels { _rest.has(done) or not board.labels.has(done) }

    _ = board.remove_label(id)
  }

  for id, _ in versions.obstacles {
    invariant differ_only_in(versions, old board, board)
    invariant every done, _ in versions.labels { not board.labels.has(done) }
    invariant every done, _ in versions.obstacles {
      _rest.has(done) or not board.obstacles.has(done)
    }

    _ = board.remove_obstacle(id)
  }

  for _, version in versions.obstacles {
    invariant differ_only_in(versions, old board, board)
    invariant every id, _ in versions.labels { not board.labels.has(id) }
    invariant every id, wanted in versions.obstacles {
      board.obstacles.get(id) == if _rest.has(id) { none } else { wanted }
    }

    proof parts_fit(versions, old board, board)
    if version is some(obstacle) { return_obstacle(obstacle, edit board) }
  }

  for _, version in versions.labels {
    invariant differ_only_in(versions, old board, board)
    invariant every id, wanted in versions.obstacles { board.obstacles.get(id) == wanted }
    invariant every id, wanted in versions.labels {
      board.labels.get(id) == if _rest.has(id) { none } else { wanted }
    }

    proof parts_fit(versions, old board, board)
    if version is some(label) { return_label(label, edit board) }
  }

  proof originals_fit(versions, board, old board)
}

fn return_obstacle(obstacle: Obstacle, edit board: Board) fails Problem {
  proved require not board.obstacles.has(obstacle.id) and obstacle.last_zoom < board.scales.count()
  claim succeeds == has_room_for(:obstacle(obstacle), old board)
  claim identical(board.scales, old board.scales)
  claim every id: Id { board.labels.get(id) == (old board.labels).get(id) }
  claim every id: Id {
    board.obstacles.get(id)
      == if succeeds and id == obstacle.id { obstacle } else { (old board.obstacles).get(id) }
  }

  if lowest_id(board.clashing_with(:obstacle(obstacle))) is some(label) {
    fail :label_on_obstacle(Obstruction { label, obstacle: obstacle.id })
  }

  _ = board.add_obstacle(obstacle)
}

fn return_label(label: Label, edit board: Board) fails Problem {
  proved require not board.labels.has(label.feature.id)
  proved require label.is_valid() and label.fits(board.scales)
  claim succeeds
    == (has_room_for(:label(label), old board) and (old board).has_no_obstacle_to(label))
  claim identical(board.scales, old board.scales)
    and identical(board.obstacles, old board.obstacles)
  claim every id: Id {
    board.labels.get(id)
      == if succeeds and id == label.feature.id { label } else { (old board.labels).get(id) }
  }

  id = label.feature.id
  if lowest_id(board.clashing_with(:label(label))) is some(rival) {
    fail :labels_collide(Pair { first: min(id, rival), second: max(id, rival) })
  }

  if board.obstacle_under(label) is some(obstacle) {
    fail :label_on_obstacle(Obstruction { label: id, obstacle })
  }

  _ = board.add_label(label)
}

// A refusal mustn't depend on the order in which the index finds things.
fn lowest_id(labels: [Label]) -> Id? {
  claim (result is none) == labels.is_empty()

  labels.map(label => label.feature.id).min()
}

// Returns the labels that have gone back, and those that were delayed by an obstacle that has been
// replaced. These may have room, though no label has left them any.
fn unsettled_labels(originals: Versions, start: ProofOnly<Board>, board: Board) -> List<Label> {
  proved require originals.are_originals(start, board)
  proved require identical(start.scales, board.scales) and start.has_no_gaps()
  claim every label in result { board.has(label) }
  claim every _, label in board.labels { result.has(label) or has_cause(label, start, board) }

  var gone = Board.new(board.scales)
  for _, version in originals.obstacles {
    invariant identical(gone.scales, board.scales)
    invariant every id: Id {
      gone.obstacles.get(id)
        == if originals.obstacles.has(id) and not _rest.has(id) {
          start.obstacles.get(id)
        } else {
          none
        }
    }

    if version is some(obstacle) { _ = gone.add_obstacle(obstacle) }
  }

  proof causes_outlast_going_back(gone, start, board)
  returned = originals.labels.keys().filter_map(id => copy board.labels.get(id))
  prove every _, label in board.labels { returned.has(label) or start.has(label) }
  freed_by_obstacles(gone, board) + returned
}
