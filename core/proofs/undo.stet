// Why taking back is exact, is refused just when it has to be, and leaves no label hidden for
// nothing.

part of undo

spec fn is_side(versions: Versions, side: Snapshot, other: Snapshot) -> Bool {
  (every id: Id {
    versions.labels.has(id) == (label_in(side, id) is not none or label_in(other, id) is not none)
  })
    and (every id: Id {
      versions.obstacles.has(id)
        == (obstacle_in(side, id) is not none or obstacle_in(other, id) is not none)
    })
    and (every id, version in versions.labels { version == label_in(side, id) })
    and every id, version in versions.obstacles { version == obstacle_in(side, id) }
}

spec fn are_sound(versions: Versions, scales: Scales) -> Bool {
  (every id, version in versions.labels {
    if version is some(label) {
      label.feature.id == id and label.is_valid() and label.fits(scales)
    }
  })
    and every id, version in versions.obstacles {
      if version is some(obstacle) { obstacle.id == id and obstacle.last_zoom < scales.count() }
    }
}

spec fn label_with(versions: Versions, id: Id, board: Board) -> Label? {
  if versions.labels.get(id) is some(version) { version } else { board.labels.get(id) }
}

spec fn obstacle_with(versions: Versions, id: Id, board: Board) -> Obstacle? {
  if versions.obstacles.get(id) is some(version) { version } else { board.obstacles.get(id) }
}

// These versions are clear of each other, and of all that they don't replace.
spec fn fit(versions: Versions, board: Board) -> Bool {
  every one: Id {
    every other: Id {
      leave_clear(
        label_with(versions, other, board),
        obstacle_with(versions, other, board),
        label_with(versions, one, board),
        board.scales,
      )
    }
  }
}

spec fn differ_only_in(versions: Versions, was: Board, now: Board) -> Bool {
  identical(was.scales, now.scales)
    and (every id: Id {
      versions.labels.has(id) or now.labels.get(id) == was.labels.get(id)
    })
    and every id: Id {
      versions.obstacles.has(id) or now.obstacles.get(id) == was.obstacles.get(id)
    }
}

spec fn has_room_for(newcomer: Occupant, board: Board) -> Bool {
  every _, label in board.labels { newcomer.is_clear_of(label, board.scales) }
}

spec fn leads_back(receipt: Receipt, was: Board, now: Board) -> Bool {
  identical(was.scales, now.scales)
    and (every id: Id { now.labels.get(id) == label_back(receipt, id, was) })
    and every id: Id { now.obstacles.get(id) == obstacle_back(receipt, id, was) }
}

proof fn a_true_receipt_leads_back(receipt: Receipt, board: Board, goal: Board) {
  require receipt.is_between(goal, board), identical(goal.scales, board.scales)

  claim is_acceptable(receipt, board) and leads_back(receipt, board, goal)

  side_has_differences(receipt.before, goal, board)
  side_has_differences(receipt.after, board, goal)
  prove leads_back(receipt, board, goal)
}

proof fn side_has_differences(side: Snapshot, board: Board, other: Board) {
  require is_difference(side, board, other)

  claim is_sound(side, board.scales)
  claim every id: Id {
    label_in(side, id)
      == if board.labels.get(id) == other.labels.get(id) { none } else { board.labels.get(id) }
  }

  claim every id: Id {
    obstacle_in(side, id)
      == if board.obstacles.get(id) == other.obstacles.get(id) {
        none
      } else {
        board.obstacles.get(id)
      }
  }
}

proof fn sides_agree(receipt: Receipt, earlier: Versions, originals: Versions, board: Board) {
  require is_side(earlier, receipt.before, receipt.after)
  require is_side(originals, receipt.after, receipt.before)

  claim originals.are_originals(board, board) == is_current(receipt, board)
  claim fit(earlier, board) == has_room(receipt, board)
  claim every id: Id {
    label_with(earlier, id, board) == label_back(receipt, id, board)
  }

  claim every id: Id {
    obstacle_with(earlier, id, board) == obstacle_back(receipt, id, board)
  }

  claim every id: Id { earlier.labels.has(id) == originals.labels.has(id) }
  claim every id: Id { earlier.obstacles.has(id) == originals.obstacles.has(id) }

  prove every id: Id {
    label_with(earlier, id, board) == label_back(receipt, id, board)
  }

  prove every id: Id {
    obstacle_with(earlier, id, board) == obstacle_back(receipt, id, board)
  }
}

// No board has an overlap, so versions fit if they turn one board into another.
proof fn originals_fit(versions: Versions, was: Board, now: Board) {
  require versions.are_originals(was, now), identical(was.scales, now.scales)

  claim fit(versions, now)

  prove every id: Id { label_with(versions, id, now) == was.labels.get(id) }
  prove every id: Id { obstacle_with(versions, id, now) == was.obstacles.get(id) }
}

// Versions that fit also fit on a board that has only some of what they'll end up with.
proof fn parts_fit(versions: Versions, start: Board, board: Board) {
  require identical(start.scales, board.scales)
  require every id, label in board.labels { label_with(versions, id, start) == label }
  require every id, obstacle in board.obstacles { obstacle_with(versions, id, start) == obstacle }

  claim every id, version in versions.obstacles {
    if fit(versions, start)
        and obstacle_with(versions, id, start) is some(obstacle)
        and version == obstacle {
      has_room_for(:obstacle(obstacle), board)
    }
  }

  claim every id, version in versions.labels {
    if fit(versions, start)
        and label_with(versions, id, start) is some(label)
        and version == label {
      has_room_for(:label(label), board) and board.has_no_obstacle_to(label)
    }
  }
}

proof fn same_boards_are_settled(one: Board, other: Board) {
  require other.is_same_as(one), one.has_no_gaps()

  claim other.has_no_gaps()

  prove every _, label in one.labels { other.has(label) }
  prove every _, label in other.labels { one.has(label) }
}

// A label that's as it was still has its cause, unless that was an obstacle that has gone.
proof fn causes_outlast_going_back(gone: Board, start: Board, board: Board) {
  require identical(start.scales, board.scales), identical(gone.scales, board.scales)
  require start.has_no_gaps()
  require every id, obstacle in start.obstacles {
    board.obstacles.get(id) == obstacle or gone.obstacles.get(id) == obstacle
  }

  claim every _, label in start.labels {
    if gone.obstacles_let_advance(label) { has_cause(label, start, board) }
  }
}
