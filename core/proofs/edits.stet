// Why checking a batch's new pins is enough.

part of edits

proof fn same_pins_are_clear(batch: Batch, edits: [Edit], board: Board) {
  require batch.records(edits, board)
  require every at, next in edits { next.may_follow(edits[..at], board) }

  claim batch.leaves_pins_clear(board) == are_acceptable(edits, board)
}

proof fn all_pins_are_clear(batch: Batch, new_pins: Board, board: Board) {
  require identical(new_pins.scales, board.scales)
  require every id, edited in batch.features {
    if edited?.pin is not none { new_pins.labels.get(id)?.feature == edited }
  }

  require every _, label in new_pins.labels {
    every kept, other in board.labels {
      other.feature.pin is none
        or batch.features.has(kept)
        or Occupant.label(label).is_clear_of(other, board.scales)
    }
  }

  claim batch.leaves_pins_clear(board)

  // Each pin is new or kept. Two of a kind are on one board, and so are clear of each other.
  prove every one: Id {
    every other: Id {
      pins_are_clear(
        batch.feature_after(one, board),
        batch.feature_after(other, board),
        board.scales,
      )
    }
  } by {
    if new_pins.labels.get(other) is some(added) and board.labels.get(one) is some(kept) {
      clearance_is_mutual(added, kept, board.scales)
    }
  }
}
