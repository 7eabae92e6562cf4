// Makes the batch's edits, and gives a turn to each label that they affect.

part of repair

// Takes the edited labels off the board.
fn Repair.new(batch: Batch, edits: ProofOnly<List<Edit>>, edit board: Board) -> Repair {
  proved require batch.is_well_formed(board.scales) and batch.comes_from(edits, board)
  claim identical(result.start, old board) and identical(result.batch, batch)
  claim identical(result.edits, edits)
  claim result.agrees_with(board) and result.is_near_edits(board)
  claim identical(board.obstacles, old board.obstacles)
  claim every _, label in board.labels {
    (old board).has(label)
      and if (old board).is_settled(label) { has_cause(label, old board, board) }
  }

  claim every id, _ in old board.labels { batch.features.has(id) or board.labels.has(id) }
  claim every id, _ in batch.features { not board.labels.has(id) }
  claim only_pins_are_new(old board, board) and result.knows_heirs()

  var repair = Repair {
    vacated: Vacated.new(board.scales),
    start: proof_only(board),
    batch: proof_only(batch),
    edits,
  }

  for id, _ in batch.features {
    invariant identical(board.scales, old board.scales)
      and identical(board.obstacles, old board.obstacles)
    invariant every other: Id {
      board.labels.get(other)
        == if batch.features.has(other) and not _rest.has(other) {
          none
        } else {
          (old board.labels).get(other)
        }
    }

    invariant every other: Id {
      repair.originals.has(other) == (batch.features.has(other) and not _rest.has(other))
    }

    invariant every other, was in repair.originals { was == (old board.labels).get(other) }
    invariant repair.vacated.levels() == board.scales.count()

    original = board.remove_label(id)
    repair.originals[id] = original
    if original is some(label) { repair.vacated.add(label) }
  }

  prove every _, label in old board.labels {
    if (old board).is_settled(label) { has_cause(label, old board, old board) }
  }

  proof causes_remain(old board, old board, board)
  prove every id, _ in batch.features { repair.is_within(2, id, board) }
  repair
}

fn Repair.reconsider(edit self, batch: Batch, board: Board) {
  proved require @is_under_way(board) and identical(batch, @batch)
  claim @is_under_way(board)

  for id in batch.reconsidered {
    invariant @is_under_way(board)

    // One that's off the board has been edited or removed.
    if board.labels.get(id) is some(label) { @give_turn(label.feature, :edited, board) }
  }
}

// Gives a turn to each label that was waiting for an edited one.
fn Repair.free_neighbors(edit self, batch: Batch, board: Board) {
  proved require @is_under_way(board) and identical(batch, @batch)
  proved require @knows_heirs() and every id, _ in batch.features { not board.labels.has(id) }
  claim @is_under_way(board) and @knows_heirs()

  for id, edited in batch.features {
    invariant @is_under_way(board) and @knows_heirs()

    gone = @original(id, board) else continue
    prove @is_within(0, id, board)
    proof neighbors_are_a_step_farther(1, gone, @edits, @start, board)
    proof neighbors_are_a_step_farther(1, gone, @edits, @start, @start)

    waiting = board.delayed_by(gone)
    @give_turns(unable_to_push(gone, waiting), :touched, board)
    if has_left(gone, edited) { @name_heirs(gone, waiting, board) }
  }
}

// A village's going is no reason for a city to move.
fn unable_to_push(gone: Label, waiting: [Label]) -> List<Label> {
  claim every label in result {
    waiting.has(label) and not choice.outranks(label.feature, gone.feature)
  }

  waiting.filter(label => not choice.outranks(label.feature, gone.feature))
}

fn Repair.remove_obstacles(edit self, batch: Batch, edit board: Board) {
  proved require @is_under_way(board) and identical(batch, @batch)
  proved require identical(board.obstacles, @start.obstacles)
  claim @is_under_way(board) and identical(board.labels, old board.labels)
  claim every id: Id {
    board.obstacles.get(id)
      == if batch.obstacles.has(id) { none } else { (old board.obstacles).get(id) }
  }

  if batch.obstacles.is_empty() { return }

  var gone = Board.new(board.scales)
  for id, _ in batch.obstacles {
    invariant identical(board.labels, old board.labels)
      and identical(board.scales, old board.scales)
    invariant identical(gone.scales, board.scales)
    invariant every other: Id {
      gone.obstacles.get(other)
        == if board.obstacles.has(other) { none } else { (old board.obstacles).get(other) }
    }

    invariant every other: Id {
      board.obstacles.get(other)
        == if batch.obstacles.has(other) and not _rest.has(other) {
          none
        } else {
          (old board.obstacles).get(other)
        }
    }

    if board.remove_obstacle(id) is some(obstacle) { _ = gone.add_obstacle(obstacle) }
  }

  proof causes_outlast_obstacles(gone, @start, old board, board)
  proof distances_remain(@edits, @start, old board, board)
  proof removed_obstacles_are_one_step(gone, @edits, @start, board)

  @give_turns(freed_by_obstacles(gone, board), :touched, board)
  @removed_obstacles = gone
}

fn Repair.add_obstacles(edit self, batch: Batch, edit board: Board) {
  proved require @is_under_way(board) and identical(batch, @batch)
  proved require only_pins_are_new(@start, board)
  proved require every id, _ in batch.obstacles { not board.obstacles.has(id) }
  claim @is_under_way(board) and @loses_nothing(board, old self, old board)
  claim every id: Id {
    board.obstacles.get(id)
      == if batch.obstacles.get(id) is some(some(obstacle)) {
        obstacle
      } else {
        (old board.obstacles).get(id)
      }
  }

  claim only_pins_are_new(@start, board)
  claim every id, _ in board.labels { (old board.labels).has(id) }

  for _, edited in batch.obstacles {
    invariant @is_under_way(board) and @loses_nothing(board, old self, old board)
    invariant every id: Id {
      board.obstacles.get(id)
        == if batch.obstacles.get(id) is some(some(added)) and not _rest.has(id) {
          added
        } else {
          (old board.obstacles).get(id)
        }
    }

    invariant only_pins_are_new(@start, board)
    invariant every id, _ in board.labels { (old board.labels).has(id) }

    if edited is some(obstacle) { @place_obstacle(obstacle, edit board) }
  }
}

fn Repair.add_features(edit self, batch: Batch, edit board: Board) {
  proved require @is_under_way(board) and identical(batch, @batch)
  proved require batch.leaves_pins_clear(@start)
  proved require only_pins_are_new(@start, board)
  proved require every id, _ in batch.features { not board.labels.has(id) }
  claim @is_under_way(board) and @loses_nothing(board, old self, old board)
  claim identical(board.obstacles, old board.obstacles)
  claim every id, edited in batch.features { edited is none or @keeps_track_of(id, board) }
  claim only_pins_are_new(@start, board)

  for _, edited in batch.features {
    invariant @is_under_way(board) and @loses_nothing(board, old self, old board)
    invariant identical(board.obstacles, old board.obstacles)
    invariant every id, done in batch.features {
      _rest.has(id) or done is none or @keeps_track_of(id, board)
    }

    invariant only_pins_are_new(@start, board)
    invariant every id, _ in board.labels { not _rest.has(id) }

    feature = edited else continue
    if feature.pin is none {
      @give_turn(feature, :edited, board)
    } else {
      label = Label { feature, placement: feature.pin }
      prove every id, _ in board.labels {
        pins_are_clear(
          batch.feature_after(feature.id, @start),
          batch.feature_after(id, @start),
          board.scales,
        )
      }

      @place(label, :touched, edit board)
    }
  }
}
