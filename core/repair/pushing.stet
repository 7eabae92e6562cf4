// Puts labels and obstacles on the board, and gives a turn to each label that they push off.

part of repair

// `role` is for the labels that this one pushes.
fn Repair.place(edit self, label: Label, role: Role, edit board: Board) {
  proved require @is_under_way(board) and not board.labels.has(label.feature.id)
  proved require @batch.feature_after(label.feature.id, @start) == label.feature
  proved require label.is_valid() and label.fits(board.scales)
  proved require board.has_no_obstacle_to(label) and has_cause(label, @start, board)

  // It pushes no pin, and nothing that this repair has placed.
  proved require every _, other in board.labels {
    (other.feature.pin is none and @start.has(other))
      or Occupant.label(other).is_clear_of(label, board.scales)
  }

  // If it pushes anything, `role` is the next one out from its own.
  proved require role.steps > 0
  proved require @is_within(role.steps - 1, label.feature.id, board)
    or every _, other in board.labels { Occupant.label(other).is_clear_of(label, board.scales) }

  claim @is_under_way(board) and @loses_nothing(board, old self, old board)
  claim identical(board.obstacles, old board.obstacles) and board.has(label)
  claim builds_on(@start, old board, board)
  claim every _, now in board.labels { now == label or (old board).has(now) }
  claim every id, turn in @turns.waiting {
    turn.continues((old @turns.waiting).get(id))
      or ((old board.labels).get(id) is some(pushed)
        and not Occupant.label(pushed).is_clear_of(label, board.scales))
  }

  prove every _, other in board.labels {
    if Occupant.label(other).is_clear_of(label, board.scales) {
      Occupant.label(label).is_clear_of(other, board.scales)
    }
  }

  displaced = board.add_label(label)
  @requeue(displaced, role, board)

  proof pushing_keeps_causes(old self, old board, self, board)
  proof distances_remain(@edits, @start, old board, board)
  proof neighbors_are_a_step_farther(role.steps, label, @edits, @start, board)
  proof pushed_labels_are_near(:label(label), displaced, role, self, board)
}

fn Repair.place_obstacle(edit self, obstacle: Obstacle, edit board: Board) {
  proved require @is_under_way(board) and @batch.obstacles.get(obstacle.id) == some(obstacle)
  proved require only_pins_are_new(@start, board)
  proved require not board.obstacles.has(obstacle.id)
  claim @is_under_way(board) and @loses_nothing(board, old self, old board)
  claim only_pins_are_new(@start, board)
  claim every id, _ in board.labels { (old board.labels).has(id) }

  displaced = board.add_obstacle(obstacle)
  @requeue(displaced, :touched, board)

  proof pushing_keeps_causes(old self, old board, self, board)
  proof distances_remain(@edits, @start, old board, board)

  // What it pushes is a neighbor of the edit itself.
  proof an_obstacle_is_one_step(obstacle, @edits, @start, board)
  proof pushed_labels_are_near(:obstacle(obstacle), displaced, :touched, self, board)
}

fn Repair.requeue(edit self, displaced: [Label], role: Role, board: Board) {
  proved require every label in displaced { label.feature.pin is none and label.fits(board.scales) }
  proved require every label in displaced { @start.has(label) }
  proved require @vacated.levels() == board.scales.count() and @knows_removals()
  claim @vacated.levels() == board.scales.count() and @knows_removals()
  claim keeps_turns(@turns, old @turns)
  claim every label in displaced { @turns.waiting.has(label.feature.id) }
  claim every id, turn in @turns.waiting {
    (old @turns.waiting).has(id)
      or ((turn.role == role or @is_within(turn.role.steps, id, board))
        and any label in displaced { label.feature == turn.feature })
  }

  claim every id, _ in old @originals { @originals.has(id) }
  claim every label in displaced { @originals.has(label.feature.id) }
  claim every id, was in @originals {
    if (old @originals).has(id) {
      was == (old @originals)[id]
    } else {
      was is some(label) and label.feature.id == id and displaced.has(label)
    }
  }

  for label in displaced {
    remember(label, edit @originals)
    @vacated.add(label)
  }

  for at, label in displaced {
    invariant keeps_turns(@turns, old @turns)
    invariant every i in 0..at { @turns.waiting.has(displaced[i].feature.id) }
    invariant every id, turn in @turns.waiting {
      (old @turns.waiting).has(id)
        or ((turn.role == role or @is_within(turn.role.steps, id, board))
          and any one in displaced { one.feature == turn.feature })
    }

    @give_turn(label.feature, @role_once_pushed(label, role, proof_only(board)), board)
  }
}

// A label that a removed obstacle delayed is touched, whatever pushes it. It may have no turn yet,
// since other obstacles left it no side on which to appear earlier.
fn Repair.role_once_pushed(self, label: Label, role: Role, board: ProofOnly<Board>) -> Role {
  proved require @knows_removals() and @start.has(label)
  claim result == role or (result is :touched and @is_within(1, label.feature.id, board))

  removed = @removed_obstacles else return role
  proof removed_obstacles_are_one_step(removed, @edits, @start, board)
  if removed.obstacles_delay_any_side(label) { :touched } else { role }
}
