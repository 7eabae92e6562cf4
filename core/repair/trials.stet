// A label that has only had a side allowed again is on trial. If it can appear earlier when its
// turn comes, it counts as edited. Otherwise the repair goes on as if it had always had that side.

part of repair

fn Repair.start_trials(edit self, ids: [Id], board: Board) {
  proved require @agrees_with(board) and @is_near_edits(board)
  proved require every id in ids {
    board.labels.get(id) is some(label) and label.feature.pin is none and names_feature(@edits, id)
  }

  proved require every id, label in board.labels { ids.has(id) or has_cause(label, @start, board) }
  claim @is_under_way(board)

  for at, id in ids {
    invariant @agrees_with(board) and @is_near_edits(board)
    invariant every i in 0..at { @turns.waiting.has(ids[i]) }

    trial = Turn { feature: board.labels[id].feature, role: :edited, terms: :trial }
    @turns.add(trial, former_zoom(id, @originals, board))
  }
}

// Says whether a turn is a trial, and this choice passes it.
fn Repair.passes_trial(self, turn: Turn, chosen: Label, board: Board) -> Bool {
  turn.terms is not :firm
    and chosen.placement is some(now)
    and now.first_zoom < former_zoom(chosen.feature.id, @originals, board)
}

// If this choice fails a trial, returns any turn that the label has to fall back on. Without one it
// may as well take the choice, which is to stay where it is.
fn Repair.fallback_for(self, turn: Turn, chosen: Label, board: Board) -> Turn? {
  claim if result is some(fallback) { fallback.feature == turn.feature and turn.terms is not :firm }

  :trial_or(role) = turn.terms else return none
  if @passes_trial(turn, chosen, board) { none } else { Turn { feature: turn.feature, role } }
}

// Once a label has passed its trial, those that were waiting for it choose too.
fn Repair.count_as_edited(edit self, label: Label, board: Board) {
  proved require @is_under_way(board) and @is_in_order(board) and board.has(label)
  proved require label.feature.pin is none and names_feature(@edits, label.feature.id)
  proved require has_placed_none_below(label.feature.importance, @start, board)
  claim @is_under_way(board) and @is_in_order(board) and @loses_nothing(board, old self, board)

  id = label.feature.id
  was = @original(id, board) else return
  prove @is_within(0, id, board)
  proof neighbors_are_a_step_farther(1, was, @edits, @start, board)
  waiting = board.delayed_by(was).filter(other => @original(other.feature.id, board) == other)
  freed = unable_to_push(label, waiting)
  prove every other in freed {
    board.has(other) and @start.has(other) and @is_within(1, other.feature.id, board)
  }

  prove every other in freed { is_in_order(other.feature, @start, board) }
  @give_turns(freed, :touched, board)
  prove every one, turn in @turns.waiting {
    @batch.feature_after(one, @start) == turn.feature and @is_within(turn.role.steps, one, board)
  }
}
