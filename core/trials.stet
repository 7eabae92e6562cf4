// A label that has only had a side allowed again is on trial. If it can appear earlier when its
// turn comes, it counts as edited. Otherwise the repair goes on as if it had always had that side.

part of repair

fn Repair.start_trials(edit self, ids: [Id], board: Board) {
  proved require @agrees_with(board) and @is_near_edits(board)
  proved require every id in ids {
    board.labels.get(id) is some(label) and label.feature.pin is none and names_feature(@edits, id)
  }

  proved require every id, label in board.labels { ids.has(id) or has_cause(label, @start, board) }
  claim @is_under_way(board)

  labels = ids.map(id => board.labels[id])
  @give_turns(labels, :edited, board)
  prove every at, id in ids { labels[at].feature.id == id and @turns.waiting.has(id) }
  for id in ids {
    invariant @knows_edits()

    @trials[id] = none
  }
}

// If this choice fails a label's trial, returns any turn that it's been given for another reason.
// Without one it may as well take the choice, which is to stay where it is.
fn Repair.fallback_for(self, chosen: Label, board: Board) -> Turn? {
  claim if result is some(turn) {
    turn.feature == chosen.feature and @trials.has(turn.feature.id)
  }

  some(some(ring)) = @trials.get(chosen.feature.id) else return none
  if @appears_earlier(chosen, board) { none } else { Turn { feature: chosen.feature, ring } }
}

// If a label has just passed its trial, those that were waiting for it choose too.
fn Repair.end_trial(edit self, label: Label, board: Board) {
  proved require @is_under_way(board) and @is_in_order(board) and board.has(label)
  proved require label.feature.pin is none
  proved require has_placed_none_below(label.feature.importance, @start, board)
  claim @is_under_way(board) and @is_in_order(board) and @loses_nothing(board, old self, board)

  id = label.feature.id
  if @trials.swap_remove(id) is none or not @appears_earlier(label, board) { return }

  was = @original(id, board) else return
  prove @is_within(0, id, board)
  proof neighbors_are_a_step_farther(1, was, @edits, @start, board)
  waiting = board.delayed_by(was).filter(other => @original(other.feature.id, board) == other)
  freed = unable_to_push(label, waiting)
  prove every other in freed {
    board.has(other) and @start.has(other) and @is_within(1, other.feature.id, board)
  }

  prove every other in freed { is_in_order(other.feature, @start, board) }
  @give_turns(freed, :touched, board)
}

fn Repair.appears_earlier(self, label: Label, board: Board) -> Bool {
  label.placement is some(now) and now.first_zoom < former_zoom(label.feature.id, @originals, board)
}
