// A label that has only had a side allowed again is on trial. If it can appear earlier when its
// turn comes, it counts as edited. Otherwise the repair goes on as if it had always had that side.

part of repair

fn Repair.start_trials(edit self, ids: [Id], board: Board) {
  for id in ids {
    @give_turn(board.labels[id].feature, :edited, board)
    @trials[id] = none
  }
}

// If this choice fails a label's trial, returns any turn that it's been given for another reason.
// Without one it may as well take the choice, which is to stay where it is.
fn Repair.fallback_for(self, chosen: Label, board: Board) -> Turn? {
  some(some(ring)) = @trials.get(chosen.feature.id) else return none
  if @appears_earlier(chosen, board) { none } else { Turn { feature: chosen.feature, ring } }
}

// If the label that has just chosen was on trial and has moved, those that waited for it choose
// too.
fn Repair.end_trial(edit self, label: Label, board: Board) {
  id = label.feature.id
  if @trials.swap_remove(id) is none or not @appears_earlier(label, board) { return }

  was = @original(id, board) else return
  waiting =
    board.held_back_by(:label(was)).filter(other => @original(other.feature.id, board) == other)
  @give_turns(freed_by(was, waiting), :touched, board)
}

fn Repair.appears_earlier(self, label: Label, board: Board) -> Bool {
  label.placement is some(now) and now.first_zoom < @former_zoom(label.feature.id, board)
}
