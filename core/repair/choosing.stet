// Lets each label that has a turn choose its place, from the most important to the least.

part of repair

fn Repair.take_turns(edit self, edit board: Board) {
  proved require @is_under_way(board)
  proved require @is_in_order(board)
  proved require @knows_heirs() and every id in @heirs { @keeps_track_of(id, board) }
  claim @is_under_way(board) and @loses_nothing(board, old self, old board)
  claim identical(board.obstacles, old board.obstacles) and @turns.is_empty()

  loop {
    // Turns go by importance, so none disturbs a label that an earlier one placed.
    invariant @is_under_way(board) and @is_in_order(board) and @knows_heirs()

    @skip_idle_turns(board)
    @serve_heirs(edit board)
    turn = @turns.peek() else return
    chosen = @choice_for(turn, board)
    if @later_turn(turn, chosen, board) is some(later) {
      @put_off(later, board)
    } else {
      @take_turn(turn, chosen, edit board)
      if @passes_trial(turn, chosen, board) { @count_as_edited(chosen, board) }
      @renew_offers(chosen, board)
    }
  }
}

// Drops the next turns, for as long as they'd plainly leave their labels where they are.
fn Repair.skip_idle_turns(edit self, board: Board) {
  proved require @is_under_way(board) and @is_in_order(board)
  claim @is_under_way(board) and @is_in_order(board) and @loses_nothing(board, old self, board)

  var lookout = Lookout.new()
  while @turns.peek() is some(turn) and turn.role is :touched {
    invariant @is_under_way(board)
      and @is_in_order(board)
      and @loses_nothing(board, old self, board)
    invariant lookout.watches(board)

    label = board.labels.get(turn.feature.id) else return
    if not lookout.sees_all_blocked(label, :pushing, board) { return }
    _ = @turns.pop()
  }
}

// Returns the turn that a label has to wait for, if it may not take this choice now.
fn Repair.later_turn(self, turn: Turn, chosen: Label, board: Board) -> Turn? {
  proved require chosen.fits(board.scales)
  claim if result is some(later) { later.feature == turn.feature and turn.role.steps == 0 }

  if @fallback_for(turn, chosen, board) is some(fallback) { return fallback }
  if turn.role is :edited and @turns_too_soon(chosen, board) {
    Turn { ..turn, role: :late }
  } else {
    none
  }
}

// Gives the next label this turn in place of the one that it has.
fn Repair.put_off(edit self, later: Turn, board: Board) {
  proved require @is_under_way(board) and @is_in_order(board)
  proved require @turns.peek()?.feature == later.feature and names_feature(@edits, later.feature.id)
  claim @is_under_way(board) and @is_in_order(board) and @loses_nothing(board, old self, board)

  _ = @turns.pop()
  @turns.add(later, former_zoom(later.feature.id, @originals, board))
}

// Moves the next label to the place that it has chosen.
fn Repair.take_turn(edit self, turn: Turn, chosen: Label, edit board: Board) {
  proved require @is_under_way(board) and @is_in_order(board)
  proved require @turns.peek() == turn and chosen.feature == turn.feature
  proved require may_choose(chosen, turn.role, @start, board)
  claim @is_under_way(board) and @loses_nothing(board, old self, old board)
  claim identical(board.obstacles, old board.obstacles) and board.has(chosen)
  claim @is_in_order(board) and has_placed_none_below(chosen.feature.importance, @start, board)

  @lift_next(turn, edit board)
  prove may_choose(chosen, turn.role, @start, board) by { causes_remain(@start, old board, board) }
  @place(chosen, turn.role.next_out(), edit board)
}

// Takes the next label out of the queue, and off the board.
fn Repair.lift_next(edit self, turn: Turn, edit board: Board) {
  proved require @is_under_way(board) and @is_in_order(board) and @turns.peek() == turn
  claim @is_under_way(board) and @is_in_order(board) and @is_next(turn, board)
  claim identical(board.obstacles, old board.obstacles) and builds_on(@start, old board, board)
  claim every _, label in board.labels { (old board).has(label) }
  claim every id: Id {
    if (old self).keeps_track_of(id, old board) {
      @keeps_track_of(id, board) or id == turn.feature.id
    }
  }

  _ = @turns.pop()
  if board.remove_label(turn.feature.id) is some(label) { remember(label, edit @originals) }
  proof causes_remain(@start, old board, board)
  proof distances_remain(@edits, @start, old board, board)
}

// Returns where a label would go, if it had its turn now.
fn Repair.choice_for(self, turn: Turn, board: Board) -> Label {
  proved require @agrees_with(board) and board.scales.suit(turn.feature)
  claim result.feature == turn.feature
  claim if turn.feature.pin is none and turn.feature.has_a_side() {
    may_choose(result, turn.role, @start, board)
  }

  Turn { feature, role, .. } = turn
  former = @original(feature.id, board)?.placement?.position
  placement = choice.choose(board, feature, former, role.manner, @holds_near(feature, board))
  Label { feature, placement }
}

// A hold lasts until its label has had its turn.
fn Repair.holds_near(self, feature: Feature, board: Board) -> List<Hold> {
  proved require @agrees_with(board) and board.scales.suit(feature)
  claim every hold in result {
    @start.has(hold.was) and @turns.waiting.has(hold.was.feature.id)
  }

  @vacated.near(feature, feature.min_zoom).filter_map(id => {
    turn = try @turns.waiting.get(id)
    Hold.of(try @original(id, board), turn.feature)
  })
}
