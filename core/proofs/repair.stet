// Why a repair makes each edit, stays local, and leaves no label hidden for nothing.

part of repair

// What holds until the last label has chosen its place.
spec fn Repair.is_under_way(self, board: Board) -> Bool {
  @agrees_with(board) and @hides_for_cause(board) and @is_near_edits(board)
}

spec fn Repair.is_near_edits(self, board: Board) -> Bool {
  @knows_removals()
    and (every id, turn in @turns.waiting { @is_within(turn.role.steps, id, board) })
    and every id, _ in @originals { @is_within(2, id, board) }
}

spec fn Repair.knows_removals(self) -> Bool {
  if @removed_obstacles is some(removed) { are_all_named(removed, @edits, @start) }
}

spec fn are_all_named(removed: Board, edits: [Edit], start: Board) -> Bool {
  identical(removed.scales, start.scales)
    and every _, obstacle in removed.obstacles { names_obstacle(edits, obstacle, start) }
}

proof fn removed_obstacles_are_one_step(removed: Board, edits: [Edit], start: Board, now: Board) {
  require are_all_named(removed, edits, start)

  claim every id, label in start.labels {
    if removed.has_obstacle_beside(label.feature) { is_within_steps(1, id, edits, start, now) }
  }
}

spec fn Repair.is_within(self, steps: Int, id: Id, board: Board) -> Bool {
  is_within_steps(steps, id, @edits, @start, board)
}

// The board and the turns have only what the batch should leave.
spec fn Repair.agrees_with(self, board: Board) -> Bool {
  identical(board.scales, @start.scales)
    and @vacated.levels() == board.scales.count()
    and @batch.is_well_formed(board.scales)
    and @batch.comes_from(@edits, @start)
    and has_originals(@originals, @start, board)
    and (every id, _ in @batch.features { @originals.has(id) })
    and (every id, label in board.labels { @batch.feature_after(id, @start) == label.feature })
    and every id, turn in @turns.waiting { @batch.feature_after(id, @start) == turn.feature }
}

spec fn Repair.keeps_track_of(self, id: Id, board: Board) -> Bool {
  board.labels.has(id) or @turns.waiting.has(id)
}

spec fn Repair.loses_nothing(self, board: Board, earlier: Repair, was: Board) -> Bool {
  every id: Id {
    if earlier.keeps_track_of(id, was) { @keeps_track_of(id, board) }
  }
}

// The batch leaves this label on the sheet, and edits it or a neighbor.
spec fn Repair.may_inherit(self, id: Id) -> Bool {
  @batch.feature_after(id, @start) is not none and @is_within(1, id, @start)
}

spec fn Repair.knows_heirs(self) -> Bool {
  (every id in @heirs { @may_inherit(id) }) and every id, heir in @offers.waiting {
    @heirs.has(id) and @batch.feature_after(id, @start) == heir
  }
}

spec fn Repair.hides_for_cause(self, board: Board) -> Bool {
  every id, label in board.labels { @turns.waiting.has(id) or has_cause(label, @start, board) }
}

// Only labels that were there at the start have been taken off.
spec fn builds_on(start: Board, was: Board, now: Board) -> Bool {
  identical(was.scales, now.scales)
    and (every _, label in was.labels { start.has(label) or now.has(label) })
    and every id, obstacle in was.obstacles { now.obstacles.get(id) == obstacle }
}

spec fn only_pins_are_new(start: Board, board: Board) -> Bool {
  every _, label in board.labels { start.has(label) or label.feature.pin is not none }
}

// A turn for this feature can't disturb a label that the repair has already placed.
spec fn is_in_order(feature: Feature, start: Board, board: Board) -> Bool {
  every id, label in board.labels {
    start.has(label)
      or label.feature.pin is not none
      or (id != feature.id and label.feature.importance >= feature.importance)
  }
}

spec fn Repair.is_in_order(self, board: Board) -> Bool {
  every _, turn in @turns.waiting { is_in_order(turn.feature, @start, board) }
}

proof fn causes_remain(start: Board, was: Board, now: Board) {
  require builds_on(start, was, now), identical(start.scales, was.scales)

  claim every label: Label {
    if has_cause(label, start, was) { has_cause(label, start, now) }
  }
}

proof fn causes_outlast_obstacles(gone: Board, start: Board, was: Board, now: Board) {
  require identical(was.scales, now.scales), identical(was.labels, now.labels)
  require every id, obstacle in was.obstacles {
    gone.obstacles.get(id) == obstacle or now.obstacles.get(id) == obstacle
  }

  claim every _, label in now.labels {
    if has_cause(label, start, was)
        and (every _, obstacle in gone.obstacles {
          Occupant.obstacle(obstacle).lets_advance(label, now.scales)
        }) {
      has_cause(label, start, now)
    }
  }
}

proof fn gaps_are_a_step_farther(originals: Originals, edits: [Edit], start: Board, now: Board) {
  require every id, was in originals {
    was == start.labels.get(id) and is_within_steps(2, id, edits, start, now)
  }

  claim every id, label in start.labels {
    if is_beside_any(originals, label.feature, start.scales) {
      is_within_steps(3, id, edits, start, now)
    }
  }
}

proof fn advancing_keeps_causes(was: Board, now: Board) {
  require only_advances(was, now)

  claim every start: Board {
    every label: Label {
      if has_cause(label, start, was) { has_cause(label, start, now) }
    }
  }

  advancing_frees_nothing(was, now)
}

spec fn has_placed_none_below(importance: Int, start: Board, board: Board) -> Bool {
  every _, label in board.labels {
    start.has(label) or label.feature.pin is not none or label.feature.importance >= importance
  }
}

// The label would push only lesser automatic ones, if any, and isn't hidden for nothing.
spec fn may_choose(label: Label, role: Role, start: Board, board: Board) -> Bool {
  label.is_valid()
    and label.fits(board.scales)
    and board.has_no_obstacle_to(label)
    and has_cause(label, start, board)
    and every _, other in board.labels {
      (role is not :outer
          and other.feature.pin is none
          and other.feature.importance < label.feature.importance)
        or Occupant.label(other).is_clear_of(label, board.scales)
    }
}

spec fn Repair.is_next(self, turn: Turn, board: Board) -> Bool {
  turn.feature.pin is none
    and not board.labels.has(turn.feature.id)
    and @batch.feature_after(turn.feature.id, @start) == turn.feature
    and is_in_order(turn.feature, @start, board)
    and @is_within(turn.role.steps, turn.feature.id, board)
    and every id, other in @turns.waiting {
      id != turn.feature.id and other.feature.importance <= turn.feature.importance
    }
}

proof fn distances_remain(edits: [Edit], start: Board, was: Board, now: Board) {
  require keeps_placed(start, was, now)

  claim every steps in 0..4 {
    every more in steps..4 {
      every id: Id {
        if is_within_steps(steps, id, edits, start, was) {
          is_within_steps(more, id, edits, start, now)
        }
      }
    }
  } by {
    chains_remain(steps, more, id, edits, start, was, now)
  }
}

proof fn pushing_keeps_causes(earlier: Repair, was: Board, repair: Repair, now: Board) {
  require earlier.hides_for_cause(was), identical(repair.start, earlier.start)
  require builds_on(repair.start, was, now), identical(repair.start.scales, was.scales)
  require every id, _ in earlier.turns.waiting { repair.turns.waiting.has(id) }
  require every _, label in now.labels { was.has(label) or has_cause(label, repair.start, was) }

  claim repair.hides_for_cause(now)

  causes_remain(repair.start, was, now)
}

proof fn pushed_labels_are_near(
  pusher: Occupant,
  pushed: [Label],
  role: Role,
  repair: Repair,
  board: Board,
) {
  require every label in pushed {
    label.is_valid()
      and label.feature.pin is none
      and not pusher.is_clear_of(label, board.scales)
      and if pusher.is_neighbor_of(label.feature, board.scales) {
        repair.is_within(role.steps, label.feature.id, board)
      }
  }

  claim every label in pushed { repair.is_within(role.steps, label.feature.id, board) }
  claim every label in pushed { repair.is_within(2, label.feature.id, board) }

  distances_remain(repair.edits, repair.start, board, board)
}
