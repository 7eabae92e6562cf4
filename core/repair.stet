// Makes a batch of edits, and mends the labels around them.
//
// If every label could push less important ones, a single edit could run across the sheet like
// falling dominoes. So a label's right to push depends on how many steps it is from the edit.
// Whatever room is left over goes to labels that can use it without moving, which frees no more
// room. So the repair ends three steps from the edit at most.

part heirs, trials, proofs/repair

import ./amendments { allows_a_side, amending_leaves_no_gaps, amends, chains_were_there }
import ./board { Board }
import ./choice
import ./edits { Batch, Edit, names_feature, names_obstacle, pins_are_clear }
import ./features { Feature, Id, Obstacle, Placement, Position, Side }
import ./gaps { advancing_frees_nothing, has_cause, is_beside_any, only_advances, only_fills_gaps }
import ./holds { Hold, Vacated }
import ./locality {
  an_obstacle_is_one_step, chains_remain, is_within_steps, keeps_placed,
  neighbors_are_a_step_farther,
}
import ./lookout { Lookout, freed_by_obstacles, freed_by_label }
import ./occupants { Label, Occupant }
import ./options { Options }
import ./originals { Originals, former_zoom, has_originals, original_of, remember }
import ./queue { Queue }
import ./turns { Role, Turn, extends, keeps_turns }

type Repair {
  // A label only pushes those that are less important, so none is pushed once it has had its turn.
  turns: Queue<Turn> = Queue.new(),
  // Each label that has been edited or taken off the board, as it was before the batch.
  originals: Originals = Map(),
  vacated: Vacated,
  // A board of just the obstacles that the batch has removed or replaced.
  removed_obstacles: Board? = none,
  // The labels that were waiting for one that's been removed or moved.
  heirs: Set<Id> = Set(),
  // The heirs that may have more room than when they last looked.
  offers: Queue<Feature> = Queue.new(),
  // The labels whose holds have been in an heir's way.
  contested: Set<Id> = Set(),
  // The board before the repair, and what was asked of it.
  start: ProofOnly<Board>,
  batch: ProofOnly<Batch>,
  edits: ProofOnly<List<Edit>>,
}

// Returns each label that may have changed, as it was before.
pub fn apply(take batch: Batch, edits: ProofOnly<List<Edit>>, edit board: Board) -> Originals {
  proved require batch.comes_from(edits, board)
  proved require batch.is_well_formed(board.scales) and batch.leaves_pins_clear(board)
  proved require board.has_no_gaps()
  claim board.has_no_gaps() and identical(board.scales, old board.scales)
  claim has_originals(result, old board, board)
  claim every id, _ in result { is_within_steps(3, id, edits, old board, board) }
  claim every id: Id {
    board.labels.get(id)?.feature == batch.feature_after(id, old board)
  }

  claim every id: Id {
    board.obstacles.get(id) == batch.obstacle_after(id, old board)
  }

  claim if is_quiet(old batch, old board) {
    every id: Id {
      board.labels.get(id)?.placement == (old board.labels).get(id)?.placement
    }
  }

  amended = amendments.make(edit batch, edit board)
  on_trial = amendments.allowing_sides(amended, board)

  spec start = board
  proof amending_leaves_no_gaps(amended, old board, start)
  prove every id: Id {
    batch.feature_after(id, start) == (old batch).feature_after(id, old board)
  }

  prove every id, _ in amended { names_feature(edits, id) }
  prove if is_quiet(old batch, old board) { batch.is_empty() and on_trial.is_empty() }
  var originals = run(batch, on_trial, edits, edit board)
  prove every id, _ in originals { is_within_steps(3, id, edits, old board, board) } by {
    chains_were_there(3, id, edits, amended, old board, start, board)
  }

  spec repaired = originals
  for id, was in amended {
    invariant every one: Id {
      originals.get(one)
        == if amended.has(one) and not _rest.has(one) {
          some(amended.get(one))
        } else {
          repaired.get(one)
        }
    }

    originals[id] = was
  }

  originals
}

// The batch has only amendments, and none of them allows a side.
pub spec fn is_quiet(batch: Batch, board: Board) -> Bool {
  batch.obstacles.is_empty()
    and batch.reconsidered.is_empty()
    and every id, edited in batch.features {
      amends(batch, id, board)
        and edited is some(feature)
        and not allows_a_side(board.labels[id].feature, feature)
    }
}

// Does the rest of `apply`, once the amendments have been made.
fn run(batch: Batch, on_trial: [Id], edits: ProofOnly<List<Edit>>, edit board: Board) -> Originals {
  proved require batch.comes_from(edits, board)
  proved require batch.is_well_formed(board.scales) and batch.leaves_pins_clear(board)
  proved require every id, label in board.labels { on_trial.has(id) or board.is_settled(label) }
  proved require every id in on_trial {
    board.labels.get(id) is some(label)
      and label.feature.pin is none
      and not batch.features.has(id)
      and names_feature(edits, id)
  }

  claim board.has_no_gaps() and identical(board.scales, old board.scales)
  claim has_originals(result, old board, board)
  claim every id, _ in result { is_within_steps(3, id, edits, old board, board) }
  claim every id: Id {
    board.labels.get(id)?.feature == batch.feature_after(id, old board)
  }

  claim every id: Id {
    board.obstacles.get(id) == batch.obstacle_after(id, old board)
  }

  claim if batch.is_empty() and on_trial.is_empty() { identical(board, old board) }

  if batch.is_empty() and on_trial.is_empty() { return Map() }

  var repair = Repair.new(batch, edits, edit board)
  repair.start_trials(on_trial, board)
  repair.reconsider(batch, board)
  repair.free_neighbors(batch, board)
  repair.name_edited_heirs(batch, board)
  repair.remove_obstacles(batch, edit board)
  repair.add_obstacles(batch, edit board)
  repair.add_features(batch, edit board)
  repair.take_turns(edit board)
  repair.fill_gaps(edit board)
  repair.originals
}

// Takes the edited labels off the board.
fn Repair.new(batch: Batch, edits: ProofOnly<List<Edit>>, edit board: Board) -> Repair {
  proved require batch.is_well_formed(board.scales) and batch.comes_from(edits, board)
  claim identical(result.start, old board) and identical(result.batch, batch)
  claim identical(result.edits, edits)
  claim result.agrees_with(board) and result.is_near_edits(board)
  claim identical(board.obstacles, old board.obstacles)
  claim every _, label in board.labels {
    (old board).has(label)
      and if (old board).is_settled(label) { has_cause(label, old board, board) }
  }

  claim every id, _ in old board.labels { batch.features.has(id) or board.labels.has(id) }
  claim every id, _ in batch.features { not board.labels.has(id) }
  claim only_pins_are_new(old board, board) and result.knows_heirs()

  var repair = Repair {
    vacated: Vacated.new(board.scales),
    start: proof_only(board),
    batch: proof_only(batch),
    edits,
  }

  for id, _ in batch.features {
    invariant identical(board.scales, old board.scales)
      and identical(board.obstacles, old board.obstacles)
    invariant every other: Id {
      board.labels.get(other)
        == if batch.features.has(other) and not _rest.has(other) {
          none
        } else {
          (old board.labels).get(other)
        }
    }

    invariant every other: Id {
      repair.originals.has(other) == (batch.features.has(other) and not _rest.has(other))
    }

    invariant every other, was in repair.originals { was == (old board.labels).get(other) }
    invariant repair.vacated.levels() == board.scales.count()

    original = board.remove_label(id)
    repair.originals[id] = original
    if original is some(label) { repair.vacated.add(label) }
  }

  prove every _, label in old board.labels {
    if (old board).is_settled(label) { has_cause(label, old board, old board) }
  }

  proof causes_remain(old board, old board, board)
  prove every id, _ in batch.features { repair.is_within(2, id, board) }
  repair
}

fn Repair.reconsider(edit self, batch: Batch, board: Board) {
  proved require @is_under_way(board) and identical(batch, @batch)
  claim @is_under_way(board)

  for id in batch.reconsidered {
    invariant @is_under_way(board)

    // One that's off the board has been edited or removed.
    if board.labels.get(id) is some(label) { @give_turn(label.feature, :edited, board) }
  }
}

// Gives a turn to each label that was waiting for an edited one.
fn Repair.free_neighbors(edit self, batch: Batch, board: Board) {
  proved require @is_under_way(board) and identical(batch, @batch)
  proved require @knows_heirs() and every id, _ in batch.features { not board.labels.has(id) }
  claim @is_under_way(board) and @knows_heirs()

  for id, edited in batch.features {
    invariant @is_under_way(board) and @knows_heirs()

    gone = @original(id, board) else continue
    prove @is_within(0, id, board)
    proof neighbors_are_a_step_farther(1, gone, @edits, @start, board)
    proof neighbors_are_a_step_farther(1, gone, @edits, @start, @start)

    waiting = board.delayed_by(gone)
    @give_turns(unable_to_push(gone, waiting), :touched, board)
    if has_left(gone, edited) { @name_heirs(gone, waiting, board) }
  }
}

// A village's going is no reason for a city to move.
fn unable_to_push(gone: Label, waiting: [Label]) -> List<Label> {
  claim every label in result {
    waiting.has(label) and not choice.outranks(label.feature, gone.feature)
  }

  waiting.filter(label => not choice.outranks(label.feature, gone.feature))
}

fn Repair.remove_obstacles(edit self, batch: Batch, edit board: Board) {
  proved require @is_under_way(board) and identical(batch, @batch)
  proved require identical(board.obstacles, @start.obstacles)
  claim @is_under_way(board) and identical(board.labels, old board.labels)
  claim every id: Id {
    board.obstacles.get(id)
      == if batch.obstacles.has(id) { none } else { (old board.obstacles).get(id) }
  }

  if batch.obstacles.is_empty() { return }

  var gone = Board.new(board.scales)
  for id, _ in batch.obstacles {
    invariant identical(board.labels, old board.labels)
      and identical(board.scales, old board.scales)
    invariant identical(gone.scales, board.scales)
    invariant every other: Id {
      gone.obstacles.get(other)
        == if board.obstacles.has(other) { none } else { (old board.obstacles).get(other) }
    }

    invariant every other: Id {
      board.obstacles.get(other)
        == if batch.obstacles.has(other) and not _rest.has(other) {
          none
        } else {
          (old board.obstacles).get(other)
        }
    }

    if board.remove_obstacle(id) is some(obstacle) { _ = gone.add_obstacle(obstacle) }
  }

  proof causes_outlast_obstacles(gone, @start, old board, board)
  proof distances_remain(@edits, @start, old board, board)
  proof removed_obstacles_are_one_step(gone, @edits, @start, board)

  @give_turns(freed_by_obstacles(gone, board), :touched, board)
  @removed_obstacles = gone
}

fn Repair.add_obstacles(edit self, batch: Batch, edit board: Board) {
  proved require @is_under_way(board) and identical(batch, @batch)
  proved require only_pins_are_new(@start, board)
  proved require every id, _ in batch.obstacles { not board.obstacles.has(id) }
  claim @is_under_way(board) and @loses_nothing(board, old self, old board)
  claim every id: Id {
    board.obstacles.get(id)
      == if batch.obstacles.get(id) is some(some(obstacle)) {
        obstacle
      } else {
        (old board.obstacles).get(id)
      }
  }

  claim only_pins_are_new(@start, board)
  claim every id, _ in board.labels { (old board.labels).has(id) }

  for _, edited in batch.obstacles {
    invariant @is_under_way(board) and @loses_nothing(board, old self, old board)
    invariant every id: Id {
      board.obstacles.get(id)
        == if batch.obstacles.get(id) is some(some(added)) and not _rest.has(id) {
          added
        } else {
          (old board.obstacles).get(id)
        }
    }

    invariant only_pins_are_new(@start, board)
    invariant every id, _ in board.labels { (old board.labels).has(id) }

    if edited is some(obstacle) { @place_obstacle(obstacle, edit board) }
  }
}

fn Repair.add_features(edit self, batch: Batch, edit board: Board) {
  proved require @is_under_way(board) and identical(batch, @batch)
  proved require batch.leaves_pins_clear(@start)
  proved require only_pins_are_new(@start, board)
  proved require every id, _ in batch.features { not board.labels.has(id) }
  claim @is_under_way(board) and @loses_nothing(board, old self, old board)
  claim identical(board.obstacles, old board.obstacles)
  claim every id, edited in batch.features { edited is none or @keeps_track_of(id, board) }
  claim only_pins_are_new(@start, board)

  for _, edited in batch.features {
    invariant @is_under_way(board) and @loses_nothing(board, old self, old board)
    invariant identical(board.obstacles, old board.obstacles)
    invariant every id, done in batch.features {
      _rest.has(id) or done is none or @keeps_track_of(id, board)
    }

    invariant only_pins_are_new(@start, board)
    invariant every id, _ in board.labels { not _rest.has(id) }

    feature = edited else continue
    if feature.pin is none {
      @give_turn(feature, :edited, board)
    } else {
      label = Label { feature, placement: feature.pin }
      prove every id, _ in board.labels {
        pins_are_clear(
          batch.feature_after(feature.id, @start),
          batch.feature_after(id, @start),
          board.scales,
        )
      }

      @place(label, :touched, edit board)
    }
  }
}

fn Repair.take_turns(edit self, edit board: Board) {
  proved require @is_under_way(board)
  proved require @is_in_order(board)
  proved require @knows_heirs() and every id in @heirs { @keeps_track_of(id, board) }
  claim @is_under_way(board) and @loses_nothing(board, old self, old board)
  claim identical(board.obstacles, old board.obstacles) and @turns.is_empty()

  loop {
    // Turns go by importance, so none disturbs a label that an earlier one placed.
    invariant @is_under_way(board) and @is_in_order(board) and @knows_heirs()

    @skip_idle_turns(board)
    @serve_heirs(edit board)
    turn = @turns.peek() else return
    chosen = @choice_for(turn, board)
    if @later_turn(turn, chosen, board) is some(later) {
      @put_off(later, board)
    } else {
      @take_turn(turn, chosen, edit board)
      if @passes_trial(turn, chosen, board) { @count_as_edited(chosen, board) }
      @renew_offers(chosen, board)
    }
  }
}

// Drops the next turns, for as long as they'd plainly leave their labels where they are.
fn Repair.skip_idle_turns(edit self, board: Board) {
  proved require @is_under_way(board) and @is_in_order(board)
  claim @is_under_way(board) and @is_in_order(board) and @loses_nothing(board, old self, board)

  var lookout = Lookout.new()
  while @turns.peek() is some(turn) and turn.role is :touched {
    invariant @is_under_way(board)
      and @is_in_order(board)
      and @loses_nothing(board, old self, board)
    invariant lookout.watches(board)

    label = board.labels.get(turn.feature.id) else return
    if not lookout.sees_all_blocked(label, :pushing, board) { return }
    _ = @turns.pop()
  }
}

// Returns the turn that a label has to wait for, if it may not take this choice now.
fn Repair.later_turn(self, turn: Turn, chosen: Label, board: Board) -> Turn? {
  proved require chosen.fits(board.scales)
  claim if result is some(later) { later.feature == turn.feature and turn.role.steps == 0 }

  if @fallback_for(turn, chosen, board) is some(fallback) { return fallback }
  if turn.role is :edited and @turns_too_soon(chosen, board) {
    Turn { ..turn, role: :late }
  } else {
    none
  }
}

// Gives the next label this turn in place of the one that it has.
fn Repair.put_off(edit self, later: Turn, board: Board) {
  proved require @is_under_way(board) and @is_in_order(board)
  proved require @turns.peek()?.feature == later.feature and names_feature(@edits, later.feature.id)
  claim @is_under_way(board) and @is_in_order(board) and @loses_nothing(board, old self, board)

  _ = @turns.pop()
  @turns.add(later, former_zoom(later.feature.id, @originals, board))
}

// Moves the next label to the place that it has chosen.
fn Repair.take_turn(edit self, turn: Turn, chosen: Label, edit board: Board) {
  proved require @is_under_way(board) and @is_in_order(board)
  proved require @turns.peek() == turn and chosen.feature == turn.feature
  proved require may_choose(chosen, turn.role, @start, board)
  claim @is_under_way(board) and @loses_nothing(board, old self, old board)
  claim identical(board.obstacles, old board.obstacles) and board.has(chosen)
  claim @is_in_order(board) and has_placed_none_below(chosen.feature.importance, @start, board)

  @lift_next(turn, edit board)
  prove may_choose(chosen, turn.role, @start, board) by { causes_remain(@start, old board, board) }
  @place(chosen, turn.role.next_out(), edit board)
}

// Takes the next label out of the queue, and off the board.
fn Repair.lift_next(edit self, turn: Turn, edit board: Board) {
  proved require @is_under_way(board) and @is_in_order(board) and @turns.peek() == turn
  claim @is_under_way(board) and @is_in_order(board) and @is_next(turn, board)
  claim identical(board.obstacles, old board.obstacles) and builds_on(@start, old board, board)
  claim every _, label in board.labels { (old board).has(label) }
  claim every id: Id {
    if (old self).keeps_track_of(id, old board) {
      @keeps_track_of(id, board) or id == turn.feature.id
    }
  }

  _ = @turns.pop()
  if board.remove_label(turn.feature.id) is some(label) { remember(label, edit @originals) }
  proof causes_remain(@start, old board, board)
  proof distances_remain(@edits, @start, old board, board)
}

// Returns where a label would go, if it had its turn now.
fn Repair.choice_for(self, turn: Turn, board: Board) -> Label {
  proved require @agrees_with(board) and board.scales.suit(turn.feature)
  claim result.feature == turn.feature
  claim if turn.feature.pin is none and turn.feature.has_a_side() {
    may_choose(result, turn.role, @start, board)
  }

  Turn { feature, role, .. } = turn
  former = @original(feature.id, board)?.placement?.position
  placement = choice.choose(board, feature, former, role.manner, @holds_near(feature, board))
  Label { feature, placement }
}

// A hold lasts until its label has had its turn.
fn Repair.holds_near(self, feature: Feature, board: Board) -> List<Hold> {
  proved require @agrees_with(board) and board.scales.suit(feature)
  claim every hold in result {
    @start.has(hold.was) and @turns.waiting.has(hold.was.feature.id)
  }

  @vacated.near(feature, feature.min_zoom).filter_map(id => {
    turn = try @turns.waiting.get(id)
    Hold.of(try @original(id, board), turn.feature)
  })
}

// Hands out the room that's left over. That's a step farther than any label that has moved.
fn Repair.fill_gaps(edit self, edit board: Board) {
  proved require @is_under_way(board) and @turns.is_empty()
  claim board.has_no_gaps() and only_fills_gaps(old board, board)
  claim has_originals(@originals, @start, board)
  claim every id, _ in @originals { @is_within(3, id, board) }

  gaps.fill([], edit @originals, @start, edit board)
  proof distances_remain(@edits, @start, old board, board)
  proof gaps_are_a_step_farther(old @originals, @edits, @start, board)
}

// Lets a label appear earlier, in room that's free and isn't held.
fn Repair.advance(edit self, label: Label, holds: [Hold], edit board: Board) {
  proved require @agrees_with(board) and board.has(label) and label.feature.pin is none
  proved require every hold in holds { @start.has(hold.was) }
  claim @agrees_with(board) and @loses_nothing(board, old self, old board)
  claim only_advances(old board, board)
  claim every id, _ in @originals { (old @originals).has(id) or id == label.feature.id }
  claim every id, now in board.labels { id == label.feature.id or (old board).has(now) }
  claim board.labels.get(label.feature.id) is some(now)
    and (if holds.is_empty() { (old board).is_settled(now) })
    and (now == label or has_cause(now, @start, old board))

  if gaps.advance(label, holds, edit board) { remember(label, edit @originals) }
}

// Puts a label on the board, and gives a turn to each that it pushes off.
fn Repair.place(edit self, label: Label, role: Role, edit board: Board) {
  proved require @is_under_way(board) and not board.labels.has(label.feature.id)
  proved require @batch.feature_after(label.feature.id, @start) == label.feature
  proved require label.is_valid() and label.fits(board.scales)
  proved require board.has_no_obstacle_to(label) and has_cause(label, @start, board)

  // It pushes no pin, and nothing that this repair has placed.
  proved require every _, other in board.labels {
    (other.feature.pin is none and @start.has(other))
      or Occupant.label(other).is_clear_of(label, board.scales)
  }

  // If it pushes anything, `role` is the next one out from its own.
  proved require role.steps > 0
  proved require @is_within(role.steps - 1, label.feature.id, board)
    or every _, other in board.labels { Occupant.label(other).is_clear_of(label, board.scales) }

  claim @is_under_way(board) and @loses_nothing(board, old self, old board)
  claim identical(board.obstacles, old board.obstacles) and board.has(label)
  claim builds_on(@start, old board, board)
  claim every _, now in board.labels { now == label or (old board).has(now) }
  claim every id, turn in @turns.waiting {
    turn.continues((old @turns.waiting).get(id))
      or ((old board.labels).get(id) is some(pushed)
        and not Occupant.label(pushed).is_clear_of(label, board.scales))
  }

  prove every _, other in board.labels {
    if Occupant.label(other).is_clear_of(label, board.scales) {
      Occupant.label(label).is_clear_of(other, board.scales)
    }
  }

  displaced = board.add_label(label)
  @requeue(displaced, role, board)

  proof pushing_keeps_causes(old self, old board, self, board)
  proof distances_remain(@edits, @start, old board, board)
  proof neighbors_are_a_step_farther(role.steps, label, @edits, @start, board)
  proof pushed_labels_are_near(:label(label), displaced, role, self, board)
}

fn Repair.place_obstacle(edit self, obstacle: Obstacle, edit board: Board) {
  proved require @is_under_way(board) and @batch.obstacles.get(obstacle.id) == some(obstacle)
  proved require only_pins_are_new(@start, board)
  proved require not board.obstacles.has(obstacle.id)
  claim @is_under_way(board) and @loses_nothing(board, old self, old board)
  claim only_pins_are_new(@start, board)
  claim every id, _ in board.labels { (old board.labels).has(id) }

  displaced = board.add_obstacle(obstacle)
  @requeue(displaced, :touched, board)

  proof pushing_keeps_causes(old self, old board, self, board)
  proof distances_remain(@edits, @start, old board, board)

  // What it pushes is a neighbor of the edit itself.
  proof an_obstacle_is_one_step(obstacle, @edits, @start, board)
  proof pushed_labels_are_near(:obstacle(obstacle), displaced, :touched, self, board)
}

// A label has one turn at most, and keeps the first. One that's on trial may fall back on the
// second.
fn Repair.give_turn(edit self, feature: Feature, role: Role, board: Board) {
  claim keeps_turns(@turns, old @turns)
  claim feature.pin is not none or @turns.waiting.has(feature.id)
  claim every id, turn in @turns.waiting {
    (old @turns.waiting).has(id) or turn == Turn { feature, role }
  }

  match @turns.waiting.get(feature.id) {
    none => @turns.add(Turn { feature, role }, former_zoom(feature.id, @originals, board))
    some(turn) if turn.terms is :trial => @turns.replace(Turn { ..turn, terms: :trial_or(role) })
    some(_) => {}
  }
}

fn Repair.give_turns(edit self, labels: [Label], role: Role, board: Board) {
  claim extends(@turns, old @turns, labels, role)

  for at, label in labels {
    invariant extends(@turns, old @turns, labels[..at], role)

    @give_turn(label.feature, role, board)
  }
}

fn Repair.original(self, id: Id, board: Board) -> Label? { original_of(id, @originals, board) }

fn Repair.requeue(edit self, displaced: [Label], role: Role, board: Board) {
  proved require every label in displaced { label.feature.pin is none and label.fits(board.scales) }
  proved require every label in displaced { @start.has(label) }
  proved require @vacated.levels() == board.scales.count() and @knows_removals()
  claim @vacated.levels() == board.scales.count() and @knows_removals()
  claim keeps_turns(@turns, old @turns)
  claim every label in displaced { @turns.waiting.has(label.feature.id) }
  claim every id, turn in @turns.waiting {
    (old @turns.waiting).has(id)
      or ((turn.role == role or @is_within(turn.role.steps, id, board))
        and any label in displaced { label.feature == turn.feature })
  }

  claim every id, _ in old @originals { @originals.has(id) }
  claim every label in displaced { @originals.has(label.feature.id) }
  claim every id, was in @originals {
    if (old @originals).has(id) {
      was == (old @originals)[id]
    } else {
      was is some(label) and label.feature.id == id and displaced.has(label)
    }
  }

  for label in displaced {
    remember(label, edit @originals)
    @vacated.add(label)
  }

  for at, label in displaced {
    invariant keeps_turns(@turns, old @turns)
    invariant every i in 0..at { @turns.waiting.has(displaced[i].feature.id) }
    invariant every id, turn in @turns.waiting {
      (old @turns.waiting).has(id)
        or ((turn.role == role or @is_within(turn.role.steps, id, board))
          and any one in displaced { one.feature == turn.feature })
    }

    @give_turn(label.feature, @role_once_pushed(label, role, proof_only(board)), board)
  }
}

// A label that a removed obstacle delayed is touched, whatever pushes it. It may have no turn yet,
// since other obstacles left it no side on which to appear earlier.
fn Repair.role_once_pushed(self, label: Label, role: Role, board: ProofOnly<Board>) -> Role {
  proved require @knows_removals() and @start.has(label)
  claim result == role or (result is :touched and @is_within(1, label.feature.id, board))

  removed = @removed_obstacles else return role
  proof removed_obstacles_are_one_step(removed, @edits, @start, board)
  if removed.obstacles_delay_any_side(label) { :touched } else { role }
}
