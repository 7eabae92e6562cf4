// Makes a batch of edits, and mends the labels around them.
//
// If every label could push less important ones, a single edit could run across the sheet like
// falling dominoes. So a label's right to push depends on how many steps it is from the edit.
// Whatever room is left over goes to labels that can use it without moving, which frees no more
// room. So the repair ends three steps from the edit at most.

part repair/opening, repair/choosing, repair/pushing, repair/heirs, repair/trials, proofs/repair

import ./board { Board }
import ./choice
import ./edits { Batch, Edit, names_feature, names_obstacle, pins_are_clear }
import ./features { Feature, Id, Obstacle, Placement }
import ./gaps { advancing_frees_nothing, has_cause, is_beside_any, only_advances, only_fills_gaps }
import ./holds { Hold, Vacated }
import ./locality {
  an_obstacle_is_one_step, chains_remain, is_within_steps, keeps_placed,
  neighbors_are_a_step_farther,
}
import ./lookout { Lookout, freed_by_obstacles }
import ./occupants { Label, Occupant }
import ./options { Options }
import ./originals { Originals, former_zoom, has_originals, original_of, remember }
import ./queue { Queue }
import ./turns { Role, Turn, extends, keeps_turns }

type Repair {
  // A label only pushes those that are less important, so none is pushed once it has had its turn.
  turns: Queue<Turn> = Queue.new(),
  // Each label that has been edited or taken off the board, as it was before the batch.
  originals: Originals = Map(),
  vacated: Vacated,
  // A board of just the obstacles that the batch has removed or replaced.
  removed_obstacles: Board? = none,
  // The labels that were waiting for one that's been removed or moved.
  heirs: Set<Id> = Set(),
  // The heirs that may have more room than when they last looked.
  offers: Queue<Feature> = Queue.new(),
  // The labels whose holds have been in an heir's way.
  contested: Set<Id> = Set(),
  // The board before the repair, and what was asked of it.
  start: ProofOnly<Board>,
  batch: ProofOnly<Batch>,
  edits: ProofOnly<List<Edit>>,
}

// The labels that are `on_trial` have had a side allowed again, and choose along with those that
// the batch edits. Returns each label that may have changed, as it was before.
pub fn make_and_mend(
  batch: Batch,
  on_trial: [Id],
  edits: ProofOnly<List<Edit>>,
  edit board: Board,
) -> Originals {
  proved require batch.comes_from(edits, board)
  proved require batch.is_well_formed(board.scales) and batch.leaves_pins_clear(board)
  proved require every id, label in board.labels { on_trial.has(id) or board.is_settled(label) }
  proved require every id in on_trial {
    board.labels.get(id) is some(label)
      and label.feature.pin is none
      and not batch.features.has(id)
      and names_feature(edits, id)
  }

  claim board.has_no_gaps() and identical(board.scales, old board.scales)
  claim has_originals(result, old board, board)
  claim every id, _ in result { is_within_steps(3, id, edits, old board, board) }
  claim every id: Id {
    board.labels.get(id)?.feature == batch.feature_after(id, old board)
  }

  claim every id: Id {
    board.obstacles.get(id) == batch.obstacle_after(id, old board)
  }

  claim if batch.is_empty() and on_trial.is_empty() { identical(board, old board) }

  if batch.is_empty() and on_trial.is_empty() { return Map() }

  var repair = Repair.new(batch, edits, edit board)
  repair.start_trials(on_trial, board)
  repair.reconsider(batch, board)
  repair.free_neighbors(batch, board)
  repair.name_edited_heirs(batch, board)
  repair.remove_obstacles(batch, edit board)
  repair.add_obstacles(batch, edit board)
  repair.add_features(batch, edit board)
  repair.take_turns(edit board)
  repair.fill_gaps(edit board)
  repair.originals
}

// Hands out the room that's left over. That's a step farther than any label that has moved.
fn Repair.fill_gaps(edit self, edit board: Board) {
  proved require @is_under_way(board) and @turns.is_empty()
  claim board.has_no_gaps() and only_fills_gaps(old board, board)
  claim has_originals(@originals, @start, board)
  claim every id, _ in @originals { @is_within(3, id, board) }

  gaps.fill([], edit @originals, @start, edit board)
  proof distances_remain(@edits, @start, old board, board)
  proof gaps_are_a_step_farther(old @originals, @edits, @start, board)
}

// A label has one turn at most, and keeps the first. One that's on trial may fall back on the
// second.
fn Repair.give_turn(edit self, feature: Feature, role: Role, board: Board) {
  claim keeps_turns(@turns, old @turns)
  claim feature.pin is not none or @turns.waiting.has(feature.id)
  claim every id, turn in @turns.waiting {
    (old @turns.waiting).has(id) or turn == Turn { feature, role }
  }

  match @turns.waiting.get(feature.id) {
    none => @turns.add(Turn { feature, role }, former_zoom(feature.id, @originals, board))
    some(turn) if turn.terms is :trial => @turns.replace(Turn { ..turn, terms: :trial_or(role) })
    some(_) => {}
  }
}

fn Repair.give_turns(edit self, labels: [Label], role: Role, board: Board) {
  claim extends(@turns, old @turns, labels, role)

  for at, label in labels {
    invariant extends(@turns, old @turns, labels[..at], role)

    @give_turn(label.feature, role, board)
  }
}

fn Repair.original(self, id: Id, board: Board) -> Label? { original_of(id, @originals, board) }
