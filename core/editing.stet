// Makes a batch of edits. Those that leave a label where it is are made in place, and the rest by a
// repair.

import ./amendments { allows_a_side, amending_leaves_no_gaps, amends, chains_were_there }
import ./board { Board }
import ./edits { Batch, Edit, names_feature }
import ./features { Id }
import ./locality { is_within_steps }
import ./originals { Originals, has_originals }
import ./repair

// Returns each label that may have changed, as it was before.
pub fn apply(take batch: Batch, edits: ProofOnly<List<Edit>>, edit board: Board) -> Originals {
  proved require batch.comes_from(edits, board)
  proved require batch.is_well_formed(board.scales) and batch.leaves_pins_clear(board)
  proved require board.has_no_gaps()
  claim board.has_no_gaps() and identical(board.scales, old board.scales)
  claim has_originals(result, old board, board)
  claim every id, _ in result { is_within_steps(3, id, edits, old board, board) }
  claim every id: Id {
    board.labels.get(id)?.feature == batch.feature_after(id, old board)
  }

  claim every id: Id {
    board.obstacles.get(id) == batch.obstacle_after(id, old board)
  }

  claim if is_quiet(old batch, old board) {
    every id: Id {
      board.labels.get(id)?.placement == (old board.labels).get(id)?.placement
    }
  }

  amended = amendments.make(edit batch, edit board)
  on_trial = amendments.allowing_sides(amended, board)

  spec start = board
  proof amending_leaves_no_gaps(amended, old board, start)
  prove every id: Id {
    batch.feature_after(id, start) == (old batch).feature_after(id, old board)
  }

  prove every id, _ in amended { names_feature(edits, id) }
  prove if is_quiet(old batch, old board) { batch.is_empty() and on_trial.is_empty() }
  var originals = repair.make_and_mend(batch, on_trial, edits, edit board)
  prove every id, _ in originals { is_within_steps(3, id, edits, old board, board) } by {
    chains_were_there(3, id, edits, amended, old board, start, board)
  }

  spec repaired = originals
  for id, was in amended {
    invariant every one: Id {
      originals.get(one)
        == if amended.has(one) and not _rest.has(one) {
          some(amended.get(one))
        } else {
          repaired.get(one)
        }
    }

    originals[id] = was
  }

  originals
}

// The batch has only amendments, and none of them allows a side.
pub spec fn is_quiet(batch: Batch, board: Board) -> Bool {
  batch.obstacles.is_empty()
    and batch.reconsidered.is_empty()
    and every id, edited in batch.features {
      amends(batch, id, board)
        and edited is some(feature)
        and not allows_a_side(board.labels[id].feature, feature)
    }
}
