// Why amendments leave no gaps, unless they allow a side, and bring no label nearer to an edit.

part of amendments

pub proof fn amending_leaves_no_gaps(originals: Map<Id, Label>, was: Board, now: Board) {
  require are_between(originals, was, now), was.has_no_gaps()

  claim every id, label in now.labels {
    now.is_settled(label)
      or (originals.get(id) is some(original) and allows_a_side(original.feature, label.feature))
  } by {
    prove was.is_settled(was.labels[id])
    prove every earlier: Placement {
      if label.feature.pin is none and now.is_free_for(label.feature, earlier) {
        was.is_free_for(was.labels[id].feature, earlier)
      }
    } by {
      free_room_was_free(originals, was, now, id, earlier)
    }
  }
}

proof fn free_room_was_free(
  originals: Map<Id, Label>,
  was: Board,
  now: Board,
  id: Id,
  placement: Placement,
) {
  require are_between(originals, was, now), now.labels.has(id), was.labels.has(id)
  require now.labels[id].feature.pin is none, now.is_free_for(now.labels[id].feature, placement)

  claim was.is_free_for(was.labels[id].feature, placement)

  prove every other, label in was.labels {
    Occupant.label(label).leaves_room(was.labels[id].feature, placement, was.scales)
  } by {
    prove Occupant.label(now.labels[other])
      .leaves_room(now.labels[id].feature, placement, was.scales)
  }
}

pub proof fn chains_were_there(
  steps: Int,
  id: Id,
  edits: [Edit],
  originals: Map<Id, Label>,
  was: Board,
  amended: Board,
  now: Board,
) {
  require are_between(originals, was, amended),
    every one, _ in originals { names_feature(edits, one) }
  require is_within_steps(steps, id, edits, amended, now)

  claim is_within_steps(steps, id, edits, was, now)

  if steps > 0 and not originals.has(id) and was.labels.get(id)?.feature is some(feature) {
    prove every other: Id {
      if is_within_steps(steps - 1, other, edits, amended, now) {
        is_within_steps(steps - 1, other, edits, was, now)
      }
    } by {
      chains_were_there(steps - 1, other, edits, originals, was, amended, now)
    }

    prove every other: Id {
      if borders(amended.labels.get(other), feature, was.scales) {
        borders(was.labels.get(other), feature, was.scales)
      }
    }
  }
}
