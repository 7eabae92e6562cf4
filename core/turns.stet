// A label's turn to choose its place. It says all that the label may do when that comes.

import ./choice { Manner }
import ./features { Feature }
import ./occupants { Label }
import ./queue { Queue, Queued }

// Why a label chooses, and so how many steps it is from an edit. Equals go in this order.
pub table Role | steps: Int | manner: Manner {
  edited       | 0          | :pushing
  // Pushed by something that was edited, or delayed by it until now.
  touched      | 1          | :pushing
  // Pushed by a label that was touched.
  outer        | 2          | :yielding
  // Edited, and letting its equals choose first.
  late         | 0          | :pushing
}

// Returns the role of a label that's pushed by one in this role.
pub fn Role.next_out(self) -> Role {
  if @steps == 0 { :touched } else { :outer }
}

// Whether a label is sure of its role. On trial, it only has that if it can appear earlier.
pub type Terms =
  | firm
  // If it can't, it stays where it is.
  | trial
  // If it can't, it has this role, which it's been given for another reason.
  | trial_or(Role)

pub data Turn { feature: Feature, role: Role, terms: Terms = :firm }
  where terms is :firm or role.steps == 0

pub Turn is Queued {
  fn owner(self) -> Feature { @feature }
  fn precedence(self) -> Int { Int(@role) }
}

// This is the earlier turn, though a trial may have gained a fallback.
pub spec fn Turn.continues(self, earlier: Turn?) -> Bool {
  earlier is some(had)
    and @feature == had.feature
    and @role == had.role
    and (@terms == had.terms or (had.terms is :trial and @terms is :trial_or(_)))
}

pub spec fn keeps_turns(turns: Queue<Turn>, earlier: Queue<Turn>) -> Bool {
  every id, had in earlier.waiting { turns.waiting.get(id) is some(turn) and turn.continues(had) }
}

// These are the earlier turns, and one in this role for each automatic label that had none.
pub spec fn extends(turns: Queue<Turn>, earlier: Queue<Turn>, labels: [Label], role: Role) -> Bool {
  keeps_turns(turns, earlier)
    and (every label in labels {
      label.feature.pin is not none or turns.waiting.has(label.feature.id)
    })
    and every id, turn in turns.waiting {
      turn.continues(earlier.waiting.get(id))
        or (turn.role == role and any label in labels { label.feature == turn.feature })
    }
}
