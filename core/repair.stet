// Makes a batch of edits, and mends the labels around them.
//
// If every label could push less important ones, a single edit could run across the sheet like
// falling dominoes. So a label's right to push depends on how many steps it is from the edit.
// Whatever room is left over goes to labels that can use it without moving, which frees no more
// room. So the repair ends three steps from the edit at most.

import ./board { Board }
import ./choice
import ./edits { Batch }
import ./features { Feature, Id, Placement }
import ./occupants { Label, Occupant, clearance_is_mutual }
import ./turns { Ring, Turn, Turns }

// A label that has to be drawn differently. A placement is none if the label is hidden at every
// level or its feature isn't on the sheet. The two are equal if it was only moved or resized.
pub data Change { id: Id, before: Placement?, after: Placement? }

type Repair {
  // A label only pushes those that are less important, so none is pushed once it has had its turn.
  turns: Turns = Turns.new(),
  // Each label that has been edited or taken off the board, as it was before the batch. One that's
  // new maps to none.
  before: Map<Id, Label?> = Map(),
}

spec fn keeps_pins(was: Board, now: Board) -> Bool {
  every _, label in was.labels { label.feature.pin is none or now.has(label) }
}

spec fn keeps_unedited_pins(was: Board, now: Board, batch: Batch) -> Bool {
  every id, label in was.labels {
    label.feature.pin is none or batch.features.has(id) or now.has(label)
  }
}

// Returns the labels that changed, in order of id.
pub fn apply(batch: Batch, edit board: Board) -> List<Change> {
  claim keeps_unedited_pins(old board, board, batch)

  var repair = Repair {}
  for id in batch.reconsidered { repair.give_turn(board.labels[id].feature, :edited, board) }
  repair.remove_old(batch, edit board)
  repair.add_new(batch, edit board)
  repair.take_turns(edit board)
  repair.fill_gaps(edit board)
  repair.changes(board)
}

fn Repair.remove_old(edit self, batch: Batch, edit board: Board) {
  claim keeps_unedited_pins(old board, board, batch)

  for id, _ in batch.features { @before[id] = board.remove_label(id) }

  for id, _ in batch.features {
    gone = @original(id, board) else continue
    for label in board.held_back_by(:label(gone)) {
      // A village's going is no reason for a city to move.
      if not choice.outranks(label.feature, gone.feature) {
        @give_turn(label.feature, :touched, board)
      }
    }
  }

  for id, _ in batch.obstacles {
    gone = board.remove_obstacle(id) else continue
    for label in board.held_back_by(:obstacle(gone)) { @give_turn(label.feature, :touched, board) }
  }
}

fn Repair.add_new(edit self, batch: Batch, edit board: Board) {
  claim keeps_pins(old board, board)

  for _, edited in batch.obstacles {
    if edited is some(obstacle) { @requeue(board.add_obstacle(obstacle), :touched, board) }
  }

  for _, edited in batch.features {
    invariant keeps_pins(old board, board)

    feature = edited else continue
    if feature.pin is none {
      @give_turn(feature, :edited, board)
    } else {
      @requeue(board.add_label(Label { feature, placement: feature.pin }), :touched, board)
    }
  }
}

fn Repair.take_turns(edit self, edit board: Board) {
  claim keeps_pins(old board, board)

  while @turns.pop() is some(Turn { feature, ring }) {
    invariant keeps_pins(old board, board)

    @lift(feature.id, edit board)
    former = @original(feature.id, board)?.placement?.position
    placement = choice.choose(board, feature, former, ring.manner)
    displaced = board.add_label(Label { feature, placement })
    @requeue(displaced, if ring is :edited { :touched } else { :outer }, board)
  }
}

// Lets labels appear earlier in the room that others have left.
fn Repair.fill_gaps(edit self, edit board: Board) {
  claim keeps_pins(old board, board)

  for id in @before.keys() {
    was = @before[id] else continue
    if board.labels.get(id) == was { continue }
    for label in board.held_back_by(:label(was)) { @give_turn(label.feature, :outer, board) }
  }

  while @turns.pop() is some(turn) {
    invariant keeps_pins(old board, board)

    label = board.labels[turn.feature.id]
    if label.feature.pin is not none { panic("nothing holds back a label that's fixed by hand") }

    placement = choice.advance(board, label)
    if placement == label.placement { continue }

    @lift(turn.feature.id, edit board)
    advanced = Label { ..label, placement }
    prove every _, other in board.labels {
      Occupant.label(advanced).is_clear_of(other, board.scales)
    } by {
      clearance_is_mutual(other, advanced, board.scales)
    }

    spec lifted = board
    _ = board.add_label(advanced)

    // It only took free room, so it displaced nothing.
    prove every _, other in lifted.labels { board.has(other) }
  }
}

fn Repair.give_turn(edit self, feature: Feature, ring: Ring, board: Board) {
  former_zoom = @original(feature.id, board)?.placement?.first_zoom else board.scales.count()
  @turns.add(Turn { feature, ring }, former_zoom)
}

// Returns a label as it was before the batch.
fn Repair.original(self, id: Id, board: Board) -> Label? {
  if @before.get(id) is some(was) { was } else { board.labels.get(id) }
}

fn Repair.requeue(edit self, displaced: [Label], ring: Ring, board: Board) {
  claim every label in displaced { label.feature.pin is none }

  for label in displaced {
    @remember(label)
    @give_turn(label.feature, ring, board)
  }
}

fn Repair.lift(edit self, id: Id, edit board: Board) {
  claim keeps_pins(old board, board)

  if board.remove_label(id) is some(label) { @remember(label) }
}

// Each label that the repair takes off the board of its own accord comes through here.
fn Repair.remember(edit self, label: Label) {
  claim label.feature.pin is none

  if label.feature.pin is not none { panic("nothing displaces a label that's fixed by hand") }
  _ = @before.get_or_insert(label.feature.id, label)
}

fn Repair.changes(self, board: Board) -> List<Change> {
  @before.keys().sorted().filter_map(id => {
    (was, now) = (@before[id], board.labels.get(id))
    if appearance(was) == appearance(now) { return none }
    Change { id, before: was?.placement, after: now?.placement }
  })
}

// Returns all that decides how a label is drawn, or none if it never is.
fn appearance(label: Label?) -> (Placement, [Int; 5])? {
  Label { feature, placement } = try label
  (try placement, [feature.x, feature.y, feature.width, feature.height, feature.symbol_radius])
}
