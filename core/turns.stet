// The labels that are waiting to choose a place, from the most important to the least.

import ./choice { Manner }
import ./features { Feature, Id }
import ./occupants { Label }

// How many steps a label is from an edit.
pub table Ring | manner: Manner {
  edited       | :pushing
  // Pushed by something that was edited, or delayed by it until now.
  touched      | :pushing
  // Pushed by a label that was touched, or offered the room that's left over.
  outer        | :yielding
}

// A late turn comes after the other turns of its importance.
pub data Turn { feature: Feature, ring: Ring, is_late: Bool = false }

type Ticket { importance: Int, is_late: Bool, ring: Ring, former_zoom: Size, id: Id }

// Among equals, an edited label goes before those that it delayed, and a label that used to
// appear first goes before a later one, so that each keeps its place.
fn goes_before(a: Ticket, b: Ticket) -> Bool {
  (b.importance, a.is_late, Int(a.ring), a.former_zoom, a.id)
    < (a.importance, b.is_late, Int(b.ring), b.former_zoom, b.id)
}

pub type Turns { pub readonly waiting: Map<Id, Turn>, queue: Heap<Ticket> }
  // **Hands win.** A label that's fixed by hand never has a turn.
  claim every id, turn in @waiting { turn.feature.id == id and turn.feature.pin is none }
  claim is_heap(@queue.items(), goes_before)
  claim every ticket in @queue.items() {
    @waiting.get(ticket.id)?.feature.importance == ticket.importance
  }
  claim every id, _ in @waiting { @queue.items().count(ticket => ticket.id == id) == 1 }

pub fn Turns.new() -> Turns { Turns { waiting: Map(), queue: Heap() } }

pub spec fn Turns.is_empty(self) -> Bool {
  every id: Id { not @waiting.has(id) }
}

// These are the earlier turns, and one in this ring for each automatic label that had none.
pub spec fn Turns.extends(self, earlier: Turns, labels: [Label], ring: Ring) -> Bool {
  (every id, turn in earlier.waiting { @waiting.get(id) == turn })
    and (every label in labels {
      label.feature.pin is not none or @waiting.has(label.feature.id)
    })
    and every id, turn in @waiting {
      earlier.waiting.get(id) == turn
        or (turn.ring == ring and any label in labels { label.feature == turn.feature })
    }
}

// A label that's already waiting keeps the turn that it has.
pub fn Turns.add(edit self, turn: Turn, former_zoom: Size) {
  claim every id: Id {
    if id == turn.feature.id and turn.feature.pin is none and not (old @waiting).has(id) {
      @waiting.get(id) == turn
    } else {
      @waiting.get(id) == (old @waiting).get(id)
    }
  }

  Turn { feature, ring, is_late } = turn
  if feature.pin is not none or @waiting.has(feature.id) { return }

  spec queued = @queue.items()
  prove queued.count(each => each.id == feature.id) == 0
  @waiting[feature.id] = turn
  ticket = Ticket { importance: feature.importance, is_late, ring, former_zoom, id: feature.id }
  @queue.push(ticket, goes_before)
}

pub fn Turns.peek(self) -> Turn? {
  claim if result is some(turn) { @waiting.get(turn.feature.id) == turn }
  claim every _, other in @waiting {
    result is some(turn) and other.feature.importance <= turn.feature.importance
  }

  @waiting.get((try @queue.peek()).id)
}

// Returns the next turn, if it's more important than every turn in `others`.
pub fn Turns.pop_ahead_of(edit self, others: Turns) -> Turn? {
  claim every id, turn in @waiting { (old @waiting).get(id) == turn }
  claim if result is some(turn) {
    (old @waiting).get(turn.feature.id) == turn
      and every _, other in others.waiting { other.feature.importance < turn.feature.importance }
  }

  next = try @queue.peek()
  if others.queue.peek() is some(rival) and rival.importance >= next.importance { return none }
  @pop()
}

pub fn Turns.pop(edit self) -> Turn? {
  claim result == (old self).peek()
  claim if result is some(turn) { (old @waiting).get(turn.feature.id) == turn }
  claim every id: Id {
    @waiting.get(id) == if result?.feature.id == id { none } else { (old @waiting).get(id) }
  }

  // No label goes before a more important one.
  claim every _, other in old @waiting {
    result is some(turn) and other.feature.importance <= turn.feature.importance
  }

  ticket = try @queue.pop(goes_before)
  @waiting.swap_remove(ticket.id)
}
