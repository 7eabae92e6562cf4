// Labels that are waiting to be dealt with, from the most important to the least.

import ./features { Feature, Id }

// Something that's waiting to be done for one label.
pub trait Queued: Owned + Copy + Equal {
  owner(self) -> Feature uses nothing

  // Among labels of equal importance, the lowest goes first.
  precedence(self) -> Int uses nothing
}

// A label that's only offered free room needs nothing but its feature.
pub Feature is Queued {
  fn owner(self) -> Feature { self }
  fn precedence(self) -> Int { 0 }
}

type Ticket { importance: Int, precedence: Int, former_zoom: Size, id: Id }

// Among equals, a label that used to appear first goes before a later one, so that each keeps its
// place.
fn goes_before(a: Ticket, b: Ticket) -> Bool {
  (b.importance, a.precedence, a.former_zoom, a.id)
    < (a.importance, b.precedence, b.former_zoom, b.id)
}

pub type Queue<Entry: Queued> { pub readonly waiting: Map<Id, Entry>, tickets: Heap<Ticket> }
  // **Hands win.** A label that's fixed by hand is never in a queue.
  claim every id, entry in @waiting { entry.owner().id == id and entry.owner().pin is none }
  claim is_heap(@tickets.items(), goes_before)
  claim every ticket in @tickets.items() {
    @waiting.get(ticket.id) is some(entry) and entry.owner().importance == ticket.importance
  }
  claim every id, _ in @waiting { @tickets.items().count(ticket => ticket.id == id) == 1 }

pub fn Queue.new() -> Queue<Entry> { Queue { waiting: Map(), tickets: Heap() } }

pub spec fn Queue.is_empty(self) -> Bool {
  every id: Id { not @waiting.has(id) }
}

// A label that's already waiting keeps the entry that it has.
pub fn Queue.add(edit self, entry: Entry, former_zoom: Size) {
  claim every id: Id {
    if id == entry.owner().id and entry.owner().pin is none and not (old @waiting).has(id) {
      @waiting.get(id) == entry
    } else {
      @waiting.get(id) == (old @waiting).get(id)
    }
  }

  Feature { id, importance, pin, .. } = entry.owner()
  if pin is not none or @waiting.has(id) { return }

  spec queued = @tickets.items()
  prove queued.count(each => each.id == id) == 0
  @waiting[id] = entry
  @tickets.push(Ticket { importance, precedence: entry.precedence(), former_zoom, id }, goes_before)
}

// Gives a label another entry, at the place in the queue that it has.
pub fn Queue.replace(edit self, entry: Entry) {
  proved require @waiting.get(entry.owner().id) is some(had) and had.owner() == entry.owner()
  claim every id: Id {
    @waiting.get(id) == if id == entry.owner().id { some(entry) } else { (old @waiting).get(id) }
  }

  @waiting[entry.owner().id] = entry
}

pub fn Queue.peek(self) -> Entry? {
  claim if result is some(next) { @waiting.get(next.owner().id) == next }
  claim every _, other in @waiting {
    result is some(next) and other.owner().importance <= next.owner().importance
  }

  @waiting.get((try @tickets.peek()).id)
}

// Returns the next entry, if it's more important than `rival`, or there's no rival.
pub fn Queue.pop_ahead_of(edit self, rival: Feature?) -> Entry? {
  claim every id, entry in @waiting { (old @waiting).get(id) == entry }
  claim if result is some(next) {
    (old @waiting).get(next.owner().id) == next
      and if rival is some(other) { other.importance < next.owner().importance }
  }

  ticket = try @tickets.peek()
  if rival is some(other) and other.importance >= ticket.importance { return none }
  @pop()
}

pub fn Queue.pop(edit self) -> Entry? {
  claim result == (old self).peek()
  claim if result is some(next) { (old @waiting).get(next.owner().id) == next }
  claim every id: Id {
    @waiting.get(id)
      == if result is some(next) and next.owner().id == id { none } else { (old @waiting).get(id) }
  }

  // No label goes before a more important one.
  claim every _, other in old @waiting {
    result is some(next) and other.owner().importance <= next.owner().importance
  }

  ticket = try @tickets.pop(goes_before)
  @waiting.swap_remove(ticket.id)
}
