// The caller's edits, and the checks that they pass before anything is changed.

part proofs/edits

import ./board { Board }
import ./features { Feature, Id, Obstacle, Placement }
import ./occupants { Label, Occupant, clearance_is_mutual }
import ./problems { Pair, Problem, check_sides, check_zoom }
import ./scales { Scales }

pub data Pin { id: Id, placement: Placement }

pub type Edit =
  // Adds a feature, or replaces the one with its id. If it's sent without a pin, it keeps any that
  // it has.
  | put_feature(Feature)
  | remove_feature(Id)
  // Fixes a label by hand.
  | pin(Pin)
  // Makes a label automatic again.
  | unpin(Id)
  // Lets an automatic label choose again, as if it had been edited. It stays unless it can appear
  // earlier. A label that's fixed by hand is left alone.
  | reconsider(Id)
  // Adds an obstacle, or replaces the one with its id.
  | put_obstacle(Obstacle)
  | remove_obstacle(Id)

pub spec fn Edit.alters(self, id: Id) -> Bool {
  match self {
    :put_feature(feature) => feature.id == id
    :pin(pin) => pin.id == id
    :remove_feature(named) | :unpin(named) => named == id
    :reconsider(_) | :put_obstacle(_) | :remove_obstacle(_) => false
  }
}

// The caller asks for this pin to go.
pub spec fn Edit.ends_pin(self, id: Id, pin: Placement) -> Bool {
  match self {
    :put_feature(feature) => feature.id == id and feature.pin is some(other) and other != pin
    :pin(other) => other.id == id and other.placement != pin
    :remove_feature(named) | :unpin(named) => named == id
    :reconsider(_) | :put_obstacle(_) | :remove_obstacle(_) => false
  }
}

pub spec fn names_feature(edits: [Edit], id: Id) -> Bool {
  any one in edits { one.alters(id) or one == :reconsider(id) }
}

// An edit adds this obstacle, or takes it off the board.
pub spec fn names_obstacle(edits: [Edit], obstacle: Obstacle, board: Board) -> Bool {
  any one in edits {
    match one {
      :put_obstacle(added) => added == obstacle or board.obstacles.get(added.id) == obstacle
      :remove_obstacle(id) => board.obstacles.get(id) == obstacle
      else => false
    }
  }
}

// What these edits leave of the feature with this id.
pub spec fn feature_after(edits: [Edit], id: Id, board: Board) -> Feature? {
  claim if board.labels.get(id)?.feature.pin is some(pin) {
    result?.pin == pin or any one in edits { one.ends_pin(id, pin) }
  }

  last = edits.last() else return board.labels.get(id)?.feature
  was = feature_after(edits[..edits.size - 1], id, board)
  match last {
    :put_feature(feature) if feature.id == id => Feature {
      ..feature,
      pin: feature.pin else was?.pin,
    }
    :remove_feature(named) if named == id => none
    :pin(pin) if pin.id == id => Feature { ..try was, pin: pin.placement }
    :unpin(named) if named == id => Feature { ..try was, pin: none }
    else => was
  }
}

pub spec fn obstacle_after(edits: [Edit], id: Id, board: Board) -> Obstacle? {
  last = edits.last() else return board.obstacles.get(id)
  match last {
    :put_obstacle(obstacle) if obstacle.id == id => obstacle
    :remove_obstacle(named) if named == id => none
    else => obstacle_after(edits[..edits.size - 1], id, board)
  }
}

// An edit names only levels that the sheet has, and things that the earlier edits have left on it.
pub spec fn Edit.may_follow(self, earlier: [Edit], board: Board) -> Bool {
  match self {
    :put_feature(feature) => board.scales.suit(feature) and feature.has_a_side()
    :pin(pin) => {
      feature_after(earlier, pin.id, board) is some(feature)
        and max(feature.min_zoom, pin.placement.first_zoom) < board.scales.count()
    }
    :unpin(id) =>
      feature_after(earlier, id, board) is some(feature) and feature.min_zoom < board.scales.count()
    :remove_feature(id) | :reconsider(id) => feature_after(earlier, id, board) is not none
    :put_obstacle(obstacle) => obstacle.last_zoom < board.scales.count()
    :remove_obstacle(id) => obstacle_after(earlier, id, board) is not none
  }
}

pub spec fn pins_are_clear(one: Feature?, other: Feature?, scales: Scales) -> Bool {
  if one is some(a) and other is some(b) and a.pin is not none and b.pin is not none {
    Occupant.label(Label { feature: a, placement: a.pin })
      .is_clear_of(Label { feature: b, placement: b.pin }, scales)
  }
}

pub spec fn are_acceptable(edits: [Edit], board: Board) -> Bool {
  (every at, next in edits { next.may_follow(edits[..at], board) }) and every one: Id {
    every other: Id {
      pins_are_clear(
        feature_after(edits, one, board),
        feature_after(edits, other, board),
        board.scales,
      )
    }
  }
}

// What a list of edits changes in the end. An id maps to none if it's removed.
pub data Batch {
  features: Map<Id, Feature?> = Map(),
  obstacles: Map<Id, Obstacle?> = Map(),
  reconsidered: Set<Id> = Set(),
}

pub fn Batch.is_empty(self) -> Bool {
  @features.is_empty() and @obstacles.is_empty() and @reconsidered.is_empty()
}

pub spec fn Batch.feature_after(self, id: Id, board: Board) -> Feature? {
  if @features.get(id) is some(edited) { edited } else { board.labels.get(id)?.feature }
}

pub spec fn Batch.obstacle_after(self, id: Id, board: Board) -> Obstacle? {
  if @obstacles.get(id) is some(edited) { edited } else { board.obstacles.get(id) }
}

pub spec fn Batch.records(self, edits: [Edit], board: Board) -> Bool {
  (every id: Id { @feature_after(id, board) == feature_after(edits, id, board) }) and every id: Id {
    @obstacle_after(id, board) == obstacle_after(edits, id, board)
  }
}

pub spec fn Batch.comes_from(self, edits: [Edit], board: Board) -> Bool {
  (every id, _ in @features { names_feature(edits, id) })
    and (every id in @reconsidered { names_feature(edits, id) })
    and every id, edited in @obstacles {
      (if edited is some(added) { names_obstacle(edits, added, board) })
        and if board.obstacles.get(id) is some(gone) { names_obstacle(edits, gone, board) }
    }
}

pub spec fn Batch.has_nothing_extra(self, edits: [Edit], board: Board) -> Bool {
  (every id, edited in @features { edited != board.labels.get(id)?.feature })
    and (every id, edited in @obstacles { edited != board.obstacles.get(id) })
    and every id in @reconsidered { edits.has(:reconsider(id)) }
}

// Each thing is under its own id, and names only levels that the sheet has. A feature has a side.
pub spec fn Batch.is_well_formed(self, scales: Scales) -> Bool {
  (every id, edited in @features {
    if edited is some(feature) {
      feature.id == id and scales.suit(feature) and feature.has_a_side()
    }
  })
    and every id, edited in @obstacles {
      if edited is some(obstacle) { obstacle.id == id and obstacle.last_zoom < scales.count() }
    }
}

pub spec fn Batch.leaves_pins_clear(self, board: Board) -> Bool {
  every one: Id {
    every other: Id {
      pins_are_clear(@feature_after(one, board), @feature_after(other, board), board.scales)
    }
  }
}

// Follows the edits in order. Only the pins that are left at the end have to be clear of each
// other, so two can swap places.
pub fn Batch.of(edits: [Edit], board: Board) -> Batch fails Problem {
  claim if succeeds {
    every id, _ in result.features {
      any one in edits { one.alters(id) }
    }
  }

  claim succeeds == are_acceptable(edits, board)
  claim if succeeds {
    result.records(edits, board) and result.comes_from(edits, board)
  }

  claim if succeeds {
    result.is_well_formed(board.scales) and result.leaves_pins_clear(board)
  }

  claim if succeeds { result.has_nothing_extra(edits, board) }

  var batch = Batch {}
  for at, next in edits {
    invariant batch.records(edits[..at], board) and batch.is_well_formed(board.scales)
    invariant batch.comes_from(edits, board)
    invariant every id in batch.reconsidered { edits.has(:reconsider(id)) }
    invariant every i in 0..at { edits[i].may_follow(edits[..i], board) }

    batch.add(next, proof_only(edits[..at]), board)
    prove edits[..at + 1] == edits[..at] + [next]
  }

  batch.features.retain((id, feature) => feature != board.labels.get(id)?.feature)
  batch.obstacles.retain((id, obstacle) => obstacle != board.obstacles.get(id))
  prove batch.records(edits, board)
  proof same_pins_are_clear(batch, edits, board)
  batch.check_pins(board)
  batch
}

fn Batch.add(edit self, next: Edit, earlier: ProofOnly<List<Edit>>, board: Board) fails Problem {
  proved require @records(earlier, board) and @is_well_formed(board.scales)
  claim succeeds == next.may_follow(earlier, board)
  claim if succeeds {
    @records(earlier + [next], board) and @is_well_formed(board.scales)
  }

  claim every id, _ in @features { (old @features).has(id) or next.alters(id) }

  match next {
    :put_feature(feature) => {
      check_sides(feature)
      pin = feature.pin else @find(feature.id, board)?.pin
      @put(feature.id, Feature { ..feature, pin }, board)
    }
    :pin(pin) => @put(pin.id, Feature { ..@feature(pin.id, board), pin: pin.placement }, board)
    :unpin(id) => @put(id, Feature { ..@feature(id, board), pin: none }, board)
    :remove_feature(id) => {
      _ = @feature(id, board)
      @features[id] = none
    }
    :reconsider(id) => {
      _ = @feature(id, board)
      @reconsidered.add(id)
    }
    :put_obstacle(obstacle) => {
      check_zoom(obstacle.last_zoom, board.scales)
      @obstacles[obstacle.id] = obstacle
    }
    :remove_obstacle(id) => {
      exists = if @obstacles.get(id) is some(edited) {
        edited is not none
      } else {
        board.obstacles.has(id)
      }

      if not exists { fail :unknown_obstacle(id) }
      @obstacles[id] = none
    }
  }
}

// Returns a feature as the edits so far have left it.
fn Batch.find(self, id: Id, board: Board) -> Feature? {
  if @features.get(id) is some(edited) { edited } else { board.labels.get(id)?.feature }
}

fn Batch.feature(self, id: Id, board: Board) -> Feature fails Problem {
  @find(id, board) else fail :unknown_feature(id)
}

fn Batch.put(edit self, id: Id, feature: Feature, board: Board) fails Problem {
  check_zoom(max(feature.min_zoom, feature.wanted_zoom()), board.scales)
  @features[id] = feature
}

fn Batch.check_pins(self, board: Board) fails Problem {
  proved require @is_well_formed(board.scales)
  claim succeeds == @leaves_pins_clear(board)

  var new_pins = Board.new(board.scales)
  for id, edited in @features {
    invariant identical(new_pins.scales, board.scales) and new_pins.obstacles.is_empty()
    invariant every done, label in new_pins.labels {
      not _rest.has(done)
        and label.feature.pin is not none
        and @features.has(done)
        and @feature_after(done, board) == label.feature
    }

    invariant every done, checked in @features {
      if not _rest.has(done) and checked?.pin is not none { new_pins.labels.has(done) }
    }

    invariant every _, label in new_pins.labels {
      every kept, other in board.labels {
        other.feature.pin is none
          or @features.has(kept)
          or Occupant.label(label).is_clear_of(other, board.scales)
      }
    }

    feature = edited else continue
    if feature.pin is none { continue }

    label = Label { feature, placement: feature.pin }
    staying = board.clashing_with(:label(label)).filter(other => {
      other.feature.pin is not none and not @features.has(other.feature.id)
    })

    prove every kept, other in board.labels {
      other.feature.pin is none
        or @features.has(kept)
        or staying.has(other)
        or Occupant.label(label).is_clear_of(other, board.scales)
    }

    rivals = staying + new_pins.add_label(label)
    prove every kept, other in board.labels {
      other.feature.pin is none
        or @features.has(kept)
        or rivals.has(other)
        or Occupant.label(label).is_clear_of(other, board.scales)
    }

    if rivals.map(other => other.feature.id).min() is some(rival) {
      prove every other in rivals {
        not pins_are_clear(
          @feature_after(id, board),
          @feature_after(other.feature.id, board),
          board.scales,
        )
      }

      prove not pins_are_clear(
        @feature_after(id, board),
        @feature_after(rival, board),
        board.scales,
      )
      fail :pins_collide(Pair { first: min(id, rival), second: max(id, rival) })
    }

    prove rivals.is_empty()
  }

  proof all_pins_are_clear(self, new_pins, board)
}
