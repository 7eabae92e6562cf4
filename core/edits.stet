// The caller's edits, and the checks that they pass before anything is changed.

import ./board { Board }
import ./features { Feature, Id, Obstacle, Placement, Zoom }
import ./occupants { Label }
import ./scales { Scales }

pub data Pin { id: Id, placement: Placement }

pub type Edit =
  // Adds a feature, or replaces all of the one with its id, including any pin.
  | put_feature(Feature)
  | remove_feature(Id)
  // Fixes a label by hand.
  | pin(Pin)
  // Makes a label automatic again.
  | unpin(Id)
  // Lets an automatic label choose again, as if it had been edited. It stays unless it can appear
  // earlier. A label that's fixed by hand is left alone.
  | reconsider(Id)
  // Adds an obstacle, or replaces the one with its id.
  | put_obstacle(Obstacle)
  | remove_obstacle(Id)

pub spec fn Edit.alters(self, id: Id) -> Bool {
  match self {
    :put_feature(feature) => feature.id == id
    :pin(pin) => pin.id == id
    :remove_feature(named) | :unpin(named) => named == id
    :reconsider(_) | :put_obstacle(_) | :remove_obstacle(_) => false
  }
}

// Two features, the one with the lower id first.
pub data Pair { first: Id, second: Id }

// Why a call was refused. A refused call changes nothing.
pub type Problem =
  | bad_resolutions
  | unsupported_zoom(Zoom)
  | unknown_feature(Id)
  | unknown_obstacle(Id)
  | pins_collide(Pair)
  | repeated_id(Id)
  | misplaced_label(Id)

pub Problem is Shown {
  fn text(self) -> Text {
    match self {
      :bad_resolutions => "a sheet needs one or more resolutions, each smaller than the last"
      :unsupported_zoom(zoom) => "the sheet has no zoom level {zoom}"
      :unknown_feature(id) => "the sheet has no feature {id}"
      :unknown_obstacle(id) => "the sheet has no obstacle {id}"
      :pins_collide(pair) => "labels {pair.first} and {pair.second} are fixed by hand, and collide"
      :repeated_id(id) => "the snapshot has the id {id} twice"
      :misplaced_label(id) => "the snapshot's placement of label {id} breaks a rule"
    }
  }
}

// What a list of edits changes in the end. An id maps to none if it's removed.
pub data Batch {
  features: Map<Id, Feature?> = Map(),
  obstacles: Map<Id, Obstacle?> = Map(),
  reconsidered: Set<Id> = Set(),
}

// Follows the edits in order. Only the pins that are left at the end have to be clear of each
// other, so two can swap places.
pub fn Batch.of(edits: [Edit], board: Board) -> Batch fails Problem {
  claim if succeeds {
    every id, _ in result.features {
      any one in edits { one.alters(id) }
    }
  }

  var batch = Batch {}
  for next in edits { batch.add(next, board) }

  batch.features.retain((id, feature) => feature != board.labels.get(id)?.feature)
  batch.obstacles.retain((id, obstacle) => obstacle != board.obstacles.get(id))
  batch.reconsidered.retain(id => board.labels.has(id) and not batch.features.has(id))
  batch.check_pins(board)
  batch
}

fn Batch.add(edit self, next: Edit, board: Board) fails Problem {
  claim every id, _ in @features { (old @features).has(id) or next.alters(id) }

  match next {
    :put_feature(feature) => @put(feature.id, feature, board)
    :pin(pin) => @put(pin.id, Feature { ..@feature(pin.id, board), pin: pin.placement }, board)
    :unpin(id) => @put(id, Feature { ..@feature(id, board), pin: none }, board)
    :remove_feature(id) => {
      _ = @feature(id, board)
      @features[id] = none
    }
    :reconsider(id) => {
      _ = @feature(id, board)
      @reconsidered.add(id)
    }
    :put_obstacle(obstacle) => {
      check_zoom(obstacle.last_zoom, board.scales)
      @obstacles[obstacle.id] = obstacle
    }
    :remove_obstacle(id) => {
      exists = if @obstacles.get(id) is some(edited) {
        edited is not none
      } else {
        board.obstacles.has(id)
      }

      if not exists { fail :unknown_obstacle(id) }
      @obstacles[id] = none
    }
  }
}

// Returns a feature as the edits so far have left it.
fn Batch.feature(self, id: Id, board: Board) -> Feature fails Problem {
  feature = if @features.get(id) is some(edited) { edited } else { board.labels.get(id)?.feature }
  feature else fail :unknown_feature(id)
}

fn Batch.put(edit self, id: Id, feature: Feature, board: Board) fails Problem {
  check_zoom(max(feature.min_zoom, feature.wanted_zoom()), board.scales)
  @features[id] = feature
}

pub fn check_zoom(zoom: Zoom, scales: Scales) fails Problem {
  if zoom >= scales.count() { fail :unsupported_zoom(zoom) }
}

fn Batch.check_pins(self, board: Board) fails Problem {
  var new_pins = Board.new(board.scales)
  for id, edited in @features {
    feature = edited else continue
    if feature.pin is none { continue }

    label = Label { feature, placement: feature.pin }
    staying = board.clashing_with(:label(label)).filter(other => {
      other.feature.pin is not none and not @features.has(other.feature.id)
    })

    rivals = staying + new_pins.add_label(label)
    if rivals.map(other => other.feature.id).min() is some(rival) {
      fail :pins_collide(Pair { first: min(id, rival), second: max(id, rival) })
    }
  }
}
