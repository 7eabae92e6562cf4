// Chooses a side and a first zoom level for one automatic label.

import ./board { Board }
import ./features { Feature, Placement, Position, Side, Zoom }
import ./holds { Hold }
import ./occupants { Label, Occupant, blocking_is_near }

// Whether a label may take room from less important ones. One that's yielding may still take a
// place that they only have a hold on, and one that's deferring may not.
pub type Manner = pushing | yielding | deferring

// Between equals, whichever is already there stays.
pub fn outranks(feature: Feature, other: Feature) -> Bool {
  other.pin is none and other.importance < feature.importance
}

// All that's in the way of this placement may be pushed.
pub spec fn is_open(board: Board, feature: Feature, placement: Placement, manner: Manner) -> Bool {
  board.has_no_obstacle_to(Label { feature, placement }) and every _, other in board.labels {
    Occupant.label(other).leaves_room(feature, placement, board.scales)
      or (manner is :pushing
        and other.feature.pin is none
        and other.feature.importance < feature.importance)
  }
}

// A label whose hold has to be respected was in the way of this placement.
pub spec fn is_held(
  holds: [Hold],
  feature: Feature,
  placement: Placement,
  manner: Manner,
  board: Board,
) -> Bool {
  any hold in holds {
    (manner is :deferring or hold.staying.feature.importance >= feature.importance)
      and not Occupant.label(hold.was).leaves_room(feature, placement, board.scales)
  }
}

// In this position, each level before `zoom` at which the label is wanted is held or isn't open.
pub spec fn is_shut_before(
  board: Board,
  feature: Feature,
  position: Position,
  zoom: Zoom,
  manner: Manner,
  holds: [Hold],
) -> Bool {
  every earlier: Placement {
    if earlier.position == position and feature.min_zoom <= earlier.first_zoom < zoom {
      not is_open(board, feature, earlier, manner)
        or is_held(holds, feature, earlier, manner, board)
    }
  }
}

// Returns the placement that appears earliest, or none if every side is blocked at the closest
// level. A tie goes to the label's `former` position, then to the side that pushes the fewest
// labels, and then to the preferred side.
pub fn choose(
  board: Board,
  feature: Feature,
  former: Position?,
  manner: Manner,
  holds: [Hold] = [],
) -> Placement? {
  claim if result is some(placement) {
    feature.allows(placement.position)
      and feature.min_zoom <= placement.first_zoom < board.scales.count()
  }

  claim board.has_no_obstacle_to(Label { feature, placement: result })

  // **Hands win.** Nor does a label take room from one that's at least as important.
  claim every _, other in board.labels {
    if other.feature.pin is not none
        or other.feature.importance >= feature.importance
        or manner is not :pushing {
      Occupant.label(other).is_clear_of(Label { feature, placement: result }, board.scales)
    }
  }

  // **No needless hiding.** No side that's left would let it appear earlier.
  claim every side: Side {
    not feature.allows(:side(side))
      or is_shut_before(
        board,
        feature,
        :side(side),
        result?.first_zoom else board.scales.count(),
        manner,
        holds,
      )
  }

  var search = Search.new(feature, Side.all, manner, holds)
  search.avoid_labels(board)
  search.avoid_holds(board)
  search.avoid_obstacles(board)

  earliest = search.earliest(board)
  prove every side: Side {
    if feature.allows(:side(side)) {
      any option in search.options { option.position == :side(side) }
    }
  }

  prove every _, other in board.labels { search.heeds(other, board) }
  prove every side: Side {
    if feature.allows(:side(side)) {
      is_shut_before(board, feature, :side(side), earliest, manner, holds)
    }
  }

  if earliest == board.scales.count() { return none }

  best = search.options.filter(option => option.first_zoom == earliest)
  if best.first_where(option => option.position == former) is some(unmoved) { return unmoved }
  best.min_by(option => search.count_pushed(option, board))
}

// Returns the earliest placement that a label can have without moving, pushing anything or taking
// a place that's held. One that has no side to keep may take any.
pub fn advance(board: Board, label: Label, holds: [Hold] = []) -> Placement? {
  claim if result is some(placement) {
    label.feature.allows(placement.position)
      and label.feature.min_zoom <= placement.first_zoom < board.scales.count()
  }

  claim if label.placement?.position is some(:side(side)) and result is some(placement) {
    placement.position == :side(side)
  }

  claim every side: Side {
    if label.feature.allows(:side(side))
        and (label.placement is none or label.placement?.position == :side(side)) {
      is_shut_before(
        board,
        label.feature,
        :side(side),
        result?.first_zoom else board.scales.count(),
        :deferring,
        holds,
      )
    }
  }

  claim board.has_no_obstacle_to(Label { ..label, placement: result })
  claim every _, other in board.labels {
    Occupant.label(other).is_clear_of(Label { ..label, placement: result }, board.scales)
  }

  claim if holds.is_empty()
      and label.is_valid()
      and (label.placement is none or result is not none) {
    board.is_settled(Label { ..label, placement: result })
  }

  claim if holds.is_empty()
      and board.has(label)
      and label.feature.pin is none
      and label.placement is some(was) {
    result is some(now) and now.position == was.position and now.first_zoom <= was.first_zoom
  }

  claim if holds.is_empty()
      and board.has(label)
      and label.feature.pin is none
      and board.is_settled(label) {
    result == label.placement
  }

  prove if board.has(label) and label.placement is some(was) {
    is_open(board, label.feature, was, :yielding)
  }

  prove every better: Placement {
    if label.placement is none
        and label.feature.pin is none
        and board.is_settled(label)
        and label.feature.allows(better.position)
        and label.feature.min_zoom <= better.first_zoom < board.scales.count() {
      not board.is_free_for(label.feature, better)
    }
  } by {
    prove not board.is_free_for(label.feature, Placement {
      ..better,
      first_zoom: board.scales.count() - 1,
    })
  }

  some(:side(side)) =
    label.placement?.position else return choose(board, label.feature, none, :deferring, holds)

  var search = Search.new(label.feature, [side], :deferring, holds)
  search.avoid_labels(board)
  search.avoid_holds(board)
  search.avoid_obstacles(board)
  prove if label.placement is some(was)
      and was.first_zoom > label.feature.min_zoom
      and label.feature.pin is none
      and label.is_valid() {
    label.wants(Placement { ..was, first_zoom: was.first_zoom - 1 }, board.scales)
  }

  prove every option in search.options { board.is_free_for(label.feature, option) }
  search.options.first_where(option => option.first_zoom < board.scales.count())
}

type Search {
  feature: Feature,
  manner: Manner,
  holds: [Hold],
  // The earliest placement on each side that the label may take. A side that's of no use at all
  // starts just after the last level.
  options: List<Placement>,
  // The neighbors that this label may push.
  juniors: List<Label> = [],
}
  claim every option in @options {
    @feature.allows(option.position) and option.first_zoom >= @feature.min_zoom
  }

spec fn Search.avoids(self, occupant: Occupant, board: Board) -> Bool {
  every option in @options { occupant.leaves_room(@feature, option, board.scales) }
}

spec fn Search.heeds(self, other: Label, board: Board) -> Bool {
  (@manner is :pushing and outranks(@feature, other.feature)) or @avoids(:label(other), board)
}

// Options are only ever put off, so what was avoided stays avoided.
spec fn Search.follows(self, earlier: Search) -> Bool {
  @feature == earlier.feature
    and @manner == earlier.manner
    and identical(@holds, earlier.holds)
    and @options.size == earlier.options.size
    and every i, option in @options {
      option.position == earlier.options[i].position
        and option.first_zoom >= earlier.options[i].first_zoom
    }
}

// No option has been put off for longer than it had to be.
spec fn Search.is_prompt(self, board: Board) -> Bool {
  every option in @options {
    is_shut_before(board, @feature, option.position, option.first_zoom, @manner, @holds)
  }
}

fn Search.new(feature: Feature, sides: [Side], manner: Manner, holds: [Hold]) -> Search {
  var options = sides.map(side => Placement { position: :side(side), first_zoom: feature.min_zoom })
  options.retain(option => feature.allows(option.position))
  Search { feature, manner, holds, options }
}

fn Search.earliest(self, board: Board) -> Zoom {
  claim result <= board.scales.count() and every option in @options { result <= option.first_zoom }
  claim result == board.scales.count() or any option in @options { result == option.first_zoom }

  var earliest = board.scales.count()
  for option in @options { earliest = min(earliest, option.first_zoom) }
  earliest
}

// Far out, a label has many neighbors. So this starts with those that appear last, and doesn't look
// at the levels that they rule out.
fn Search.avoid_labels(edit self, board: Board) {
  proved require @is_prompt(board)
  claim @follows(old self) and @is_prompt(board)
  claim every _, other in board.labels { @heeds(other, board) }

  for layer in reverse 0..board.scales.count() {
    invariant every _, other in board.labels {
      if other.placement is some(placement) and placement.first_zoom >= layer {
        @heeds(other, board)
      }
    }

    earliest = @earliest(board)
    if earliest == board.scales.count() { return }

    neighbors = board.first_shown_at(layer, @feature.reach(), earliest)
    prove every _, other in board.labels {
      every option in @options {
        if other.placement?.first_zoom == layer {
          neighbors.has(other) or Occupant.label(other).leaves_room(@feature, option, board.scales)
        }
      }
    } by {
      blocking_is_near(:label(other), @feature, option, earliest, board.scales)
    }

    spec before = self
    for at, other in neighbors {
      invariant @follows(before) and @is_prompt(board)
      invariant every i in 0..at { @heeds(neighbors[i], board) }

      if @manner is :pushing and outranks(@feature, other.feature) {
        @juniors.push(other)
      } else {
        @wait_for(other, board)
      }
    }
  }
}

// Between equals, the one that has a hold stays. A label that's deferring waits for any hold.
fn Search.avoid_holds(edit self, board: Board) {
  proved require @is_prompt(board)
  claim @follows(old self) and @is_prompt(board)

  for hold in @holds {
    if @manner is not :deferring and hold.staying.feature.importance < @feature.importance {
      continue
    }

    for at in 0..@options.size {
      if hold.last_blocked(@feature, @options[at], board.scales) is some(zoom) {
        @options[at].first_zoom = zoom + 1
      }
    }
  }
}

// Works outward from the closest level, and stops when no side is left.
fn Search.avoid_obstacles(edit self, board: Board) {
  proved require @is_prompt(board)
  claim @follows(old self) and @is_prompt(board)
  claim every _, obstacle in board.obstacles { @avoids(:obstacle(obstacle), board) }

  for zoom in reverse 0..board.scales.count() {
    invariant every option in @options {
      every done in max(zoom, option.first_zoom)..board.scales.count() {
        not board.obstructs(@feature, option.position, done)
      }
    }

    if zoom < @earliest(board) { return }
    if board.has_obstacle_near(@feature, zoom) { @avoid_obstacles_at(zoom, board) }
  }
}

fn Search.avoid_obstacles_at(edit self, zoom: Zoom, board: Board) {
  proved require @is_prompt(board) and zoom < board.scales.count()
  claim @follows(old self) and @is_prompt(board)
  claim every option in @options {
    zoom < option.first_zoom or not board.obstructs(@feature, option.position, zoom)
  }

  for at in 0..@options.size {
    Placement { position, first_zoom } = @options[at]
    if first_zoom <= zoom and board.is_obstructed(@feature, position, zoom) {
      @options[at].first_zoom = zoom + 1
    }
  }
}

// Puts off each option until the other label is out of its way for good.
fn Search.wait_for(edit self, other: Label, board: Board) {
  proved require board.has(other)
    and not (@manner is :pushing and outranks(@feature, other.feature))
  proved require @is_prompt(board)
  claim @follows(old self) and @is_prompt(board)
  claim @avoids(:label(other), board)

  occupant = Occupant.label(other)
  for at in 0..@options.size {
    if occupant.last_blocked(@feature, @options[at], board.scales) is some(zoom) {
      @options[at].first_zoom = zoom + 1
    }
  }
}

fn Search.count_pushed(self, placement: Placement, board: Board) -> Int {
  label = Label { feature: @feature, placement }
  @juniors.count(other => Occupant.label(other).clashes(label, board.scales))
    + @holds.count(hold => hold.last_blocked(@feature, placement, board.scales) is not none)
}
