// Chooses a side and a first zoom level for one automatic label.

import ./board { Board }
import ./features { Feature, Placement, Position, Side, Zoom }
import ./occupants { Label, Occupant }

// Whether a label may take room from less important ones.
pub type Manner = pushing | yielding

// Between equals, whichever is already there stays.
pub fn outranks(feature: Feature, other: Feature) -> Bool {
  other.pin is none and other.importance < feature.importance
}

// Returns the placement that appears earliest, or none if every side is blocked at the closest
// level. A tie goes to the label's `former` position, then to the side that pushes the fewest
// labels, and then to the preferred side.
pub fn choose(board: Board, feature: Feature, former: Position?, manner: Manner) -> Placement? {
  claim if result is some(placement) { placement.position is :side(_) }

  var search = Search.new(feature, Side.all)
  search.avoid_labels(board, manner)
  search.avoid_obstacles(board)

  earliest = search.earliest(board)
  if earliest == board.scales.count() { return none }

  best = search.options.filter(option => option.first_zoom == earliest)
  if best.first_where(option => option.position == former) is some(unmoved) { return unmoved }
  best.min_by(option => search.count_pushed(option, board))
}

// Returns the earliest placement that a label can have without moving or pushing anything. One
// that has no side to keep may take any.
pub fn advance(board: Board, label: Label) -> Placement? {
  claim if result is some(placement) { placement.position is :side(_) }

  some(:side(side)) =
    label.placement?.position else return choose(board, label.feature, none, :yielding)

  var search = Search.new(label.feature, [side])
  search.avoid_labels(board, :yielding)
  search.avoid_obstacles(board)
  search.options.first_where(option => option.first_zoom < board.scales.count())
}

type Search {
  feature: Feature,
  // The earliest placement on each side that hasn't been ruled out. A side that's of no use at
  // all starts just after the last level.
  options: List<Placement>,
  // The neighbors that this label may push.
  juniors: List<Label> = [],
}
  claim every option in @options { option.position is :side(_) }

fn Search.new(feature: Feature, sides: [Side]) -> Search {
  first_zoom = feature.min_zoom
  Search { feature, options: sides.map(side => Placement { position: :side(side), first_zoom }) }
}

fn Search.earliest(self, board: Board) -> Zoom {
  var earliest = board.scales.count()
  for option in @options { earliest = min(earliest, option.first_zoom) }
  earliest
}

// Far out, a label has many neighbors. So this starts with those that appear last, and doesn't look
// at the levels that they rule out.
fn Search.avoid_labels(edit self, board: Board, manner: Manner) {
  for layer in reverse 0..board.scales.count() {
    earliest = @earliest(board)
    if earliest == board.scales.count() { return }

    for other in board.first_shown_at(layer, @feature.reach(), earliest) {
      if manner is :pushing and outranks(@feature, other.feature) {
        @juniors.push(other)
      } else {
        @wait_for(:label(other), board)
      }
    }
  }
}

// Far out, a label's reach may hold every obstacle on the sheet. So this works outward from the
// closest level, and stops when no side is left.
fn Search.avoid_obstacles(edit self, board: Board) {
  for zoom in reverse 0..board.scales.count() {
    if zoom < @earliest(board) { return }
    for obstacle in board.obstacles_at(@feature.reach(), zoom) {
      @wait_for(:obstacle(obstacle), board)
    }
  }
}

// Puts off each option until the occupant is out of its way for good.
fn Search.wait_for(edit self, occupant: Occupant, board: Board) {
  for edit option in @options {
    if occupant.last_blocked(@feature, option, board.scales) is some(zoom) {
      option.first_zoom = zoom + 1
    }
  }
}

fn Search.count_pushed(self, placement: Placement, board: Board) -> Size {
  label = Label { feature: @feature, placement }
  @juniors.count(other => Occupant.label(other).clashes(label, board.scales))
}
