// Chooses a side and a first zoom level for one automatic label.

import ./board { Board }
import ./features { Feature, Placement, Position, Side, Zoom }
import ./occupants { Label, Occupant }

// Whether a label may take room from less important ones.
pub type Manner = pushing | yielding

// Between equals, whichever is already there stays.
pub fn outranks(feature: Feature, other: Feature) -> Bool {
  other.pin is none and other.importance < feature.importance
}

// Returns the placement that appears earliest, or none if every side is blocked at the closest
// level. A tie goes to the label's `former` position, then to the side that pushes the fewest
// labels, and then to the preferred side.
pub fn choose(board: Board, feature: Feature, former: Position?, manner: Manner) -> Placement? {
  neighbors = board.shown_from(feature.reach(), feature.min_zoom)
  options = options_among(neighbors, board, feature, manner)
  earliest = try options.map(option => option.first_zoom).min()
  best = options.filter(option => option.first_zoom == earliest)
  if best.first_where(option => option.position == former) is some(unmoved) { return unmoved }

  best.min_by(placement => {
    neighbors.count(
      other => Occupant.label(other).clashes(Label { feature, placement }, board.scales)
    )
  })
}

// Returns the earliest placement that a label can have without moving or pushing anything. One
// that's hidden at every level has no side to keep, so it may take any.
pub fn advance(board: Board, label: Label) -> Placement? {
  feature = label.feature
  current = label.placement else return choose(board, feature, none, :yielding)
  neighbors = board.shown_from(feature.reach(), feature.min_zoom)
  options = options_among(neighbors, board, feature, :yielding)
  options.first_where(option => option.position == current.position)
}

// Returns the earliest placement on each side that has one, in order of preference.
fn options_among(
  neighbors: [Label],
  board: Board,
  feature: Feature,
  manner: Manner,
) -> List<Placement> {
  var options =
    Side.all.map(side => Placement { position: :side(side), first_zoom: feature.min_zoom })

  // The neighbors that appear last rule out the most levels, which the rest then needn't try.
  for other in reverse neighbors {
    if manner is :pushing and outranks(feature, other.feature) { continue }
    wait_for(:label(other), feature, board, edit options)
  }

  // Far out, a label's reach may hold every obstacle on the sheet. So this works outward from the
  // closest level, and stops when no side is left.
  for zoom in reverse 0..board.scales.count() {
    if options.all(option => option.first_zoom > zoom) { break }
    for obstacle in board.obstacles_at(feature.reach(), zoom) {
      wait_for(:obstacle(obstacle), feature, board, edit options)
    }
  }

  options.filter(option => option.first_zoom < board.scales.count())
}

// Puts off each option until the occupant is out of its way for good.
fn wait_for(occupant: Occupant, feature: Feature, board: Board, edit options: [Placement]) {
  for edit option in options {
    if occupant.last_blocked(feature, option, board.scales) is some(zoom) {
      option.first_zoom = zoom + 1
    }
  }
}
