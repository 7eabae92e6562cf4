// Far out, thousands of labels may have been waiting for one thing that has gone, and nearly all
// are still blocked by others. Neighbors tend to share those, so a lookout remembers what it last
// found in the way, and tries that before it searches the board.

import ./board { Board }
import ./choice { Manner, outranks }
import ./features { Feature, Footprint, Obstacle, Placement, Side, Zoom }
import ./occupants { Label, Occupant }

// A label, and the ground that it takes at one level.
data Sighting { feature: Feature, zoom: Zoom, footprint: Footprint }

// It's only good for as long as nothing leaves the board.
pub type Lookout {
  // The neighbors of the last label that needed a search.
  sightings: List<Sighting>,
  // An obstacle for each side.
  obstacles: [Obstacle?; 8],
}

// All that it remembers is on the board.
pub spec fn Lookout.watches(self, board: Board) -> Bool {
  (every seen in @sightings { seen.is_on(board) }) and every last in @obstacles {
    if last is some(obstacle) { board.obstacles.get(obstacle.id) == obstacle }
  }
}

spec fn Sighting.is_on(self, board: Board) -> Bool {
  board.labels.get(@feature.id) is some(label)
    and label.feature == @feature
    and @zoom < board.scales.count()
    and label.position_at(@zoom) is some(position)
    and @footprint == @feature.footprint(position, board.scales.at(@zoom))
}

pub fn Lookout.new() -> Lookout { Lookout { sightings: [], obstacles: [none; 8] } }

// Returns the labels that were held back by one that has gone, apart from those that plainly still
// have no free room to appear earlier in.
pub fn hopeful_without(gone: Label, board: Board) -> List<Label> {
  proved require gone.fits(board.scales) and gone.is_valid()
  claim every label in result {
    board.has(label) and Occupant.label(gone).is_neighbor_of(label.feature, board.scales)
  }

  claim every _, label in board.labels {
    Occupant.label(gone).lets_advance(label, board.scales)
      or board.is_settled(label)
      or result.has(label)
  }

  waiting = board.held_back_by(:label(gone))
  var lookout = Lookout.new(), hopeful = List<Label>()
  for at, label in waiting {
    invariant every i in 0..at { hopeful.has(waiting[i]) or board.is_settled(waiting[i]) }

    if not lookout.is_stuck(label, :deferring, board) { hopeful.push(label) }
  }

  hopeful
}

// Returns the labels that were held back by the obstacles that have gone, apart from those that the
// other obstacles still keep from appearing earlier on every side.
pub fn freed_from(gone: Board, board: Board) -> List<Label> {
  proved require identical(gone.scales, board.scales)
  claim every label in result { board.has(label) and gone.has_obstacle_beside(label.feature) }
  claim every _, label in board.labels {
    gone.obstacles_let_advance(label) or board.is_settled(label) or result.has(label)
  }

  near = board.waiting_near(gone)
  var lookout = Lookout.new(), freed = List<Label>()
  for id in near {
    invariant every done, one in board.labels {
      _rest.has(done) or gone.obstacles_let_advance(one) or board.is_settled(one) or freed.has(one)
    }

    label = board.labels[id]
    if not lookout.is_walled_in(label, board) and gone.obstacles_hold_back(label) {
      freed.push(label)
    }
  }

  freed
}

// Says whether something that a label can't push is in its way, at the level before it appears. One
// that's deferring has only its own side to try. One that isn't stuck may be blocked closer in.
pub fn Lookout.is_stuck(edit self, label: Label, manner: Manner, board: Board) -> Bool {
  proved require @watches(board) and board.has(label)
  claim @watches(board)
  claim if result { board.is_settled(label) }

  Label { feature, placement } = label
  zoom = label.earlier_zoom(board.scales) else return true
  for at, side in Side.all {
    invariant @watches(board) and every i in 0..at { is_no_use(Side.all[i], label, zoom, board) }

    if not feature.allows(:side(side)) { continue }
    if manner is :deferring and placement is some(own) and own.position != :side(side) { continue }
    if @knows_label(feature, side, zoom, manner, board) { continue }
    if @finds_obstacle(feature, side, zoom, board) { continue }

    @look_around(feature, zoom, board)
    if not @knows_label(feature, side, zoom, manner, board) { return false }
  }

  true
}

spec fn is_no_use(side: Side, label: Label, first_zoom: Zoom, board: Board) -> Bool {
  earlier = Placement { position: :side(side), first_zoom }
  not (label.wants(earlier, board.scales) and board.is_free_for(label.feature, earlier))
}

fn Lookout.knows_label(
  self,
  feature: Feature,
  side: Side,
  zoom: Zoom,
  manner: Manner,
  board: Board,
) -> Bool {
  proved require @watches(board) and zoom < board.scales.count()
  proved require board.labels.get(feature.id) is some(label) and label.position_at(zoom) is none
  claim if result {
    not board.labels_leave_room(feature, Placement { position: :side(side), first_zoom: zoom })
  }

  footprint = feature.footprint(:side(side), board.scales.at(zoom))
  @sightings.any(other => {
    other.footprint.collides(footprint)
      and other.zoom == zoom
      and not (manner is :pushing and outranks(feature, other.feature))
  })
}

fn Lookout.look_around(edit self, feature: Feature, zoom: Zoom, board: Board) {
  proved require @watches(board) and zoom < board.scales.count()
  claim @watches(board)

  @sightings = board.shown_at(feature.reach(), zoom).filter_map(other => {
    footprint = other.feature.footprint(try other.position_at(zoom), board.scales.at(zoom))
    Sighting { feature: other.feature, zoom, footprint }
  })
}

// Says whether each of a label's sides has an obstacle on it, at the level before it appears.
fn Lookout.is_walled_in(edit self, label: Label, board: Board) -> Bool {
  proved require @watches(board) and board.has(label)
  claim @watches(board)
  claim if result { board.is_settled(label) }

  zoom = label.earlier_zoom(board.scales) else return true
  for at, side in Side.all {
    invariant @watches(board) and every i in 0..at { is_no_use(Side.all[i], label, zoom, board) }

    if not label.feature.allows(:side(side)) { continue }
    if not @finds_obstacle(label.feature, side, zoom, board) { return false }
  }

  true
}

fn Lookout.finds_obstacle(
  edit self,
  feature: Feature,
  side: Side,
  zoom: Zoom,
  board: Board,
) -> Bool {
  proved require @watches(board) and zoom < board.scales.count()
  claim @watches(board)
  claim if result {
    not board.is_free_for(feature, Placement { position: :side(side), first_zoom: zoom })
  }

  if @obstacles[Int(side)] is some(last)
      and Occupant.obstacle(last).blocks(feature, :side(side), zoom, board.scales) {
    return true
  }

  @obstacles[Int(side)] = board.find_obstacle(feature, :side(side), zoom) else return false
  true
}
