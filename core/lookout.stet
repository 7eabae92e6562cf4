// Far out, thousands of labels may have been waiting for one thing that has gone, and nearly all
// are still blocked by others. Neighbors tend to share those, so a lookout remembers what it last
// found in the way, and tries that before it searches the board. It only looks at the level before
// a label appears, so an option that it sees as free may still be blocked closer in.

import ./board { Board }
import ./choice { Manner, outranks }
import ./features { Feature, Footprint, Obstacle, Placement, Zoom }
import ./occupants { Label, Occupant }

// A label, and the ground that it takes at one level.
data Sighting { feature: Feature, zoom: Zoom, footprint: Footprint }

// It's only good for as long as nothing leaves the board.
pub type Lookout {
  // The neighbors of the last label that needed a search.
  sightings: List<Sighting>,
  // An obstacle for each side.
  obstacles: [Obstacle?; 8],
}

// All that it remembers is on the board.
pub spec fn Lookout.watches(self, board: Board) -> Bool {
  (every seen in @sightings { seen.is_on(board) }) and every last in @obstacles {
    if last is some(obstacle) { board.obstacles.get(obstacle.id) == obstacle }
  }
}

spec fn Sighting.is_on(self, board: Board) -> Bool {
  board.labels.get(@feature.id) is some(label)
    and label.feature == @feature
    and @zoom < board.scales.count()
    and label.position_at(@zoom) is some(position)
    and @footprint == @feature.footprint(position, board.scales.at(@zoom))
}

pub fn Lookout.new() -> Lookout { Lookout { sightings: [], obstacles: [none; 8] } }

// Returns the labels that were delayed by one that has gone, apart from those that plainly still
// have no free room to appear earlier in, on their own side.
pub fn freed_by_label(gone: Label, board: Board) -> List<Label> {
  proved require gone.fits(board.scales) and gone.is_valid()
  claim every label in result {
    board.has(label) and Occupant.label(gone).is_neighbor_of(label.feature, board.scales)
  }

  claim every _, label in board.labels {
    Occupant.label(gone).lets_advance(label, board.scales)
      or board.is_settled(label)
      or result.has(label)
  }

  waiting = board.delayed_by(gone)
  var lookout = Lookout.new(), freed = List<Label>()
  for at, label in waiting {
    invariant every i in 0..at { freed.has(waiting[i]) or board.is_settled(waiting[i]) }

    if not lookout.sees_all_blocked(label, :deferring, board) { freed.push(label) }
  }

  freed
}

// Returns the labels that were delayed by the obstacles that have gone, apart from those that the
// other obstacles still keep from appearing earlier on every side.
pub fn freed_by_obstacles(gone: Board, board: Board) -> List<Label> {
  proved require identical(gone.scales, board.scales)
  claim every label in result { board.has(label) and gone.has_obstacle_beside(label.feature) }
  claim every _, label in board.labels {
    gone.obstacles_let_advance(label) or board.is_settled(label) or result.has(label)
  }

  near = board.waiting_near(gone)
  var lookout = Lookout.new(), freed = List<Label>()
  for id in near {
    invariant every done, one in board.labels {
      _rest.has(done) or gone.obstacles_let_advance(one) or board.is_settled(one) or freed.has(one)
    }

    label = board.labels[id]
    if not lookout.sees_all_obstructed(label, board) and gone.obstacles_delay_any_side(label) {
      freed.push(label)
    }
  }

  freed
}

// Says whether each earlier option has an obstacle on it, or a label that can't be pushed. A label
// that's deferring has only its own side to try.
pub fn Lookout.sees_all_blocked(edit self, label: Label, manner: Manner, board: Board) -> Bool {
  proved require @watches(board) and board.has(label)
  claim @watches(board)
  claim if result { board.is_settled(label) }

  feature = label.feature
  options =
    label.earlier_options(if manner is :deferring { :own_side } else { :any_side }, board.scales)
  options.all(option => {
    if @knows_label(feature, option, manner, board) { return true }
    if @finds_obstacle(feature, option, board) { return true }

    @look_around(feature, option.first_zoom, board)
    @knows_label(feature, option, manner, board)
  })
}

// Says whether each earlier option has an obstacle on it, whatever labels are there.
fn Lookout.sees_all_obstructed(edit self, label: Label, board: Board) -> Bool {
  proved require @watches(board) and board.has(label)
  claim @watches(board)
  claim if result { board.is_settled(label) }

  label.earlier_options(:any_side, board.scales).all(option => {
    invariant @watches(board)

    @finds_obstacle(label.feature, option, board)
  })
}

fn Lookout.knows_label(
  self,
  feature: Feature,
  option: Placement,
  manner: Manner,
  board: Board,
) -> Bool {
  proved require @watches(board) and option.first_zoom < board.scales.count()
  proved require board.labels.get(feature.id) is some(label)
    and label.position_at(option.first_zoom) is none
  claim if result { not board.labels_leave_room(feature, option) }

  footprint = feature.footprint(option.position, board.scales.at(option.first_zoom))
  @sightings.any(other => {
    other.footprint.collides(footprint)
      and other.zoom == option.first_zoom
      and not (manner is :pushing and outranks(feature, other.feature))
  })
}

fn Lookout.look_around(edit self, feature: Feature, zoom: Zoom, board: Board) {
  proved require @watches(board) and zoom < board.scales.count()
  claim @watches(board)

  @sightings = board.shown_at(feature.reach(), zoom).filter_map(other => {
    footprint = other.feature.footprint(try other.position_at(zoom), board.scales.at(zoom))
    Sighting { feature: other.feature, zoom, footprint }
  })
}

fn Lookout.finds_obstacle(edit self, feature: Feature, option: Placement, board: Board) -> Bool {
  proved require @watches(board) and option.first_zoom < board.scales.count()
  claim @watches(board)
  claim if result { not board.is_free_for(feature, option) }

  // Only a pin can be anywhere but on a side, and no obstacle blocks that.
  Placement { position: :side(side), first_zoom: zoom } = option else return false
  if @obstacles[Int(side)] is some(last)
      and Occupant.obstacle(last).blocks(feature, :side(side), zoom, board.scales) {
    return true
  }

  @obstacles[Int(side)] = board.find_obstacle(feature, :side(side), zoom) else return false
  true
}
