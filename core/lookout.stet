// Far out, thousands of labels may have been waiting for one thing that has gone, and nearly all
// are still blocked by others. Neighbors tend to share those, so a lookout remembers what it last
// found in the way, and tries that before it searches the board.

import ./board { Board }
import ./features { Feature, Obstacle, Side, Zoom }
import ./occupants { Label, Occupant }

// It's only good for as long as nothing leaves the board.
pub type Lookout {
  // An obstacle for each side.
  obstacles: [Obstacle?; 8],
}

pub fn Lookout.new() -> Lookout { Lookout { obstacles: [none; 8] } }

// Returns the labels that were held back by the obstacles that have gone, apart from those that the
// other obstacles still keep from appearing earlier on every side.
pub fn freed_from(gone: Board, board: Board) -> List<Label> {
  var lookout = Lookout.new(), freed = List<Label>()
  for id in board.waiting_near(gone) {
    label = board.labels[id]
    if not lookout.is_walled_in(label, board) and gone.obstacles_hold_back(label) {
      freed.push(label)
    }
  }

  freed
}

// Says whether each of a label's sides has an obstacle on it, at the level before it appears.
fn Lookout.is_walled_in(edit self, label: Label, board: Board) -> Bool {
  zoom = label.earlier_zoom(board.scales) else return true
  for side in Side.all {
    if not label.feature.allows(:side(side)) { continue }
    if not @finds_obstacle(label.feature, side, zoom, board) { return false }
  }

  true
}

fn Lookout.finds_obstacle(
  edit self,
  feature: Feature,
  side: Side,
  zoom: Zoom,
  board: Board,
) -> Bool {
  if @obstacles[Int(side)] is some(last)
      and Occupant.obstacle(last).blocks(feature, :side(side), zoom, board.scales) {
    return true
  }

  @obstacles[Int(side)] = board.find_obstacle(feature, :side(side), zoom) else return false
  true
}
