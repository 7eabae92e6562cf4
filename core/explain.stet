// Says why a label is hidden.

import ./board { Board }
import ./features { Id, Placement, Side, Zoom }
import ./occupants { Label, Occupant }

pub type BlockerKind = label | obstacle

// Something that's in the way of one side of a label. `last_zoom` is the closest level at which
// it's in the way.
pub data Blocker { side: Side, kind: BlockerKind, id: Id, last_zoom: Zoom }

// A label's state at one zoom level.
pub type Visibility =
  | shown(Placement)
  // Its `min_zoom` or its pin doesn't ask for it before this level.
  | not_wanted_until(Zoom)
  // All that's in the way of each side, at this level or a closer one, by side, kind and id.
  | blocked(List<Blocker>)

pub fn visibility(board: Board, label: Label, zoom: Zoom) -> Visibility {
  if label.placement is some(placement) and placement.first_zoom <= zoom {
    return :shown(placement)
  }

  wanted = label.feature.wanted_zoom()
  if zoom < wanted { :not_wanted_until(wanted) } else { :blocked(blockers(board, label, zoom)) }
}

// A label that appears has to stay, so what blocks it closer in blocks it here too.
fn blockers(board: Board, label: Label, first_zoom: Zoom) -> List<Blocker> {
  reach = label.feature.reach()
  var last_zooms = Map<(Side, BlockerKind, Id), Zoom>()
  for zoom in first_zoom..board.scales.count() {
    labels = board.shown_at(reach, zoom).map(other => Occupant.label(other))
    obstacles = board.obstacles_at(reach, zoom).map(obstacle => Occupant.obstacle(obstacle))
    for occupant in labels + obstacles {
      (kind, id) = name_of(occupant)
      for side in Side.all {
        if occupant.blocks(label.feature, :side(side), zoom, board.scales) {
          last_zooms[(side, kind, id)] = zoom
        }
      }
    }
  }

  last_zooms
    .map(((side, kind, id), last_zoom) => Blocker { side, kind, id, last_zoom })
    .sorted_by(blocker => (Int(blocker.side), Int(blocker.kind), blocker.id))
}

fn name_of(occupant: Occupant) -> (BlockerKind, Id) {
  match occupant {
    :label(label) => (:label, label.feature.id)
    :obstacle(obstacle) => (:obstacle, obstacle.id)
  }
}
