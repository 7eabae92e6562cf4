// Says why a label is hidden.

import ./board { Board }
import ./features { Feature, Id, Placement, Side, Zoom }
import ./occupants { Label, Occupant, blocker_is_near }

pub type BlockerKind = label | obstacle

// Something that's in the way of one side of a label. `last_zoom` is the closest level at which
// it's in the way.
pub data Blocker { side: Side, kind: BlockerKind, id: Id, last_zoom: Zoom }

// A label's state at one zoom level.
pub type Visibility =
  | shown(Placement)
  // Its `min_zoom` or its pin doesn't ask for it before this level.
  | not_wanted_until(Zoom)
  // All that's in the way of each side that isn't ruled out, at this level or a closer one, by
  // side, kind and id.
  | blocked(List<Blocker>)

// A side of a label, and the kind and id of what might block it.
type Cause = (Side, BlockerKind, Id)

spec fn occupant_named(board: Board, kind: BlockerKind, id: Id) -> Occupant? {
  match kind {
    :label => Occupant.label(try board.labels.get(id))
    :obstacle => Occupant.obstacle(try board.obstacles.get(id))
  }
}

spec fn is_in_the_way(board: Board, feature: Feature, cause: Cause, zoom: Zoom) -> Bool {
  (side, kind, id) = cause
  zoom < board.scales.count()
    and feature.allows(:side(side))
    and occupant_named(board, kind, id) is some(occupant)
    and occupant.blocks(feature, :side(side), zoom, board.scales)
}

spec fn are_blockers(found: [Blocker], board: Board, feature: Feature, zoom: Zoom) -> Bool {
  (every blocker in found {
    zoom <= blocker.last_zoom
      and is_in_the_way(board, feature, (blocker.side, blocker.kind, blocker.id), blocker.last_zoom)
  })
    and every cause: Cause {
      every closer in zoom..board.scales.count() {
        if is_in_the_way(board, feature, cause, closer) {
          any blocker in found {
            (blocker.side, blocker.kind, blocker.id) == cause and closer <= blocker.last_zoom
          }
        }
      }
    }
}

pub spec fn Visibility.is_true_of(self, label: Label, zoom: Zoom, board: Board) -> Bool {
  wanted = label.feature.pin?.first_zoom else label.feature.min_zoom
  first = label.placement?.first_zoom else board.scales.count()
  match self {
    :shown(placement) => first <= zoom and label.placement == placement
    :not_wanted_until(until) => zoom < wanted <= first and until == wanted
    :blocked(found) => wanted <= zoom < first
      and not found.is_empty()
      and are_blockers(found, board, label.feature, zoom)
  }
}

pub fn visibility(board: Board, label: Label, zoom: Zoom) -> Visibility {
  proved require board.has(label) and board.is_settled(label) and zoom < board.scales.count()
  claim result.is_true_of(label, zoom, board)

  if label.placement is some(placement) and placement.first_zoom <= zoom {
    return :shown(placement)
  }

  wanted = label.feature.wanted_zoom()
  if zoom < wanted { return :not_wanted_until(wanted) }

  proof something_blocks(board, label, zoom)
  :blocked(blockers(board, label.feature, zoom))
}

// A label that appears has to stay, so what blocks it closer in blocks it here too.
fn blockers(board: Board, feature: Feature, first_zoom: Zoom) -> List<Blocker> {
  claim are_blockers(result, board, feature, first_zoom)

  var last_zooms = Map<Cause, Zoom>()
  for zoom in first_zoom..board.scales.count() {
    invariant every cause, last in last_zooms {
      first_zoom <= last and is_in_the_way(board, feature, cause, last)
    }

    invariant every cause: Cause {
      every done in first_zoom..zoom {
        if is_in_the_way(board, feature, cause, done) {
          last_zooms.get(cause) is some(last) and done <= last
        }
      }
    }

    note(causes_at(board, feature, zoom), zoom, edit last_zooms)
  }

  found = last_zooms.map(((side, kind, id), last_zoom) => Blocker { side, kind, id, last_zoom })

  prove are_blockers(found, board, feature, first_zoom)
  found.sorted_by(blocker => (Int(blocker.side), Int(blocker.kind), blocker.id))
}

fn note(causes: [Cause], zoom: Zoom, edit last_zooms: Map<Cause, Zoom>) {
  claim every cause: Cause {
    last_zooms.get(cause) == if causes.has(cause) { zoom } else { (old last_zooms).get(cause) }
  }

  for cause in causes { last_zooms[cause] = zoom }
}

fn causes_at(board: Board, feature: Feature, zoom: Zoom) -> List<Cause> {
  require zoom < board.scales.count()
  claim every cause: Cause {
    result.has(cause) == is_in_the_way(board, feature, cause, zoom)
  }

  near = occupants_near(board, feature, zoom)
  var causes = List<Cause>()
  for at, occupant in near {
    invariant every cause in causes { is_in_the_way(board, feature, cause, zoom) }
    invariant every i in 0..at {
      every cause: Cause {
        if name_of(near[i]) == (cause.1, cause.2) and is_in_the_way(board, feature, cause, zoom) {
          causes.has(cause)
        }
      }
    }

    add_causes(occupant, feature, zoom, board, edit causes)
  }

  causes
}

fn occupants_near(board: Board, feature: Feature, zoom: Zoom) -> List<Occupant> {
  require zoom < board.scales.count()
  claim every occupant in result {
    occupant_named(board, name_of(occupant).0, name_of(occupant).1) == occupant
  }

  claim every cause: Cause {
    if is_in_the_way(board, feature, cause, zoom) {
      any occupant in result { name_of(occupant) == (cause.1, cause.2) }
    }
  }

  reach = feature.reach()
  labels = board.shown_at(reach, zoom).map(other => Occupant.label(other))
  obstacles = board.obstacles_at(reach, zoom).map(obstacle => Occupant.obstacle(obstacle))
  prove every cause: Cause {
    every occupant: Occupant {
      if is_in_the_way(board, feature, cause, zoom)
          and occupant_named(board, cause.1, cause.2) == occupant {
        name_of(occupant) == (cause.1, cause.2)
          and (labels.has(occupant) or obstacles.has(occupant))
      }
    }
  } by {
    blocker_is_near(occupant, feature, :side(cause.0), zoom, zoom, board.scales)
  }

  labels + obstacles
}

fn add_causes(
  occupant: Occupant,
  feature: Feature,
  zoom: Zoom,
  board: Board,
  edit causes: List<Cause>,
) {
  require zoom < board.scales.count()
  claim every cause: Cause {
    causes.has(cause)
      == ((old causes).has(cause)
        or (name_of(occupant) == (cause.1, cause.2)
          and feature.allows(:side(cause.0))
          and occupant.blocks(feature, :side(cause.0), zoom, board.scales)))
  }

  (kind, id) = name_of(occupant)
  for at, side in Side.all {
    invariant every cause: Cause {
      causes.has(cause)
        == ((old causes).has(cause)
          or (Int(cause.0) < at
            and (kind, id) == (cause.1, cause.2)
            and feature.allows(:side(cause.0))
            and occupant.blocks(feature, :side(cause.0), zoom, board.scales)))
    }

    if not occupant.blocks(feature, :side(side), zoom, board.scales) { continue }
    if feature.allows(:side(side)) { causes.push((side, kind, id)) }
  }
}

fn name_of(occupant: Occupant) -> (BlockerKind, Id) {
  match occupant {
    :label(label) => (:label, label.feature.id)
    :obstacle(obstacle) => (:obstacle, obstacle.id)
  }
}

proof fn something_blocks(board: Board, label: Label, zoom: Zoom) {
  require board.has(label), board.is_settled(label)
  require label.feature.wanted_zoom()
    <= zoom
    < (label.placement?.first_zoom else board.scales.count())

  claim any cause: Cause {
    any closer in zoom..board.scales.count() { is_in_the_way(board, label.feature, cause, closer) }
  }

  left = Side.all.filter(side => label.feature.allows(:side(side)))
  prove not left.is_empty()
  side = if label.placement?.position is some(:side(own)) { own } else { left[0] }
  earlier = Placement {
    position: :side(side),
    first_zoom: (label.placement?.first_zoom else board.scales.count()) - 1,
  }

  prove not board.is_free_for(label.feature, earlier)
  prove every closer in zoom..board.scales.count() {
    (every id, other in board.labels {
      if Occupant.label(other).blocks(label.feature, :side(side), closer, board.scales) {
        is_in_the_way(board, label.feature, (side, :label, id), closer)
      }
    })
      and every id, obstacle in board.obstacles {
        if Occupant.obstacle(obstacle).blocks(label.feature, :side(side), closer, board.scales) {
          is_in_the_way(board, label.feature, (side, :obstacle, id), closer)
        }
      }
  }
}
