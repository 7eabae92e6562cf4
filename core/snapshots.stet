// Carries a sheet from one run of the renderer to the next. Placement depends on the order of past
// edits, so placing the same features afresh would make names jump.

import ./board { Board }
import ./choice
import ./edits { Problem, check_zoom }
import ./features { Obstacle }
import ./occupants { Label }
import ./scales { Scales }

// All of a sheet's labels and obstacles, in order of id.
pub data Snapshot { labels: List<Label>, obstacles: List<Obstacle> }

pub fn Snapshot.of(board: Board) -> Snapshot {
  Snapshot {
    labels: board.labels.values().sorted_by(label => label.feature.id),
    obstacles: board.obstacles.values().sorted_by(obstacle => obstacle.id),
  }
}

// A snapshot that breaks a rule is refused, since mending it would move names without saying so.
pub fn Snapshot.restore(self, scales: Scales) -> Board fails Problem {
  claim if succeeds { result.has_no_gaps() }

  var board = Board.new(scales)
  for obstacle in @obstacles {
    check_zoom(obstacle.last_zoom, scales)
    if board.obstacles.has(obstacle.id) { fail :repeated_id(obstacle.id) }
    _ = board.add_obstacle(obstacle)
  }

  // Going from south to north keeps a label's neighbors in the processor's cache.
  labels = @labels.sorted_by(label => label.feature.y)
  for label in labels {
    invariant every _, added in board.labels { labels.has(added) }

    id = label.feature.id
    check_zoom(max(label.feature.min_zoom, label.placement?.first_zoom else 0), scales)
    if board.labels.has(id) { fail :repeated_id(id) }

    is_too_early = label.placement is some(shown) and shown.first_zoom < label.feature.wanted_zoom()
    if is_too_early or not label.is_valid() or not board.has_room_for(label) {
      fail :misplaced_label(id)
    }

    _ = board.add_label(label)
  }

  // An automatic label appears at just the level from which its side is clear and it's wanted.
  for at, label in labels {
    invariant every i in 0..at { board.is_settled(labels[i]) }

    if label.feature.pin is none and choice.advance(board, label) != label.placement {
      fail :misplaced_label(label.feature.id)
    }
  }

  board
}
