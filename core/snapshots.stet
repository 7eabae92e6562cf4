// Carries a sheet from one run of the renderer to the next. Placement depends on the order of past
// edits, so placing the same features afresh would make names jump.

import ./board { Board }
import ./choice
import ./features { Id, Obstacle }
import ./occupants { Label }
import ./problems { Problem, check_sides, check_zoom }
import ./scales { Scales }

// A sheet's labels and obstacles, in order of id. It has all of them, unless it's in a receipt.
pub data Snapshot { labels: List<Label>, obstacles: List<Obstacle> }

spec fn lists_labels(labels: [Label], board: Board) -> Bool {
  (every label in labels { board.has(label) })
    and (every _, label in board.labels { labels.has(label) })
    and every j in 0..labels.size {
      every i in 0..j { labels[i].feature.id != labels[j].feature.id }
    }
}

spec fn lists_obstacles(obstacles: [Obstacle], board: Board) -> Bool {
  (every obstacle in obstacles { board.obstacles.get(obstacle.id) == obstacle })
    and (every _, obstacle in board.obstacles { obstacles.has(obstacle) })
    and every j in 0..obstacles.size {
      every i in 0..j { obstacles[i].id != obstacles[j].id }
    }
}

// This lists each of the board's labels and obstacles once, and nothing else.
pub spec fn Snapshot.describes(self, board: Board) -> Bool {
  lists_labels(@labels, board) and lists_obstacles(@obstacles, board)
}

pub spec fn Snapshot.has_no_repeats(self) -> Bool {
  (every j in 0..@labels.size {
    every i in 0..j { @labels[i].feature.id != @labels[j].feature.id }
  })
    and every j in 0..@obstacles.size {
      every i in 0..j { @obstacles[i].id != @obstacles[j].id }
    }
}

spec fn have_same_ground(one: Board, other: Board) -> Bool {
  identical(one.scales, other.scales)
    and every id: Id { one.obstacles.get(id) == other.obstacles.get(id) }
}

pub fn Snapshot.of(board: Board) -> Snapshot {
  claim result.describes(board)

  Snapshot {
    labels: board.labels.values().sorted_by(label => label.feature.id),
    obstacles: board.obstacles.values().sorted_by(obstacle => obstacle.id),
  }
}

// A snapshot that breaks a rule is refused, since mending it would move names without saying so.
pub fn Snapshot.restore(self, scales: Scales) -> Board fails Problem {
  claim if succeeds {
    @describes(result) and identical(result.scales, scales) and result.has_no_gaps()
  }

  claim every source: Board {
    if @describes(source) and identical(source.scales, scales) and source.has_no_gaps() { succeeds }
  }

  var board = board_with(@obstacles, scales)

  // Going from south to north keeps a label's neighbors in the processor's cache.
  labels = @labels.sorted_by(label => label.feature.y)
  prove every source: Board {
    lists_labels(labels, source) == lists_labels(@labels, source)
  }

  add_labels(labels, edit board)
  prove every source: Board {
    if lists_labels(labels, source) and have_same_ground(source, board) and source.has_no_gaps() {
      board.has_no_gaps()
    }
  } by {
    a_copy_has_no_gaps(labels, source, board)
  }

  check_gaps(labels, board)
  board
}

fn board_with(obstacles: [Obstacle], scales: Scales) -> Board fails Problem {
  claim if succeeds {
    lists_obstacles(obstacles, result)
      and identical(result.scales, scales)
      and result.labels.is_empty()
  }

  claim every source: Board {
    if lists_obstacles(obstacles, source) and identical(source.scales, scales) { succeeds }
  }

  var board = Board.new(scales)
  for at, obstacle in obstacles {
    invariant identical(board.scales, scales) and board.labels.is_empty()
    invariant lists_obstacles(obstacles[..at], board)

    check_zoom(obstacle.last_zoom, scales)
    if board.obstacles.has(obstacle.id) { fail :repeated_id(obstacle.id) }
    _ = board.add_obstacle(obstacle)
  }

  board
}

fn add_labels(labels: [Label], edit board: Board) fails Problem {
  proved require board.labels.is_empty()
  claim identical(board.scales, old board.scales)
    and identical(board.obstacles, old board.obstacles)
  claim if succeeds { lists_labels(labels, board) }
  claim every source: Board {
    if lists_labels(labels, source) and have_same_ground(source, old board) { succeeds }
  }

  for at, label in labels {
    invariant identical(board.scales, old board.scales)
      and identical(board.obstacles, old board.obstacles)
    invariant lists_labels(labels[..at], board)

    add_label(label, edit board)
  }
}

fn add_label(label: Label, edit board: Board) fails Problem {
  claim identical(board.scales, old board.scales)
    and identical(board.obstacles, old board.obstacles)
  claim if succeeds {
    not (old board.labels).has(label.feature.id) and every id: Id {
      board.labels.get(id)
        == if id == label.feature.id { label } else { (old board.labels).get(id) }
    }
  }

  claim every source: Board {
    if source.has(label)
        and have_same_ground(source, old board)
        and (every id, other in old board.labels { id != label.feature.id and source.has(other) }) {
      succeeds
    }
  }

  id = label.feature.id
  check_sides(label.feature)
  check_zoom(label.needed_zoom(), board.scales)
  if board.labels.has(id) { fail :repeated_id(id) }
  if not label.is_possible() or not board.has_room_for(label) { fail :misplaced_label(id) }

  _ = board.add_label(label)
}

// An automatic label appears at just the level from which its side is clear and it's wanted.
fn check_gaps(labels: [Label], board: Board) fails Problem {
  proved require lists_labels(labels, board)
  claim succeeds == board.has_no_gaps()

  for label in labels {
    if label.feature.pin is none and choice.advance(board, label) != label.placement {
      fail :misplaced_label(label.feature.id)
    }
  }
}

proof fn a_copy_has_no_gaps(labels: [Label], source: Board, board: Board) {
  require lists_labels(labels, source), lists_labels(labels, board)
  require have_same_ground(source, board), source.has_no_gaps()

  claim board.has_no_gaps()

  prove every _, label in source.labels { board.has(label) }
  prove every _, label in board.labels { source.has(label) }
}
