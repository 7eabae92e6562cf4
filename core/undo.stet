// Takes a receipt back. Nothing chooses or is pushed: each thing returns to where it was, or the
// receipt is refused. Then whatever room is left over goes to labels that can use it.

import ./board { Board }
import ./edits { Obstruction, Pair, Problem, check_zoom }
import ./features { Id, Obstacle }
import ./gaps
import ./occupants { Label }
import ./receipts { Outcome, Receipt, Versions }
import ./scales { Scales }
import ./snapshots { Snapshot }
import ./turns { Turn, Turns }

pub fn take_back(receipt: Receipt, edit board: Board) -> Outcome fails Problem {
  earlier = read_side(receipt.before, receipt.after, board.scales)
  var present = read_side(receipt.after, receipt.before, board.scales)
  check_present(present, board)

  // Far out, a label may be on thousands of obstacles that are about to go. So it's much quicker to
  // try the exchange and reverse it than to work out first whether it would fit.
  spec start = board
  exchange(earlier, edit board) catch problem {
    exchange(present, edit board)
    fail problem
  }

  fill_gaps(find_gaps(present, board), edit present.labels, edit board)
  Outcome.of(present, proof_only(start), board)
}

// Returns what one side of a receipt says of each id that's on either.
fn read_side(side: Snapshot, other: Snapshot, scales: Scales) -> Versions fails Problem {
  var versions = Versions {}
  for label in side.labels {
    check_label(label, scales)
    id = label.feature.id
    if versions.labels.has(id) { fail :repeated_feature(id) }
    versions.labels[id] = label
  }

  for obstacle in side.obstacles {
    check_zoom(obstacle.last_zoom, scales)
    if versions.obstacles.has(obstacle.id) { fail :repeated_obstacle(obstacle.id) }
    versions.obstacles[obstacle.id] = obstacle
  }

  for label in other.labels { _ = versions.labels.get_or_insert(label.feature.id, none) }
  for obstacle in other.obstacles { _ = versions.obstacles.get_or_insert(obstacle.id, none) }
  versions
}

fn check_label(label: Label, scales: Scales) fails Problem {
  Label { feature, placement } = label
  first_zoom = placement?.first_zoom else feature.wanted_zoom()
  check_zoom(max(max(feature.min_zoom, feature.wanted_zoom()), first_zoom), scales)
  if first_zoom < feature.wanted_zoom() or not label.is_valid() {
    fail :impossible_placement(feature.id)
  }
}

fn check_present(versions: Versions, board: Board) fails Problem {
  Versions { labels, obstacles } = versions
  if labels.keys().filter(id => labels[id] != board.labels.get(id)).min() is some(id) {
    fail :feature_changed(id)
  }

  if obstacles.keys().filter(id => obstacles[id] != board.obstacles.get(id)).min() is some(id) {
    fail :obstacle_changed(id)
  }
}

// Puts these versions in place of the board's. It stops at the first that doesn't fit, and never
// touches anything else.
fn exchange(versions: Versions, edit board: Board) fails Problem {
  for id, _ in versions.labels { _ = board.remove_label(id) }
  for id, _ in versions.obstacles { _ = board.remove_obstacle(id) }
  for _, version in versions.obstacles {
    if version is some(obstacle) { return_obstacle(obstacle, edit board) }
  }

  for _, version in versions.labels {
    if version is some(label) { return_label(label, edit board) }
  }
}

fn return_obstacle(obstacle: Obstacle, edit board: Board) fails Problem {
  if lowest_id(board.clashing_with(:obstacle(obstacle))) is some(label) {
    fail :label_on_obstacle(Obstruction { label, obstacle: obstacle.id })
  }

  _ = board.add_obstacle(obstacle)
}

fn return_label(label: Label, edit board: Board) fails Problem {
  id = label.feature.id
  if lowest_id(board.clashing_with(:label(label))) is some(rival) {
    fail :labels_collide(Pair { first: min(id, rival), second: max(id, rival) })
  }

  if board.obstacle_under(label) is some(obstacle) {
    fail :label_on_obstacle(Obstruction { label: id, obstacle })
  }

  _ = board.add_label(label)
}

// A refusal mustn't depend on the order in which the index finds things.
fn lowest_id(labels: [Label]) -> Id? { labels.map(label => label.feature.id).min() }

// Gives a turn to each label that has gone back, or was held back by something that's been
// replaced.
fn find_gaps(replaced: Versions, board: Board) -> Turns {
  var turns = Turns.new()
  for id, version in replaced.labels {
    if board.labels.get(id) is some(label) { give_turns([label], replaced, board, edit turns) }
    if version is some(was) {
      give_turns(board.held_back_by(:label(was)), replaced, board, edit turns)
    }
  }

  var gone = Board.new(board.scales)
  for _, version in replaced.obstacles {
    if version is some(obstacle) { _ = gone.add_obstacle(obstacle) }
  }

  give_turns(board.held_back_by_obstacles(gone), replaced, board, edit turns)
  turns
}

// As in a repair, equals go by the level at which they appeared before the call.
fn give_turns(labels: [Label], replaced: Versions, board: Board, edit turns: Turns) {
  for label in labels {
    original = if replaced.labels.get(label.feature.id) is some(was) { was } else { label }
    former_zoom = original?.placement?.first_zoom else board.scales.count()
    turns.add(Turn { feature: label.feature, ring: :outer }, former_zoom)
  }
}

fn fill_gaps(take turns: Turns, edit originals: Map<Id, Label?>, edit board: Board) {
  while turns.pop() is some(turn) {
    label = board.labels[turn.feature.id]
    if gaps.advance(label, [], edit board) { _ = originals.get_or_insert(turn.feature.id, label) }
  }
}
