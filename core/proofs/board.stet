// Why one search finds the labels that were waiting for any of many obstacles.

part of board

proof fn waiting_label_is_found(
  label: Label,
  obstacle: Obstacle,
  board: Board,
  gone: Board,
  found: Set<Id>,
) {
  require board.has(label), gone.obstacles.get(obstacle.id) == obstacle
  require identical(gone.scales, board.scales)
  require every layer in 1..board.scales.count() + 1 {
    board.label_index.finds_near(
      layer, gone.obstacle_index, obstacle.first_zoom, board.scales, found,
    )
  }

  claim Occupant.obstacle(obstacle).lets_advance(label, board.scales) or found.has(label.feature.id)

  holding_back_is_near(:obstacle(obstacle), label, obstacle.first_zoom, board.scales)
  prove board.label_index.has(layer_of(label, board.scales), label_item(label))
}
