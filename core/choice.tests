import ./features { Obstacle }
import ./geometry { Area }
import ./scales { Scales }

const town = Feature { id: 1, x: 0, y: 0, width: 40, height: 10, importance: 5 }

fn empty_board() -> Board {
  Board.new(Scales.of([100, 10, 1]) else panic("these are in order"))
}

fn on(side: Side, first_zoom: Zoom) -> Placement { Placement { position: :side(side), first_zoom } }

// The neighbor covers the town's point at level 0, and is out of its way after that.
fn board_with_neighbor(importance: Int, is_pinned: Bool) -> Board {
  var board = empty_board()
  placement = on(:east, 0)
  pin = if is_pinned { placement } else { none }
  _ = board.add_label(Label {
    feature: Feature { ..town, id: 2, x: -1000, importance, pin },
    placement,
  })

  board
}

test "a label with room takes its former side, or else the preferred one" {
  expect choose(empty_board(), town, none, :pushing) == on(:north_east, 0)
  expect choose(empty_board(), town, :side(:south), :pushing) == on(:south, 0)
  expect choose(empty_board(), Feature { ..town, min_zoom: 2 }, none, :pushing)
    == on(:north_east, 2)
}

test "a label pushes only less important automatic ones" {
  expect choose(board_with_neighbor(4, false), town, none, :pushing) == on(:north_east, 0)
  expect choose(board_with_neighbor(4, false), town, none, :yielding) == on(:north_east, 1)
  expect choose(board_with_neighbor(5, false), town, none, :pushing) == on(:north_east, 1)
  expect choose(board_with_neighbor(4, true), town, none, :pushing) == on(:north_east, 1)
}

test "a label doesn't push if another side is as good" {
  var board = empty_board()
  hamlet = Feature { ..town, id: 2, x: 30, y: 6, importance: 0 }
  _ = board.add_label(Label { feature: hamlet, placement: on(:north_east, 2) })
  expect choose(board, town, none, :pushing) == on(:south_east, 0)
}

test "a side that's blocked only at the closest level is no use at any" {
  var board = empty_board()
  area = Area { west: 1, south: -100, east: 1, north: 100 }
  _ = board.add_obstacle(Obstacle { id: 1, area, margin: 0, first_zoom: 2, last_zoom: 2 })
  expect choose(board, town, :side(:east), :pushing) == on(:north_west, 0)
  _ = board.add_obstacle(Obstacle { id: 2, area, margin: 2, first_zoom: 2, last_zoom: 2 })
  expect choose(board, town, none, :pushing) is none
}
