import ./features { Feature, Placement }
import ./geometry { Area, Coordinate }

fn empty_board() -> Board {
  Board.new(Scales.of([100, 10, 1]) else panic("these are in order"))
}

fn label_at(id: Id, x: Coordinate, first_zoom: Zoom) -> Label {
  Label {
    feature: Feature { id, x, y: 0, width: 40, height: 10 },
    placement: Placement { position: :side(:east), first_zoom },
  }
}

test "a label knocks off only those that it overlaps while both are shown" {
  var board = empty_board()
  (near, late) = (label_at(1, 3000, 0), label_at(2, 50, 2))
  expect board.add_label(near) == [] and board.add_label(late) == []
  expect board.add_label(label_at(3, 0, 0)) == [near]
  expect board.labels.keys().sorted() == [2, 3]
  expect board.shown_at(near.feature.reach(), 0) == [label_at(3, 0, 0)]
}

test "an obstacle knocks off an automatic label, but not one that's fixed by hand" {
  var board = empty_board(), pinned = label_at(1, 0, 2)
  pinned.feature.pin = pinned.placement
  expect board.add_label(pinned) == [] and board.add_label(label_at(2, 50, 2)) == []

  area = Area { west: 0, south: 0, east: 100, north: 0 }
  road = Obstacle { id: 1, area, margin: 1, first_zoom: 0, last_zoom: 2 }
  expect board.add_obstacle(road) == [label_at(2, 50, 2)]
  expect board.obstacles_at(pinned.feature.reach(), 2) == [road]
  expect board.remove_obstacle(1) == road
  expect board.obstacles_at(pinned.feature.reach(), 2) == []
}
