import ./geometry { Area }

const eastward = Placement { position: :side(:east), first_zoom: 0 }
const town = Feature { id: 1, x: 0, y: 0, width: 40, height: 10, pin: eastward }
const twin = Feature { ..town, id: 2 }

const well = Obstacle {
  id: 1,
  area: Area { west: 0, south: 0, east: 0, north: 0 },
  margin: 1,
  first_zoom: 0,
  last_zoom: 1,
}

// Reads edits to a board that has just the town.
fn batch_of(edits: [Edit]) -> Batch {
  var board = Board.new(Scales.of([10, 1]) else panic("these are in order"))
  _ = board.add_label(Label { feature: town, placement: town.pin })
  Batch.of(edits, board)
}

test "edits that change nothing in the end are dropped" {
  expect batch_of([:put_feature(town)]) == Batch {}
  expect batch_of([:unpin(1), :pin(Pin { id: 1, placement: eastward })]) == Batch {}
  expect batch_of([:put_feature(twin), :remove_feature(2)]) == Batch {}
  expect batch_of([:put_obstacle(well), :remove_obstacle(1)]) == Batch {}
}

test "an edit to something that isn't there is refused" {
  expect batch_of([:reconsider(2)]) fails :unknown_feature(2)
  expect batch_of([:unpin(2)]) fails :unknown_feature(2)
  expect batch_of([:pin(Pin { id: 2, placement: eastward })]) fails :unknown_feature(2)
  expect batch_of([:remove_feature(1), :remove_feature(1)]) fails :unknown_feature(1)
  expect batch_of([:remove_obstacle(1)]) fails :unknown_obstacle(1)
}

test "a zoom level that the sheet lacks is refused" {
  late = Placement { ..eastward, first_zoom: 2 }
  expect batch_of([:pin(Pin { id: 1, placement: late })]) fails :unsupported_zoom(2)
  expect batch_of([:put_feature(Feature { ..town, min_zoom: 2 })]) fails :unsupported_zoom(2)
  expect batch_of([:put_obstacle(Obstacle { ..well, last_zoom: 2 })]) fails :unsupported_zoom(2)
}

test "pins are refused if they'd collide once all of the edits are made" {
  expect batch_of([:put_feature(twin)]) fails :pins_collide(Pair { first: 1, second: 2 })
  expect batch_of([:put_feature(twin), :unpin(1)]).features.size == 2
  expect batch_of([
    :unpin(1),
    :put_feature(Feature { ..town, id: 3 }),
    :put_feature(twin),
  ]) fails :pins_collide(Pair { first: 2, second: 3 })
}

test "a pin that collides with several names the one with the lowest id" {
  expect batch_of([
    :put_feature(Feature { ..twin, x: 500 }),
    :put_feature(Feature { ..town, id: 3, x: 250 }),
  ]) fails :pins_collide(Pair { first: 1, second: 3 })
}
