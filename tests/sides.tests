// Examples of ruling out sides, and of allowing them again.

import ../core/changes { Change }
import ../core/edits { Edit, Pin }
import ../core/explain { Blocker }
import ../core/features { Feature, Side }
import ../core/occupants { Label }
import ../core/receipts { Receipt }
import ../core/snapshots { Snapshot }
import ../labels { Sheet }
import ./support/fixtures {
  automatic, band, first_of_pair, ground, limited_to, obstacle, on, only, pair, place, restored,
  ruling_out, second_of_pair,
}

test "a name takes the first of the sides that are left" {
  (feature, side) = each(
    (ruling_out(first_of_pair.feature, [:north_east, :south_east, :east]), Side.north_west),
    (limited_to(first_of_pair.feature, [:south]), Side.south),
  )

  var sheet = restored([])
  expect sheet.apply([:put_feature(feature)])
    == [Change { id: 1, before: none, after: on(side, 0) }]
}

test "a name leaves a side that's ruled out, and doesn't return just because it's allowed" {
  var sheet = restored([first_of_pair])
  expect sheet.apply([:put_feature(ruling_out(first_of_pair.feature, [:north_east]))])
    == [Change { id: 1, before: on(:north_east, 0), after: on(:south_east, 0) }]
  expect sheet.apply([:put_feature(first_of_pair.feature)]) == []
    and sheet.placement(1) == on(:south_east, 0)
}

test "a name waits for what blocks the sides that are left, however free the others are" {
  left: List<Side> = [:north_east, :north_west]
  flood = obstacle(7, ground(-5000, 1, 5000, 5000))
  var sheet = restored([])
  _ = sheet.apply([:put_obstacle(flood), :put_feature(limited_to(first_of_pair.feature, left))])
  expect sheet.explain(1, 0)
    == :blocked(left.map(side => Blocker { side, kind: :obstacle, id: 7, last_zoom: 0 }))
  expect sheet.apply([:put_feature(first_of_pair.feature)])
    == [Change { id: 1, before: on(:north_east, 1), after: on(:south_east, 0) }]
}

test "a name stays hidden until one of the sides that are left comes free" {
  flood = obstacle(7, ground(-5000, 1, 5000, 5000), last_zoom: 1)
  var sheet = restored([])
  _ = sheet.apply([
    :put_obstacle(flood),
    :put_feature(limited_to(first_of_pair.feature, [:north_west, :north])),
  ])
  expect sheet.placement(1) is none
  expect Sheet.restore([10, 1], sheet.snapshot()).snapshot() == sheet.snapshot()
  expect sheet.apply([:remove_obstacle(7)])
    == [Change { id: 1, before: none, after: on(:north_west, 0) }]
}

test "a greater name doesn't make way for one that has only one side left" {
  var sheet = restored([])
  _ = sheet.apply([
    :put_feature(first_of_pair.feature),
    :put_feature(limited_to(place(2, 100, 0, 5), [:north_east])),
  ])
  expect sheet.placement(1) == on(:north_east, 0) and sheet.placement(2) == on(:north_east, 1)
}

test "a name that covers another's point hides it at every level, until that side is ruled out" {
  greater = place(1, 0, 0, 900)
  var sheet = restored([])
  _ = sheet.apply([:put_feature(greater), :put_feature(place(2, 20, 5, 5))])
  expect sheet.placement(1) == on(:north_east, 0) and sheet.placement(2) is none
  expect sheet.apply([:reconsider(1), :reconsider(2)]) == []

  _ = sheet.apply([:put_feature(ruling_out(greater, [:north_east]))])
  expect sheet.placement(1) == on(:south_east, 0) and sheet.placement(2) == on(:north_east, 0)
}

// With a turn, the second of the pair would go south-east. These are only on its south-west side.
test "the going of what only blocked a ruled-out side is no reason to choose again" {
  hut = Feature { id: 3, x: -250, y: -90, width: 2, height: 2, importance: 50 }
  pond = obstacle(7, ground(-200, -90, -190, -80))
  limited = Label { ..second_of_pair, feature: ruling_out(second_of_pair.feature, [:south_west]) }
  labels: List<Label> = [first_of_pair, limited, Label { ..first_of_pair, feature: hut }]
  var sheet = Sheet.restore([10, 1], Snapshot { labels, obstacles: [pond] })
  _ = sheet.apply([each(Edit.remove_feature(3), Edit.remove_obstacle(7))])
  expect sheet.placement(2) == on(:north_east, 1)
}

// With a turn, the second of the pair would go south-east.
test "ruling out a side that a name isn't on, or allowing it again, turns no neighbor" {
  var sheet = restored([first_of_pair, automatic(2, 100, 50, 1)])
  expect sheet.apply([:put_feature(ruling_out(first_of_pair.feature, [:south_west]))]) == []
  expect sheet.apply([:put_feature(first_of_pair.feature)]) == []

  pinning = Edit.pin(Pin { id: 1, placement: on(:north_east, 0) })
  edits: List<Edit> = [pinning, :put_feature(ruling_out(first_of_pair.feature, [:north_east]))]
  for batch in edits.chunks(each(1, 2)) { expect sheet.apply(batch) == [] }
  expect sheet.apply([:put_feature(first_of_pair.feature)]) == []
    and sheet.placement(2) == on(:north_east, 1)
}

test "ruling out a side that a name isn't on doesn't turn it, unless it's also reconsidered" {
  ruling = Edit.put_feature(ruling_out(second_of_pair.feature, [:south_west]))
  var alone = pair(), reconsidered = pair()
  expect alone.apply([ruling]) == []
  expect reconsidered.apply([ruling, :reconsider(2)])
    == [Change { id: 2, before: on(:north_east, 1), after: on(:south_east, 0) }]
}

// A lake keeps a city from level 0 on its one side, and the village is waiting for the city.
test "allowing a side lets neighbors choose only if the batch lets the name appear earlier" {
  limited = Label {
    feature: limited_to(first_of_pair.feature, [:north_east]),
    placement: on(:north_east, 1),
  }

  labels: List<Label> = [limited, automatic(2, 100, 5, 2)]
  var sheet =
    Sheet.restore([100, 10, 1], Snapshot { labels, obstacles: [obstacle(1, band(1, 100))] })
  allowing = Edit.put_feature(limited_to(first_of_pair.feature, [:north_east, :south_west]))
  if each(false, true) {
    expect sheet.apply([allowing, :put_obstacle(obstacle(2, band(-100, -1)))]) == []
  } else {
    _ = sheet.apply([allowing])
    expect sheet.placement(1) == on(:south_west, 0) and sheet.placement(2) == on(:south_east, 0)
  }
}

test "a name that's allowed a side again may gain on any of its sides" {
  second = automatic(2, 100, 50, 1)
  limited = Label { ..second, feature: ruling_out(second.feature, [:south_west]) }
  var sheet = restored([first_of_pair, limited])
  expect sheet.apply([:put_feature(second.feature)])
    == [Change { id: 2, before: on(:north_east, 1), after: on(:south_east, 0) }]
}

test "a feature that rules out all eight sides is refused in an edit, a snapshot or a receipt" {
  placement = each(none, some(on(:north_east, 0)))
  feature = Feature { ..ruling_out(place(2, 9000, 0, 5), Side.all), pin: each(none, placement) }
  var sheet = restored([])
  expect sheet.apply([
    :put_feature(first_of_pair.feature),
    :put_feature(feature),
  ]) fails :no_side_left(2)
  expect sheet.apply([:put_feature(feature), :remove_feature(2)]) fails :no_side_left(2)

  saved = only([Label { feature, placement }])
  expect Sheet.restore([10, 1], saved) fails :no_side_left(2)
  expect sheet.take_back(Receipt { before: saved, after: only([]) }) fails :no_side_left(2)
  expect sheet.take_back(Receipt { before: only([]), after: saved }) fails :no_side_left(2)
  expect sheet.snapshot() == only([])
}

test "a snapshot or a receipt that has a name on a ruled-out side is refused" {
  var sheet = restored([first_of_pair])
  sound = sheet.snapshot()
  altered =
    only([Label { ..first_of_pair, feature: ruling_out(first_of_pair.feature, [:north_east]) }])
  expect Sheet.restore([10, 1], altered) fails :misplaced_label(1)
  expect sheet.take_back(Receipt { before: altered, after: sound }) fails :impossible_placement(1)
  expect sheet.take_back(Receipt { before: sound, after: altered }) fails :impossible_placement(1)
  expect sheet.snapshot() == sound
}
