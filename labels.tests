// Examples of reading a sheet: its views, its explanations and its lists of changes. tests/ has the
// examples of editing one, by topic.

import ./core/explain { Blocker }
import ./core/features { Offset }
import ./core/geometry { Coordinate }
import ./tests/support/fixtures { band, city, country, obstacle, on, place, sheet_of, village }

fn strip_to(east: Coordinate) -> Area { Area { west: -100, south: -100, east, north: 100 } }

expect Sheet.new([1, 10]) fails :bad_resolutions
expect Sheet.restore([], sheet_of([]).snapshot()) fails :bad_resolutions
expect sheet_of([]).view(country, 3) fails :unsupported_zoom(3)

test "a village appears once zooming in has taken it clear of a city" {
  sheet = sheet_of([village, city])
  box = Rect { west: 0, south: 0, east: 4000, north: 1000 }
  expect sheet.view(country, 0) == [ShownLabel { id: 1, placement: on(:north_east, 0), box }]
  expect sheet.view(country, 1).map(label => label.id) == [1, 2]
}

test "a view has a label that reaches into it, though its point is outside" {
  sheet = sheet_of([city])
  expect sheet.view(Area { ..country, west: 3999 }, 0).size == 1
  expect sheet.view(Area { ..country, west: 4000 }, 0) == []
}

test "a view has a label whose symbol is in it, though its text is outside" {
  var sheet = Sheet.new([10, 1])
  _ = sheet.apply([:put_feature(Feature { ..city, symbol_radius: 3 })])
  box = Rect { west: 30, south: 30, east: 430, north: 130 }
  expect sheet.view(strip_to(0), 0) == [ShownLabel { id: 1, placement: on(:north_east, 0), box }]
  expect sheet.view(strip_to(-30), 0) == [] and sheet.view(strip_to(-3), 1) == []
}

test "a view has a label that's pinned far from it only if its symbol has a size" {
  placement = Placement { position: :offset(Offset { east: 200, north: 0 }), first_zoom: 0 }
  area = Area { west: -50, south: -50, east: 50, north: 50 }
  var sheet = Sheet.new([10, 1])
  _ = sheet.apply([:put_feature(Feature { ..city, symbol_radius: 3, pin: placement })])
  box = Rect { west: 2000, south: 0, east: 2400, north: 100 }
  expect sheet.view(area, 0) == [ShownLabel { id: 1, placement, box }]

  _ = sheet.apply([:put_feature(Feature { ..city, pin: placement })])
  expect sheet.view(area, 0) == []
}

test "a hidden label names what blocks each of its sides" {
  sheet = sheet_of([city, village])
  expect sheet.hidden(country, 0) == [2] and sheet.hidden(country, 1) == []
  expect sheet.hidden(Area { ..country, east: 1000 }, 0) == [2]
  expect sheet.hidden(Area { ..country, east: 999 }, 0) == []
  expect sheet.explain(2, 0)
    == :blocked(Side.all.map(side => Blocker { side, kind: :label, id: 1, last_zoom: 0 }))
  expect sheet.explain(2, 1) == :shown(on(:north_east, 1))
  expect sheet.explain(3, 0) fails :unknown_feature(3)
  expect sheet.explain(2, 3) fails :unsupported_zoom(3)
  expect sheet.hidden(country, 3) fails :unsupported_zoom(3)
}

test "an obstacle that only appears closer in is named too" {
  var sheet = sheet_of([Feature { ..city, min_zoom: 1 }])
  _ = sheet.apply([:put_obstacle(obstacle(7, band(-5, 5), first_zoom: 2, last_zoom: 2))])
  expect sheet.explain(1, 0) == :not_wanted_until(1)
  expect sheet.explain(1, 1)
    == :blocked(Side.all.map(side => Blocker { side, kind: :obstacle, id: 7, last_zoom: 2 }))
}

test "a label is reported if it's moved or resized, but not if it looks the same" {
  var sheet = sheet_of([city])
  expect sheet.apply([:put_feature(Feature { ..city, importance: 8 })]) == []

  redrawn = each(
    Feature { ..city, x: 1 },
    Feature { ..city, y: 1 },
    Feature { ..city, width: 41 },
    Feature { ..city, height: 11 },
    Feature { ..city, symbol_radius: 1 },
  )

  expect sheet.apply([:put_feature(redrawn)])
    == [Change { id: 1, before: on(:north_east, 0), after: on(:north_east, 0) }]
  expect sheet.apply([:remove_feature(1)])
    == [Change { id: 1, before: on(:north_east, 0), after: none }]
}

// The newcomer has its turn first, and waits for the city, which then moves out of its way.
test "a new label had no placement before, though one repair places it twice" {
  var sheet = sheet_of([city])
  northern = obstacle(1, band(1, 100), last_zoom: 2)
  _ = sheet.apply([:put_obstacle(northern), :put_obstacle(obstacle(2, band(-100, -1)))])

  newcomer = Feature { ..place(2, 100, -50, city.importance), height: 4 }
  expect sheet.apply([:remove_obstacle(1), :put_feature(newcomer)]) == [
    Change { id: 1, before: on(:south_east, 1), after: on(:north_east, 0) },
    Change { id: 2, before: none, after: on(:north_east, 1) },
  ]
}
