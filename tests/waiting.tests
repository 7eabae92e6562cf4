// Examples of who gets the room that a label or an obstacle leaves.

import ../core/changes { Change }
import ../core/edits { Edit }
import ../core/features { Feature }
import ../core/geometry { Coordinate }
import ../core/occupants { Label }
import ../core/snapshots { Snapshot }
import ../labels { Sheet }
import ./support/fixtures {
  automatic, band, city, first_of_pair, ground, limited_to, obstacle, on, pinned_at, place,
  restored, ruling_out, shed, sheet_of, village,
}

// Past edits have left a city waiting for a farm, and a hamlet is waiting for it too.
const waiting_city = automatic(1, 0, 900, 1)
const shown_farm = automatic(2, 100, 50, 0)
const waiting_hamlet = automatic(3, 200, 5, 1)

fn move_farm(x: Coordinate) -> Edit { :put_feature(Feature { ..shown_farm.feature, x }) }

test "a village appears earlier once the city that held it back has gone" {
  var sheet = sheet_of([city, village])
  expect sheet.apply([:remove_feature(1)]) == [
    Change { id: 1, before: on(:north_east, 0), after: none },
    Change { id: 2, before: on(:north_east, 1), after: on(:north_east, 0) },
  ]
}

test "a label waits for an obstacle, and comes back when that's removed" {
  var sheet = sheet_of([city])
  (early, late) = (on(:north_east, 0), on(:north_east, 1))
  expect sheet.apply([:put_obstacle(obstacle(1, band(-5, 5)))])
    == [Change { id: 1, before: early, after: late }]
  expect sheet.apply([:remove_obstacle(1)]) == [Change { id: 1, before: late, after: early }]
}

// Past edits have left a town and a city waiting for a farm, and there's room for just one.
test "room that's left over goes to the most important label" {
  farm = Label { feature: place(3, -100, -100, 0), placement: on(:north_east, 0) }
  town = place(each(0, 2), 1000, 500, 5)
  waiting = [town, city].map(feature => Label { feature, placement: on(:north_east, 1) })
  var sheet = Sheet.restore([100, 10, 1], Snapshot { labels: waiting + [farm], obstacles: [] })
  expect sheet.apply([:remove_feature(3)]) == [
    Change { id: 1, before: on(:north_east, 1), after: on(:north_east, 0) },
    Change { id: 3, before: on(:north_east, 0), after: none },
  ]
}

test "a city takes the room that a farm leaves, though the farm keeps its side and level" {
  farm = Label { feature: place(3, -100, -100, 0), placement: on(:north_east, 0) }
  waiting = Label { feature: city, placement: on(:north_east, 1) }
  var sheet = Sheet.restore([100, 10, 1], Snapshot { labels: [waiting, farm], obstacles: [] })
  expect sheet.apply([:put_feature(Feature { ..farm.feature, y: -9000 })]) == [
    Change { id: 1, before: on(:north_east, 1), after: on(:north_east, 0) },
    Change { id: 3, before: farm.placement, after: farm.placement },
  ]
}

test "a city gets the room that it was waiting for, ahead of a hamlet" {
  going = each(Edit.remove_feature(2), move_farm(9000))
  after = if going is :remove_feature(_) { none } else { shown_farm.placement }
  var sheet = restored([waiting_city, shown_farm, waiting_hamlet])
  expect sheet.apply([going]) == [
    Change { id: 1, before: on(:north_east, 1), after: on(:north_east, 0) },
    Change { id: 2, before: on(:north_east, 0), after },
    Change { id: 3, before: on(:north_east, 1), after: on(:south_east, 0) },
  ]
}

test "a farm that's moved only north or south gives up its room" {
  var sheet = restored([waiting_city, shown_farm, waiting_hamlet])
  _ = sheet.apply([:put_feature(Feature { ..shown_farm.feature, y: each(9000, -9000) })])
  expect sheet.placement(1) == on(:north_east, 0) and sheet.placement(2) == on(:north_east, 0)
  expect sheet.placement(3) == on(:south_east, 0)
}

test "a farm that's only wanted later gives up no room, so a hamlet may get it" {
  var sheet = restored([waiting_city, shown_farm, waiting_hamlet])
  _ = sheet.apply([:put_feature(Feature { ..shown_farm.feature, min_zoom: 1 })])
  expect sheet.placement(1) == on(:north_east, 1) and sheet.placement(3) == on(:north_east, 0)
}

test "a farm that has to leave a ruled-out side gives up its room, at once or when it's unpinned" {
  limited = Label { ..shown_farm, feature: ruling_out(shown_farm.feature, [:north_east]) }
  (farm, leaving) = each(
    (shown_farm, Edit.put_feature(limited.feature)),
    (pinned_at(limited, on(:north_east, 0)), Edit.unpin(2)),
  )

  var sheet = restored([waiting_city, farm, waiting_hamlet])
  expect sheet.apply([leaving]) == [
    Change { id: 1, before: on(:north_east, 1), after: on(:north_east, 0) },
    Change { id: 2, before: on(:north_east, 0), after: on(:south_east, 0) },
  ]
}

test "a city gets the room of a moved farm that can't stay on its old side" {
  var sheet = restored([waiting_city, shown_farm, waiting_hamlet])
  _ = sheet.apply([:put_feature(limited_to(Feature { ..shown_farm.feature, x: 101 }, [:north]))])
  expect sheet.placement(1) == on(:north_east, 0) and sheet.placement(2) == on(:north, 1)
}

test "a city doesn't take the place of a farm that's moved, and is still in its way" {
  var sheet = restored([waiting_city, shown_farm])
  expect sheet.apply([move_farm(101)])
    == [Change { id: 2, before: on(:north_east, 0), after: on(:north_east, 0) }]
}

test "a city that never appeared has its pick of the sides that a farm leaves" {
  farm = Label { feature: place(2, -20, -5, 50), placement: on(:north_east, 0) }
  hidden =
    [waiting_city.feature, place(3, 1, 0, 5)].map(feature => Label { feature, placement: none })
  var sheet = Sheet.restore([1], Snapshot { labels: hidden + [farm], obstacles: [] })
  _ = sheet.apply([:remove_feature(2)])
  expect sheet.placement(1) == on(:north_east, 0) and sheet.placement(3) == on(:south_east, 0)
}

// On its old side, the farm would still be in the city's way, but not in the other's.
test "a city gets the room that a moved farm turns away from, ahead of a town or a hamlet" {
  var sheet = restored([waiting_city, shown_farm, automatic(3, 350, each(500, 5), 1)])
  barn = obstacle(1, ground(-90, 2, -89, 3), first_zoom: 1, last_zoom: 1)
  _ = sheet.apply([move_farm(-100), :put_obstacle(barn)])
  expect sheet.placement(1) == on(:north_east, 0) and sheet.placement(2) == on(:south_east, 0)
}

// The cottage was waiting for the farm too, and a pond keeps it from appearing early on its own
// side.
test "a city gets a farm's room ahead of a hamlet, once a cottage has turned out of its way" {
  (farm, cottage) = (automatic(2, -200, 50, 0), automatic(4, 300, 20, 1))
  labels: List<Label> = [automatic(1, 0, 900, 2), farm, automatic(3, 100, 5, 2), cottage]
  pond = obstacle(1, ground(4200, 500, 4201, 501))
  var sheet = Sheet.restore([100, 10, 1], Snapshot { labels, obstacles: [pond] })
  _ = sheet.apply([:remove_feature(2)])
  expect sheet.placement(4) == on(:south_east, 0) and sheet.placement(1) == on(:north_east, 0)
}

test "a farm that's moved can't turn into the room that it gave up" {
  var sheet = restored([waiting_city, shown_farm])
  barn = obstacle(1, ground(460, -3, 461, 3), first_zoom: 1, last_zoom: 1)
  _ = sheet.apply([move_farm(450), :put_obstacle(barn)])
  expect sheet.placement(1) == on(:north_east, 0) and sheet.placement(2) == on(:south_west, 0)
}

test "a city that's waiting for a farm still turns if the same batch pushes it" {
  var sheet = restored([waiting_city, shown_farm, waiting_hamlet])
  _ = sheet.apply([:remove_feature(2), :put_obstacle(shed)])
  expect sheet.placement(1) == on(:south_east, 0) and sheet.placement(3) == on(:north_east, 0)
}

// The rival is in the city's way too, until the same batch floods it at level 0.
test "a city gets the room that it was waiting for, though the same batch edits it" {
  rival = Label { feature: place(4, 90, 70, 900), placement: on(:north_west, 0) }
  labels: List<Label> = [waiting_city, shown_farm, waiting_hamlet, rival]
  sea = obstacle(8, ground(-5000, -5000, 5000, 0))
  river = obstacle(7, ground(-5000, 110, 5000, 120))
  edited = each(
    Feature { ..waiting_city.feature, width: 39 },
    Feature { ..waiting_city.feature, x: 1 },
    ruling_out(waiting_city.feature, [:south_west]),
  )

  var sheet = Sheet.restore([10, 1], Snapshot { labels, obstacles: [sea] })
  _ = sheet.apply([:remove_feature(2), :put_obstacle(river), :put_feature(edited)])
  expect sheet.placement(1) == on(:north_east, 0) and sheet.placement(3) == on(:north_east, 1)
  expect sheet.placement(4) == on(:north_west, 1)
}

// While the rival holds its place, the best that the city can do is south-east from level 1.
test "an edited city doesn't turn away from its room because of an equal that's about to go" {
  limited = limited_to(first_of_pair.feature, [:north_east, :south_east])
  rival = limited_to(place(4, 90, 70, 900), [:north_west])
  labels: List<Label> = [
    Label { feature: limited, placement: on(:north_east, 2) },
    shown_farm,
    automatic(3, 2000, 5, 1),
    Label { feature: rival, placement: on(:north_west, 0) },
  ]

  var sheet =
    Sheet.restore([100, 10, 1], Snapshot { labels, obstacles: [obstacle(8, band(-5000, 0))] })
  _ = sheet.apply([
    :remove_feature(2),
    :put_obstacle(obstacle(7, band(110, 120), first_zoom: 1, last_zoom: 1)),
    :put_feature(Feature { ..limited, width: 39 }),
  ])

  expect sheet.placement(1) == on(:north_east, 0) and sheet.placement(3) == on(:north_east, 1)
}
