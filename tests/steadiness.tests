// Examples of labels keeping their places, and of how far a change can travel.

import ../core/changes { Change }
import ../core/edits { Edit, Pin }
import ../core/features { Feature, Id, Offset, Placement }
import ../core/occupants { Label }
import ../labels { Sheet }
import ./support/fixtures {
  automatic, band, city, country, first_of_pair, ground, no_offset, obstacle, on, place, restored,
  ruling_out, sheet_of, village,
}

// Between the lakes, a name can only go east or west, and there's room for one between each two
// points. Placing this row afresh with the first one turned west would turn every one of them.
fn dominoes() -> Sheet {
  var sheet = Sheet.new([1])
  _ = sheet.apply([
    :put_obstacle(obstacle(1, band(5, 100))),
    :put_obstacle(obstacle(2, band(-100, -5))),
  ])
  _ = sheet.apply(List.filled_by(100, n => Edit.put_feature(place(Id(n), -50 * n, 0, -n))))
  expect sheet.view(country, 0).count(label => label.placement == on(:east, 0)) == 100
  sheet
}

test "a new city leaves a village alone if it loses nothing by that" {
  var sheet = sheet_of([village])
  expect sheet.apply([:put_feature(city)])
    == [Change { id: 1, before: none, after: on(:south_east, 0) }]
}

test "a new city leaves a village alone though the same batch resizes it" {
  var sheet = sheet_of([village])
  _ = sheet.apply([:put_feature(city), :put_feature(Feature { ..village, width: 39 })])
  expect sheet.placement(2) == on(:north_east, 0)
  expect sheet.placement(1) == on(:south_east, 0)
}

test "a label that's resized keeps its place from an equal that was waiting for it" {
  incumbent = Feature { ..city, id: 3, importance: village.importance }
  var sheet = sheet_of([incumbent])
  _ = sheet.apply([:put_feature(village)])
  expect sheet.apply([:put_feature(Feature { ..incumbent, width: 41 })]).map(change => change.id)
    == [3]
  expect sheet.placement(3) == on(:north_east, 0)
}

test "a label that's edited keeps its place from an equal that's moved there in the same batch" {
  var sheet = sheet_of([place(1, 90_000, 0, village.importance), village])
  edited = each(Feature { ..village, width: 39 }, Feature { ..village, x: 1001 })
  _ = sheet.apply([:put_feature(place(1, 0, 0, village.importance)), :put_feature(edited)])
  expect sheet.placement(2) == on(:north_east, 0)
  expect sheet.placement(1) == on(:south_east, 0)
}

test "a label that's unpinned from an offset holds no place there" {
  pin = Placement { position: :offset(Offset { east: 0, north: 20 }), first_zoom: 0 }
  var sheet = Sheet.new([1])
  _ = sheet.apply([:put_feature(Feature { ..place(2, 0, 0, 5), pin })])
  _ = sheet.apply([:unpin(2), :put_feature(place(1, 10, 20, 9))])
  expect sheet.placement(1) == on(:north_east, 0) and sheet.placement(2) == on(:north_east, 0)
}

test "a name holds no place against an equal on a side that's now ruled out" {
  equal = automatic(0, 9000, 900, 0)
  var sheet = restored([equal, first_of_pair])
  _ = sheet.apply([
    :put_feature(Feature { ..equal.feature, x: 100 }),
    :put_feature(ruling_out(first_of_pair.feature, [:north_east])),
  ])

  expect sheet.placement(0) == on(:north_east, 0) and sheet.placement(1) == on(:south_east, 0)
}

test "an edit that leaves a name where it's drawn can still turn its neighbor" {
  labels: List<Label> = [first_of_pair, automatic(2, 100, 50, 1)]
  turned = Change { id: 2, before: on(:north_east, 1), after: on(:south_east, 0) }
  var pinned = restored(labels), promoted = restored(labels)
  expect pinned.apply([:pin(Pin { id: 1, placement: no_offset })])
    == [Change { id: 1, before: on(:north_east, 0), after: no_offset }, turned]
  expect pinned.view(country, 0)[0].box == restored(labels).view(country, 0)[0].box
  expect promoted.apply([:put_feature(place(1, 0, 0, 901))]) == [turned]
}

test "a row of dominoes doesn't fall" {
  var sheet = dominoes()
  expect sheet.apply([:pin(Pin { id: 0, placement: on(:west, 0) })]) == [
    Change { id: 0, before: on(:east, 0), after: on(:west, 0) },
    Change { id: 1, before: on(:east, 0), after: on(:west, 0) },
    Change { id: 2, before: on(:east, 0), after: none },
  ]

  // The cartographer can ask for the next two to fall.
  expect sheet.apply([:reconsider(2)]) == [
    Change { id: 2, before: none, after: on(:west, 0) },
    Change { id: 3, before: on(:east, 0), after: on(:west, 0) },
    Change { id: 4, before: on(:east, 0), after: none },
  ]
}

test "a domino that an obstacle pushes only topples the next one" {
  var sheet = dominoes()
  expect sheet.apply([:put_obstacle(obstacle(3, ground(30, 0, 30, 0), margin: 1))]) == [
    Change { id: 0, before: on(:east, 0), after: on(:west, 0) },
    Change { id: 1, before: on(:east, 0), after: none },
  ]
}

test "a domino that's freed only topples the next one" {
  farm = Feature { id: 100, x: -8, y: 0, width: 2, height: 2 }
  (put, remove) = each(
    (Edit.put_obstacle(obstacle(4, ground(-5, 0, -5, 0), margin: 1)), Edit.remove_obstacle(4)),
    (Edit.put_feature(farm), Edit.remove_feature(farm.id)),
  )

  var sheet = dominoes()
  expect sheet.apply([:put_obstacle(obstacle(3, ground(30, 0, 30, 0), margin: 1)), put])[0]
    == Change { id: 0, before: on(:east, 0), after: none }
  expect sheet.apply([remove]).filter(change => change.id != farm.id) == [
    Change { id: 0, before: none, after: on(:west, 0) },
    Change { id: 1, before: on(:east, 0), after: none },
  ]
}

// At level 0, a well is in the way of the first three dominoes, and a flood covers them all.
test "a domino that an obstacle held back may topple the next, though a flood still hides it" {
  lakes = [obstacle(1, band(5, 100), last_zoom: 1), obstacle(2, band(-100, -5), last_zoom: 1)]
  (flood, well) = (obstacle(3, band(-100, 100)), obstacle(4, ground(-40, 0, -40, 0), margin: 1))
  var sheet = Sheet.new([2, 1])
  _ = sheet.apply((lakes[..] + [flood, well]).map(one => Edit.put_obstacle(one)))
  _ = sheet.apply(List.filled_by(9, n => Edit.put_feature(place(Id(n), -50 * n, 0, -n))))
  changes = sheet.apply([:pin(Pin { id: 0, placement: on(:west, 1) }), :remove_obstacle(4)])
  expect changes[2..] == [
    Change { id: 2, before: on(:east, 1), after: on(:west, 1) },
    Change { id: 3, before: on(:east, 1), after: none },
  ]
}

test "a domino that's allowed a side which is of no use to it doesn't topple the next" {
  third = place(2, -100, 0, -2)
  var sheet = dominoes()
  _ = sheet.apply([:put_feature(ruling_out(third, [:north]))])
  changes = sheet.apply([:pin(Pin { id: 0, placement: on(:west, 0) }), :put_feature(third)])
  expect changes[2..] == [Change { id: 2, before: on(:east, 0), after: none }]
}
