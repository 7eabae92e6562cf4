import ./core/edits { Pin }
import ./core/explain { Blocker }
import ./core/features { Feature, Obstacle, Offset, Side }
import ./core/geometry { Coordinate }
import ./core/problems { Obstruction, Pair }
import ./tests/fixtures {
  automatic, band, city, country, first_of_pair, ground, limited_to, obstacle, on, only, pair,
  pinned_at, place, restored, ruling_out, second_of_pair, shed, sheet_of, village,
}

test "a village appears once zooming in has taken it clear of a city" {
  sheet = sheet_of([village, city])
  box = Rect { west: 0, south: 0, east: 4000, north: 1000 }
  expect sheet.view(country, 0) == [ShownLabel { id: 1, placement: on(:north_east, 0), box }]
  expect sheet.view(country, 1).map(label => label.id) == [1, 2]
}

test "a view has a label that reaches into it, though its point is outside" {
  sheet = sheet_of([city])
  expect sheet.view(Area { ..country, west: 3999 }, 0).size == 1
  expect sheet.view(Area { ..country, west: 4000 }, 0) == []
}

fn strip_to(east: Coordinate) -> Area { Area { west: -100, south: -100, east, north: 100 } }

test "a view has a label whose symbol is in it, though its text is outside" {
  var sheet = Sheet.new([10, 1])
  _ = sheet.apply([:put_feature(Feature { ..city, symbol_radius: 3 })])
  box = Rect { west: 30, south: 30, east: 430, north: 130 }
  expect sheet.view(strip_to(0), 0) == [ShownLabel { id: 1, placement: on(:north_east, 0), box }]
  expect sheet.view(strip_to(-30), 0) == [] and sheet.view(strip_to(-3), 1) == []
}

test "a view has a label that's pinned far from it only if its symbol has a size" {
  placement = Placement { position: :offset(Offset { east: 200, north: 0 }), first_zoom: 0 }
  area = Area { west: -50, south: -50, east: 50, north: 50 }
  var sheet = Sheet.new([10, 1])
  _ = sheet.apply([:put_feature(Feature { ..city, symbol_radius: 3, pin: placement })])
  box = Rect { west: 2000, south: 0, east: 2400, north: 100 }
  expect sheet.view(area, 0) == [ShownLabel { id: 1, placement, box }]

  _ = sheet.apply([:put_feature(Feature { ..city, pin: placement })])
  expect sheet.view(area, 0) == []
}

test "a new city leaves a village alone if it loses nothing by that" {
  var sheet = sheet_of([village])
  expect sheet.apply([:put_feature(city)])
    == [Change { id: 1, before: none, after: on(:south_east, 0) }]
}

test "a label fixed by hand moves a more important one, which stays put when it's unpinned" {
  var sheet = sheet_of([city, village])
  placement = Placement { position: :offset(Offset { east: 3, north: -1 }), first_zoom: 0 }
  expect sheet.apply([:pin(Pin { id: 2, placement })]) == [
    Change { id: 1, before: on(:north_east, 0), after: on(:south_east, 0) },
    Change { id: 2, before: on(:north_east, 1), after: placement },
  ]

  expect sheet.apply([:unpin(2)])
    == [Change { id: 2, before: placement, after: on(:north_east, 0) }]
}

test "a label is reported if it's moved or resized, but not if it looks the same" {
  var sheet = sheet_of([city])
  expect sheet.apply([:put_feature(Feature { ..city, importance: 8 })]) == []

  redrawn = each(
    Feature { ..city, x: 1 },
    Feature { ..city, y: 1 },
    Feature { ..city, width: 41 },
    Feature { ..city, height: 11 },
    Feature { ..city, symbol_radius: 1 },
  )

  expect sheet.apply([:put_feature(redrawn)])
    == [Change { id: 1, before: on(:north_east, 0), after: on(:north_east, 0) }]
  expect sheet.apply([:remove_feature(1)])
    == [Change { id: 1, before: on(:north_east, 0), after: none }]
}

test "a list of edits that's refused changes nothing" {
  pinned = Feature { ..city, pin: on(:north_east, 0) }
  var sheet = sheet_of([pinned])
  edits: List<Edit> = [:put_feature(village), :pin(Pin { id: 2, placement: on(:west, 0) })]
  expect sheet.apply(edits) fails :pins_collide(Pair { first: 1, second: 2 })
  expect sheet.placement(2) fails :unknown_feature(2)
  expect sheet.placement(1) == pinned.pin
}

expect Sheet.new([1, 10]) fails :bad_resolutions
expect Sheet.restore([], sheet_of([]).snapshot()) fails :bad_resolutions
expect sheet_of([]).view(country, 3) fails :unsupported_zoom(3)

test "a village appears earlier once the city that held it back has gone" {
  var sheet = sheet_of([city, village])
  expect sheet.apply([:remove_feature(1)]) == [
    Change { id: 1, before: on(:north_east, 0), after: none },
    Change { id: 2, before: on(:north_east, 1), after: on(:north_east, 0) },
  ]
}

test "a label waits for an obstacle, and comes back when that's removed" {
  var sheet = sheet_of([city])
  (early, late) = (on(:north_east, 0), on(:north_east, 1))
  expect sheet.apply([:put_obstacle(obstacle(1, band(-5, 5)))])
    == [Change { id: 1, before: early, after: late }]
  expect sheet.apply([:remove_obstacle(1)]) == [Change { id: 1, before: late, after: early }]
}

test "a label that's resized keeps its place from an equal that was waiting for it" {
  incumbent = Feature { ..city, id: 3, importance: village.importance }
  var sheet = sheet_of([incumbent])
  _ = sheet.apply([:put_feature(village)])
  expect sheet.apply([:put_feature(Feature { ..incumbent, width: 41 })]).map(change => change.id)
    == [3]
  expect sheet.placement(3) == on(:north_east, 0)
}

test "a label that's edited keeps its place from an equal that's moved there in the same batch" {
  var sheet = sheet_of([place(1, 90_000, 0, village.importance), village])
  edited = each(Feature { ..village, width: 39 }, Feature { ..village, x: 1001 })
  _ = sheet.apply([:put_feature(place(1, 0, 0, village.importance)), :put_feature(edited)])
  expect sheet.placement(2) == on(:north_east, 0)
  expect sheet.placement(1) == on(:south_east, 0)
}

test "a new city leaves a village alone though the same batch resizes it" {
  var sheet = sheet_of([village])
  _ = sheet.apply([:put_feature(city), :put_feature(Feature { ..village, width: 39 })])
  expect sheet.placement(2) == on(:north_east, 0)
  expect sheet.placement(1) == on(:south_east, 0)
}

test "a label that's unpinned from an offset holds no place there" {
  pin = Placement { position: :offset(Offset { east: 0, north: 20 }), first_zoom: 0 }
  var sheet = Sheet.new([1])
  _ = sheet.apply([:put_feature(Feature { ..place(2, 0, 0, 5), pin })])
  _ = sheet.apply([:unpin(2), :put_feature(place(1, 10, 20, 9))])
  expect sheet.placement(1) == on(:north_east, 0) and sheet.placement(2) == on(:north_east, 0)
}

// The newcomer has its turn first, and waits for the city, which then moves out of its way.
test "a new label had no placement before, though one repair places it twice" {
  var sheet = sheet_of([city])
  northern = obstacle(1, band(1, 100), last_zoom: 2)
  _ = sheet.apply([:put_obstacle(northern), :put_obstacle(obstacle(2, band(-100, -1)))])

  newcomer = Feature { ..place(2, 100, -50, city.importance), height: 4 }
  expect sheet.apply([:remove_obstacle(1), :put_feature(newcomer)]) == [
    Change { id: 1, before: on(:south_east, 1), after: on(:north_east, 0) },
    Change { id: 2, before: none, after: on(:north_east, 1) },
  ]
}

// Between the lakes, a name can only go east or west, and there's room for one between each two
// points. Placing this row afresh with the first one turned west would turn every one of them.
fn dominoes() -> Sheet {
  var sheet = Sheet.new([1])
  _ = sheet.apply([
    :put_obstacle(obstacle(1, band(5, 100))),
    :put_obstacle(obstacle(2, band(-100, -5))),
  ])
  _ = sheet.apply(List.filled_by(100, n => Edit.put_feature(place(Id(n), -50 * n, 0, -n))))
  expect sheet.view(country, 0).count(label => label.placement == on(:east, 0)) == 100
  sheet
}

test "a row of dominoes doesn't fall" {
  var sheet = dominoes()
  expect sheet.apply([:pin(Pin { id: 0, placement: on(:west, 0) })]) == [
    Change { id: 0, before: on(:east, 0), after: on(:west, 0) },
    Change { id: 1, before: on(:east, 0), after: on(:west, 0) },
    Change { id: 2, before: on(:east, 0), after: none },
  ]

  // The cartographer can ask for the next two to fall.
  expect sheet.apply([:reconsider(2)]) == [
    Change { id: 2, before: none, after: on(:west, 0) },
    Change { id: 3, before: on(:east, 0), after: on(:west, 0) },
    Change { id: 4, before: on(:east, 0), after: none },
  ]
}

test "a domino that an obstacle pushes only topples the next one" {
  var sheet = dominoes()
  expect sheet.apply([:put_obstacle(obstacle(3, ground(30, 0, 30, 0), margin: 1))]) == [
    Change { id: 0, before: on(:east, 0), after: on(:west, 0) },
    Change { id: 1, before: on(:east, 0), after: none },
  ]
}

test "a domino that's freed only topples the next one" {
  farm = Feature { id: 100, x: -8, y: 0, width: 2, height: 2 }
  (put, remove) = each(
    (Edit.put_obstacle(obstacle(4, ground(-5, 0, -5, 0), margin: 1)), Edit.remove_obstacle(4)),
    (Edit.put_feature(farm), Edit.remove_feature(farm.id)),
  )

  var sheet = dominoes()
  expect sheet.apply([:put_obstacle(obstacle(3, ground(30, 0, 30, 0), margin: 1)), put])[0]
    == Change { id: 0, before: on(:east, 0), after: none }
  expect sheet.apply([remove]).filter(change => change.id != farm.id) == [
    Change { id: 0, before: none, after: on(:west, 0) },
    Change { id: 1, before: on(:east, 0), after: none },
  ]
}

// At level 0, a well is in the way of the first three dominoes, and a flood covers them all.
test "a domino that an obstacle held back may topple the next, though a flood still hides it" {
  lakes = [obstacle(1, band(5, 100), last_zoom: 1), obstacle(2, band(-100, -5), last_zoom: 1)]
  (flood, well) = (obstacle(3, band(-100, 100)), obstacle(4, ground(-40, 0, -40, 0), margin: 1))
  var sheet = Sheet.new([2, 1])
  _ = sheet.apply((lakes[..] + [flood, well]).map(one => Edit.put_obstacle(one)))
  _ = sheet.apply(List.filled_by(9, n => Edit.put_feature(place(Id(n), -50 * n, 0, -n))))
  changes = sheet.apply([:pin(Pin { id: 0, placement: on(:west, 1) }), :remove_obstacle(4)])
  expect changes[2..] == [
    Change { id: 2, before: on(:east, 1), after: on(:west, 1) },
    Change { id: 3, before: on(:east, 1), after: none },
  ]
}

// Past edits have left a town and a city waiting for a farm, and there's room for just one.
test "room that's left over goes to the most important label" {
  farm = Label { feature: place(3, -100, -100, 0), placement: on(:north_east, 0) }
  town = place(each(0, 2), 1000, 500, 5)
  waiting = [town, city].map(feature => Label { feature, placement: on(:north_east, 1) })
  var sheet = Sheet.restore([100, 10, 1], Snapshot { labels: waiting + [farm], obstacles: [] })
  expect sheet.apply([:remove_feature(3)]) == [
    Change { id: 1, before: on(:north_east, 1), after: on(:north_east, 0) },
    Change { id: 3, before: on(:north_east, 0), after: none },
  ]
}

test "a city takes the room that a farm leaves, though the farm keeps its side and level" {
  farm = Label { feature: place(3, -100, -100, 0), placement: on(:north_east, 0) }
  waiting = Label { feature: city, placement: on(:north_east, 1) }
  var sheet = Sheet.restore([100, 10, 1], Snapshot { labels: [waiting, farm], obstacles: [] })
  expect sheet.apply([:put_feature(Feature { ..farm.feature, y: -9000 })]) == [
    Change { id: 1, before: on(:north_east, 1), after: on(:north_east, 0) },
    Change { id: 3, before: farm.placement, after: farm.placement },
  ]
}

// Past edits have left a city waiting for a farm, and a hamlet is waiting for it too.
const waiting_city = automatic(1, 0, 900, 1)
const shown_farm = automatic(2, 100, 50, 0)
const waiting_hamlet = automatic(3, 200, 5, 1)

fn move_farm(x: Coordinate) -> Edit { :put_feature(Feature { ..shown_farm.feature, x }) }

test "a farm that's moved only north or south gives up its room" {
  var sheet = restored([waiting_city, shown_farm, waiting_hamlet])
  _ = sheet.apply([:put_feature(Feature { ..shown_farm.feature, y: each(9000, -9000) })])
  expect sheet.placement(1) == on(:north_east, 0) and sheet.placement(2) == on(:north_east, 0)
  expect sheet.placement(3) == on(:south_east, 0)
}

test "a city gets the room that it was waiting for, ahead of a hamlet" {
  going = each(Edit.remove_feature(2), move_farm(9000))
  after = if going is :remove_feature(_) { none } else { shown_farm.placement }
  var sheet = restored([waiting_city, shown_farm, waiting_hamlet])
  expect sheet.apply([going]) == [
    Change { id: 1, before: on(:north_east, 1), after: on(:north_east, 0) },
    Change { id: 2, before: on(:north_east, 0), after },
    Change { id: 3, before: on(:north_east, 1), after: on(:south_east, 0) },
  ]
}

test "a city doesn't take the place of a farm that's moved, and is still in its way" {
  var sheet = restored([waiting_city, shown_farm])
  expect sheet.apply([move_farm(101)])
    == [Change { id: 2, before: on(:north_east, 0), after: on(:north_east, 0) }]
}

test "a farm that's only wanted later gives up no room, so a hamlet may get it" {
  var sheet = restored([waiting_city, shown_farm, waiting_hamlet])
  _ = sheet.apply([:put_feature(Feature { ..shown_farm.feature, min_zoom: 1 })])
  expect sheet.placement(1) == on(:north_east, 1) and sheet.placement(3) == on(:north_east, 0)
}

test "a city that never appeared has its pick of the sides that a farm leaves" {
  farm = Label { feature: place(2, -20, -5, 50), placement: on(:north_east, 0) }
  hidden =
    [waiting_city.feature, place(3, 1, 0, 5)].map(feature => Label { feature, placement: none })
  var sheet = Sheet.restore([1], Snapshot { labels: hidden + [farm], obstacles: [] })
  _ = sheet.apply([:remove_feature(2)])
  expect sheet.placement(1) == on(:north_east, 0) and sheet.placement(3) == on(:south_east, 0)
}

// On its old side, the farm would still be in the city's way, but not in the other's.
test "a city gets the room that a moved farm turns away from, ahead of a town or a hamlet" {
  var sheet = restored([waiting_city, shown_farm, automatic(3, 350, each(500, 5), 1)])
  barn = obstacle(1, ground(-90, 2, -89, 3), first_zoom: 1, last_zoom: 1)
  _ = sheet.apply([move_farm(-100), :put_obstacle(barn)])
  expect sheet.placement(1) == on(:north_east, 0) and sheet.placement(2) == on(:south_east, 0)
}

// The cottage was waiting for the farm too, and a pond keeps it from appearing early on its own
// side.
test "a city gets a farm's room ahead of a hamlet, once a cottage has turned out of its way" {
  (farm, cottage) = (automatic(2, -200, 50, 0), automatic(4, 300, 20, 1))
  labels: List<Label> = [automatic(1, 0, 900, 2), farm, automatic(3, 100, 5, 2), cottage]
  pond = obstacle(1, ground(4200, 500, 4201, 501))
  var sheet = Sheet.restore([100, 10, 1], Snapshot { labels, obstacles: [pond] })
  _ = sheet.apply([:remove_feature(2)])
  expect sheet.placement(4) == on(:south_east, 0) and sheet.placement(1) == on(:north_east, 0)
}

test "a farm that's moved can't turn into the room that it gave up" {
  var sheet = restored([waiting_city, shown_farm])
  barn = obstacle(1, ground(460, -3, 461, 3), first_zoom: 1, last_zoom: 1)
  _ = sheet.apply([move_farm(450), :put_obstacle(barn)])
  expect sheet.placement(1) == on(:north_east, 0) and sheet.placement(2) == on(:south_west, 0)
}

test "a city that's waiting for a farm still turns if the same batch pushes it" {
  var sheet = restored([waiting_city, shown_farm, waiting_hamlet])
  _ = sheet.apply([:remove_feature(2), :put_obstacle(shed)])
  expect sheet.placement(1) == on(:south_east, 0) and sheet.placement(3) == on(:north_east, 0)
}

test "pinning a label where it is changes no other" {
  town = automatic(1, 0, 900, 0)
  pinned = Label { ..town, feature: Feature { ..town.feature, pin: town.placement } }
  waiting = automatic(2, 100, 5, 1)
  var edits: List<Edit> = [
    each(Edit.pin(Pin { id: 1, placement: on(:north_east, 0) }), Edit.put_feature(pinned.feature)),
  ]

  if each(false, true) { edits.push(:put_obstacle(shed)) }

  var sheet = restored([town, waiting])
  expect sheet.apply(edits) == []
  expect sheet.snapshot().labels == [pinned, waiting]
}

test "a small obstacle turns a city, unless the same batch pins the city where it is" {
  town = automatic(1, 0, 900, 0)
  var turned = restored([town]), pinned = restored([town])
  expect turned.apply([:put_obstacle(shed)])
    == [Change { id: 1, before: on(:north_east, 0), after: on(:south_east, 0) }]
  expect pinned.apply([:put_obstacle(shed), :pin(Pin { id: 1, placement: on(:north_east, 0) })])
    == []
}

test "two pins are refused though one's text only covers the other's point" {
  far_off = Placement { position: :offset(Offset { east: 500, north: 500 }), first_zoom: 0 }
  var sheet = sheet_of([Feature { ..city, pin: on(:north_east, 0) }])
  expect sheet.apply([:put_feature(Feature { ..village, pin: far_off })]) fails :pins_collide(_)
}

test "a hidden label names what blocks each of its sides" {
  sheet = sheet_of([city, village])
  expect sheet.hidden(country, 0) == [2] and sheet.hidden(country, 1) == []
  expect sheet.hidden(Area { ..country, east: 1000 }, 0) == [2]
  expect sheet.hidden(Area { ..country, east: 999 }, 0) == []
  expect sheet.explain(2, 0)
    == :blocked(Side.all.map(side => Blocker { side, kind: :label, id: 1, last_zoom: 0 }))
  expect sheet.explain(2, 1) == :shown(on(:north_east, 1))
  expect sheet.explain(3, 0) fails :unknown_feature(3)
  expect sheet.explain(2, 3) fails :unsupported_zoom(3)
  expect sheet.hidden(country, 3) fails :unsupported_zoom(3)
}

test "an obstacle that only appears closer in is named too" {
  var sheet = sheet_of([Feature { ..city, min_zoom: 1 }])
  _ = sheet.apply([:put_obstacle(obstacle(7, band(-5, 5), first_zoom: 2, last_zoom: 2))])
  expect sheet.explain(1, 0) == :not_wanted_until(1)
  expect sheet.explain(1, 1)
    == :blocked(Side.all.map(side => Blocker { side, kind: :obstacle, id: 7, last_zoom: 2 }))
}

test "a restored sheet keeps a side that placing it afresh wouldn't choose" {
  var sheet = sheet_of([village])
  _ = sheet.apply([:put_feature(city)])
  expect sheet_of([village, city]).placement(1) == on(:north_east, 0)
  expect Sheet.restore([100, 10, 1], sheet.snapshot()).placement(1) == on(:south_east, 0)
}

test "a snapshot that breaks a rule is refused" {
  var snapshot = sheet_of([city, village]).snapshot()
  edit label = snapshot.labels[1]
  match each(0..6) {
    0 => label.placement = on(:north_east, 0)
    1 => label.placement = on(:north_east, 2)
    2 => label.placement = none
    3 => label.placement = Placement {
      position: :offset(Offset { east: 900, north: 0 }),
      first_zoom: 1,
    }
    4 => label.feature.min_zoom = 2
    else => label.feature.pin = on(:west, 1)
  }

  expect Sheet.restore([100, 10, 1], snapshot) fails :misplaced_label(2)
}

test "a snapshot can be restored with other resolutions, if it breaks no rule" {
  snapshot = sheet_of([city, village]).snapshot()
  expect Sheet.restore([90, 9], snapshot).snapshot() == snapshot
  expect Sheet.restore([100, 90], snapshot) fails :misplaced_label(2)
}

test "a snapshot with a repeated id or a missing level is refused" {
  Snapshot { labels, .. } = sheet_of([city, village]).snapshot()
  lakes: List<Obstacle> = [obstacle(7, band(0, 0)), obstacle(7, band(1, 1))]
  expect Sheet.restore([100], Snapshot { labels, obstacles: [] }) fails :unsupported_zoom(1)
  expect Sheet.restore([100, 10], Snapshot {
    labels: labels + labels,
    obstacles: [],
  }) fails :repeated_id(1)

  expect Sheet.restore([100], Snapshot { labels: [], obstacles: lakes }) fails :repeated_id(7)

  deep = Obstacle { ..lakes[0], last_zoom: 1 }
  expect Sheet.restore([100], Snapshot { labels: [], obstacles: [deep] }) fails :unsupported_zoom(1)
}

fn Sheet.receipt_for(edit self, edits: [Edit]) -> Receipt { @apply_with_receipt(edits).receipt }

test "a receipt has what was edited and what the repair changed, as it was before and after" {
  var sheet = restored([first_of_pair, second_of_pair, automatic(3, 9000, 5, 0)])
  placement = on(:south_west, 0)
  expect sheet.apply_with_receipt([:pin(Pin { id: 1, placement }), :reconsider(3)]).receipt
    == Receipt {
      before: only([first_of_pair, second_of_pair]),
      after: only([pinned_at(first_of_pair, placement), automatic(2, 100, 5, 0)]),
    }
}

test "a receipt has differences that aren't drawn" {
  demoted = automatic(1, 0, 899, 0)
  var sheet = restored([first_of_pair])
  expect sheet.apply_with_receipt([:put_feature(demoted.feature)]) == Outcome {
    changes: [],
    receipt: Receipt { before: only([first_of_pair]), after: only([demoted]) },
  }
}

test "a pin is taken back just once, and taking back the new receipt is a redo" {
  (early, late, turned) = (on(:north_east, 0), on(:north_east, 1), on(:south_west, 0))
  var sheet = pair()
  receipt = sheet.receipt_for([:pin(Pin { id: 1, placement: turned })])
  undone = sheet.take_back(receipt)
  expect undone.changes == [
    Change { id: 1, before: turned, after: early },
    Change { id: 2, before: early, after: late },
  ]
  expect sheet.snapshot() == pair().snapshot()
  expect sheet.take_back(receipt) fails :feature_changed(1)

  _ = sheet.take_back(undone.receipt)
  expect sheet.snapshot() == only([pinned_at(first_of_pair, turned), automatic(2, 100, 5, 0)])
}

test "an earlier batch is taken back on a restored sheet, and later work stays" {
  far_off = automatic(3, 9000, 5, 0)
  var sheet = pair()
  receipt = sheet.receipt_for([:remove_feature(1)])
  _ = sheet.apply([:put_feature(far_off.feature)])

  var reopened = Sheet.restore([10, 1], sheet.snapshot())
  expect reopened.take_back(receipt).changes.map(change => change.id) == [1, 2]
  expect reopened.snapshot() == only([first_of_pair, second_of_pair, far_off])
}

test "a pin that changed nothing that's drawn still has to be taken back first" {
  var sheet = pair()
  removal = sheet.receipt_for([:remove_feature(1)])
  pinning = sheet.apply_with_receipt([:pin(Pin { id: 2, placement: on(:north_east, 0) })])
  expect pinning.changes == [] and pinning.receipt.after.labels.map(one => one.feature.id) == [2]
  expect sheet.take_back(removal) fails :feature_changed(2)
  expect sheet.take_back(pinning.receipt).changes == []

  _ = sheet.take_back(removal)
  expect sheet.snapshot() == pair().snapshot()
}

test "a label can't return to room that a later one has taken" {
  newcomer = automatic(3, 100, 5, 0)
  var sheet = restored([first_of_pair])
  receipt = sheet.receipt_for([:remove_feature(1)])
  _ = sheet.apply([:put_feature(newcomer.feature)])
  expect sheet.take_back(receipt) fails :labels_collide(Pair { first: 1, second: 3 })
  expect sheet.snapshot() == only([newcomer])
}

test "an obstacle can return under a pin, but not under an automatic label" {
  var sheet = Sheet.restore([10, 1], Snapshot { labels: [], obstacles: [shed] })
  receipt = sheet.receipt_for([:remove_obstacle(7)])
  _ = sheet.apply([:put_feature(first_of_pair.feature)])
  expect sheet.take_back(receipt) fails :label_on_obstacle(Obstruction { label: 1, obstacle: 7 })

  _ = sheet.apply([:pin(Pin { id: 1, placement: on(:north_east, 0) })])
  expect sheet.take_back(receipt).changes == [] and sheet.snapshot().obstacles == [shed]
}

test "an automatic label can't return onto a later obstacle" {
  var sheet = restored([first_of_pair])
  receipt = sheet.receipt_for([:remove_feature(1)])
  _ = sheet.apply([:put_obstacle(Obstacle { ..shed, id: 8 }), :put_obstacle(shed)])
  expect sheet.take_back(receipt) fails :label_on_obstacle(Obstruction { label: 1, obstacle: 7 })
}

test "labels that were waiting for what's taken back appear earlier, but don't change side" {
  var sheet = restored([])
  receipt = sheet.receipt_for([:put_obstacle(obstacle(7, ground(-5000, -5000, 5000, 5000)))])
  _ = sheet.apply([:put_feature(first_of_pair.feature), :put_feature(second_of_pair.feature)])
  flooded = sheet.snapshot()
  expect flooded.labels == [automatic(1, 0, 900, 1), second_of_pair]

  undone = sheet.take_back(receipt)
  expect undone.changes == [Change { id: 1, before: on(:north_east, 1), after: on(:north_east, 0) }]
  expect sheet.snapshot() == pair().snapshot()

  _ = sheet.take_back(undone.receipt)
  expect sheet.snapshot() == flooded
}

test "a label returns earlier than it was, if nothing keeps it hidden any longer" {
  var sheet = pair()
  receipt = sheet.receipt_for([:remove_feature(2)])
  _ = sheet.apply([:remove_feature(1)])
  expect sheet.take_back(receipt).changes
    == [Change { id: 2, before: none, after: on(:north_east, 0) }]
}

test "an empty receipt changes nothing, and one with a level that the sheet lacks is refused" {
  empty = Receipt { before: only([]), after: only([]) }
  var sheet = pair()
  expect sheet.receipt_for([:put_feature(first_of_pair.feature)]) == empty
  expect sheet.take_back(empty) == Outcome { changes: [], receipt: empty }

  var receipt = sheet.receipt_for([:remove_feature(1)])
  receipt.before.labels[0].placement = on(:north_east, 2)
  expect sheet.take_back(receipt) fails :unsupported_zoom(2)
  expect sheet.snapshot() == only([automatic(2, 100, 5, 0)])
}

// The sheet has neither feature 1 nor the shed, so damage has to be noticed first.
test "a receipt that's damaged on either side is refused" {
  label = first_of_pair
  offset = Placement { position: :offset(Offset { east: 0, north: 0 }), first_zoom: 0 }
  (damaged, expected): (Snapshot, Problem) = each(
    (
      only([Label { ..label, feature: Feature { ..label.feature, min_zoom: 2 } }]),
      :unsupported_zoom(2),
    ),
    (only([pinned_at(label, on(:east, 3))]), :unsupported_zoom(3)),
    (Snapshot { labels: [], obstacles: [Obstacle { ..shed, last_zoom: 2 }] }, :unsupported_zoom(2)),
    (only([label, second_of_pair, label]), :repeated_feature(1)),
    (Snapshot { labels: [], obstacles: [shed, shed] }, :repeated_obstacle(7)),
    (only([Label { ..label, placement: offset }]), :impossible_placement(1)),
    (
      only([Label { ..label, feature: Feature { ..label.feature, min_zoom: 1 } }]),
      :impossible_placement(1),
    ),
    (only([Label { ..pinned_at(label, offset), placement: none }]), :impossible_placement(1)),
    (
      only([Label { ..pinned_at(label, offset), placement: label.placement }]),
      :impossible_placement(1),
    ),
  )

  sound = Snapshot { labels: [label], obstacles: [shed] }
  receipt =
    each(Receipt { before: damaged, after: sound }, Receipt { before: sound, after: damaged })
  var sheet = restored([])
  _ = sheet.take_back(receipt) catch problem {
    expect problem == expected and sheet.snapshot() == only([])
    return
  }

  panic("the receipt was accepted")
}

test "a stale receipt names its lowest feature, or else its lowest obstacle, ahead of a collision" {
  colliding = only([automatic(8, 0, 5, 0), automatic(9, 0, 5, 0)])
  obstacles: List<Obstacle> = [shed, Obstacle { ..shed, id: 3 }]
  var receipt = Receipt {
    before: colliding,
    after: Snapshot { labels: [automatic(6, 0, 5, 0), automatic(5, 0, 5, 0)], obstacles },
  }

  var sheet = restored([])
  expect sheet.take_back(receipt) fails :feature_changed(5)
  receipt.after.labels = []
  expect sheet.take_back(receipt) fails :obstacle_changed(3)
  receipt.after.obstacles = []
  expect sheet.take_back(receipt) fails :labels_collide(Pair { first: 8, second: 9 })
  expect sheet.snapshot() == only([])
}

// Label 1 was removed while it was waiting, and label 2 has been waiting on the sheet.
test "room that's left by going back goes by importance, and then to the label that was there" {
  (importance, winner) = each((6, Id(1)), (5, Id(2)))
  blocker = automatic(3, -100, 900, 0)
  var sheet = restored([second_of_pair, blocker])
  receipt = Receipt { before: only([automatic(1, 0, importance, 1)]), after: only([blocker]) }
  _ = sheet.take_back(receipt)
  expect sheet.view(country, 0).map(label => label.id) == [winner]
}

test "a receipt has a change to the ruled-out sides, though nothing is drawn differently" {
  limited = Label { ..first_of_pair, feature: ruling_out(first_of_pair.feature, [:south_west]) }
  var sheet = restored([first_of_pair])
  outcome = sheet.apply_with_receipt([:put_feature(limited.feature)])
  expect outcome.changes == [] and sheet.snapshot() == only([limited])
  expect outcome.receipt == Receipt { before: only([first_of_pair]), after: only([limited]) }
  expect sheet.take_back(outcome.receipt).changes == []
  expect sheet.snapshot() == only([first_of_pair])
}

test "a feature that rules out all eight sides is refused in an edit, a snapshot or a receipt" {
  placement = each(none, some(on(:north_east, 0)))
  feature = Feature { ..ruling_out(place(2, 9000, 0, 5), Side.all), pin: each(none, placement) }
  var sheet = restored([])
  expect sheet.apply([
    :put_feature(first_of_pair.feature),
    :put_feature(feature),
  ]) fails :no_side_left(2)
  expect sheet.apply([:put_feature(feature), :remove_feature(2)]) fails :no_side_left(2)

  saved = only([Label { feature, placement }])
  expect Sheet.restore([10, 1], saved) fails :no_side_left(2)
  expect sheet.take_back(Receipt { before: saved, after: only([]) }) fails :no_side_left(2)
  expect sheet.take_back(Receipt { before: only([]), after: saved }) fails :no_side_left(2)
  expect sheet.snapshot() == only([])
}

test "a name takes the first of the sides that are left" {
  (feature, side) = each(
    (ruling_out(first_of_pair.feature, [:north_east, :south_east, :east]), Side.north_west),
    (limited_to(first_of_pair.feature, [:south]), Side.south),
  )

  var sheet = restored([])
  expect sheet.apply([:put_feature(feature)])
    == [Change { id: 1, before: none, after: on(side, 0) }]
}

test "a name leaves a side that's ruled out, and doesn't return just because it's allowed" {
  var sheet = restored([first_of_pair])
  expect sheet.apply([:put_feature(ruling_out(first_of_pair.feature, [:north_east]))])
    == [Change { id: 1, before: on(:north_east, 0), after: on(:south_east, 0) }]
  expect sheet.apply([:put_feature(first_of_pair.feature)]) == []
    and sheet.placement(1) == on(:south_east, 0)
}

test "a name waits for what blocks the sides that are left, however free the others are" {
  left: List<Side> = [:north_east, :north_west]
  flood = obstacle(7, ground(-5000, 1, 5000, 5000))
  var sheet = restored([])
  _ = sheet.apply([:put_obstacle(flood), :put_feature(limited_to(first_of_pair.feature, left))])
  expect sheet.explain(1, 0)
    == :blocked(left.map(side => Blocker { side, kind: :obstacle, id: 7, last_zoom: 0 }))
  expect sheet.apply([:put_feature(first_of_pair.feature)])
    == [Change { id: 1, before: on(:north_east, 1), after: on(:south_east, 0) }]
}

test "a name stays hidden until one of the sides that are left comes free" {
  flood = obstacle(7, ground(-5000, 1, 5000, 5000), last_zoom: 1)
  var sheet = restored([])
  _ = sheet.apply([
    :put_obstacle(flood),
    :put_feature(limited_to(first_of_pair.feature, [:north_west, :north])),
  ])
  expect sheet.placement(1) is none
  expect Sheet.restore([10, 1], sheet.snapshot()).snapshot() == sheet.snapshot()
  expect sheet.apply([:remove_obstacle(7)])
    == [Change { id: 1, before: none, after: on(:north_west, 0) }]
}

test "a greater name doesn't make way for one that has only one side left" {
  var sheet = restored([])
  _ = sheet.apply([
    :put_feature(first_of_pair.feature),
    :put_feature(limited_to(place(2, 100, 0, 5), [:north_east])),
  ])
  expect sheet.placement(1) == on(:north_east, 0) and sheet.placement(2) == on(:north_east, 1)
}

test "a hidden name takes a side that's left when a receipt is taken back on a restored sheet" {
  flood = obstacle(7, ground(-5000, -5000, 5000, 5000), last_zoom: 1)
  var sheet = restored([])
  receipt = sheet.receipt_for([:put_obstacle(flood)])
  _ = sheet.apply([:put_feature(ruling_out(first_of_pair.feature, [:north_east, :south_east]))])
  var reopened = Sheet.restore([10, 1], sheet.snapshot())
  expect reopened.take_back(receipt).changes
    == [Change { id: 1, before: none, after: on(:north_west, 0) }]
}

test "a snapshot or a receipt that has a name on a ruled-out side is refused" {
  var sheet = restored([first_of_pair])
  sound = sheet.snapshot()
  altered =
    only([Label { ..first_of_pair, feature: ruling_out(first_of_pair.feature, [:north_east]) }])
  expect Sheet.restore([10, 1], altered) fails :misplaced_label(1)
  expect sheet.take_back(Receipt { before: altered, after: sound }) fails :impossible_placement(1)
  expect sheet.take_back(Receipt { before: sound, after: altered }) fails :impossible_placement(1)
  expect sheet.snapshot() == sound
}

test "a pin holds a name on a ruled-out side, until it's unpinned" {
  placement = on(:north_east, 0)
  limited = ruling_out(first_of_pair.feature, [:north_east])
  var sheet = restored([first_of_pair])
  expect sheet.apply([:put_feature(limited), :pin(Pin { id: 1, placement })]) == []

  pinned = sheet.snapshot()
  var reopened = Sheet.restore([10, 1], pinned)
  unpinning = reopened.apply_with_receipt([:unpin(1)])
  expect unpinning.changes == [Change { id: 1, before: placement, after: on(:south_east, 0) }]
  _ = reopened.take_back(unpinning.receipt)
  expect reopened.snapshot() == pinned
}

// With a turn, the second of the pair would go south-east. These are only on its south-west side.
test "the going of what only blocked a ruled-out side is no reason to choose again" {
  hut = Feature { id: 3, x: -250, y: -90, width: 2, height: 2, importance: 50 }
  pond = obstacle(7, ground(-200, -90, -190, -80))
  limited = Label { ..second_of_pair, feature: ruling_out(second_of_pair.feature, [:south_west]) }
  labels: List<Label> = [first_of_pair, limited, Label { ..first_of_pair, feature: hut }]
  var sheet = Sheet.restore([10, 1], Snapshot { labels, obstacles: [pond] })
  _ = sheet.apply([each(Edit.remove_feature(3), Edit.remove_obstacle(7))])
  expect sheet.placement(2) == on(:north_east, 1)
}

test "a name holds no place against an equal on a side that's now ruled out" {
  equal = automatic(0, 9000, 900, 0)
  var sheet = restored([equal, first_of_pair])
  _ = sheet.apply([
    :put_feature(Feature { ..equal.feature, x: 100 }),
    :put_feature(ruling_out(first_of_pair.feature, [:north_east])),
  ])

  expect sheet.placement(0) == on(:north_east, 0) and sheet.placement(1) == on(:south_east, 0)
}

test "a city gets the room of a moved farm that can't stay on its old side" {
  var sheet = restored([waiting_city, shown_farm, waiting_hamlet])
  _ = sheet.apply([:put_feature(limited_to(Feature { ..shown_farm.feature, x: 101 }, [:north]))])
  expect sheet.placement(1) == on(:north_east, 0) and sheet.placement(2) == on(:north, 1)
}

test "a farm that has to leave a ruled-out side gives up its room, at once or when it's unpinned" {
  limited = Label { ..shown_farm, feature: ruling_out(shown_farm.feature, [:north_east]) }
  (farm, leaving) = each(
    (shown_farm, Edit.put_feature(limited.feature)),
    (pinned_at(limited, on(:north_east, 0)), Edit.unpin(2)),
  )

  var sheet = restored([waiting_city, farm, waiting_hamlet])
  expect sheet.apply([leaving]) == [
    Change { id: 1, before: on(:north_east, 1), after: on(:north_east, 0) },
    Change { id: 2, before: on(:north_east, 0), after: on(:south_east, 0) },
  ]
}

const market_town = automatic(1, 0, 50, 0)
const pinned_town = pinned_at(market_town, on(:south_west, 0))
const pinned_port = pinned_at(automatic(2, 9000, 50, 0), on(:south_west, 0))

test "a town that's sent again without its pin isn't displaced by a new city" {
  placement = on(:south_west, 0)
  limited = ruling_out(market_town.feature, [:north_east, :east, :south_east])
  var sheet = restored([])
  _ = sheet.apply([:put_feature(market_town.feature), :pin(Pin { id: 1, placement })])
  expect sheet.apply([:put_feature(limited)]) == []
  expect sheet.snapshot() == only([pinned_at(Label { feature: limited, placement }, placement)])
  expect sheet.apply([:put_feature(place(2, -200, -50, 900))])
    == [Change { id: 2, before: none, after: on(:north_east, 1) }]
}

test "sending a pinned feature again without its pin does nothing" {
  var sheet = restored([pinned_town, pinned_port])
  expect sheet.apply_with_receipt([:put_feature(market_town.feature)])
    == Outcome { changes: [], receipt: Receipt { before: only([]), after: only([]) } }
}

test "a pin moves with its feature, unless it would then collide with another" {
  var sheet = restored([pinned_town, pinned_port])
  too_near = place(1, 8900, 0, 50)
  expect sheet.apply([:put_feature(too_near)]) fails :pins_collide(Pair { first: 1, second: 2 })
  expect sheet.snapshot() == only([pinned_town, pinned_port])
  expect sheet.apply([:put_feature(place(1, 500, 0, 50))])
    == [Change { id: 1, before: on(:south_west, 0), after: on(:south_west, 0) }]
  expect sheet.snapshot().labels[0].feature == Feature { ..pinned_town.feature, x: 500 }
}

test "a pin is kept when its side is ruled out, but not past an unpinning or a removal" {
  ruling = Edit.put_feature(ruling_out(market_town.feature, [:south_west]))
  var sheet = restored([pinned_town, pinned_port])
  changes = if each(false, true) {
    sheet.apply([each(Edit.unpin(1), Edit.remove_feature(1)), ruling])
  } else {
    expect sheet.apply([ruling]) == []
    sheet.apply([:unpin(1)])
  }

  expect changes == [Change { id: 1, before: on(:south_west, 0), after: on(:north_east, 0) }]
  expect sheet.snapshot().labels[0].feature.pin is none
}

test "a feature that's sent with a pin takes that one" {
  var sheet = restored([pinned_town])
  _ = sheet.apply([:put_feature(Feature { ..market_town.feature, pin: on(:north, 1) })])
  expect sheet.snapshot() == only([pinned_at(market_town, on(:north, 1))])
}

test "a pin from earlier in the batch is kept, and goes when the batch is taken back" {
  var sheet = restored([market_town])
  receipt = sheet.receipt_for([
    :pin(Pin { id: 1, placement: on(:south_west, 0) }),
    :put_feature(Feature { ..market_town.feature, width: 41 }),
  ])

  expect sheet.snapshot()
    == only([Label { ..pinned_town, feature: Feature { ..pinned_town.feature, width: 41 } }])
  _ = sheet.take_back(receipt)
  expect sheet.snapshot() == only([market_town])
}

// With a turn, the second of the pair would go south-east.
test "ruling out a side that a name isn't on, or allowing it again, turns no neighbor" {
  var sheet = restored([first_of_pair, automatic(2, 100, 50, 1)])
  expect sheet.apply([:put_feature(ruling_out(first_of_pair.feature, [:south_west]))]) == []
  expect sheet.apply([:put_feature(first_of_pair.feature)]) == []

  pinning = Edit.pin(Pin { id: 1, placement: on(:north_east, 0) })
  edits: List<Edit> = [pinning, :put_feature(ruling_out(first_of_pair.feature, [:north_east]))]
  for batch in edits.chunks(each(1, 2)) { expect sheet.apply(batch) == [] }
  expect sheet.apply([:put_feature(first_of_pair.feature)]) == []
    and sheet.placement(2) == on(:north_east, 1)
}

test "ruling out a side that a name isn't on doesn't turn it, unless it's also reconsidered" {
  ruling = Edit.put_feature(ruling_out(second_of_pair.feature, [:south_west]))
  var alone = pair(), reconsidered = pair()
  expect alone.apply([ruling]) == []
  expect reconsidered.apply([ruling, :reconsider(2)])
    == [Change { id: 2, before: on(:north_east, 1), after: on(:south_east, 0) }]
}

// A lake keeps a city from level 0 on its one side, and the village is waiting for the city.
test "allowing a side lets neighbors choose only if the batch lets the name appear earlier" {
  limited = Label {
    feature: limited_to(first_of_pair.feature, [:north_east]),
    placement: on(:north_east, 1),
  }

  labels: List<Label> = [limited, automatic(2, 100, 5, 2)]
  var sheet =
    Sheet.restore([100, 10, 1], Snapshot { labels, obstacles: [obstacle(1, band(1, 100))] })
  allowing = Edit.put_feature(limited_to(first_of_pair.feature, [:north_east, :south_west]))
  if each(false, true) {
    expect sheet.apply([allowing, :put_obstacle(obstacle(2, band(-100, -1)))]) == []
  } else {
    _ = sheet.apply([allowing])
    expect sheet.placement(1) == on(:south_west, 0) and sheet.placement(2) == on(:south_east, 0)
  }
}

test "a domino that's allowed a side which is of no use to it doesn't topple the next" {
  third = place(2, -100, 0, -2)
  var sheet = dominoes()
  _ = sheet.apply([:put_feature(ruling_out(third, [:north]))])
  changes = sheet.apply([:pin(Pin { id: 0, placement: on(:west, 0) }), :put_feature(third)])
  expect changes[2..] == [Change { id: 2, before: on(:east, 0), after: none }]
}

// The rival is in the city's way too, until the same batch floods it at level 0.
test "a city gets the room that it was waiting for, though the same batch edits it" {
  rival = Label { feature: place(4, 90, 70, 900), placement: on(:north_west, 0) }
  labels: List<Label> = [waiting_city, shown_farm, waiting_hamlet, rival]
  sea = obstacle(8, ground(-5000, -5000, 5000, 0))
  river = obstacle(7, ground(-5000, 110, 5000, 120))
  edited = each(
    Feature { ..waiting_city.feature, width: 39 },
    Feature { ..waiting_city.feature, x: 1 },
    ruling_out(waiting_city.feature, [:south_west]),
  )

  var sheet = Sheet.restore([10, 1], Snapshot { labels, obstacles: [sea] })
  _ = sheet.apply([:remove_feature(2), :put_obstacle(river), :put_feature(edited)])
  expect sheet.placement(1) == on(:north_east, 0) and sheet.placement(3) == on(:north_east, 1)
  expect sheet.placement(4) == on(:north_west, 1)
}

// While the rival holds its place, the best that the city can do is south-east from level 1.
test "an edited city doesn't turn away from its room because of an equal that's about to go" {
  limited = limited_to(first_of_pair.feature, [:north_east, :south_east])
  rival = limited_to(place(4, 90, 70, 900), [:north_west])
  labels: List<Label> = [
    Label { feature: limited, placement: on(:north_east, 2) },
    shown_farm,
    automatic(3, 2000, 5, 1),
    Label { feature: rival, placement: on(:north_west, 0) },
  ]

  var sheet =
    Sheet.restore([100, 10, 1], Snapshot { labels, obstacles: [obstacle(8, band(-5000, 0))] })
  _ = sheet.apply([
    :remove_feature(2),
    :put_obstacle(obstacle(7, band(110, 120), first_zoom: 1, last_zoom: 1)),
    :put_feature(Feature { ..limited, width: 39 }),
  ])

  expect sheet.placement(1) == on(:north_east, 0) and sheet.placement(3) == on(:north_east, 1)
}
