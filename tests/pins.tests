// Examples of labels that are fixed by hand.

import ../core/changes { Change }
import ../core/edits { Edit, Pin }
import ../core/features { Feature, Offset, Placement }
import ../core/occupants { Label }
import ../core/problems { Pair }
import ../core/receipts { Outcome, Receipt }
import ../labels { Sheet }
import ./support/fixtures {
  automatic, city, first_of_pair, on, only, pinned_at, place, restored, ruling_out, shed, sheet_of,
  village,
}

const market_town = automatic(1, 0, 50, 0)
const pinned_town = pinned_at(market_town, on(:south_west, 0))
const pinned_port = pinned_at(automatic(2, 9000, 50, 0), on(:south_west, 0))

test "a label fixed by hand moves a more important one, which stays put when it's unpinned" {
  var sheet = sheet_of([city, village])
  placement = Placement { position: :offset(Offset { east: 3, north: -1 }), first_zoom: 0 }
  expect sheet.apply([:pin(Pin { id: 2, placement })]) == [
    Change { id: 1, before: on(:north_east, 0), after: on(:south_east, 0) },
    Change { id: 2, before: on(:north_east, 1), after: placement },
  ]

  expect sheet.apply([:unpin(2)])
    == [Change { id: 2, before: placement, after: on(:north_east, 0) }]
}

test "pinning a label where it is changes no other" {
  town = automatic(1, 0, 900, 0)
  pinned = Label { ..town, feature: Feature { ..town.feature, pin: town.placement } }
  waiting = automatic(2, 100, 5, 1)
  var edits: List<Edit> = [
    each(Edit.pin(Pin { id: 1, placement: on(:north_east, 0) }), Edit.put_feature(pinned.feature)),
  ]

  if each(false, true) { edits.push(:put_obstacle(shed)) }

  var sheet = restored([town, waiting])
  expect sheet.apply(edits) == []
  expect sheet.snapshot().labels == [pinned, waiting]
}

test "a small obstacle turns a city, unless the same batch pins the city where it is" {
  town = automatic(1, 0, 900, 0)
  var turned = restored([town]), pinned = restored([town])
  expect turned.apply([:put_obstacle(shed)])
    == [Change { id: 1, before: on(:north_east, 0), after: on(:south_east, 0) }]
  expect pinned.apply([:put_obstacle(shed), :pin(Pin { id: 1, placement: on(:north_east, 0) })])
    == []
}

test "a list of edits that's refused changes nothing" {
  pinned = Feature { ..city, pin: on(:north_east, 0) }
  var sheet = sheet_of([pinned])
  edits: List<Edit> = [:put_feature(village), :pin(Pin { id: 2, placement: on(:west, 0) })]
  expect sheet.apply(edits) fails :pins_collide(Pair { first: 1, second: 2 })
  expect sheet.placement(2) fails :unknown_feature(2)
  expect sheet.placement(1) == pinned.pin
}

test "two pins are refused though one's text only covers the other's point" {
  far_off = Placement { position: :offset(Offset { east: 500, north: 500 }), first_zoom: 0 }
  var sheet = sheet_of([Feature { ..city, pin: on(:north_east, 0) }])
  expect sheet.apply([:put_feature(Feature { ..village, pin: far_off })]) fails :pins_collide(_)
}

test "a town that's sent again without its pin isn't displaced by a new city" {
  placement = on(:south_west, 0)
  limited = ruling_out(market_town.feature, [:north_east, :east, :south_east])
  var sheet = restored([])
  _ = sheet.apply([:put_feature(market_town.feature), :pin(Pin { id: 1, placement })])
  expect sheet.apply([:put_feature(limited)]) == []
  expect sheet.snapshot() == only([pinned_at(Label { feature: limited, placement }, placement)])
  expect sheet.apply([:put_feature(place(2, -200, -50, 900))])
    == [Change { id: 2, before: none, after: on(:north_east, 1) }]
}

test "sending a pinned feature again without its pin does nothing" {
  var sheet = restored([pinned_town, pinned_port])
  expect sheet.apply_with_receipt([:put_feature(market_town.feature)])
    == Outcome { changes: [], receipt: Receipt { before: only([]), after: only([]) } }
}

test "a pin moves with its feature, unless it would then collide with another" {
  var sheet = restored([pinned_town, pinned_port])
  too_near = place(1, 8900, 0, 50)
  expect sheet.apply([:put_feature(too_near)]) fails :pins_collide(Pair { first: 1, second: 2 })
  expect sheet.snapshot() == only([pinned_town, pinned_port])
  expect sheet.apply([:put_feature(place(1, 500, 0, 50))])
    == [Change { id: 1, before: on(:south_west, 0), after: on(:south_west, 0) }]
  expect sheet.snapshot().labels[0].feature == Feature { ..pinned_town.feature, x: 500 }
}

test "a feature that's sent with a pin takes that one" {
  var sheet = restored([pinned_town])
  _ = sheet.apply([:put_feature(Feature { ..market_town.feature, pin: on(:north, 1) })])
  expect sheet.snapshot() == only([pinned_at(market_town, on(:north, 1))])
}

test "a pin from earlier in the batch is kept, and goes when the batch is taken back" {
  var sheet = restored([market_town])
  outcome = sheet.apply_with_receipt([
    :pin(Pin { id: 1, placement: on(:south_west, 0) }),
    :put_feature(Feature { ..market_town.feature, width: 41 }),
  ])

  expect sheet.snapshot()
    == only([Label { ..pinned_town, feature: Feature { ..pinned_town.feature, width: 41 } }])
  _ = sheet.take_back(outcome.receipt)
  expect sheet.snapshot() == only([market_town])
}

test "a pin holds a name on a ruled-out side, until it's unpinned" {
  placement = on(:north_east, 0)
  limited = ruling_out(first_of_pair.feature, [:north_east])
  var sheet = restored([first_of_pair])
  expect sheet.apply([:put_feature(limited), :pin(Pin { id: 1, placement })]) == []

  pinned = sheet.snapshot()
  var reopened = Sheet.restore([10, 1], pinned)
  unpinning = reopened.apply_with_receipt([:unpin(1)])
  expect unpinning.changes == [Change { id: 1, before: placement, after: on(:south_east, 0) }]
  _ = reopened.take_back(unpinning.receipt)
  expect reopened.snapshot() == pinned
}

test "a pin is kept when its side is ruled out, but not past an unpinning or a removal" {
  ruling = Edit.put_feature(ruling_out(market_town.feature, [:south_west]))
  var sheet = restored([pinned_town, pinned_port])
  changes = if each(false, true) {
    sheet.apply([each(Edit.unpin(1), Edit.remove_feature(1)), ruling])
  } else {
    expect sheet.apply([ruling]) == []
    sheet.apply([:unpin(1)])
  }

  expect changes == [Change { id: 1, before: on(:south_west, 0), after: on(:north_east, 0) }]
  expect sheet.snapshot().labels[0].feature.pin is none
}
