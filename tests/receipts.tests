// Examples of what a receipt has, of taking one back, and of refusing to.

import ../core/changes { Change }
import ../core/edits { Edit, Pin }
import ../core/features { Feature, Id, Obstacle }
import ../core/occupants { Label }
import ../core/problems { Obstruction, Pair, Problem }
import ../core/receipts { Outcome, Receipt }
import ../core/snapshots { Snapshot }
import ../labels { Sheet }
import ./support/fixtures {
  automatic, country, first_of_pair, ground, no_offset, obstacle, on, only, pair, pinned_at,
  restored, ruling_out, second_of_pair, shed,
}

fn Sheet.receipt_for(edit self, edits: [Edit]) -> Receipt { @apply_with_receipt(edits).receipt }

test "a receipt has what was edited and what the repair changed, as it was before and after" {
  var sheet = restored([first_of_pair, second_of_pair, automatic(3, 9000, 5, 0)])
  placement = on(:south_west, 0)
  expect sheet.apply_with_receipt([:pin(Pin { id: 1, placement }), :reconsider(3)]).receipt
    == Receipt {
      before: only([first_of_pair, second_of_pair]),
      after: only([pinned_at(first_of_pair, placement), automatic(2, 100, 5, 0)]),
    }
}

test "a receipt has differences that aren't drawn" {
  demoted = automatic(1, 0, 899, 0)
  var sheet = restored([first_of_pair])
  expect sheet.apply_with_receipt([:put_feature(demoted.feature)]) == Outcome {
    changes: [],
    receipt: Receipt { before: only([first_of_pair]), after: only([demoted]) },
  }
}

test "a receipt has a change to the ruled-out sides, though nothing is drawn differently" {
  limited = Label { ..first_of_pair, feature: ruling_out(first_of_pair.feature, [:south_west]) }
  var sheet = restored([first_of_pair])
  outcome = sheet.apply_with_receipt([:put_feature(limited.feature)])
  expect outcome.changes == [] and sheet.snapshot() == only([limited])
  expect outcome.receipt == Receipt { before: only([first_of_pair]), after: only([limited]) }
  expect sheet.take_back(outcome.receipt).changes == []
  expect sheet.snapshot() == only([first_of_pair])
}

test "a pin is taken back just once, and taking back the new receipt is a redo" {
  (early, late, turned) = (on(:north_east, 0), on(:north_east, 1), on(:south_west, 0))
  var sheet = pair()
  receipt = sheet.receipt_for([:pin(Pin { id: 1, placement: turned })])
  undone = sheet.take_back(receipt)
  expect undone.changes == [
    Change { id: 1, before: turned, after: early },
    Change { id: 2, before: early, after: late },
  ]
  expect sheet.snapshot() == pair().snapshot()
  expect sheet.take_back(receipt) fails :feature_changed(1)

  _ = sheet.take_back(undone.receipt)
  expect sheet.snapshot() == only([pinned_at(first_of_pair, turned), automatic(2, 100, 5, 0)])
}

test "an earlier batch is taken back on a restored sheet, and later work stays" {
  far_off = automatic(3, 9000, 5, 0)
  var sheet = pair()
  receipt = sheet.receipt_for([:remove_feature(1)])
  _ = sheet.apply([:put_feature(far_off.feature)])

  var reopened = Sheet.restore([10, 1], sheet.snapshot())
  expect reopened.take_back(receipt).changes.map(change => change.id) == [1, 2]
  expect reopened.snapshot() == only([first_of_pair, second_of_pair, far_off])
}

test "labels that were waiting for what's taken back appear earlier, but don't change side" {
  var sheet = restored([])
  receipt = sheet.receipt_for([:put_obstacle(obstacle(7, ground(-5000, -5000, 5000, 5000)))])
  _ = sheet.apply([:put_feature(first_of_pair.feature), :put_feature(second_of_pair.feature)])
  flooded = sheet.snapshot()
  expect flooded.labels == [automatic(1, 0, 900, 1), second_of_pair]

  undone = sheet.take_back(receipt)
  expect undone.changes == [Change { id: 1, before: on(:north_east, 1), after: on(:north_east, 0) }]
  expect sheet.snapshot() == pair().snapshot()

  _ = sheet.take_back(undone.receipt)
  expect sheet.snapshot() == flooded
}

test "a label returns earlier than it was, if nothing keeps it hidden any longer" {
  var sheet = pair()
  receipt = sheet.receipt_for([:remove_feature(2)])
  _ = sheet.apply([:remove_feature(1)])
  expect sheet.take_back(receipt).changes
    == [Change { id: 2, before: none, after: on(:north_east, 0) }]
}

test "a hidden name takes a side that's left when a receipt is taken back on a restored sheet" {
  flood = obstacle(7, ground(-5000, -5000, 5000, 5000), last_zoom: 1)
  var sheet = restored([])
  receipt = sheet.receipt_for([:put_obstacle(flood)])
  _ = sheet.apply([:put_feature(ruling_out(first_of_pair.feature, [:north_east, :south_east]))])
  var reopened = Sheet.restore([10, 1], sheet.snapshot())
  expect reopened.take_back(receipt).changes
    == [Change { id: 1, before: none, after: on(:north_west, 0) }]
}

// Label 1 was removed while it was waiting, and label 2 has been waiting on the sheet.
test "room that's left by going back goes by importance, and then to the label that was there" {
  (importance, winner) = each((6, Id(1)), (5, Id(2)))
  blocker = automatic(3, -100, 900, 0)
  var sheet = restored([second_of_pair, blocker])
  receipt = Receipt { before: only([automatic(1, 0, importance, 1)]), after: only([blocker]) }
  _ = sheet.take_back(receipt)
  expect sheet.view(country, 0).map(label => label.id) == [winner]
}

test "a pin that changed nothing that's drawn still has to be taken back first" {
  var sheet = pair()
  removal = sheet.receipt_for([:remove_feature(1)])
  pinning = sheet.apply_with_receipt([:pin(Pin { id: 2, placement: on(:north_east, 0) })])
  expect pinning.changes == [] and pinning.receipt.after.labels.map(one => one.feature.id) == [2]
  expect sheet.take_back(removal) fails :feature_changed(2)
  expect sheet.take_back(pinning.receipt).changes == []

  _ = sheet.take_back(removal)
  expect sheet.snapshot() == pair().snapshot()
}

test "taking back one receipt makes another stale, if it lets that one's label appear earlier" {
  var sheet = restored([])
  flooding = sheet.receipt_for([:put_obstacle(obstacle(7, ground(-5000, -5000, 5000, 5000)))])
  adding = sheet.receipt_for([:put_feature(first_of_pair.feature)])
  expect sheet.take_back(flooding).changes
    == [Change { id: 1, before: on(:north_east, 1), after: on(:north_east, 0) }]
  expect sheet.take_back(adding) fails :feature_changed(1)
}

test "a label can't return to room that a later one has taken" {
  newcomer = automatic(3, 100, 5, 0)
  var sheet = restored([first_of_pair])
  receipt = sheet.receipt_for([:remove_feature(1)])
  _ = sheet.apply([:put_feature(newcomer.feature)])
  expect sheet.take_back(receipt) fails :labels_collide(Pair { first: 1, second: 3 })
  expect sheet.snapshot() == only([newcomer])
}

test "an obstacle can return under a pin, but not under an automatic label" {
  var sheet = Sheet.restore([10, 1], Snapshot { labels: [], obstacles: [shed] })
  receipt = sheet.receipt_for([:remove_obstacle(7)])
  _ = sheet.apply([:put_feature(first_of_pair.feature)])
  expect sheet.take_back(receipt) fails :label_on_obstacle(Obstruction { label: 1, obstacle: 7 })

  _ = sheet.apply([:pin(Pin { id: 1, placement: on(:north_east, 0) })])
  expect sheet.take_back(receipt).changes == [] and sheet.snapshot().obstacles == [shed]
}

test "an automatic label can't return onto a later obstacle" {
  var sheet = restored([first_of_pair])
  receipt = sheet.receipt_for([:remove_feature(1)])
  _ = sheet.apply([:put_obstacle(Obstacle { ..shed, id: 8 }), :put_obstacle(shed)])
  expect sheet.take_back(receipt) fails :label_on_obstacle(Obstruction { label: 1, obstacle: 7 })
}

test "an empty receipt changes nothing, and one with a level that the sheet lacks is refused" {
  empty = Receipt { before: only([]), after: only([]) }
  var sheet = pair()
  expect sheet.receipt_for([:put_feature(first_of_pair.feature)]) == empty
  expect sheet.take_back(empty) == Outcome { changes: [], receipt: empty }

  var receipt = sheet.receipt_for([:remove_feature(1)])
  receipt.before.labels[0].placement = on(:north_east, 2)
  expect sheet.take_back(receipt) fails :unsupported_zoom(2)
  expect sheet.snapshot() == only([automatic(2, 100, 5, 0)])
}

// The sheet has neither feature 1 nor the shed, so damage has to be noticed first.
test "a receipt that's damaged on either side is refused" {
  label = first_of_pair
  (damaged, expected): (Snapshot, Problem) = each(
    (
      only([Label { ..label, feature: Feature { ..label.feature, min_zoom: 2 } }]),
      :unsupported_zoom(2),
    ),
    (only([pinned_at(label, on(:east, 3))]), :unsupported_zoom(3)),
    (Snapshot { labels: [], obstacles: [Obstacle { ..shed, last_zoom: 2 }] }, :unsupported_zoom(2)),
    (only([label, second_of_pair, label]), :repeated_feature(1)),
    (Snapshot { labels: [], obstacles: [shed, shed] }, :repeated_obstacle(7)),
    (only([Label { ..label, placement: no_offset }]), :impossible_placement(1)),
    (
      only([Label { ..label, feature: Feature { ..label.feature, min_zoom: 1 } }]),
      :impossible_placement(1),
    ),
    (only([Label { ..pinned_at(label, no_offset), placement: none }]), :impossible_placement(1)),
    (
      only([Label { ..pinned_at(label, no_offset), placement: label.placement }]),
      :impossible_placement(1),
    ),
  )

  sound = Snapshot { labels: [label], obstacles: [shed] }
  receipt =
    each(Receipt { before: damaged, after: sound }, Receipt { before: sound, after: damaged })
  var sheet = restored([])
  _ = sheet.take_back(receipt) catch problem {
    expect problem == expected and sheet.snapshot() == only([])
    return
  }

  panic("the receipt was accepted")
}

test "a stale receipt names its lowest feature, or else its lowest obstacle, ahead of a collision" {
  colliding = only([automatic(8, 0, 5, 0), automatic(9, 0, 5, 0)])
  obstacles: List<Obstacle> = [shed, Obstacle { ..shed, id: 3 }]
  var receipt = Receipt {
    before: colliding,
    after: Snapshot { labels: [automatic(6, 0, 5, 0), automatic(5, 0, 5, 0)], obstacles },
  }

  var sheet = restored([])
  expect sheet.take_back(receipt) fails :feature_changed(5)
  receipt.after.labels = []
  expect sheet.take_back(receipt) fails :obstacle_changed(3)
  receipt.after.obstacles = []
  expect sheet.take_back(receipt) fails :labels_collide(Pair { first: 8, second: 9 })
  expect sheet.snapshot() == only([])
}
