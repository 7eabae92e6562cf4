// Examples of saving and restoring a sheet.

import ../core/features { Obstacle, Offset, Placement }
import ../core/occupants { Label }
import ../core/receipts { Outcome, Receipt }
import ../core/snapshots { Snapshot }
import ../labels { Sheet }
import ./support/fixtures {
  band, city, first_of_pair, no_offset, obstacle, on, only, pinned_at, place, restored, sheet_of,
  village,
}

test "a restored sheet keeps a side that placing it afresh wouldn't choose" {
  var sheet = sheet_of([village])
  _ = sheet.apply([:put_feature(city)])
  expect sheet_of([village, city]).placement(1) == on(:north_east, 0)
  expect Sheet.restore([100, 10, 1], sheet.snapshot()).placement(1) == on(:south_east, 0)
}

test "a snapshot can be restored with other resolutions, if it breaks no rule" {
  snapshot = sheet_of([city, village]).snapshot()
  expect Sheet.restore([90, 9], snapshot).snapshot() == snapshot
  expect Sheet.restore([100, 90], snapshot) fails :misplaced_label(2)
}

test "a snapshot is refused if a closer level is added, at which a hidden name would have room" {
  var sheet = Sheet.new([100, 10])
  _ = sheet.apply([:put_feature(place(1, 0, 0, 900)), :put_feature(place(2, 200, 50, 5))])
  expect sheet.placement(2) is none
  expect Sheet.restore([100, 10, 1], sheet.snapshot()) fails :misplaced_label(2)
}

test "a snapshot that breaks a rule is refused" {
  var snapshot = sheet_of([city, village]).snapshot()
  edit label = snapshot.labels[1]
  match each(0..6) {
    0 => label.placement = on(:north_east, 0)
    1 => label.placement = on(:north_east, 2)
    2 => label.placement = none
    3 => label.placement = Placement {
      position: :offset(Offset { east: 900, north: 0 }),
      first_zoom: 1,
    }
    4 => label.feature.min_zoom = 2
    else => label.feature.pin = on(:west, 1)
  }

  expect Sheet.restore([100, 10, 1], snapshot) fails :misplaced_label(2)
}

test "a snapshot with a repeated id or a missing level is refused" {
  Snapshot { labels, .. } = sheet_of([city, village]).snapshot()
  lakes: List<Obstacle> = [obstacle(7, band(0, 0)), obstacle(7, band(1, 1))]
  expect Sheet.restore([100], Snapshot { labels, obstacles: [] }) fails :unsupported_zoom(1)
  expect Sheet.restore([100, 10], Snapshot {
    labels: labels + labels,
    obstacles: [],
  }) fails :repeated_id(1)

  expect Sheet.restore([100], Snapshot { labels: [], obstacles: lakes }) fails :repeated_id(7)

  deep = Obstacle { ..lakes[0], last_zoom: 1 }
  expect Sheet.restore([100], Snapshot { labels: [], obstacles: [deep] }) fails :unsupported_zoom(1)
}

// Takes back the removal of these labels, on an empty sheet.
fn brought_back(labels: [Label]) -> Outcome {
  var sheet = restored([])
  sheet.take_back(Receipt { before: only(labels), after: only([]) })
}

test "a stray pin at a missing level is a bad placement in a snapshot, and a bad level in a receipt" {
  label = Label { ..pinned_at(first_of_pair, on(:north_east, 2)), placement: on(:north_east, 0) }
  expect restored([label]) fails :misplaced_label(1)
  expect brought_back([label]) fails :unsupported_zoom(2)
}

test "a snapshot names a repeated id ahead of a bad placement, and a receipt doesn't" {
  again = Label { feature: place(1, 0, 9000, 0), placement: no_offset }
  expect restored([first_of_pair, again]) fails :repeated_id(1)
  expect brought_back([first_of_pair, again]) fails :impossible_placement(1)
}

test "a snapshot names the southernmost bad placement, and a receipt the first" {
  labels = [place(1, 0, 9000, 0), place(2, 0, 0, 0)].map(feature => Label {
    feature,
    placement: no_offset,
  })

  expect restored(labels) fails :misplaced_label(2)
  expect brought_back(labels) fails :impossible_placement(1)
}
