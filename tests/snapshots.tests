// Examples of saving and restoring a sheet.

import ../core/features { Obstacle, Offset, Placement }
import ../core/snapshots { Snapshot }
import ../labels { Sheet }
import ./support/fixtures { band, city, obstacle, on, sheet_of, village }

test "a restored sheet keeps a side that placing it afresh wouldn't choose" {
  var sheet = sheet_of([village])
  _ = sheet.apply([:put_feature(city)])
  expect sheet_of([village, city]).placement(1) == on(:north_east, 0)
  expect Sheet.restore([100, 10, 1], sheet.snapshot()).placement(1) == on(:south_east, 0)
}

test "a snapshot can be restored with other resolutions, if it breaks no rule" {
  snapshot = sheet_of([city, village]).snapshot()
  expect Sheet.restore([90, 9], snapshot).snapshot() == snapshot
  expect Sheet.restore([100, 90], snapshot) fails :misplaced_label(2)
}

test "a snapshot that breaks a rule is refused" {
  var snapshot = sheet_of([city, village]).snapshot()
  edit label = snapshot.labels[1]
  match each(0..6) {
    0 => label.placement = on(:north_east, 0)
    1 => label.placement = on(:north_east, 2)
    2 => label.placement = none
    3 => label.placement = Placement {
      position: :offset(Offset { east: 900, north: 0 }),
      first_zoom: 1,
    }
    4 => label.feature.min_zoom = 2
    else => label.feature.pin = on(:west, 1)
  }

  expect Sheet.restore([100, 10, 1], snapshot) fails :misplaced_label(2)
}

test "a snapshot with a repeated id or a missing level is refused" {
  Snapshot { labels, .. } = sheet_of([city, village]).snapshot()
  lakes: List<Obstacle> = [obstacle(7, band(0, 0)), obstacle(7, band(1, 1))]
  expect Sheet.restore([100], Snapshot { labels, obstacles: [] }) fails :unsupported_zoom(1)
  expect Sheet.restore([100, 10], Snapshot {
    labels: labels + labels,
    obstacles: [],
  }) fails :repeated_id(1)

  expect Sheet.restore([100], Snapshot { labels: [], obstacles: lakes }) fails :repeated_id(7)

  deep = Obstacle { ..lakes[0], last_zoom: 1 }
  expect Sheet.restore([100], Snapshot { labels: [], obstacles: [deep] }) fails :unsupported_zoom(1)
}
