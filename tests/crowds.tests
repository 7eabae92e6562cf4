// Crowded sheets that random sessions seldom draw, each cut down to the names that matter.

import ../core/edits { Edit }
import ../core/features { Feature, Id, Placement, TextSize }
import ../core/geometry { Coordinate, Pixels, Resolution }
import ./support/checks { check_edited_heirs }
import ./support/fixtures { on, ruling_out }
import ./support/model { Model }
import ./support/model_sheets { placements_on, restored }

fn name(
  id: Id,
  point: (Coordinate, Coordinate),
  size: (TextSize, TextSize),
  importance: Int,
  symbol_radius: Pixels,
) -> Feature {
  Feature { id, x: point.0, y: point.1, width: size.0, height: size.1, importance, symbol_radius }
}

fn model_of(resolutions: [Resolution], labels: [(Feature, Placement?)]) -> Model {
  Model {
    resolutions,
    features: Map.of(labels, ((feature, _)) => (feature.id, feature)),
    placements: Map.of_pairs(
      labels.filter_map(((feature, placement)) => (feature.id, try placement))
    ),
  }
}

// Sends all of the edited model's features, checks the rules, and returns where the labels end up.
fn placements_after(was: Model, edited: Model) -> Map<Id, Placement> {
  edits = edited.features.map((_, feature) => Edit.put_feature(feature))
  check_edited_heirs(edits, was, edited)
  var sheet = restored(was)
  _ = sheet.apply(edits)
  placements_on(sheet, edited)
}

// At the first turn of 1, the equal in its way would stay. If 1 turned for that, 5 would get its
// room.
test "an edited name waits for an equal that only turns once others have" {
  was = model_of(
    [6, 5, 4, 3, 2, 1],
    [
      (name(1, (30, 19), (10, 1), importance: 1, symbol_radius: 0), on(:north_west, 4)),
      (name(2, (35, 13), (11, 4), importance: 1, symbol_radius: 2), on(:east, 3)),
      (name(3, (-32, -4), (14, 6), importance: 1, symbol_radius: 2), on(:north_west, 4)),
      (name(4, (32, 17), (5, 6), importance: 1, symbol_radius: 1), on(:north_east, 0)),
      (name(5, (-7, 27), (8, 6), importance: -1, symbol_radius: 2), on(:north_east, 4)),
      (name(6, (-32, 6), (14, 5), importance: 1, symbol_radius: 1), on(:north_east, 2)),
      (name(7, (-36, 19), (3, 5), importance: 0, symbol_radius: 0), on(:north_west, 0)),
    ],
  )

  var edited = copy was
  edited.features[1].x = 28
  edited.features[2].symbol_radius = 1
  edited.features[3].x = -28
  edited.features[4] = Feature { ..was.features[4], x: 33, y: 14 }
  placements = placements_after(was, edited)
  expect placements[1] == on(:north_west, 1) and placements[5] == on(:north_east, 4)
}

// If 1 chose before its equal, 3, that would turn north-west and 5 would be hidden.
test "an edited name lets an equal that may turn choose first, though that one then stays" {
  was = model_of(
    [6, 5, 4, 3, 2, 1],
    [
      (name(1, (-20, 22), (7, 6), importance: 1, symbol_radius: 0), on(:south_west, 1)),
      (name(2, (-38, -19), (13, 5), importance: -1, symbol_radius: 1), on(:south_west, 0)),
      (name(3, (-21, 24), (4, 3), importance: 1, symbol_radius: 1), on(:south_east, 4)),
      (name(4, (-10, 17), (5, 4), importance: 1, symbol_radius: 0), on(:north_east, 0)),
      (name(5, (-33, 17), (5, 6), importance: -1, symbol_radius: 2), on(:north_west, 5)),
      (name(6, (-15, 24), (14, 6), importance: 0, symbol_radius: 2), none),
    ],
  )

  var edited = copy was
  edited.features[1].x = -15
  edited.features[2].x = -36
  edited.features[6] = Feature { ..was.features[6], x: -17, y: 23 }
  placements = placements_after(was, edited)
  expect placements[3] == on(:south_east, 4) and placements[5] == on(:north_west, 0)
}

// If 3 didn't count as giving up its room, it would take south-west from level 0, and 2 would wait.
test "a name that's unpinned from a ruled-out side gives up its room" {
  (first, second, third, fourth) = (
    ruling_out(name(1, (-10, 9), (10, 5), importance: 0, symbol_radius: 0), [:north_east]),
    ruling_out(name(2, (22, -26), (11, 6), importance: 0, symbol_radius: 1), [:north_east, :north]),
    ruling_out(name(3, (18, -19), (4, 6), importance: 0, symbol_radius: 0), [:south_east]),
    ruling_out(name(4, (35, -26), (7, 3), importance: 1, symbol_radius: 1), [:south_east, :west]),
  )

  was = model_of(
    [8, 4, 2, 1],
    [
      (first, on(:south_east, 0)),
      (second, on(:south_east, 3)),
      (Feature { ..third, pin: on(:south_east, 1) }, on(:south_east, 1)),
      (fourth, on(:north_east, 2)),
    ],
  )

  var sheet = restored(was)
  _ = sheet.apply([:unpin(3)])
  expect sheet.placement(1) == on(:north_west, 0) and sheet.placement(2) == on(:south_east, 0)
  expect sheet.placement(3) == on(:south_west, 1) and sheet.placement(4) == on(:north_east, 0)
}
