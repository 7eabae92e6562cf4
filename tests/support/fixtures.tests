// The places, obstacles and sheets that the examples share.

import ../../core/edits { Edit }
import ../../core/features { Feature, Id, Obstacle, Offset, Placement, Side, Zoom }
import ../../core/geometry { Area, Coordinate, Pixels }
import ../../core/occupants { Label }
import ../../core/snapshots { Snapshot }
import ../../labels { Sheet }

pub const country = Area { west: -100_000, south: -100_000, east: 100_000, north: 100_000 }

pub fn ground(west: Coordinate, south: Coordinate, east: Coordinate, north: Coordinate) -> Area {
  Area { west, south, east, north }
}

// This crosses the country from west to east.
pub fn band(south: Coordinate, north: Coordinate) -> Area { Area { ..country, south, north } }

pub fn obstacle(
  id: Id,
  area: Area,
  first_zoom: Zoom = 0,
  last_zoom: Zoom = 0,
  margin: Pixels = 0,
) -> Obstacle {
  Obstacle { id, area, margin, first_zoom, last_zoom }
}

pub fn place(id: Id, x: Coordinate, y: Coordinate, importance: Int) -> Feature {
  Feature { id, x, y, width: 40, height: 10, importance }
}

pub fn ruling_out(feature: Feature, sides: [Side]) -> Feature {
  Feature { ..feature, ruled_out: u8(sides.sum(side => 1 << Int(side))) }
}

pub fn limited_to(feature: Feature, sides: [Side]) -> Feature {
  ruling_out(feature, Side.all.filter(side => not sides.has(side)))
}

pub fn on(side: Side, first_zoom: Zoom) -> Placement {
  Placement { position: :side(side), first_zoom }
}

// This gives a name without a symbol the same box as north-east does.
pub const no_offset = Placement { position: :offset(Offset { east: 0, north: 0 }), first_zoom: 0 }

pub fn automatic(id: Id, x: Coordinate, importance: Int, first_zoom: Zoom) -> Label {
  Label { feature: place(id, x, 0, importance), placement: on(:north_east, first_zoom) }
}

pub fn pinned_at(label: Label, placement: Placement) -> Label {
  Label { feature: Feature { ..label.feature, pin: placement }, placement }
}

pub fn only(labels: [Label]) -> Snapshot { Snapshot { labels, obstacles: [] } }

pub fn sheet_of(features: [Feature]) -> Sheet {
  var sheet = Sheet.new([100, 10, 1])
  _ = sheet.apply(features.map(feature => Edit.put_feature(feature)))
  sheet
}

pub fn restored(labels: [Label]) -> Sheet { Sheet.restore([10, 1], only(labels)) }

// At level 0, the village's point is under the city's name.
pub const city = place(1, 0, 0, 9)
pub const village = place(2, 1000, 500, 1)

// The second is waiting for the first. If it chose again, it would go south-east.
pub const first_of_pair = automatic(1, 0, 900, 0)
pub const second_of_pair = automatic(2, 100, 5, 1)

pub fn pair() -> Sheet { restored([first_of_pair, second_of_pair]) }

// This is under the first of the pair, at the closest level only.
pub const shed = obstacle(7, ground(10, 2, 11, 3), first_zoom: 1, last_zoom: 1)
