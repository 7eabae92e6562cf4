const village = Feature { id: 1, x: 1000, y: 2000, width: 40, height: 10, symbol_radius: 2 }

table south_west_corner(side: Side) -> (Int, Int) {
  :north_east => (1020, 2020)
  :south_east => (1020, 1880)
  :north_west => (580, 2020)
  :south_west => (580, 1880)
  :east       => (1020, 1950)
  :west       => (580, 1950)
  :north      => (800, 2020)
  :south      => (800, 1880)
}

test "each side puts the text beside the symbol" {
  side = each(Side.all)
  (west, south) = south_west_corner(side)
  expect village.text_box(:side(side), 10)
    == Rect { west, south, east: west + 400, north: south + 100 }
}

test "an offset is in pixels" {
  expect village.text_box(:offset(Offset { east: -7, north: 30 }), 2)
    == Rect { west: 986, south: 2060, east: 1066, north: 2080 }
}

fn collides_with_village(x: Coordinate, y: Coordinate, side: Side) -> Bool {
  other = Feature { ..village, id: 2, x, y }
  village.footprint(:side(:north_east), 1).collides(other.footprint(:side(side), 1))
}

test "labels may touch, but not overlap" {
  expect not collides_with_village(1040, 2000, :north_east)
  expect collides_with_village(1039, 2000, :north_east)
}

test "text may not cover a symbol, but two names may share one" {
  expect collides_with_village(1020, 2013, :north_east)
  expect not collides_with_village(1000, 2000, :south_west)
}

test "a feature's reach covers its text in any position" (
  feature: Feature,
  side: Side,
  resolution: Resolution,
) {
  text = feature.text_box(feature.pin?.position else :side(side), resolution)
  reach = feature.reach().at(resolution)
  expect reach.west <= text.west < text.east <= reach.east
  expect reach.south <= text.south < text.north <= reach.north
}
