const farm = Feature { id: 1, x: 0, y: 0, width: 41, height: 10, symbol_radius: 2 }

test "the box of two names is inside the text of each, on every side" {
  mill = Feature {
    id: 2,
    x: 30,
    y: 7,
    width: each(1, 60),
    height: each(3, 11),
    symbol_radius: each(0, 9),
  }

  side = each(Side.all)
  points = Area { west: 0, south: 0, east: 30, north: 7 }
  box = Cluster { points, span: Span.of(farm).shared_with(Span.of(mill)) }.box(side, 10)
  for text in [farm, mill].map(feature => feature.text_box(:side(side), 10)) {
    expect text.west <= box.west and box.east <= text.east
    expect text.south <= box.south and box.north <= text.north
  }
}

test "on a corner, the box of one name is all of its text" {
  points = Area { west: 0, south: 0, east: 0, north: 0 }
  side = each(Side.all[..4])
  expect Cluster { points, span: Span.of(farm) }.box(side, 10) == farm.text_box(:side(side), 10)
}
