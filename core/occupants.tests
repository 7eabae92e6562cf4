import ./features { Offset }
import ./geometry { Area }

fn four_levels() -> Scales { Scales.of([100, 25, 10, 1]) else panic("these are in order") }

const village = Feature { id: 1, x: 0, y: 0, width: 40, height: 10 }
const eastward = Placement { position: :side(:east), first_zoom: 0 }

test "a neighbor blocks a label until zooming in has parted them" {
  neighbor = Label { feature: Feature { ..village, id: 2, x: 400 }, placement: eastward }
  expect Occupant.label(neighbor).last_blocked(village, eastward, four_levels()) == 1
}

test "a label isn't blocked by itself, or by one that's hidden" {
  label = Label { feature: village, placement: eastward }
  hidden = Label { feature: Feature { ..village, id: 2 }, placement: none }
  expect not Occupant.label(each(label, hidden)).clashes(label, four_levels())
}

test "labels that are clear when zoomed out can collide closer in" {
  pin = Placement { position: :offset(Offset { east: -100, north: 0 }), first_zoom: 0 }
  far = Occupant.label(Label {
    feature: Feature { ..village, id: 2, x: 900, y: 20, pin },
    placement: pin,
  })

  near = Feature { ..village, width: 5 }
  expect [0, 1, 2, 3].map(zoom => far.blocks(near, :side(:east), zoom, four_levels()))
    == [false, false, true, false]
  expect far.last_blocked(near, eastward, four_levels()) == 2
}

test "an obstacle blocks automatic labels, and only at its own levels" {
  area = Area { west: 5, south: -1000, east: 5, north: 1000 }
  road = Occupant.obstacle(Obstacle { id: 1, area, margin: 0, first_zoom: 1, last_zoom: 2 })
  expect [0, 1, 2, 3].map(zoom => road.blocks(village, :side(:east), zoom, four_levels()))
    == [false, true, true, false]
  expect road.last_blocked(Feature { ..village, pin: eastward }, eastward, four_levels()) is none
}
