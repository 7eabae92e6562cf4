// The things that take up room on the map, and when one of them blocks a label.

import ./features { Feature, Obstacle, Placement, Position, Side, Zoom }
import ./geometry { Extent }
import ./scales { Scales }

// A feature and where its name is. It has no placement if it's hidden at every level.
pub data Label { feature: Feature, placement: Placement? }

pub type Occupant = label(Label) | obstacle(Obstacle)

// Returns none if the label is hidden at this level.
pub fn Label.position_at(self, zoom: Zoom) -> Position? {
  placement = try @placement
  if zoom >= placement.first_zoom { placement.position } else { none }
}

pub fn Label.keeps_its_pin(self) -> Bool { @feature.pin is none or @placement == @feature.pin }

pub fn Occupant.extent(self) -> Extent {
  match self {
    :label(label) => label.feature.reach()
    :obstacle(obstacle) => obstacle.extent()
  }
}

pub fn Occupant.first_zoom(self) -> Zoom? {
  match self {
    :label(label) => label.placement?.first_zoom
    :obstacle(obstacle) => obstacle.first_zoom
  }
}

// Says whether this is in the way of the feature's label, in one position and at one level.
pub fn Occupant.blocks(
  self,
  feature: Feature,
  position: Position,
  zoom: Zoom,
  scales: Scales,
) -> Bool {
  resolution = scales.at(zoom)
  match self {
    :label(label) => {
      label.feature.id != feature.id
        and label.position_at(zoom) is some(taken)
        and label.feature.footprint(taken, resolution)
          .collides(feature.footprint(position, resolution))
    }
    :obstacle(obstacle) => {
      feature.pin is none
        and obstacle.first_zoom <= zoom <= obstacle.last_zoom
        and obstacle.extent().at(resolution).overlaps(feature.text_box(position, resolution))
    }
  }
}

// Returns the closest level at which this is in the way of a placement. Two labels can be clear
// at one level and collide at a closer one, so a clear level doesn't end the search.
pub fn Occupant.last_blocked(
  self,
  feature: Feature,
  placement: Placement,
  scales: Scales,
) -> Zoom? {
  (extent, reach) = (@extent(), feature.reach())
  var last: Zoom? = none
  for zoom in max(placement.first_zoom, try @first_zoom())..scales.count() {
    if not extent.meets(reach, scales.at(zoom)) { break }
    if @blocks(feature, placement.position, zoom, scales) { last = zoom }
  }

  last
}

// Says whether this is in the way of a label at some level where that's shown.
pub fn Occupant.clashes(self, label: Label, scales: Scales) -> Bool {
  label.placement is some(placement) and @last_blocked(label.feature, placement, scales) is not none
}

// Says whether this keeps a label from appearing a level earlier, on at least one of its sides.
pub fn Occupant.holds_back(self, label: Label, scales: Scales) -> Bool {
  earlier = (label.placement?.first_zoom else scales.count()) - 1
  if earlier < label.feature.wanted_zoom() { return false }

  Side.all.any(side => {
    placement = Placement { position: :side(side), first_zoom: earlier }
    @last_blocked(label.feature, placement, scales) is not none
  })
}
