// The things that take up room on the map, and when one of them blocks a label.

import ./features { Feature, Obstacle, Placement, Position, Side, Zoom, stays_in_reach }
import ./geometry { Extent, meets_farther_out }
import ./scales { Scales }

// A feature and where its name is. It has no placement if it's hidden at every level.
pub data Label { feature: Feature, placement: Placement? }

pub type Occupant = label(Label) | obstacle(Obstacle)

// Returns none if the label is hidden at this level.
pub fn Label.position_at(self, zoom: Zoom) -> Position? {
  placement = try @placement
  if zoom >= placement.first_zoom { placement.position } else { none }
}

// A label is just where its pin says. Without one, it's on a side of its point, or hidden.
pub fn Label.is_valid(self) -> Bool {
  if @feature.pin is none {
    @placement?.position is not some(:offset(_))
  } else {
    @placement == @feature.pin
  }
}

pub spec fn Occupant.is_valid(self) -> Bool {
  if self is :label(label) { label.is_valid() }
}

pub fn Occupant.extent(self) -> Extent {
  match self {
    :label(label) => label.feature.reach()
    :obstacle(obstacle) => obstacle.extent()
  }
}

pub fn Occupant.first_zoom(self) -> Zoom? {
  match self {
    :label(label) => label.placement?.first_zoom
    :obstacle(obstacle) => obstacle.first_zoom
  }
}

// Says whether this is in the way of the feature's label, in one position and at one level.
pub fn Occupant.blocks(
  self,
  feature: Feature,
  position: Position,
  zoom: Zoom,
  scales: Scales,
) -> Bool {
  require zoom < scales.count()
  claim never panics

  resolution = scales.at(zoom)
  match self {
    :label(label) => {
      label.feature.id != feature.id
        and label.position_at(zoom) is some(taken)
        and label.feature.footprint(taken, resolution)
          .collides(feature.footprint(position, resolution))
    }
    :obstacle(obstacle) => {
      feature.pin is none
        and obstacle.first_zoom <= zoom <= obstacle.last_zoom
        and obstacle.extent().at(resolution).overlaps(feature.text_box(position, resolution))
    }
  }
}

pub spec fn Occupant.leaves_room(
  self,
  feature: Feature,
  placement: Placement,
  scales: Scales,
) -> Bool {
  every zoom in placement.first_zoom..scales.count() {
    not @blocks(feature, placement.position, zoom, scales)
  }
}

pub spec fn Occupant.is_clear_of(self, label: Label, scales: Scales) -> Bool {
  if label.placement is some(placement) { @leaves_room(label.feature, placement, scales) }
}

// What blocks a label is within its reach there and at each level farther out.
pub proof fn blocker_is_near(
  occupant: Occupant,
  feature: Feature,
  position: Position,
  zoom: Zoom,
  far: Zoom,
  scales: Scales,
) {
  require occupant.is_valid(), feature.may_take(position), far <= zoom < scales.count()
  require occupant.blocks(feature, position, zoom, scales)

  claim occupant.extent().meets(feature.reach(), scales.at(far))
  claim feature.reach().meets(occupant.extent(), scales.at(far))

  stays_in_reach(feature, position, scales.at(zoom))
  if occupant is :label(label) and label.placement is some(placement) {
    stays_in_reach(label.feature, placement.position, scales.at(zoom))
  }

  meets_farther_out(occupant.extent(), feature.reach(), scales.at(zoom), scales.at(far))
}

// Returns the closest level at which this is in the way of a placement. Two labels can be clear
// at one level and collide at a closer one, so a clear level doesn't end the search.
pub fn Occupant.last_blocked(
  self,
  feature: Feature,
  placement: Placement,
  scales: Scales,
) -> Zoom? {
  claim if result is some(zoom) {
    placement.first_zoom <= zoom < scales.count()
      and @blocks(feature, placement.position, zoom, scales)
  }

  claim if @is_valid() and feature.may_take(placement.position) {
    every zoom in placement.first_zoom..scales.count() {
      if @blocks(feature, placement.position, zoom, scales) {
        result is some(found) and zoom <= found
      }
    }
  }

  (extent, reach) = (@extent(), feature.reach())
  var last: Zoom? = none
  for zoom in max(placement.first_zoom, try @first_zoom())..scales.count() {
    invariant if last is some(blocked) { placement.first_zoom <= blocked < scales.count() }
    invariant every done in placement.first_zoom..min(zoom, scales.count()) {
      if @blocks(feature, placement.position, done, scales) {
        last is some(blocked) and done <= blocked
      }
    }

    invariant if last is some(blocked) { @blocks(feature, placement.position, blocked, scales) }

    prove every closer in zoom..scales.count() {
      if @is_valid()
          and feature.may_take(placement.position)
          and @blocks(feature, placement.position, closer, scales) {
        extent.meets(reach, scales.at(zoom))
      }
    } by {
      blocker_is_near(self, feature, placement.position, closer, zoom, scales)
    }

    if not extent.meets(reach, scales.at(zoom)) { break }
    if @blocks(feature, placement.position, zoom, scales) { last = zoom }
  }

  last
}

// Says whether this is in the way of a label at some level where that's shown.
pub fn Occupant.clashes(self, label: Label, scales: Scales) -> Bool {
  claim if @is_valid() and label.is_valid() { result == not @is_clear_of(label, scales) }

  label.placement is some(placement) and @last_blocked(label.feature, placement, scales) is not none
}

// Says whether this keeps a label from appearing a level earlier, on at least one of its sides.
pub fn Occupant.holds_back(self, label: Label, scales: Scales) -> Bool {
  earlier = (label.placement?.first_zoom else scales.count()) - 1
  if earlier < label.feature.wanted_zoom() { return false }

  Side.all.any(side => {
    placement = Placement { position: :side(side), first_zoom: earlier }
    @last_blocked(label.feature, placement, scales) is not none
  })
}

// This meets the extent at `zoom` or when it appears, whichever is later.
pub spec fn Occupant.is_near_from(self, extent: Extent, zoom: Zoom, scales: Scales) -> Bool {
  @first_zoom() is some(first)
    and max(first, zoom) < scales.count()
    and @extent().meets(extent, scales.at(max(first, zoom)))
}

pub proof fn clashing_is_near(occupant: Occupant, label: Label, from: Zoom, scales: Scales) {
  require occupant.is_valid(), label.is_valid(), occupant.first_zoom() == from

  claim occupant.is_clear_of(label, scales)
    or Occupant.label(label).is_near_from(occupant.extent(), from, scales)

  if label.placement is some(placement) {
    prove every zoom in placement.first_zoom..scales.count() {
      if occupant.blocks(label.feature, placement.position, zoom, scales) {
        Occupant.label(label).is_near_from(occupant.extent(), from, scales)
      }
    } by {
      blocker_is_near(
        occupant,
        label.feature,
        placement.position,
        zoom,
        max(placement.first_zoom, from),
        scales,
      )
    }
  }
}

pub proof fn clearance_is_mutual(one: Label, other: Label, scales: Scales) {
  claim if Occupant.label(one).is_clear_of(other, scales) {
    Occupant.label(other).is_clear_of(one, scales)
  }
}

pub proof fn blocking_is_near(
  occupant: Occupant,
  feature: Feature,
  placement: Placement,
  from: Zoom,
  scales: Scales,
) {
  require occupant.is_valid(), feature.may_take(placement.position), from <= placement.first_zoom

  claim occupant.leaves_room(feature, placement, scales)
    or occupant.is_near_from(feature.reach(), from, scales)

  if occupant.first_zoom() is some(first) {
    prove every zoom in placement.first_zoom..scales.count() {
      if occupant.blocks(feature, placement.position, zoom, scales) {
        occupant.is_near_from(feature.reach(), from, scales)
      }
    } by {
      blocker_is_near(occupant, feature, placement.position, zoom, max(first, from), scales)
    }
  }
}
