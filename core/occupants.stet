// The things that take up room on the map, and when one of them blocks a label.

part proofs/occupants

import ./features { Feature, Obstacle, Placement, Position, Zoom, stays_in_reach }
import ./geometry { Extent, meets_farther_out }
import ./options { Leeway, Options }
import ./scales { Scales }

// A feature and where its name is. It has no placement if it's hidden at every level.
pub data Label { feature: Feature, placement: Placement? }

pub type Occupant = label(Label) | obstacle(Obstacle)

// Returns none if the label is hidden at this level.
pub fn Label.position_at(self, zoom: Zoom) -> Position? {
  placement = try @placement
  if zoom >= placement.first_zoom { placement.position } else { none }
}

// Returns the level before a label appears, or the last if it never does, if it's wanted there.
pub fn Label.earlier_zoom(self, scales: Scales) -> Zoom? {
  earlier = (@placement?.first_zoom else scales.count()) - 1
  if earlier < @feature.wanted_zoom() { none } else { earlier }
}

pub fn Label.options_from(self, first_zoom: Zoom?, leeway: Leeway) -> Options {
  kept = if leeway is :own_side { @placement?.position } else { none }
  Options { feature: @feature, kept, first_zoom }
}

// Returns the placements that would let a label appear a level earlier.
pub fn Label.earlier_options(self, leeway: Leeway, scales: Scales) -> Options {
  @options_from(@earlier_zoom(scales), leeway)
}

// A label is just where its pin says. Without one, it's on a side that's left, or hidden.
pub fn Label.is_valid(self) -> Bool {
  if not @feature.has_a_side() { return false }

  if @feature.pin is none {
    placement = @placement else return true
    @feature.allows(placement.position)
  } else {
    @placement == @feature.pin
  }
}

// Says whether a saved label has a placement that its feature could have had.
pub fn Label.is_possible(self) -> Bool {
  is_too_early = @placement is some(shown) and shown.first_zoom < @feature.wanted_zoom()
  @is_valid() and not is_too_early
}

// Returns the closest level that a sheet needs for this label's `min_zoom` and placement.
pub fn Label.needed_zoom(self) -> Zoom { max(@feature.min_zoom, @placement?.first_zoom else 0) }

// Says whether an edit does no more than pin a label where it is, or change sides that it can do
// without.
pub fn Label.is_amended_by(self, feature: Feature) -> Bool {
  pin = @feature.pin else feature.pin
  feature == Feature { ..@feature, pin, ruled_out: feature.ruled_out }
    and Label { ..self, feature }.is_valid()
}

// A label appears at one of the sheet's levels if at all, and not before it's wanted.
pub spec fn Label.fits(self, scales: Scales) -> Bool {
  scales.suit(@feature)
    and if @placement is some(placement) {
      @feature.wanted_zoom() <= placement.first_zoom < scales.count()
    }
}

// An automatic label is wanted a level earlier, on its own side or on any if it never appears.
pub spec fn Label.wants(self, earlier: Placement, scales: Scales) -> Bool {
  @feature.pin is none
    and @feature.allows(earlier.position)
    and (@placement is none or @placement?.position == earlier.position)
    and earlier.first_zoom >= @feature.min_zoom
    and earlier.first_zoom + 1 == (@placement?.first_zoom else scales.count())
}

// This is the same label, and is shown wherever and whenever the other is.
pub spec fn Label.covers(self, other: Label) -> Bool {
  @feature == other.feature
    and if other.placement is some(late) {
      @placement is some(early)
        and early.position == late.position
        and early.first_zoom <= late.first_zoom
    }
}

pub spec fn Occupant.is_valid(self) -> Bool {
  if self is :label(label) { label.is_valid() }
}

pub spec fn Occupant.fits(self, scales: Scales) -> Bool {
  if @first_zoom() is some(zoom) { zoom < scales.count() }
}

pub fn Occupant.extent(self) -> Extent {
  match self {
    :label(label) => label.feature.reach()
    :obstacle(obstacle) => obstacle.extent()
  }
}

pub fn Occupant.first_zoom(self) -> Zoom? {
  match self {
    :label(label) => label.placement?.first_zoom
    :obstacle(obstacle) => obstacle.first_zoom
  }
}

// Says whether this is in the way of the feature's label, in one position and at one level.
pub fn Occupant.blocks(
  self,
  feature: Feature,
  position: Position,
  zoom: Zoom,
  scales: Scales,
) -> Bool {
  require zoom < scales.count()
  claim never panics

  resolution = scales.at(zoom)
  match self {
    :label(label) => {
      label.feature.id != feature.id
        and label.position_at(zoom) is some(taken)
        and label.feature.footprint(taken, resolution)
          .collides(feature.footprint(position, resolution))
    }
    :obstacle(obstacle) => {
      feature.pin is none
        and obstacle.first_zoom <= zoom <= obstacle.last_zoom
        and obstacle.extent().at(resolution).overlaps(feature.text_box(position, resolution))
    }
  }
}

pub spec fn Occupant.leaves_room(
  self,
  feature: Feature,
  placement: Placement,
  scales: Scales,
) -> Bool {
  every zoom in placement.first_zoom..scales.count() {
    not @blocks(feature, placement.position, zoom, scales)
  }
}

pub spec fn Occupant.is_clear_of(self, label: Label, scales: Scales) -> Bool {
  if label.placement is some(placement) { @leaves_room(label.feature, placement, scales) }
}

// Returns the closest level at which this is in the way of a placement. Two labels can be clear
// at one level and collide at a closer one, so a clear level doesn't end the search.
pub fn Occupant.last_blocked(
  self,
  feature: Feature,
  placement: Placement,
  scales: Scales,
) -> Zoom? {
  claim if result is some(zoom) {
    placement.first_zoom <= zoom < scales.count()
      and @blocks(feature, placement.position, zoom, scales)
  }

  claim if @is_valid() and feature.may_take(placement.position) {
    every zoom in placement.first_zoom..scales.count() {
      if @blocks(feature, placement.position, zoom, scales) {
        result is some(found) and zoom <= found
      }
    }
  }

  (extent, reach) = (@extent(), feature.reach())
  var last: Zoom? = none
  for zoom in max(placement.first_zoom, try @first_zoom())..scales.count() {
    prove every closer in zoom..scales.count() {
      if @is_valid()
          and feature.may_take(placement.position)
          and @blocks(feature, placement.position, closer, scales) {
        extent.meets(reach, scales.at(zoom))
      }
    } by {
      blocker_is_near(self, feature, placement.position, closer, zoom, scales)
    }

    if not extent.meets(reach, scales.at(zoom)) { break }
    if @blocks(feature, placement.position, zoom, scales) { last = zoom }
  }

  last
}

// Says whether this is in the way of a label at some level where that's shown.
pub fn Occupant.clashes(self, label: Label, scales: Scales) -> Bool {
  claim if @is_valid() and label.is_valid() { result == not @is_clear_of(label, scales) }

  label.placement is some(placement) and @last_blocked(label.feature, placement, scales) is not none
}

// This is in the way of the feature's label on some side that's left, at some level.
pub spec fn Occupant.is_neighbor_of(self, feature: Feature, scales: Scales) -> Bool {
  any placement: Placement {
    feature.allows(placement.position) and not @leaves_room(feature, placement, scales)
  }
}

pub spec fn Occupant.lets_advance(self, label: Label, scales: Scales) -> Bool {
  every earlier: Placement {
    if label.wants(earlier, scales) { @leaves_room(label.feature, earlier, scales) }
  }
}

pub inline fn Occupant.blocks_any(self, options: Options, scales: Scales) -> Bool {
  options.any(option => @last_blocked(options.feature, option, scales) is not none)
}

// Says whether this is in the way of at least one of a label's earlier options.
pub inline fn Occupant.delays(self, label: Label, leeway: Leeway, scales: Scales) -> Bool {
  claim if @is_valid() { result or @lets_advance(label, scales) }
  claim if result { @is_neighbor_of(label.feature, scales) }

  @blocks_any(label.earlier_options(leeway, scales), scales)
}

// This meets the extent at `zoom` or when it appears, whichever is later.
pub spec fn Occupant.is_near_from(self, extent: Extent, zoom: Zoom, scales: Scales) -> Bool {
  @first_zoom() is some(first)
    and max(first, zoom) < scales.count()
    and @extent().meets(extent, scales.at(max(first, zoom)))
}
