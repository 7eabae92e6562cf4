// A label that's edited or pushed is off the board until its turn comes. Meanwhile it has a hold on
// its place, so that those who choose before it don't mistake that for free room.

import ./features { Feature, Id, Placement, Zoom }
import ./layers { Layers }
import ./occupants { Label, Occupant }
import ./rtree { Item }
import ./scales { Scales }

// A label as it was before the batch, and as it would be if it stayed. It only holds its place
// against what both would block, so it gains no ground by moving or growing, and keeps none that
// it has left.
pub data Hold { was: Label, staying: Label }

// Returns none if the label had no side to keep.
pub fn Hold.of(was: Label, feature: Feature) -> Hold? {
  // An automatic label can only stay on a side that's left, so it holds no place anywhere else.
  claim (result is not none) == (was.placement?.position is some(kept) and feature.allows(kept))

  Placement { position, first_zoom } = try was.placement
  if not feature.allows(position) { return none }

  placement = Placement { position, first_zoom: max(first_zoom, feature.min_zoom) }
  Hold { was, staying: Label { feature, placement } }
}

// Returns the last level from which this is in the way of a placement.
pub fn Hold.last_blocked(self, feature: Feature, placement: Placement, scales: Scales) -> Zoom? {
  claim if result is some(zoom) {
    placement.first_zoom <= zoom < scales.count() and any closer in zoom..scales.count() {
      Occupant.label(@was).blocks(feature, placement.position, closer, scales)
    }
  }

  min(
    try Occupant.label(@was).last_blocked(feature, placement, scales),
    try Occupant.label(@staying).last_blocked(feature, placement, scales),
  )
}

// Finds the labels that have been taken off the board, by where they were shown.
pub type Vacated { scales: Scales, index: Layers }
  claim @index.count() > @scales.count()

pub fn Vacated.new(scales: Scales) -> Vacated { Vacated { scales, index: Layers.new(scales) } }

pub spec fn Vacated.levels(self) -> Int { @scales.count() }

pub fn Vacated.add(edit self, label: Label) {
  proved require if label.placement is some(shown) { shown.first_zoom < @levels() }
  claim @levels() == (old self).levels()

  placement = label.placement else return
  @index.add(placement.first_zoom, Item { id: label.feature.id, extent: label.feature.reach() })
}

// Returns those that were within the feature's reach at `zoom` or any closer level.
pub fn Vacated.near(self, feature: Feature, zoom: Zoom) -> List<Id> {
  proved require zoom < @levels()

  @index.present_from(feature.reach(), zoom, @scales)
}
