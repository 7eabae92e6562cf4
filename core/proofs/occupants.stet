// Why a search of the index finds all that could collide with a label.

part of occupants

// What blocks a label is within its reach there and at each level farther out.
pub proof fn blocker_is_near(
  occupant: Occupant,
  feature: Feature,
  position: Position,
  zoom: Zoom,
  far: Zoom,
  scales: Scales,
) {
  require occupant.is_valid(), feature.may_take(position), far <= zoom < scales.count()
  require occupant.blocks(feature, position, zoom, scales)

  claim occupant.extent().meets(feature.reach(), scales.at(far))
  claim feature.reach().meets(occupant.extent(), scales.at(far))

  stays_in_reach(feature, position, scales.at(zoom))
  if occupant is :label(label) and label.placement is some(placement) {
    stays_in_reach(label.feature, placement.position, scales.at(zoom))
  }

  meets_farther_out(occupant.extent(), feature.reach(), scales.at(zoom), scales.at(far))
}

// A search around an occupant finds each label that it blocks.
pub proof fn clashing_is_near(occupant: Occupant, label: Label, from: Zoom, scales: Scales) {
  require occupant.is_valid(), label.is_valid(), occupant.first_zoom() == from

  claim occupant.is_clear_of(label, scales)
    or Occupant.label(label).is_near_from(occupant.extent(), from, scales)

  if label.placement is some(placement) {
    prove every zoom in placement.first_zoom..scales.count() {
      if occupant.blocks(label.feature, placement.position, zoom, scales) {
        Occupant.label(label).is_near_from(occupant.extent(), from, scales)
      }
    } by {
      blocker_is_near(
        occupant,
        label.feature,
        placement.position,
        zoom,
        max(placement.first_zoom, from),
        scales,
      )
    }
  }
}

pub proof fn clearance_is_mutual(one: Label, other: Label, scales: Scales) {
  claim if Occupant.label(one).is_clear_of(other, scales) {
    Occupant.label(other).is_clear_of(one, scales)
  }
}

// A search around a feature finds each occupant that blocks it.
pub proof fn blocking_is_near(
  occupant: Occupant,
  feature: Feature,
  placement: Placement,
  from: Zoom,
  scales: Scales,
) {
  require occupant.is_valid(), feature.may_take(placement.position), from <= placement.first_zoom

  claim occupant.leaves_room(feature, placement, scales)
    or occupant.is_near_from(feature.reach(), from, scales)

  if occupant.first_zoom() is some(first) {
    prove every zoom in placement.first_zoom..scales.count() {
      if occupant.blocks(feature, placement.position, zoom, scales) {
        occupant.is_near_from(feature.reach(), from, scales)
      }
    } by {
      blocker_is_near(occupant, feature, placement.position, zoom, max(first, from), scales)
    }
  }
}

// A search around an occupant, a level before a label appears, finds it if it's delayed.
pub proof fn delaying_is_near(occupant: Occupant, label: Label, from: Zoom, scales: Scales) {
  require occupant.is_valid(), occupant.first_zoom() == from

  spec layer = label.placement?.first_zoom else scales.count()
  claim occupant.lets_advance(label, scales)
    or (layer > 0
      and max(layer - 1, from) < scales.count()
      and label.feature.reach().meets(occupant.extent(), scales.at(max(layer - 1, from))))

  prove every earlier: Placement {
    if label.wants(earlier, scales) and not occupant.leaves_room(label.feature, earlier, scales) {
      layer > 0 and occupant.is_near_from(label.feature.reach(), layer - 1, scales)
    }
  } by {
    blocking_is_near(occupant, label.feature, earlier, earlier.first_zoom, scales)
  }
}

pub proof fn covering_blocks_as_much(
  early: Label,
  late: Label,
  feature: Feature,
  placement: Placement,
  scales: Scales,
) {
  claim if early.covers(late) and Occupant.label(early).leaves_room(feature, placement, scales) {
    Occupant.label(late).leaves_room(feature, placement, scales)
  }
}
