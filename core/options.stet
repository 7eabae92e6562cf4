// Each way of asking whether a label could appear earlier is a question about some of its options:
// whether something is in the way of any of them, or of all.

import ./features { Feature, Placement, Position, Side, Zoom }

// Which sides a label may try. One that never appears has no side of its own, so it may try any.
pub type Leeway = own_side | any_side

// The placements that a label might take from one level. None is on a side that's ruled out.
pub data Options {
  feature: read Feature,
  // The position that it has to keep, if any.
  kept: Position?,
  // Without a level, there are no options.
  first_zoom: Zoom?,
}

// This is inline because an edit to a pile calls it for each name there.
pub inline fn Options.any(self, passes: fn(Placement) -> Bool) -> Bool {
  first_zoom = @first_zoom else return false
  for side in Side.all {
    position = Position.side(side)
    is_option = @feature.allows(position) and (@kept is none or @kept == position)
    if is_option and passes(Placement { position, first_zoom }) { return true }
  }

  false
}

pub fn Options.all(self, passes: fn(Placement) -> Bool) -> Bool {
  not @any(option => not passes(option))
}
