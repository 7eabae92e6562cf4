// The ground that a whole group of names has in common, so that one obstacle can be seen to be in
// the way of them all.

import ./features { Feature, Side, is_within }
import ./geometry { Area, Margin, Pixels, Rect, Resolution }

// On a corner, each name's text starts within `gap` pixels of its point, and ends at least `across`
// pixels to the east or west of it, and `along` pixels to the north or south.
pub data Span { gap: Pixels = 0, across: Margin = 0, along: Margin = 0 }

// The names whose points are in an area, and that have a span in common.
pub data Cluster { points: Area, span: Span }

pub spec fn Cluster.has(self, area: Area, span: Span) -> Bool {
  @points.has(area.west, area.south) and @span.is_part_of(span)
}

pub fn Span.of(feature: Feature) -> Span {
  gap = feature.symbol_radius
  Span { gap, across: gap + feature.width, along: gap + feature.height }
}

pub fn Span.shared_with(self, other: Span) -> Span {
  Span {
    gap: max(@gap, other.gap),
    across: min(@across, other.across),
    along: min(@along, other.along),
  }
}

pub fn Span.is_part_of(self, other: Span) -> Bool {
  other.gap <= @gap and @across <= other.across and @along <= other.along
}

// Returns the ground that's under the text of all the names, if they're on this side. If there's
// none, its edges are crossed, so that it only overlaps what's large enough to reach each name.
pub fn Cluster.box(self, side: Side, resolution: Resolution) -> Rect {
  claim every feature: Feature {
    if @has(feature.reach().area, Span.of(feature)) {
      is_within(result, feature.text_box(:side(side), resolution))
    }
  }

  Span { gap, across, along } = @span
  (left, right) = match side {
    :north_east | :east | :south_east => (Int(gap), Int(across))
    :north_west | :west | :south_west => (-across, -gap)
    :north | :south => ((gap - across) / 2, (across - gap) / 2)
  }

  (bottom, top) = match side {
    :north_west | :north | :north_east => (Int(gap), Int(along))
    :south_west | :south | :south_east => (-along, -gap)
    :west | :east => ((gap - along) / 2, (along - gap) / 2)
  }

  Rect {
    west: @points.east + left * resolution,
    south: @points.north + bottom * resolution,
    east: @points.west + right * resolution,
    north: @points.south + top * resolution,
  }
}
