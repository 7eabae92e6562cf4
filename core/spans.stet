// The ground that a whole group of names has in common, so that one obstacle can be seen to be in
// the way of them all.

import ./features { Feature, Side }
import ./geometry { Area, Margin, Pixels, Rect, Resolution }

// On a corner, each name's text starts within `gap` pixels of its point, and ends at least `across`
// pixels to the east or west of it, and `along` pixels to the north or south.
pub data Span { gap: Pixels = 0, across: Margin = 0, along: Margin = 0 }

pub fn Span.of(feature: Feature) -> Span {
  gap = feature.symbol_radius
  Span { gap, across: gap + feature.width, along: gap + feature.height }
}

pub fn Span.shared_with(self, other: Span) -> Span {
  Span {
    gap: max(@gap, other.gap),
    across: min(@across, other.across),
    along: min(@along, other.along),
  }
}

pub fn Span.is_part_of(self, other: Span) -> Bool {
  other.gap <= @gap and @across <= other.across and @along <= other.along
}

// Whatever overlaps this box overlaps the text on that side of each name whose point is in the
// area. If they have no ground in common, its edges are crossed, and only what spans the gap
// overlaps it.
pub fn Span.box(self, points: Area, side: Side, resolution: Resolution) -> Rect {
  (left, right) = match side {
    :north_east | :east | :south_east => (Int(@gap), Int(@across))
    :north_west | :west | :south_west => (-@across, -@gap)
    :north | :south => ((@gap - @across) / 2, (@across - @gap) / 2)
  }

  (bottom, top) = match side {
    :north_west | :north | :north_east => (Int(@gap), Int(@along))
    :south_west | :south | :south_east => (-@along, -@gap)
    :west | :east => ((@gap - @along) / 2, (@along - @gap) / 2)
  }

  Rect {
    west: points.east + left * resolution,
    south: points.north + bottom * resolution,
    east: points.west + right * resolution,
    north: points.south + top * resolution,
  }
}
