// What the renderer supplies, and the ground that a label covers in each of its positions.

import ./geometry { Area, Coordinate, Extent, Pixels, Rect, Resolution }

// The caller's number for a feature or an obstacle. The two are numbered separately.
pub type Id = u64

// A zoom level. Level 0 is the farthest out.
pub type Zoom = Size

pub type TextSize = Int where 1 <= it <= 1_000_000
pub type Shift = Int where -1_000_000 <= it <= 1_000_000

// The sides of its point that a label can take, from the most preferred to the least.
pub type Side = north_east | south_east | north_west | south_west | east | west | north | south

// A set of sides, with a bit for each in that order: 1 is north-east, and 128 is south.
pub type Sides = u8

const all_sides: Sides = 0xff

// The pixels from a feature's point to the south-west corner of its label.
pub data Offset { east: Shift, north: Shift }

// Where a label is. Only one that's fixed by hand can have an offset.
pub type Position = side(Side) | offset(Offset)

// A label is shown in this one position, at `first_zoom` and at every closer level.
pub data Placement { position: Position, first_zoom: Zoom }

// A named point.
pub data Feature {
  id: Id,
  x: Coordinate,
  y: Coordinate,
  // The size of its label in pixels, with any halo or spacing.
  width: TextSize,
  height: TextSize,
  // A label with a larger number is placed first.
  importance: Int = 0,
  // Half the width of the square symbol that's drawn on the point along with the label.
  symbol_radius: Pixels = 0,
  // An automatic label isn't shown before this level, even if there's room.
  min_zoom: Zoom = 0,
  // A placement that's fixed by hand. Without one, the label is automatic. Leaving it out of
  // `put_feature` doesn't unpin a label.
  pin: Placement? = none,
  // The sides that an automatic label may not take, each as the bit `1 << side`. At least one has
  // to be left.
  ruled_out: Sides = 0,
}

// Something that automatic labels keep off, from `first_zoom` to `last_zoom` inclusive.
pub data Obstacle { id: Id, area: Area, margin: Pixels, first_zoom: Zoom, last_zoom: Zoom }
  where first_zoom <= last_zoom

pub fn Obstacle.extent(self) -> Extent {
  Extent { area: @area, x_margin: @margin, y_margin: @margin }
}

// Returns the first level at which the label would be shown if nothing were in its way.
pub fn Feature.wanted_zoom(self) -> Zoom { @pin?.first_zoom else @min_zoom }

pub spec fn Feature.rules_out(self, side: Side) -> Bool {
  bit: u8 = match side {
    :north_east => 1
    :south_east => 2
    :north_west => 4
    :south_west => 8
    :east => 16
    :west => 32
    :north => 64
    :south => 128
  }

  (@ruled_out & bit) != 0
}

// Says whether the library may choose this position: it's a side that isn't ruled out.
pub fn Feature.allows(self, position: Position) -> Bool {
  claim result == (position is :side(side) and not @rules_out(side))

  position is :side(side) and ((@ruled_out >> Int(side)) & 1) == 0
}

pub fn Feature.has_a_side(self) -> Bool {
  claim result == any side: Side { @allows(:side(side)) }

  @ruled_out != all_sides
}

pub fn Feature.allows_more_than(self, other: Feature) -> Bool {
  claim result == any side: Side { other.rules_out(side) and not @rules_out(side) }

  (other.ruled_out & ~@ruled_out) != 0
}

fn Feature.offset(self, position: Position) -> (Int, Int) {
  beyond = @symbol_radius
  (left, center) = (-@symbol_radius - @width, -(@width / 2))
  (below, middle) = (-@symbol_radius - @height, -(@height / 2))

  match position {
    :side(:north_east) => (beyond, beyond)
    :side(:south_east) => (beyond, below)
    :side(:north_west) => (left, beyond)
    :side(:south_west) => (left, below)
    :side(:east) => (beyond, middle)
    :side(:west) => (left, middle)
    :side(:north) => (center, beyond)
    :side(:south) => (center, below)
    :offset(offset) => (offset.east, offset.north)
  }
}

// The box touches the symbol on that side. If it isn't on a corner, it's centered on the point to
// within half a pixel.
spec fn Feature.is_beside(self, box: Rect, side: Side, resolution: Resolution) -> Bool {
  gap = @symbol_radius * resolution
  across = match side {
    :north_east | :east | :south_east => box.west == @x + gap
    :north_west | :west | :south_west => box.east == @x - gap
    :north | :south => 0 <= box.west + box.east - 2 * @x <= resolution
  }

  along = match side {
    :north_west | :north | :north_east => box.south == @y + gap
    :south_west | :south | :south_east => box.north == @y - gap
    :west | :east => 0 <= box.south + box.north - 2 * @y <= resolution
  }

  across and along
}

// Returns the ground that the label's text covers.
pub fn Feature.text_box(self, position: Position, resolution: Resolution) -> Rect {
  claim result.east - result.west == @width * resolution
  claim result.north - result.south == @height * resolution
  claim match position {
    :side(side) => @is_beside(result, side, resolution)
    :offset(by) =>
      result.west - @x == by.east * resolution and result.south - @y == by.north * resolution
  }

  (right, up) = @offset(position)
  Rect {
    west: @x + right * resolution,
    south: @y + up * resolution,
    east: @x + (right + @width) * resolution,
    north: @y + (up + @height) * resolution,
  }
}

// Returns an extent that covers the symbol, and the text in every position that it may take.
pub fn Feature.reach(self) -> Extent {
  shift = if @pin?.position is some(:offset(by)) { max(by.east.abs(), by.north.abs()) } else { 0 }
  gap = max(@symbol_radius, shift)
  Extent.around(@x, @y, gap + @width, gap + @height)
}

// The ground that a shown label takes at one zoom level.
pub data Footprint { text: Rect, symbol: Rect }

pub fn Feature.footprint(self, position: Position, resolution: Resolution) -> Footprint {
  symbol = Extent.around(@x, @y, @symbol_radius, @symbol_radius).at(resolution)
  Footprint { text: @text_box(position, resolution), symbol }
}

// Text may not cover text or a symbol. Symbols may overlap, so one point can have several names.
pub fn Footprint.collides(self, other: Footprint) -> Bool {
  @text.overlaps(other.text) or @text.overlaps(other.symbol) or @symbol.overlaps(other.text)
}

// A label is only ever on a side of its point, or where it's pinned.
pub spec fn Feature.may_take(self, position: Position) -> Bool {
  position is :side(_) or (@pin is some(pin) and pin.position == position)
}

pub spec fn is_within(inner: Rect, outer: Rect) -> Bool {
  outer.west <= inner.west
    and inner.east <= outer.east
    and outer.south <= inner.south
    and inner.north <= outer.north
}

pub proof fn stays_in_reach(feature: Feature, position: Position, resolution: Resolution) {
  require feature.may_take(position)

  claim is_within(feature.text_box(position, resolution), feature.reach().at(resolution))
  claim is_within(feature.footprint(position, resolution).symbol, feature.reach().at(resolution))
}
