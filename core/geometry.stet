// Rectangles on the ground, and things whose size on the ground depends on the zoom level.
//
// All of the arithmetic is exact, so there's no rounding that could differ between two views. The
// ranges below are what keeps it within 64 bits.

// A position in the caller's map units. x grows to the east, and y to the north.
pub type Coordinate = Int where -1_000_000_000_000_000_000 <= it <= 1_000_000_000_000_000_000

// A length on the screen or the page, which is the same at every zoom level.
pub type Pixels = Int where 0 <= it <= 1_000_000

// The number of map units in one pixel.
pub type Resolution = Int where 1 <= it <= 1_000_000_000_000

// Room for a label and for its distance from its point.
pub type Margin = Int where 0 <= it <= 2_000_000

// A rectangle that the caller gives, in map units. It may be just a line or a point.
pub data Area { west: Coordinate, south: Coordinate, east: Coordinate, north: Coordinate }
  where west <= east and south <= north

// The ground that something covers at one zoom level, in map units.
pub data Rect { west: Int, south: Int, east: Int, north: Int }

// An area with margins in pixels around it, which cover less ground as the map zooms in.
pub data Extent { area: Area, x_margin: Margin = 0, y_margin: Margin = 0 }

pub fn Area.has(self, x: Int, y: Int) -> Bool { @west <= x <= @east and @south <= y <= @north }

// Rectangles that only touch don't overlap. A line or a point overlaps one that it's inside.
pub fn Rect.overlaps(self, other: Rect) -> Bool {
  @west < other.east and other.west < @east and @south < other.north and other.south < @north
}

pub fn Extent.around(x: Coordinate, y: Coordinate, x_margin: Margin, y_margin: Margin) -> Extent {
  Extent { area: Area { west: x, south: y, east: x, north: y }, x_margin, y_margin }
}

pub fn Extent.at(self, resolution: Resolution) -> Rect {
  (x_padding, y_padding) = (@x_margin * resolution, @y_margin * resolution)
  Rect {
    west: @area.west - x_padding,
    south: @area.south - y_padding,
    east: @area.east + x_padding,
    north: @area.north + y_padding,
  }
}

pub fn Extent.meets(self, other: Extent, resolution: Resolution) -> Bool {
  @at(resolution).overlaps(other.at(resolution))
}

// Returns an extent that covers both of these at every zoom level.
pub fn Extent.union(self, other: Extent) -> Extent {
  area = Area {
    west: min(@area.west, other.area.west),
    south: min(@area.south, other.area.south),
    east: max(@area.east, other.area.east),
    north: max(@area.north, other.area.north),
  }

  Extent {
    area,
    x_margin: max(@x_margin, other.x_margin),
    y_margin: max(@y_margin, other.y_margin),
  }
}

pub fn Extent.covers(self, other: Extent) -> Bool {
  @area.west <= other.area.west
    and other.area.east <= @area.east
    and @area.south <= other.area.south
    and other.area.north <= @area.north
    and other.x_margin <= @x_margin
    and other.y_margin <= @y_margin
}

// Extents that meet still do when the map is zoomed out.
pub proof fn meets_farther_out(a: Extent, b: Extent, close: Resolution, far: Resolution) {
  claim if close <= far and a.meets(b, close) { a.meets(b, far) }
}
