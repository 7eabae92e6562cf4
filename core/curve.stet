// Hilbert's curve, which visits every point of the plane by steps to a neighboring one. So points
// that are close on the curve are close on the map.

import ./geometry { Area }

// The high and low halves of a distance along the curve.
pub type CurvePlace = (u64, u64)

// Returns where the curve passes the area's center.
pub fn place_on_curve(area: Area) -> CurvePlace {
  claim never panics
  claim terminates

  var x = without_sign((area.west + area.east) / 2), y = without_sign((area.south + area.north) / 2)
  var high = u64(0), low = u64(0)

  // Each bit picks a quarter of what's left, which is then turned to look like the whole.
  for bit in reverse 0..64 {
    (east, north) = ((x >> bit) & 1, (y >> bit) & 1)
    high = (high <<% 2) | (low >> 62)
    low = (low <<% 2) | (east << 1) | (east ^ north)
    if north == 0 {
      (x, y) = if east == 0 { (y, x) } else { (~y, ~x) }
    }
  }

  (high, low)
}

// Keeps the order of the numbers.
fn without_sign(number: Int) -> u64 { u64.wrap(number) ^ (1 << 63) }
