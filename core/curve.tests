test "the curve crosses a square of the grid by single steps" {
  corner = each(0, -16, 1 << 32, -(1 << 59))
  points = List.filled_by(256, n => (corner + n % 16, corner + n / 16))
  path = points.sorted_by(((x, y)) => place_on_curve(Area { west: x, south: y, east: x, north: y }))
  for at in 1..path.size {
    expect (path[at].0 - path[at - 1].0).abs() + (path[at].1 - path[at - 1].1).abs() == 1
  }
}
