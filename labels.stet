// Places the names on a map, so that they never collide at any zoom level and an edit only moves
// those near it.
