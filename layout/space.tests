const home = Position { x: 0, y: 0 }

test "a marker finds a gap that it fits exactly, at any scale" {
  size = each(1, 16, 1_000_000_000)
  var space = Space(size, [], [])
  for row in -1..=1 {
    for column in -1..=1 {
      if (column, row) != (1, 1) {
        space.add_marker(Position { x: column * size, y: row * size })
      }
    }
  }

  // From one unit to the left it's out of reach, and only the smallest marker can leave the block.
  outside = if size == 1 { Position { x: -2, y: 0 } } else { none }
  expect space.nearest_clear(Position { x: -1, y: 0 }) == outside

  gap = Position { x: size, y: size }
  expect space.nearest_clear(home) == gap
  space.add_marker(gap)
  expect space.nearest_clear(home) is none
}

test "a marker may touch a label, and have a labeled point on its edge" {
  label = Rect { x: -100, y: -100, width: 200, height: 103 }
  var space = Space(16, [label], [Rect { x: 2, y: 10, width: 0, height: 0 }])
  expect space.nearest_clear(home) == Position { x: 2, y: 3 }
}
