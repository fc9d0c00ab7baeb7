const origin = Position { x: 0, y: 0 }

fn square(radius: Int) -> Area {
  Area { left: -radius, top: -radius, right: radius, bottom: radius }
}

test "positions come nearest first, then highest, then leftmost, until none is in reach" {
  var region = Region { areas: [square(5)] }, found = List<(Int, Int)>()
  while region.nearest(origin, 1) is some(Position { x, y }) {
    found.push((x, y))
    region = region.without(Area { left: x, top: y, right: x, bottom: y })
  }

  expect found == [(0, 0), (0, -1), (-1, 0), (1, 0), (0, 1), (-1, -1), (1, -1), (-1, 1), (1, 1)]
}

test "a hole takes the positions on its edges, and no more" {
  radius = each(1, 999_999_999)
  ring = Region { areas: [square(radius + 5)] }.without(square(radius))
  expect ring.nearest(origin, radius) is none
  expect ring.nearest(origin, radius + 1) == Position { x: 0, y: -radius - 1 }
}
