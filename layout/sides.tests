const frame = Rect { x: 10, y: 20, width: 100, height: 50 }

test "a side's coordinates lead back to the same position" (side: Side, x: i16, y: i16) {
  position = Position { x, y }
  expect position_at(side, frame, along(side, position), depth(side, frame, position)) == position
}

test "a label extends away from the picture" {
  point = Point { x: 0, y: 0, label_width: 30, label_height: 10 }
  corners = Side.all.map(side => {
    rect = label_rect(side, position_at(side, frame, 40, -5), point)
    (rect.x, rect.y)
  })

  expect corners == [(-25, 35), (115, 35), (25, 5), (25, 75)]
}
