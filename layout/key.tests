import ./figure { Options, Point }

fn key_under(width: Int) -> List<KeyEntry> {
  frame = Rect { x: 0, y: 0, width, height: 76 }
  points = [(50, 10), (20, 30), (30, 16)].map(((label_width, label_height)) => Point {
    x: 0,
    y: 0,
    label_width,
    label_height,
  })

  lay_out(Figure(frame, points, Options {}), [0, 1, 2], [1, 2, 3], frame)
}

test "entries run down as many columns as fit" {
  entries = key_under(156)
  expect entries.map(entry => (entry.badge.x, entry.badge.y)) == [(0, 100), (0, 129), (84, 100)]
  expect entries.map(entry => (entry.rect.x, entry.rect.y)) == [(22, 103), (22, 122), (106, 100)]
}

test "a narrow figure gets one column" {
  expect key_under(each(1, 155)).all(entry => entry.badge.x == 0)
}
