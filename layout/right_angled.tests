import ./figure { Options }

// Routes the points to these slots on the left, and describes each leader.
fn leaders(spots: [(Int, Int)], centers: [Int], gap: Int = 24) -> List<Text> {
  points = spots.map(((x, y)) => Point { x, y, label_width: 30, label_height: 10 })
  figure = Figure(Rect { x: 0, y: 0, width: 100, height: 100 }, points, Options { gap })
  assigned = centers.map(center => Slot { side: :left, center })
  labels = route(figure, points, assigned) else panic("every point has a way out")
  labels.map(label => label.leader.map(corner => "{corner.x},{corner.y}").join(" "))
}

test "a point that's in line with its slot needs no bend" {
  expect leaders([(40, 30)], [30], gap: 2) == ["40,30 -2,30"]
}

test "a column of points fans out in the gutter" {
  expect leaders([(50, 35), (50, 45), (50, 55), (50, 65)], [5, 35, 65, 95]) == [
    "50,35 50,5 -24,5",
    "50,45 -12,45 -12,35 -24,35",
    "50,55 -12,55 -12,65 -24,65",
    "50,65 50,95 -24,95",
  ]
}

test "the gutter widens to hold its tracks" {
  expect leaders([(50, 10), (50, 20), (50, 30)], [60, 80, 100], gap: 2)
    == ["50,10 -12,10 -12,60 -18,60", "50,20 -6,20 -6,80 -18,80", "50,30 50,100 -18,100"]
}

test "leaders that would nearly meet on a track get one each" {
  exits = [(10, 19), (20, 40), (60, 70)].map(
    ((y, center)) => Exit.direct(Position { x: 50, y }, Slot { side: :left, center })
  )

  expect assign_tracks(exits, 6) == [2, 1, 1]
}
