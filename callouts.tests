import ./tests/helpers/figures { point_at, thumbnail }

// With the default spacing, this has two slots on each side for labels of 40 by 20.
const frame = Rect { x: 0, y: 0, width: 100, height: 50 }

// Lists each point's side, or its marker's number.
fn summary(layout: Layout) -> Text {
  words = layout.callouts.map(callout => match callout {
    :label(label) => "{label.side.name}"
    :marker(marker) => "{marker.number}"
  })

  words.join(" ")
}

test "a point is joined to the nearest slot" {
  expect arrange(frame, [point_at(95, 30)]).callouts[0] == :label(Label {
    side: :right,
    rect: Rect { x: 124, y: 29, width: 40, height: 20 },
    leader: [Position { x: 95, y: 30 }, Position { x: 124, y: 39 }],
  })
}

test "the least important points become markers, numbered in reading order" {
  points = [
    point_at(1, 40, importance: Int.min_value()),
    point_at(99, 10, importance: Int.max_value()),
    point_at(9, 5, importance: 2),
    point_at(90, 40, importance: 3),
    point_at(2, 5, importance: 1),
  ]

  expect summary(arrange(frame, points, Options { sides: [:left] })) == "3 left 2 left 1"
}

test "of equally important points, large labels and then later points give way" {
  options = Options { sides: [:left] }
  tall = Point { ..point_at(5, 5), label_height: 45 }
  others: List<Point> = [point_at(10, 10), point_at(20, 20), point_at(30, 30)]
  expect summary(arrange(frame, [tall] + others, options)) == "1 left left 2"
  expect summary(arrange(frame, [Point { ..tall, importance: 1 }] + others, options))
    == "left 1 2 3"
}

test "a label of another shape doesn't push out its equals" {
  // This has 48 slots for the long labels, 50 for the tall one, and only 36 that hold either.
  banner = Rect { x: 0, y: 0, width: 1200, height: 300 }
  long = List.filled_by(44, i => {
    Point { x: 20 + 26 * i, y: 20 + 6 * i, label_width: 100, label_height: 16 }
  })

  tall = Point { x: 600, y: 50, label_width: 60, label_height: 34 }
  expect arrange(banner, long + [tall]).key.map(entry => entry.point) == [44]
}

test "with no sides, every point gets a marker" {
  layout = arrange(frame, [point_at(50, 20)], Options { sides: [] })
  expect layout.callouts[0] is :marker(marker)
    and marker.rect == Rect { x: 42, y: 12, width: 16, height: 16 }
}

test "a figure may have no points" {
  expect arrange(frame, []) == Layout { callouts: [], key: [], bounds: frame }
}

test "the key explains each marker, below the figure and within the bounds" {
  points = [
    point_at(50, 50),
    point_at(5, 5, importance: 1),
    point_at(5, 45, importance: 1),
    point_at(50, 20),
  ]
  layout = arrange(frame, points, Options { sides: [:left] })
  expect layout.key.map(entry => (entry.number, entry.point)) == [(1, 3), (2, 0)]

  // The marker on the frame's edge reaches down to 58, and then comes the gap.
  expect layout.key[0].rect.y == 82
  expect layout.bounds == Rect { x: -64, y: 0, width: 164, height: 102 }
}

test "a point outside the frame is refused" {
  expect arrange(frame, [point_at(5, 5), point_at(5, 51)]) fails :outside_frame(1)
}

test "of several faults, the first is named" {
  inside = Point { ..point_at(50, 20), label_width: -1, number: 0 }
  outside = Point { ..point_at(201, 50), label_width: -1 }
  options = Options { gap: 0, marker_size: 0 }
  expect arrange(Rect { ..thumbnail, width: 0 }, [inside, outside], options) fails :bad_frame
  expect arrange(thumbnail, [inside, outside], options) fails :bad_option("gap")
  expect arrange(thumbnail, [inside, outside]) fails :bad_label_size(0)
  expect arrange(thumbnail, [outside, inside]) fails :outside_frame(0)
}

test "a point with no way out becomes a marker, and its slot goes to the next in line" {
  tall_frame = Rect { ..frame, height: 100 }  // This has four slots.
  stacked = [6, 5, 8, 7].map(importance => point_at(50, 50, importance: importance))
  points = stacked + [point_at(10, 95, importance: 2), point_at(10, 99, importance: 1)]

  layout = arrange(tall_frame, points, Options { sides: [:left], leaders: :right_angled })
  expect summary(layout) == "left 1 left left left 2"
  expect layout.callouts[1] is :marker(Marker { reason: :crowded, .. })
  expect layout.callouts[5] is :marker(Marker { reason: :no_slot, .. })

  expect summary(arrange(tall_frame, points, Options { sides: [:left] }))
    == "left left left left 1 2"
}

test "a point in the open gets a label, even if its nearest slot is one that a clump needs" {
  tall_frame = Rect { ..frame, height: 100 }
  options = Options { sides: [:left, :right], leaders: :right_angled }
  stacked = List.filled(4, point_at(20, 10, importance: 1))
  expect arrange(tall_frame, stacked, options).key.is_empty()

  // Only three leaders can leave one spot for the left, so the fourth needs a slot on the right.
  expect arrange(tall_frame, stacked + [point_at(95, 5)], options).key.is_empty()
}
