const frame = Rect { x: -10, y: 20, width: 100, height: 50 }
const corner = Point { x: 90, y: 70, label_width: 30, label_height: 0 }

test "a point may be on the frame's edge, but not past it" {
  expect Figure(frame, [corner, Point { ..corner, x: -10, y: 20 }], Options {}).points.size == 2

  (x, y) = each((91, 70), (90, 71), (-11, 20), (-10, 19), (Int.max_value(), Int.min_value()))
  expect Figure(frame, [corner, Point { ..corner, x, y }], Options {}) fails :outside_frame(1)
}

test "a label's size is checked" {
  size = each(-1, max_units + 1)
  point = each(Point { ..corner, label_width: size }, Point { ..corner, label_height: size })
  expect Figure(frame, [point], Options {}) fails :bad_label_size(0)
}

test "a point's number is from 1 to a billion" {
  expect Figure(frame, [Point { ..corner, number: each(1, max_units) }], Options {}).points.size
    == 1

  number = each(0, -3, max_units + 1, Int.min_value(), Int.max_value())
  expect Figure(frame, [corner, Point { ..corner, number }], Options {}) fails :bad_number(1)
  expect "{Problem.bad_number(1)}" == "point 1's number has to be from 1 to 1,000,000,000"
}

test "the first point to repeat a number is named" {
  (five, six) = (Point { ..corner, number: 5 }, Point { ..corner, number: 6 })
  expect Figure(frame, [six, corner, five, corner, six, five], Options {}) fails :repeated_number(4)
  expect "{Problem.repeated_number(4)}" == "point 4 has the same number as an earlier point"
}

test "an empty or enormous frame is refused" {
  bad = each(
    Rect { ..frame, width: 0 },
    Rect { ..frame, height: max_units + 1 },
    Rect { ..frame, x: Int.max_value() },
    Rect { ..frame, y: Int.min_value() },
  )

  expect Figure(bad, [corner], Options {}) fails :bad_frame
}

test "an option that's out of range is named" {
  expect Figure(frame, [], Options { gap: 0 }) fails :bad_option("gap")
  expect Figure(frame, [], Options { label_spacing: -1 }) fails :bad_option("label_spacing")
  expect Figure(frame, [], Options { leader_spacing: 0 }) fails :bad_option("leader_spacing")
  expect Figure(frame, [], Options { marker_size: 0 }) fails :bad_option("marker_size")
  expect "{Problem.bad_option("gap")}" == "the option gap is out of range"
}
