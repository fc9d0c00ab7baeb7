const frame = Rect { x: 0, y: 0, width: 100, height: 100 }

// Sends every point to the left side, and returns their lanes.
fn left_lanes(spots: [(Int, Int)]) -> List<Int>? {
  positions = spots.map(((x, y)) => Position { x, y })
  assigned = List.filled_by(spots.size, i => Slot { side: :left, center: 10 * i })
  (try find(frame, positions, assigned, 6)).map(exit => exit.lane)
}

test "points with nothing in their way use their own lanes" {
  expect left_lanes([(50, 80), (50, 20), (10, 50)]) == [80, 20, 50]
}

test "points in a row step around each other" {
  expect left_lanes([(70, 50), (10, 50), (30, 50), (50, 50)]) == [62, 50, 56, 44]
}

test "a lane keeps its distance from a point that's nearly in its way" {
  expect left_lanes([(10, 50), (30, 49)]) == [50, 44]
}

test "lanes stay inside the frame" {
  expect left_lanes([(10, 100), (30, 100), (50, 100)]) == [100, 94, 88]
}

test "lanes get closer together where there's little room" {
  expect left_lanes([(10, 50), (30, 50), (30, 48), (30, 52)]) is some(found) and found[1] == 51
}

test "three leaders can leave one spot for the same side, but not four" {
  expect left_lanes([(50, 50); 3]) == [50, 56, 44]
  expect left_lanes([(50, 50); 4]) is none
}

test "exits that would cross exchange their sides" {
  positions = [Position { x: 60, y: 20 }, Position { x: 20, y: 60 }]
  assigned = [Slot { side: :left, center: 20 }, Slot { side: :top, center: 20 }]
  expect find(frame, positions, assigned, 6) is some(exits)
    and exits.map(exit => exit.slot.side) == [:top, :left]
}

test "a side's slots are put in the order of its lanes" {
  positions = [Position { x: 60, y: 20 }, Position { x: 20, y: 60 }]
  assigned = [Slot { side: :right, center: 90 }, Slot { side: :right, center: 70 }]
  expect find(frame, positions, assigned, 6) is some(exits)
    and exits.map(exit => exit.slot.center) == [70, 90]
}
