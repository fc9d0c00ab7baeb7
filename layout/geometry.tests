fn path(corners: [(Int, Int)]) -> List<Position> { corners.map(((x, y)) => Position { x, y }) }

test "rectangles that share an edge don't overlap" {
  square = Rect { x: 0, y: 0, width: 10, height: 10 }
  expect not square.overlaps(Rect { ..square, x: 10 })
  expect not square.overlaps(Rect { ..square, y: -10 })
  expect square.overlaps(Rect { ..square, x: 9, y: -9 })
  expect square.union(Rect { ..square, x: 20, y: -5 })
    == Rect { x: 0, y: -5, width: 30, height: 15 }
}

test "paths cross if they so much as touch" {
  elbow = path([(0, 0), (0, 10), (10, 10)])
  expect paths_cross(elbow, path([(5, 5), (5, 15)]))
  expect paths_cross(elbow, path([(5, 10), (5, 15)]))
  expect paths_cross(elbow, path([(20, 10), (8, 10)]))
  expect not paths_cross(elbow, path([(20, 10), (11, 10)]))
  expect not paths_cross(elbow, path([(1, 0), (1, 9), (10, 9)]))
}

test "paths may share their start, and nothing more" {
  elbow = path([(0, 0), (0, 10), (10, 10)])
  expect not paths_cross(elbow, path([(0, 0), (10, 0)]))
  expect not paths_cross(elbow, path([(0, 0), (0, -10)]))
  expect paths_cross(elbow, path([(0, 0), (0, 3)]))
  expect paths_cross(elbow, path([(0, 0), (5, 0), (5, 10)]))
}

// Two segments on a 4 by 4 grid can only meet at a fraction of their lengths whose denominator is
// at most 18, so this tries all of those.
fn share_a_point(a: Segment, b: Segment) -> Bool {
  for whole in 10..=18 {
    for s in 0..=whole {
      for t in 0..=whole {
        if part_way(a, s, whole) == part_way(b, t, whole) { return true }
      }
    }
  }

  false
}

fn part_way(segment: Segment, steps: Int, whole: Int) -> (Int, Int) {
  (
    (whole - steps) * segment.from.x + steps * segment.to.x,
    (whole - steps) * segment.from.y + steps * segment.to.y,
  )
}

type Cell = Int where 0 <= it < 16

fn between(from: Cell, to: Cell) -> Segment {
  Segment { from: Position { x: from % 4, y: from / 4 }, to: Position { x: to % 4, y: to / 4 } }
}

test "segments meet exactly when they share a point" (a: Cell, b: Cell, c: Cell, d: Cell) {
  expect between(a, b).meets(between(c, d)) == share_a_point(between(a, b), between(c, d))
}
