test "rectangles that share an edge don't overlap" {
  square = Rect { x: 0, y: 0, width: 10, height: 10 }
  expect not square.overlaps(Rect { ..square, x: 10 })
  expect not square.overlaps(Rect { ..square, y: -10 })
  expect square.overlaps(Rect { ..square, x: 9, y: -9 })
  expect square.union(Rect { ..square, x: 20, y: -5 })
    == Rect { x: 0, y: -5, width: 30, height: 15 }
}

// Two segments on a 4 by 4 grid can only meet at a fraction of their lengths whose denominator is
// at most 18, so this tries all of those.
fn share_a_point(a: Segment, b: Segment) -> Bool {
  for whole in 10..=18 {
    for s in 0..=whole {
      for t in 0..=whole {
        if part_way(a, s, whole) == part_way(b, t, whole) { return true }
      }
    }
  }

  false
}

fn part_way(segment: Segment, steps: Int, whole: Int) -> (Int, Int) {
  (
    (whole - steps) * segment.from.x + steps * segment.to.x,
    (whole - steps) * segment.from.y + steps * segment.to.y,
  )
}

type Cell = Int where 0 <= it < 16

fn between(from: Cell, to: Cell) -> Segment {
  Segment { from: Position { x: from % 4, y: from / 4 }, to: Position { x: to % 4, y: to / 4 } }
}

test "segments meet exactly when they share a point" (a: Cell, b: Cell, c: Cell, d: Cell) {
  expect between(a, b).meets(between(c, d)) == share_a_point(between(a, b), between(c, d))
}
