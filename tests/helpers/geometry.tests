// The tests' own geometry, which shares no code with the package's.
import callouts { Position, Rect }

// Solves a + s(b - a) = c + t(d - c) by Cramer's rule. Neither segment may be a single point.
fn segments_touch(a: Position, b: Position, c: Position, d: Position) -> Bool {
  whole = cross(a, b, c, d)
  if whole == 0 { return is_on(a, c, d) or is_on(b, c, d) or is_on(c, a, b) }
  s = cross(a, c, c, d) * whole.sign()
  t = cross(a, c, a, b) * whole.sign()
  0 <= s <= whole.abs() and 0 <= t <= whole.abs()
}

fn cross(a: Position, b: Position, c: Position, d: Position) -> i128 {
  i128(b.x - a.x) * (d.y - c.y) - i128(b.y - a.y) * (d.x - c.x)
}

fn is_on(p: Position, a: Position, b: Position) -> Bool {
  cross(p, a, p, b) == 0 and i128(a.x - p.x) * (b.x - p.x) + i128(a.y - p.y) * (b.y - p.y) <= 0
}

pub fn paths_cross(a: [Position], b: [Position]) -> Bool {
  for i in 1..a.size {
    for j in 1..b.size {
      is_crossing = if i == 1 and j == 1 and a[0] == b[0] {
        is_on(a[1], b[0], b[1]) or is_on(b[1], a[0], a[1])
      } else {
        segments_touch(a[i - 1], a[i], b[j - 1], b[j])
      }

      if is_crossing { return true }
    }
  }

  false
}

pub fn path(corners: [(Int, Int)]) -> List<Position> { corners.map(((x, y)) => Position { x, y }) }

test "paths cross if they so much as touch" {
  elbow = path([(0, 0), (0, 10), (10, 10)])
  expect paths_cross(elbow, path([(5, 5), (5, 15)]))
  expect paths_cross(elbow, path([(5, 10), (5, 15)]))
  expect paths_cross(elbow, path([(20, 10), (8, 10)]))
  expect not paths_cross(elbow, path([(20, 10), (11, 10)]))
  expect not paths_cross(elbow, path([(1, 0), (1, 9), (10, 9)]))
}

test "paths may share their start, and nothing more" {
  elbow = path([(0, 0), (0, 10), (10, 10)])
  expect not paths_cross(elbow, path([(0, 0), (10, 0)]))
  expect not paths_cross(elbow, path([(0, 0), (0, -10)]))
  expect paths_cross(elbow, path([(0, 0), (0, 3)]))
  expect paths_cross(elbow, path([(0, 0), (5, 0), (5, 10)]))
}

// How near two right-angled paths come, in x or in y, whichever is greater.
pub fn distance_between(a: [Position], b: [Position]) -> Int {
  var least = Int.max_value()
  for i in 1..a.size {
    for j in 1..b.size {
      across = range_distance(a[i - 1].x, a[i].x, b[j - 1].x, b[j].x)
      down = range_distance(a[i - 1].y, a[i].y, b[j - 1].y, b[j].y)
      least = min(least, max(across, down))
    }
  }

  least
}

fn range_distance(a: Int, b: Int, c: Int, d: Int) -> Int {
  max(min(a, b) - max(c, d), min(c, d) - max(a, b))
}

pub fn share_area(a: Rect, b: Rect) -> Bool {
  max(a.x, b.x) < min(a.x + a.width, b.x + b.width)
    and max(a.y, b.y) < min(a.y + a.height, b.y + b.height)
}

pub fn holds(rect: Rect, x: Int, y: Int) -> Bool {
  0 <= x - rect.x <= rect.width and 0 <= y - rect.y <= rect.height
}
