// Exact geometry on whole numbers. x grows to the right, and y grows downward.

pub data Position { x: Int, y: Int }

// x and y are the top left corner.
pub data Rect { x: Int, y: Int, width: Int, height: Int }

pub fn Rect.right(self) -> Int { @x + @width }
pub fn Rect.bottom(self) -> Int { @y + @height }

// Unlike `bottom`, this can't overflow.
pub spec fn bottom_of(rect: Rect) -> Int { rect.y + rect.height }

// A position on the edge counts as inside.
pub fn Rect.contains(self, position: Position) -> Bool {
  @x <= position.x <= @right() and @y <= position.y <= @bottom()
}

// Like `contains`, but this can't overflow.
pub spec fn is_within(rect: Rect, position: Position) -> Bool {
  0 <= position.x - rect.x <= rect.width and 0 <= position.y - rect.y <= rect.height
}

// Rectangles that only share an edge don't overlap.
pub fn Rect.overlaps(self, other: Rect) -> Bool {
  claim result == not are_apart(self, other)

  @x < other.right() and other.x < @right() and @y < other.bottom() and other.y < @bottom()
}

// One rectangle is wholly beside, above or below the other.
pub spec fn are_apart(a: Rect, b: Rect) -> Bool {
  a.x + a.width <= b.x or b.x + b.width <= a.x or a.y + a.height <= b.y or b.y + b.height <= a.y
}

// The whole path keeps to one side of the rectangle, so at most it touches the edge.
pub spec fn passes_by(path: [Position], rect: Rect) -> Bool {
  (every corner in path { corner.x <= rect.x })
    or (every corner in path { corner.x >= rect.x + rect.width })
    or (every corner in path { corner.y <= rect.y })
    or (every corner in path { corner.y >= rect.y + rect.height })
}

pub spec fn encloses(outer: Rect, inner: Rect) -> Bool {
  outer.x <= inner.x
    and outer.y <= inner.y
    and inner.x + inner.width <= outer.x + outer.width
    and inner.y + inner.height <= outer.y + outer.height
}

// Returns the smallest rectangle that holds both.
pub fn Rect.union(self, other: Rect) -> Rect {
  claim encloses(result, self) and encloses(result, other)

  x = min(@x, other.x)
  y = min(@y, other.y)
  Rect { x, y, width: max(@right(), other.right()) - x, height: max(@bottom(), other.bottom()) - y }
}

pub data Segment { from: Position, to: Position }

// The line between the positions is horizontal or vertical, and has some length.
pub spec fn is_square(from: Position, to: Position) -> Bool { (from.x == to.x) != (from.y == to.y) }

// Returns how far apart the segments' bounding boxes are, on the axis where that's greater. It's 0
// or less if the boxes meet.
pub fn Segment.box_distance(self, other: Segment) -> Int {
  max(
    range_distance(@from.x, @to.x, other.from.x, other.to.x),
    range_distance(@from.y, @to.y, other.from.y, other.to.y),
  )
}

fn range_distance(a_from: Int, a_to: Int, b_from: Int, b_to: Int) -> Int {
  max(min(a_from, a_to) - max(b_from, b_to), min(b_from, b_to) - max(a_from, a_to))
}

// Whether the segments have any point in common, including their ends.
pub fn Segment.meets(self, other: Segment) -> Bool {
  @box_distance(other) <= 0 and not @has_on_one_side(other) and not other.has_on_one_side(self)
}

// Like `meets`, but two segments may start at the same spot if they leave it in different
// directions.
pub fn Segment.crosses(self, other: Segment) -> Bool {
  if @from != other.from { return @meets(other) }
  @turn_to(other.to) == 0 and @heading() == other.heading()
}

fn Segment.heading(self) -> (Int, Int) { ((@to.x - @from.x).sign(), (@to.y - @from.y).sign()) }

fn Segment.has_on_one_side(self, other: Segment) -> Bool {
  first = @turn_to(other.from)
  second = @turn_to(other.to)
  (first > 0 and second > 0) or (first < 0 and second < 0)
}

// The sign says which side of the segment's line the position is on, and 0 means on the line.
fn Segment.turn_to(self, position: Position) -> i128 {
  i128(@to.x - @from.x) * (position.y - @from.y) - i128(@to.y - @from.y) * (position.x - @from.x)
}

// Whether two paths have any point in common, other than a start that they share.
pub fn paths_cross(a: [Position], b: [Position]) -> Bool {
  for i in 1..a.size {
    first = Segment { from: a[i - 1], to: a[i] }
    for j in 1..b.size {
      second = Segment { from: b[j - 1], to: b[j] }
      is_crossing = if i == 1 and j == 1 { first.crosses(second) } else { first.meets(second) }
      if is_crossing { return true }
    }
  }

  false
}

// `meets` misses nothing: it's true whenever the point s/whole of the way along a is also the point
// t/whole of the way along b.
pub proof fn shared_point_is_found(a: Segment, b: Segment, s: Int, t: Int, whole: Int) {
  require whole > 0, 0 <= s <= whole, 0 <= t <= whole
  require blend(a.from.x, a.to.x, s, whole) == blend(b.from.x, b.to.x, t, whole)
  require blend(a.from.y, a.to.y, s, whole) == blend(b.from.y, b.to.y, t, whole)
  claim a.meets(b)

  ranges_meet(a.from.x, a.to.x, b.from.x, b.to.x, s, t, whole)
  ranges_meet(a.from.y, a.to.y, b.from.y, b.to.y, s, t, whole)
  reaches_line(a, b, s, t, whole)
  reaches_line(b, a, t, s, whole)
}

// The number that's part/whole of the way between two others, multiplied by whole.
pub spec fn blend(from: Int, to: Int, part: Int, whole: Int) -> Int {
  (whole - part) * from + part * to
}

spec fn turn(a: Segment, p: Position) -> Int {
  (a.to.x - a.from.x) * (p.y - a.from.y) - (a.to.y - a.from.y) * (p.x - a.from.x)
}

proof fn ranges_meet(a_from: Int, a_to: Int, b_from: Int, b_to: Int, s: Int, t: Int, whole: Int) {
  require whole > 0, 0 <= s <= whole, 0 <= t <= whole
  require blend(a_from, a_to, s, whole) == blend(b_from, b_to, t, whole)
  claim min(a_from, a_to) <= max(b_from, b_to) and min(b_from, b_to) <= max(a_from, a_to)
}

// The shared point is on a's line, so the turns to b's two ends blend to zero.
proof fn reaches_line(a: Segment, b: Segment, s: Int, t: Int, whole: Int) {
  require whole > 0, 0 <= t <= whole
  require blend(a.from.x, a.to.x, s, whole) == blend(b.from.x, b.to.x, t, whole)
  require blend(a.from.y, a.to.y, s, whole) == blend(b.from.y, b.to.y, t, whole)
  claim min(turn(a, b.from), turn(a, b.to)) <= 0 <= max(turn(a, b.from), turn(a, b.to))

  prove blend(turn(a, b.from), turn(a, b.to), t, whole) == 0
}
