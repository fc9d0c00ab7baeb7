// Exact geometry on whole numbers. x grows to the right, and y grows downward.
part proofs/geometry

pub data Position { x: Int, y: Int }

// The distance in x or in y, whichever is greater.
pub fn Position.distance_to(self, other: Position) -> Int {
  max((@x - other.x).abs(), (@y - other.y).abs())
}

// x and y are the top left corner.
pub data Rect { x: Int, y: Int, width: Int, height: Int }

// The square that has its top left corner here.
pub fn Position.square(self, size: Int) -> Rect { Rect { x: @x, y: @y, width: size, height: size } }

pub fn Rect.right(self) -> Int { @x + @width }
pub fn Rect.bottom(self) -> Int { @y + @height }

// Unlike `bottom`, this can't overflow.
pub spec fn bottom_of(rect: Rect) -> Int { rect.y + rect.height }

// A position on the edge counts as inside.
pub fn Rect.contains(self, position: Position) -> Bool {
  @x <= position.x <= @right() and @y <= position.y <= @bottom()
}

// Like `contains`, but this can't overflow.
pub spec fn is_within(rect: Rect, position: Position) -> Bool {
  0 <= position.x - rect.x <= rect.width and 0 <= position.y - rect.y <= rect.height
}

// Rectangles that only share an edge don't overlap.
pub fn Rect.overlaps(self, other: Rect) -> Bool {
  claim result == not are_apart(self, other)

  @x < other.right() and other.x < @right() and @y < other.bottom() and other.y < @bottom()
}

// One rectangle is wholly beside, above or below the other.
pub spec fn are_apart(a: Rect, b: Rect) -> Bool {
  a.x + a.width <= b.x or b.x + b.width <= a.x or a.y + a.height <= b.y or b.y + b.height <= a.y
}

// The whole path keeps to one side of the rectangle, so at most it touches the edge.
pub spec fn passes_by(path: [Position], rect: Rect) -> Bool {
  (every corner in path { corner.x <= rect.x })
    or (every corner in path { corner.x >= rect.x + rect.width })
    or (every corner in path { corner.y <= rect.y })
    or (every corner in path { corner.y >= rect.y + rect.height })
}

pub spec fn encloses(outer: Rect, inner: Rect) -> Bool {
  outer.x <= inner.x
    and outer.y <= inner.y
    and inner.x + inner.width <= outer.x + outer.width
    and inner.y + inner.height <= outer.y + outer.height
}

// Returns the smallest rectangle that holds both.
pub fn Rect.union(self, other: Rect) -> Rect {
  claim encloses(result, self) and encloses(result, other)

  x = min(@x, other.x)
  y = min(@y, other.y)
  Rect { x, y, width: max(@right(), other.right()) - x, height: max(@bottom(), other.bottom()) - y }
}

pub spec fn are_aligned(a: Position, b: Position) -> Bool { a.x == b.x or a.y == b.y }

// No two of the positions share an x or a y.
pub spec fn are_scattered(positions: [Position]) -> Bool {
  every i, position in positions {
    every j in 0..i { not are_aligned(position, positions[j]) }
  }
}

pub data Segment { from: Position, to: Position }

// A segment of no length.
pub fn dot(position: Position) -> Segment { Segment { from: position, to: position } }

// The line between the positions is horizontal or vertical, and has some length.
pub spec fn is_square(from: Position, to: Position) -> Bool { (from.x == to.x) != (from.y == to.y) }

// Returns how far apart the segments' bounding boxes are, on the axis where that's greater. It's 0
// or less if the boxes meet.
pub fn Segment.box_distance(self, other: Segment) -> Int {
  max(
    range_distance(@from.x, @to.x, other.from.x, other.to.x),
    range_distance(@from.y, @to.y, other.from.y, other.to.y),
  )
}

fn range_distance(a_from: Int, a_to: Int, b_from: Int, b_to: Int) -> Int {
  max(min(a_from, a_to) - max(b_from, b_to), min(b_from, b_to) - max(a_from, a_to))
}

// Whether the segments have any point in common, including their ends.
pub fn Segment.meets(self, other: Segment) -> Bool {
  claim result == touch(self, other)

  proof meeting_is_decided(self, other)
  @box_distance(other) <= 0 and not @has_on_one_side(other) and not other.has_on_one_side(self)
}

// Like `meets`, but two segments may start at the same spot if they leave it in different
// directions.
pub fn Segment.crosses(self, other: Segment) -> Bool {
  claim if @from != other.from { result == touch(self, other) }
  claim if @from != @to and other.from != other.to { result == touch_past_start(self, other) }
  claim if @from != other.from and is_square(@from, @to) and is_square(other.from, other.to) {
    result == boxes_meet(self, other)
  }

  prove if is_square(@from, @to) and is_square(other.from, other.to) {
    touch(self, other) == boxes_meet(self, other)
  } by {
    square_segments_touch_if_boxes_meet(self, other)
  }

  if @from != other.from { return @meets(other) }
  prove if @from != @to and other.from != other.to {
    touch_past_start(self, other)
      == (turn(self, other.to) == 0 and heading_of(self) == heading_of(other))
  } by {
    shared_start_is_decided(self, other)
  }

  @turn_to(other.to) == 0 and @heading() == other.heading()
}

fn Segment.heading(self) -> (Int, Int) { ((@to.x - @from.x).sign(), (@to.y - @from.y).sign()) }

fn Segment.has_on_one_side(self, other: Segment) -> Bool {
  first = @turn_to(other.from)
  second = @turn_to(other.to)
  (first > 0 and second > 0) or (first < 0 and second < 0)
}

// The sign says which side of the segment's line the position is on, and 0 means on the line.
fn Segment.turn_to(self, position: Position) -> i128 {
  i128(@to.x - @from.x) * (position.y - @from.y) - i128(@to.y - @from.y) * (position.x - @from.x)
}

// The point that's s/whole of the way along one segment, and t/whole of the way along another.
pub spec data Meeting { s: Int, t: Int, whole: Int }

pub spec fn meet_at(a: Segment, b: Segment, at: Meeting) -> Bool {
  at.whole > 0
    and 0 <= at.s <= at.whole
    and 0 <= at.t <= at.whole
    and blend(a.from.x, a.to.x, at.s, at.whole) == blend(b.from.x, b.to.x, at.t, at.whole)
    and blend(a.from.y, a.to.y, at.s, at.whole) == blend(b.from.y, b.to.y, at.t, at.whole)
}

// The number that's part/whole of the way between two others, multiplied by whole.
pub spec fn blend(from: Int, to: Int, part: Int, whole: Int) -> Int {
  (whole - part) * from + part * to
}

pub spec fn touch(a: Segment, b: Segment) -> Bool {
  opaque
  any at: Meeting { meet_at(a, b, at) }
}

// The segments have a point in common that isn't the start of both.
pub spec fn touch_past_start(a: Segment, b: Segment) -> Bool {
  opaque
  any at: Meeting { meet_at(a, b, at) and (at.s > 0 or at.t > 0) }
}

// The paths have no point in common, other than a start that they share.
pub spec fn stay_apart(a: [Position], b: [Position]) -> Bool {
  every i in 1..a.size {
    every j in 1..b.size {
      (first, second) = (piece(a, i), piece(b, j))
      if i == 1 and j == 1 { not touch_past_start(first, second) } else { not touch(first, second) }
    }
  }
}

// The segment of a path that leads to one of its corners.
pub spec fn piece(path: [Position], to: Int) -> Segment {
  require 1 <= to < path.size

  Segment { from: path[to - 1], to: path[to] }
}

// Like a Position, but with no limit on its numbers.
pub spec data Spot { x: Int, y: Int }

pub spec fn spot_of(position: Position) -> Spot { Spot { x: position.x, y: position.y } }

pub spec fn Spot.is_at(self, position: Position) -> Bool { @x == position.x and @y == position.y }

// For a horizontal or vertical segment, this says that the spot is on it.
pub spec fn Spot.is_in_box(self, a: Segment) -> Bool {
  is_between(@x, a.from.x, a.to.x) and is_between(@y, a.from.y, a.to.y)
}

pub spec fn is_between(number: Int, a: Int, b: Int) -> Bool { min(a, b) <= number <= max(a, b) }

pub spec fn boxes_meet(a: Segment, b: Segment) -> Bool {
  min(a.from.x, a.to.x) <= max(b.from.x, b.to.x)
    and min(b.from.x, b.to.x) <= max(a.from.x, a.to.x)
    and min(a.from.y, a.to.y) <= max(b.from.y, b.to.y)
    and min(b.from.y, b.to.y) <= max(a.from.y, a.to.y)
}

pub spec fn turn(a: Segment, p: Position) -> Int {
  (a.to.x - a.from.x) * (p.y - a.from.y) - (a.to.y - a.from.y) * (p.x - a.from.x)
}

pub spec fn heading_of(a: Segment) -> (Int, Int) {
  ((a.to.x - a.from.x).sign(), (a.to.y - a.from.y).sign())
}
