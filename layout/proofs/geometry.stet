// Why comparing turns and bounding boxes finds exactly the segments that share a point.
part of geometry

// `meets` misses nothing.
proof fn shared_point_is_found(a: Segment, b: Segment, at: Meeting) {
  require meet_at(a, b, at)
  claim boxes_meet(a, b) and straddles(a, b) and straddles(b, a)

  reaches_line(a, b, at.s, at.t, at.whole)
  reaches_line(b, a, at.t, at.s, at.whole)
}

pub proof fn ranges_meet(
  a_from: Int,
  a_to: Int,
  b_from: Int,
  b_to: Int,
  s: Int,
  t: Int,
  whole: Int,
) {
  require whole > 0, 0 <= s <= whole, 0 <= t <= whole
  require blend(a_from, a_to, s, whole) == blend(b_from, b_to, t, whole)
  claim min(a_from, a_to) <= max(b_from, b_to) and min(b_from, b_to) <= max(a_from, a_to)
}

// The shared point is on a's line, so the turns to b's two ends blend to zero.
proof fn reaches_line(a: Segment, b: Segment, s: Int, t: Int, whole: Int) {
  require whole > 0, 0 <= t <= whole
  require blend(a.from.x, a.to.x, s, whole) == blend(b.from.x, b.to.x, t, whole)
  require blend(a.from.y, a.to.y, s, whole) == blend(b.from.y, b.to.y, t, whole)
  claim straddles(a, b)

  prove blend(turn(a, b.from), turn(a, b.to), t, whole) == 0
}

// `meets` invents nothing. Where the segments aren't parallel, Cramer's rule gives the point.
proof fn found_point_is_shared(a: Segment, b: Segment) {
  require boxes_meet(a, b), straddles(a, b), straddles(b, a)
  claim touch(a, b)

  (s, t) = (turn(b, a.from), -turn(a, b.from))
  whole = turn(a, b.to) - turn(a, b.from)
  if whole > 0 {
    prove meet_at(a, b, Meeting { s, t, whole })
  } else if whole < 0 {
    prove meet_at(a, b, Meeting { s: -s, t: -t, whole: -whole })
  } else {
    // They're on one line, so an end of one of them is on the other.
    ends_are_shared(a, b)
    ends_are_shared(b, a)  // The end may be a's.
    touch_is_mutual(b, a)
    if a.from == b.from { prove meet_at(a, b, Meeting { s: 0, t: 0, whole: 1 }) }
  }
}

// Of two segments on one line, an end of b that's level with a is on it.
proof fn ends_are_shared(a: Segment, b: Segment) {
  require turn(a, b.from) == 0, turn(a, b.to) == 0
  claim if is_level_with(a, b.from) or is_level_with(a, b.to) { touch(a, b) }

  if is_level_with(a, b.from) {
    (s, whole) = fraction_along(a, b.from)
    prove meet_at(a, b, Meeting { s, t: 0, whole })
  } else if is_level_with(a, b.to) {
    (s, whole) = fraction_along(a, b.to)
    prove meet_at(a, b, Meeting { s, t: whole, whole })
  }
}

spec fn is_level_with(a: Segment, p: Position) -> Bool {
  if a.from.x != a.to.x { return min(a.from.x, a.to.x) <= p.x <= max(a.from.x, a.to.x) }
  a.from.y != a.to.y and min(a.from.y, a.to.y) <= p.y <= max(a.from.y, a.to.y)
}

spec fn fraction_along(a: Segment, p: Position) -> (Int, Int) {
  claim if turn(a, p) == 0 and is_level_with(a, p) {
    result.1 > 0
      and 0 <= result.0 <= result.1
      and blend(a.from.x, a.to.x, result.0, result.1) == result.1 * p.x
      and blend(a.from.y, a.to.y, result.0, result.1) == result.1 * p.y
  }

  if a.from.x != a.to.x { return ((p.x - a.from.x).abs(), (a.to.x - a.from.x).abs()) }
  ((p.y - a.from.y).abs(), (a.to.y - a.from.y).abs())
}

pub proof fn touch_is_mutual(a: Segment, b: Segment) {
  claim if touch(a, b) { touch(b, a) }

  prove every at: Meeting {
    if meet_at(a, b, at) { touch(b, a) }
  } by {
    prove meet_at(b, a, Meeting { s: at.t, t: at.s, whole: at.whole })
  }
}

pub proof fn touch_past_start_is_mutual(a: Segment, b: Segment) {
  claim if touch_past_start(a, b) { touch_past_start(b, a) }

  prove every at: Meeting {
    if meet_at(a, b, at) and (at.s > 0 or at.t > 0) { touch_past_start(b, a) }
  } by {
    prove meet_at(b, a, Meeting { s: at.t, t: at.s, whole: at.whole })
  }
}

proof fn meeting_is_decided(a: Segment, b: Segment) {
  claim touch(a, b) == (boxes_meet(a, b) and straddles(a, b) and straddles(b, a))

  prove every at: Meeting {
    if meet_at(a, b, at) { boxes_meet(a, b) and straddles(a, b) and straddles(b, a) }
  } by {
    shared_point_is_found(a, b, at)
  }

  if boxes_meet(a, b) and straddles(a, b) and straddles(b, a) { found_point_is_shared(a, b) }
}

// Segments from one spot share more than that exactly when they set off the same way.
pub proof fn shared_start_is_decided(a: Segment, b: Segment) {
  require a.from == b.from, a.from != a.to, b.from != b.to
  claim touch_past_start(a, b) == (turn(a, b.to) == 0 and heading_of(a) == heading_of(b))

  prove every at: Meeting {
    if meet_at(a, b, at) and (at.s > 0 or at.t > 0) {
      turn(a, b.to) == 0 and heading_of(a) == heading_of(b)
    }
  } by {
    multiples_are_in_line(
      a.to.x - a.from.x,
      a.to.y - a.from.y,
      b.to.x - b.from.x,
      b.to.y - b.from.y,
      at.s,
      at.t,
    )
  }

  if turn(a, b.to) == 0 and heading_of(a) == heading_of(b) {
    if a.from.x != a.to.x {
      (s, t) = ((b.to.x - b.from.x).abs(), (a.to.x - a.from.x).abs())
      prove meet_at(a, b, Meeting { s, t, whole: s + t })
    } else {
      (s, t) = ((b.to.y - b.from.y).abs(), (a.to.y - a.from.y).abs())
      prove meet_at(a, b, Meeting { s, t, whole: s + t })
    }
  }
}

proof fn multiples_are_in_line(a_x: Int, a_y: Int, b_x: Int, b_y: Int, s: Int, t: Int) {
  require s >= 0, t >= 0, s > 0 or t > 0, a_x != 0 or a_y != 0, b_x != 0 or b_y != 0
  require s * a_x == t * b_x, s * a_y == t * b_y
  claim a_x * b_y == a_y * b_x and a_x.sign() == b_x.sign() and a_y.sign() == b_y.sign()
}

// b has an end on each side of a's line, or one that's on it.
spec fn straddles(a: Segment, b: Segment) -> Bool {
  min(turn(a, b.from), turn(a, b.to)) <= 0 <= max(turn(a, b.from), turn(a, b.to))
}

// Right-angled paths can only meet at whole coordinates, so it's enough to look there.
pub proof fn square_paths_meet_at_spots(a: [Position], b: [Position]) {
  require every i in 1..a.size { is_square(a[i - 1], a[i]) }
  require every j in 1..b.size { is_square(b[j - 1], b[j]) }
  require every i in 1..a.size {
    every j in 1..b.size {
      every spot: Spot {
        if spot.is_in_box(piece(a, i)) and spot.is_in_box(piece(b, j)) {
          i == 1 and j == 1 and spot.is_at(a[0]) and spot.is_at(b[0])
        }
      }
    }
  }

  claim stay_apart(a, b)

  prove every i in 1..a.size {
    every j in 1..b.size {
      (i == 1 and j == 1 and not touch_past_start(piece(a, i), piece(b, j)))
        or ((i > 1 or j > 1) and not touch(piece(a, i), piece(b, j)))
    }
  } by {
    square_segments_meet_at_a_spot(piece(a, i), piece(b, j))
  }
}

proof fn square_segments_touch_if_boxes_meet(a: Segment, b: Segment) {
  require is_square(a.from, a.to), is_square(b.from, b.to)
  claim touch(a, b) == boxes_meet(a, b)

  if boxes_meet(a, b) {
    square_segment_is_straddled(a, b)
    square_segment_is_straddled(b, a)
  }

  meeting_is_decided(a, b)
}

proof fn square_segment_is_straddled(a: Segment, b: Segment) {
  require is_square(a.from, a.to), boxes_meet(a, b)
  claim straddles(a, b)
}

pub proof fn square_segments_meet_at_a_spot(a: Segment, b: Segment) {
  require is_square(a.from, a.to), is_square(b.from, b.to)
  claim if touch(a, b) {
    any spot: Spot { spot.is_in_box(a) and spot.is_in_box(b) }
  }

  claim if touch_past_start(a, b) {
    any spot: Spot {
      spot.is_in_box(a) and spot.is_in_box(b) and not (spot.is_at(a.from) and spot.is_at(b.from))
    }
  }

  meeting_is_decided(a, b)
  corner = Spot {
    x: max(min(a.from.x, a.to.x), min(b.from.x, b.to.x)),
    y: max(min(a.from.y, a.to.y), min(b.from.y, b.to.y)),
  }

  prove if touch_past_start(a, b) { touch(a, b) }
  prove if touch(a, b) { corner.is_in_box(a) and corner.is_in_box(b) }
  if a.from == b.from and touch_past_start(a, b) {
    shared_start_is_decided(a, b)
    next = Spot { x: a.from.x + heading_of(a).0, y: a.from.y + heading_of(a).1 }
    prove next.is_in_box(a) and next.is_in_box(b) and not next.is_at(a.from)
  }
}

// The rule against crossing means no more than `stay_apart` does, so these are some of the ways of
// touching an elbow that it has to rule out.
pub proof fn touching_paths_are_not_apart() {
  claim not stay_apart(elbow(), [xy(5, 5), xy(5, 15)])
  claim not stay_apart(elbow(), [xy(20, 10), xy(10, 10)])
  claim not stay_apart(elbow(), [xy(0, 0), xy(0, 3)])
  claim not stay_apart(elbow(), [xy(0, 0), xy(5, 0), xy(5, 10)])
  claim not stay_apart(elbow(), [xy(-5, 0), xy(0, 0)])

  (down, across) = (piece(elbow(), 1), piece(elbow(), 2))
  meeting_is_decided(across, Segment { from: xy(5, 5), to: xy(5, 15) })
  shared_start_is_decided(down, Segment { from: xy(0, 0), to: xy(0, 3) })
  prove meet_at(down, Segment { from: xy(-5, 0), to: xy(0, 0) }, Meeting { s: 0, t: 1, whole: 1 })
}

spec fn elbow() -> [Position] { [xy(0, 0), xy(0, 10), xy(10, 10)] }
spec fn xy(x: i8, y: i8) -> Position { Position { x, y } }
