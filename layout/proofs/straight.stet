// Why exchanging the slots of crossed leaders comes to an end.
//
// Lengths are square roots, which can't be counted down. So a leader is measured by the shadows
// that it casts in very many directions, which are whole numbers. An exchange lengthens the two
// leaders' shadows in no direction, and shortens them in one where the leaders head opposite ways.
part of straight

spec fn total_measure(figure: Figure, points: [Point], assigned: [Slot]) -> Int {
  require assigned.size == points.size
  claim result >= 0

  range_list(0, points.size).sum(i => measure(figure, points[i], assigned[i]))
}

spec fn measure(figure: Figure, point: Point, slot: Slot) -> Int {
  opaque

  claim result >= 0

  all_shadows(leader(figure, point, slot), reach(figure))
}

// No leader is more than half this wide or high.
spec fn reach(figure: Figure) -> Int {
  2 * (figure.frame.width + figure.frame.height + figure.options.gap)
}

// The total of the shadows in every direction (x, y) whose numbers are within `reach` of 0.
spec fn all_shadows(line: Segment, reach: Int) -> Int { shadows(line, reach, 2 * reach + 1) }

// The part of that total for the first `count` values of x.
spec fn shadows(line: Segment, reach: Int, count: Int) -> Int {
  claim result >= 0

  if count <= 0 { return 0 }
  shadows(line, reach, count - 1) + shadows_at(line, count - 1 - reach, reach, 2 * reach + 1)
}

// The part for one x, and the first `count` values of y.
spec fn shadows_at(line: Segment, x: Int, reach: Int, count: Int) -> Int {
  claim result >= 0

  if count <= 0 { return 0 }
  shadows_at(line, x, reach, count - 1) + shadow(line, x, count - 1 - reach)
}

spec fn shadow(line: Segment, x: Int, y: Int) -> Int {
  opaque

  claim result >= 0

  advance(line, x, y).abs()
}

// How far the line goes in a direction.
spec fn advance(line: Segment, x: Int, y: Int) -> Int {
  project(line.to, x, y) - project(line.from, x, y)
}

spec fn project(position: Position, x: Int, y: Int) -> Int { x * position.x + y * position.y }

// From the start of one line to the end of the other.
spec fn joined(a: Segment, b: Segment) -> Segment { Segment { from: a.from, to: b.to } }

spec fn saving(a: Segment, b: Segment, x: Int, y: Int) -> Int {
  shadow(a, x, y) + shadow(b, x, y) - shadow(joined(a, b), x, y) - shadow(joined(b, a), x, y)
}

spec fn are_opposed(a: Segment, b: Segment, x: Int, y: Int) -> Bool {
  advance(a, x, y) < 0 < advance(b, x, y) or advance(b, x, y) < 0 < advance(a, x, y)
}

proof fn exchange_lowers_total(figure: Figure, points: [Point], assigned: [Slot], i: Int, j: Int) {
  require assigned.size == points.size, 0 <= j < i < points.size, assigned[i] != assigned[j]
  require is_valid_point(figure.frame, points[i]), is_valid_point(figure.frame, points[j])
  require slots.is_allowed(figure, assigned[i]), slots.is_allowed(figure, assigned[j])
  require touch_past_start(
    leader(figure, points[i], assigned[i]),
    leader(figure, points[j], assigned[j]),
  )
  claim total_measure(
    figure,
    points,
    assigned.with_item_at(i, assigned[j]).with_item_at(j, assigned[i]),
  ) < total_measure(figure, points, assigned)

  exchange_lowers_measure(figure, points[i], assigned[i], points[j], assigned[j])
  total_follows_slot(figure, points, assigned, i, assigned[j])

  // An exchange is two changes of slot.
  total_follows_slot(figure, points, assigned.with_item_at(i, assigned[j]), j, assigned[i])
}

proof fn total_follows_slot(figure: Figure, points: [Point], assigned: [Slot], i: Int, slot: Slot) {
  require assigned.size == points.size, 0 <= i < points.size
  claim total_measure(figure, points, assigned.with_item_at(i, slot))
    == total_measure(figure, points, assigned)
      - measure(figure, points[i], assigned[i])
      + measure(figure, points[i], slot)
}

proof fn exchange_lowers_measure(figure: Figure, p: Point, p_slot: Slot, q: Point, q_slot: Slot) {
  require is_valid_point(figure.frame, p), is_valid_point(figure.frame, q)
  require slots.is_allowed(figure, p_slot), slots.is_allowed(figure, q_slot), p_slot != q_slot
  require touch_past_start(leader(figure, p, p_slot), leader(figure, q, q_slot))
  claim measure(figure, p, q_slot) + measure(figure, q, p_slot)
    < measure(figure, p, p_slot) + measure(figure, q, q_slot)

  (a, b) = (leader(figure, p, p_slot), leader(figure, q, q_slot))
  (x, y) = parting_direction(a, b)
  prove every at: Meeting {
    if meet_at(a, b, at) and (at.s > 0 or at.t > 0) {
      all_shadows(joined(a, b), reach(figure)) + all_shadows(joined(b, a), reach(figure))
        < all_shadows(a, reach(figure)) + all_shadows(b, reach(figure))
    }
  } by {
    if turn_between(a, b) == 0 {
      leaders_in_line_are_opposed(figure, p, p_slot, q, q_slot, at)
    } else {
      slanting_lines_are_opposed(a, b)
    }

    exchange_shortens_shadows(a, b, at, reach(figure), x, y)
  }
}

spec fn turn_between(a: Segment, b: Segment) -> Int {
  (a.to.x - a.from.x) * (b.to.y - b.from.y) - (a.to.y - a.from.y) * (b.to.x - b.from.x)
}

// A direction in which two crossed leaders head opposite ways.
spec fn parting_direction(a: Segment, b: Segment) -> (Int, Int) {
  if turn_between(a, b) == 0 {
    return if a.from.x != a.to.x { (1, 0) } else { (0, 1) }
  }

  (a.to.y - a.from.y + b.to.y - b.from.y, a.from.x - a.to.x + b.from.x - b.to.x)
}

spec fn head_apart(a: Segment, b: Segment) -> Bool {
  (x, y) = parting_direction(a, b)
  are_opposed(a, b, x, y)
}

proof fn slanting_lines_are_opposed(a: Segment, b: Segment) {
  require turn_between(a, b) != 0
  claim head_apart(a, b)

  // The direction is at right angles to their sum, so what one gains the other loses.
  (x, y) = parting_direction(a, b)
  prove advance(a, x, y) == turn_between(a, b) and advance(b, x, y) == -turn_between(a, b)
}

// If they headed the same way, one would go on past the other's port, which is as far out as any.
proof fn leaders_in_line_are_opposed(
  figure: Figure,
  p: Point,
  p_slot: Slot,
  q: Point,
  q_slot: Slot,
  at: Meeting,
) {
  require is_valid_point(figure.frame, p), is_valid_point(figure.frame, q)
  require slots.is_allowed(figure, p_slot), slots.is_allowed(figure, q_slot), p_slot != q_slot
  require meet_at(leader(figure, p, p_slot), leader(figure, q, q_slot), at)
  require turn_between(leader(figure, p, p_slot), leader(figure, q, q_slot)) == 0
  claim head_apart(leader(figure, p, p_slot), leader(figure, q, q_slot))

  (a, b) = (leader(figure, p, p_slot), leader(figure, q, q_slot))
  ends_are_in_line(a, b, at)
  parallel_headings(a.to.x - a.from.x, a.to.y - a.from.y, b.to.x - b.from.x, b.to.y - b.from.y)
  parallel_headings(a.to.x - a.from.x, a.to.y - a.from.y, b.to.x - a.to.x, b.to.y - a.to.y)
}

proof fn ends_are_in_line(a: Segment, b: Segment, at: Meeting) {
  require meet_at(a, b, at), turn_between(a, b) == 0
  claim turn_between(a, Segment { from: a.to, to: b.to }) == 0
}

proof fn parallel_headings(a_x: Int, a_y: Int, b_x: Int, b_y: Int) {
  require a_x * b_y == a_y * b_x, a_x != 0 or a_y != 0, b_x != 0 or b_y != 0
  claim (a_x.sign() == b_x.sign() and a_y.sign() == b_y.sign())
    or (a_x.sign() == -b_x.sign() and a_y.sign() == -b_y.sign())
}

proof fn exchange_shortens_shadows(
  a: Segment,
  b: Segment,
  at: Meeting,
  reach: Int,
  x: Int,
  y: Int,
) {
  require meet_at(a, b, at), at.s > 0 or at.t > 0, a.to != b.to
  require are_opposed(a, b, x, y), -reach <= x <= reach, -reach <= y <= reach
  claim all_shadows(joined(a, b), reach) + all_shadows(joined(b, a), reach)
    < all_shadows(a, reach) + all_shadows(b, reach)

  // No direction loses by the exchange, and (x, y) gains.
  prove every u in -reach..=reach {
    every v in -reach..=reach { saving(a, b, u, v) >= 0 }
  } by {
    exchange_shortens_shadow(a, b, at, u, v)
  }

  exchange_shortens_shadow(a, b, at, x, y)
  savings_add_up(a, b, reach, 2 * reach + 1, x, y)
}

proof fn savings_add_up(a: Segment, b: Segment, reach: Int, count: Int, x: Int, y: Int) {
  require every u in -reach..=reach {
    every v in -reach..=reach { saving(a, b, u, v) >= 0 }
  }

  require 0 <= count <= 2 * reach + 1, -reach <= y <= reach
  decreases count
  claim shadows(a, reach, count)
      + shadows(b, reach, count)
      - shadows(joined(a, b), reach, count)
      - shadows(joined(b, a), reach, count)
    >= (if 0 <= x + reach < count { saving(a, b, x, y) } else { 0 })

  if count > 0 {
    savings_add_up(a, b, reach, count - 1, x, y)
    savings_at_add_up(a, b, reach, 2 * reach + 1, count - 1 - reach, y)
  }
}

proof fn savings_at_add_up(a: Segment, b: Segment, reach: Int, count: Int, x: Int, y: Int) {
  require every v in -reach..=reach { saving(a, b, x, v) >= 0 }
  require 0 <= count <= 2 * reach + 1
  decreases count
  claim shadows_at(a, x, reach, count)
      + shadows_at(b, x, reach, count)
      - shadows_at(joined(a, b), x, reach, count)
      - shadows_at(joined(b, a), x, reach, count)
    >= (if 0 <= y + reach < count { saving(a, b, x, y) } else { 0 })

  if count > 0 { savings_at_add_up(a, b, reach, count - 1, x, y) }
}

proof fn exchange_shortens_shadow(a: Segment, b: Segment, at: Meeting, x: Int, y: Int) {
  require meet_at(a, b, at), at.s > 0 or at.t > 0, a.to != b.to
  claim saving(a, b, x, y) >= 0 and (saving(a, b, x, y) > 0 or not are_opposed(a, b, x, y))

  (a_from, a_to, b_from, b_to) =
    (project(a.from, x, y), project(a.to, x, y), project(b.from, x, y), project(b.to, x, y))
  prove at.s < at.whole or at.t < at.whole
  geometry.ranges_meet(a_from, a_to, b_from, b_to, at.s, at.t, at.whole)
  if a_from < a_to and b_to < b_from {
    opposed_ranges_differ(a_from, a_to, b_from, b_to, at.s, at.t, at.whole)
  }

  if a_to < a_from and b_from < b_to {
    opposed_ranges_differ(b_from, b_to, a_from, a_to, at.t, at.s, at.whole)
  }
}

proof fn opposed_ranges_differ(
  a_from: Int,
  a_to: Int,
  b_from: Int,
  b_to: Int,
  s: Int,
  t: Int,
  whole: Int,
) {
  require 0 <= s <= whole, 0 <= t <= whole, 0 < s + t < 2 * whole, a_from < a_to, b_to < b_from
  require geometry.blend(a_from, a_to, s, whole) == geometry.blend(b_from, b_to, t, whole)
  claim a_from < b_from and b_to < a_to
}
