// Finds labels and leaders for points that have room, in the kind of slot that the figure asks for.
import ./even
import ./exits { Way }
import ./figure { Figure, Point, Side, is_valid_point }
import ./fitted
import ./geometry
import ./results { Label }
import ./room
import ./rules
import ./sides
import ./slots { SlotSize, capacity, holds }

// The rules for these points' labels, in either kind of slot.
pub spec fn keep_rules(figure: Figure, points: [Point], labels: [Label]) -> Bool {
  rules.are_routed(figure.frame, points, figure.options, labels)
    and rules.are_all_spaced(figure.options.label_spacing, labels)
    and rules.are_uncrossed(labels)
    and (figure.options.slots is :even or rules.all_keep_to_sides(figure.frame, labels))
}

// Returns a label for each of the points, or none if no way was found to route them all. The first
// of them have already been given the `earlier` labels.
pub fn admit(figure: Figure, points: [Point], earlier: [Label]) -> List<Label>? {
  proved require every point in points { is_valid_point(figure.frame, point) }
  proved require figure.options.slots is :fitted or any size: SlotSize {
    points.size <= capacity(figure.frame, figure.options, size)
      and every point in points { holds(size, point) }
  }

  claim if result is some(labels) { keep_rules(figure, points, labels) }
  claim if figure.options.leaders is :straight { result is not none }
  claim if geometry.are_scattered(points.map(point => point.position())) { result is not none }

  if place(figure, points, []) is some(labels) { return labels }
  if points.size != earlier.size + 1 { return none }

  // Making room for one more may have sent a point of some clump to a side that it can't reach. So
  // this time the others keep their sides.
  kept = earlier.map(Way.from_label)
  if place(figure, points, kept) is some(labels) { return labels }

  // A point in the open tries every side. From a clump, that would be slow, and a leader to a far
  // side would wall in other points.
  spot = points[earlier.size].position()
  is_in_clump = points[..earlier.size].any(other => {
    other.position().distance_to(spot) < figure.options.leader_spacing
  })

  if is_in_clump { return none }
  for side in Side.all.sorted_by(side => sides.depth(side, figure.frame, spot)) {
    if not figure.options.sides.has(side) { continue }
    way = Way { side, lane: sides.along(side, spot) }
    if place(figure, points, copy kept + [way]) is some(labels) { return labels }
  }

  none
}

// Returns a label for each of the points, or none if their leaders can't all be routed. `ways` may
// say how the first of them should leave the picture.
pub fn place(figure: Figure, points: [Point], ways: [Way]) -> List<Label>? {
  proved require every point in points { is_valid_point(figure.frame, point) }
  proved require figure.options.slots is :fitted or any size: SlotSize {
    points.size <= capacity(figure.frame, figure.options, size)
      and every point in points { holds(size, point) }
  }

  claim if result is some(labels) { keep_rules(figure, points, labels) }
  claim if ways.is_empty() and figure.options.leaders is :straight { result is not none }
  claim if ways.is_empty() and geometry.are_scattered(points.map(point => point.position())) {
    result is not none
  }

  match figure.options.slots {
    :even => even.route(figure, points, ways)
    :fitted => place_fitted(figure, points, ways)
  }
}

// Where even slots would do, their matching is sometimes a better start than dividing the points by
// lines. So this tries both, and keeps the shorter leaders.
fn place_fitted(figure: Figure, points: [Point], ways: [Way]) -> List<Label>? {
  proved require every point in points { is_valid_point(figure.frame, point) }
  claim if ways.is_empty() and figure.options.leaders is :straight { result is not none }
  claim if ways.is_empty() and geometry.are_scattered(points.map(point => point.position())) {
    result is not none
  }

  claim if result is some(labels) { fitted.keep_rules(figure, points, labels) }

  if fitted.in_line(figure, points) is some(labels) { return labels }

  divided = fitted.route(figure, points, ways)
  if room.lacks_even_slots(figure, points) { return divided }
  in_even_slots = even.route(figure, points, ways) else return divided
  matched = fitted.refit(figure, points, in_even_slots) else return divided
  if divided is some(labels) and total_length(labels) <= total_length(matched) { return labels }
  matched
}

fn total_length(labels: [Label]) -> F64 {
  var total = 0.0
  for label in labels {
    for i in 1..label.leader.size {
      (from, to) = (label.leader[i - 1], label.leader[i])
      total += F64(to.x - from.x).hypot(F64(to.y - from.y))
    }
  }

  total
}
