// Lays out labels in fitted slots, which are only as long as their own labels.
//
// A layout is drafted as an exit for each point. A straight leader has no lane, so its exit keeps
// the lane in line with its slot. The drafts aren't proved, but `draw` checks each one.
part proofs/fitted

import ./division
import ./exchange
import ./exits { Exit, Way, are_untangled, in_lane_order, is_in_order, keeps_spacing }
import ./figure { Figure, Point, Side, is_valid_point }
import ./geometry { Rect }
import ./lanes
import ./packing { Wish }
import ./results { Label }
import ./right_angled
import ./rules
import ./sides
import ./sliding
import ./slots { Slot }
import ./straight

// Returns the labels if all of them can be in line with their points, on their nearest sides.
pub fn in_line(figure: Figure, points: [Point]) -> List<Label>? {
  proved require every point in points { is_valid_point(figure.frame, point) }
  claim if result is some(labels) { keep_rules(figure, points, labels) }

  var exits = List<Exit>()
  for point in points {
    side = try division.nearest_first(figure, point).first()
    exits.push(Exit.in_line(point, side))
  }

  draw(figure, points, exits)
}

// Returns a label for each of the points, which have room, or none if their right-angled leaders
// can't all be routed. `ways` may say how all of them, or all but the last, leave the picture.
pub fn route(figure: Figure, points: [Point], ways: [Way]) -> List<Label>? {
  proved require every point in points { is_valid_point(figure.frame, point) }
  claim if result is some(labels) { keep_rules(figure, points, labels) }
  claim if ways.is_empty() and figure.options.leaders is :straight { result is not none }
  claim if ways.is_empty() and geometry.are_scattered(points.map(point => point.position())) {
    result is not none
  }

  chosen = if ways.is_empty() {
    division.divide(figure, points)
  } else {
    try keep_sides(figure, points, ways)
  }

  var exits = woven(figure, points, chosen)
  if figure.options.leaders is :right_angled {
    exits = try with_lanes(figure, points, exits.map(exit => exit.slot), ways)
  }

  labels = finish(figure, points, exits) else panic("a fitted layout keeps the rules")
  labels
}

// Takes the points' labels in even slots, and slides them toward their points. It can return none
// if those slots are longer than their side, since centering one may round differently.
pub fn refit(figure: Figure, points: [Point], even: [Label]) -> List<Label>? {
  require even.size == points.size
  proved require every point in points { is_valid_point(figure.frame, point) }
  claim if result is some(labels) { keep_rules(figure, points, labels) }

  finish(figure, points, even.map(Exit.from_label))
}

// Tidies a draft and draws it.
pub fn finish(figure: Figure, points: [Point], take exits: List<Exit>) -> List<Label>? {
  proved require every point in points { is_valid_point(figure.frame, point) }
  claim if result is some(labels) { keep_rules(figure, points, labels) }

  sliding.settle(figure, points, edit exits)
  if figure.options.leaders is :right_angled {
    exchange.improve(figure, points, :fitted, edit exits)
  }

  draw(figure, points, exits)
}

// Returns the sides of the ways, if those have room. A last point that has no way takes the nearest
// side that holds it.
fn keep_sides(figure: Figure, points: [Point], ways: [Way]) -> List<Side>? {
  kept = ways.map(way => way.side)
  trials: List<List<Side>> = if points.get(ways.size) is some(last) {
    division.nearest_first(figure, last).map(side => kept + [side])
  } else {
    [kept]
  }

  trials.first_where(trial => division.has_room(figure, points, trial))
}

// Returns an exit for each point, to a slot on its chosen side.
fn woven(figure: Figure, points: [Point], chosen: [Side]) -> List<Exit> {
  require chosen.size == points.size

  var centers = List.filled(points.size, 0)
  for side in Side.all {
    members = List.filled_by(points.size, i => Int(i)).filter(i => chosen[i] == side)
    first = members.first() else continue
    span = packing.span_for(figure, side, sides.label_length(side, points[first]))
    for at, center in packing.weave(figure, side, span, members.map(i => points[i])) {
      centers[members[at]] = center
    }
  }

  List.filled_by(points.size, i => Exit.in_line(points[i], chosen[i]).aimed_at(centers[i]))
}

// Finds right-angled ways to the assigned sides, and puts each label as near to its lane as it can.
fn with_lanes(figure: Figure, points: [Point], assigned: [Slot], ways: [Way]) -> List<Exit>? {
  proved require every point in points { is_valid_point(figure.frame, point) }
  claim if ways.is_empty() and geometry.are_scattered(points.map(point => point.position())) {
    result is not none
  }

  if not are_placed(figure, points, assigned) { panic("labels that have room can be placed") }

  positions = points.map(point => point.position())
  var exits = try lanes.find(figure.frame, positions, assigned, figure.options.leader_spacing, ways)

  // Sides that were kept aren't parted by lines, so points may have exchanged them.
  if not ways.is_empty() and not division.has_room(figure, points, exits.map(e => e.slot.side)) {
    exits = try lanes.keep_lanes(figure.frame, positions, assigned, ways)
  }

  for side in Side.all { follow_lanes(figure, points, edit exits, side) }
  exits
}

// Puts the labels of a side that holds them as near to their lanes as they can be.
pub fn follow_lanes(figure: Figure, points: [Point], edit exits: [Exit], side: Side) {
  members = in_lane_order(exits, side)
  wishes =
    members.map(i => Wish { center: exits[i].lane, length: sides.label_length(side, points[i]) })
  first = wishes.first() else return
  span = packing.span_for(figure, side, first.length)
  for at, center in packing.spread(span, figure.options.label_spacing, wishes) {
    exits[members[at]].slot.center = center
  }
}

// Returns a label for each point at the end of its exit, or none if that would break a rule.
pub fn draw(figure: Figure, points: [Point], exits: [Exit]) -> List<Label>? {
  proved require every point in points { is_valid_point(figure.frame, point) }
  claim if result is some(labels) { keep_rules(figure, points, labels) }

  assigned = exits.map(exit => exit.slot)
  if not are_placed(figure, points, assigned) { return none }

  labels = match figure.options.leaders {
    :straight => {
      if straight.has_crossing(figure, points, assigned) { return none }
      straight.draw(figure, points, assigned)
    }
    :right_angled => {
      if not can_draw_right_angled(figure, points, exits) { return none }
      right_angled.draw(figure, points, exits)
    }
  }

  proof placed_labels_keep_rules(figure, points, assigned, labels)
  labels
}

// Whether each point's label is on an allowed side, within its span, and clear of the others.
fn are_placed(figure: Figure, points: [Point], assigned: [Slot]) -> Bool {
  proved require every point in points { is_valid_point(figure.frame, point) }
  claim if result {
    all_sit_apart(figure, points, assigned) and assigned.all_distinct(slot => slot)
  }

  if assigned.size != points.size { return false }
  for i, slot in assigned {
    if not figure.options.sides.has(slot.side) { return false }
    if not is_in_span(figure, points[i], slot) { return false }
    for j in 0..i {
      if not keep_apart(figure, points[i], slot, points[j], assigned[j]) { return false }
    }
  }

  true
}

fn is_in_span(figure: Figure, point: Point, slot: Slot) -> Bool {
  length = sides.label_length(slot.side, point)
  span = packing.span_for(figure, slot.side, length)
  span.start <= slot.center - length / 2 <= span.end - length
}

fn keep_apart(figure: Figure, p: Point, a: Slot, q: Point, b: Slot) -> Bool {
  if a.side != b.side {
    return not rect_in(figure, p, a).overlaps(rect_in(figure, q, b))
  }

  (p_length, q_length) = (sides.label_length(a.side, p), sides.label_length(a.side, q))
  (p_start, q_start) = (a.center - p_length / 2, b.center - q_length / 2)
  max(q_start - p_start - p_length, p_start - q_start - q_length) >= figure.options.label_spacing
}

// A gutter that widens only takes the label farther from those of other sides.
fn rect_in(figure: Figure, point: Point, slot: Slot) -> Rect {
  sides.label_rect(slot.side, straight.leader(figure, point, slot).to, point)
}

// Whether the exits start at their points, and can be joined to their slots without crossing.
fn can_draw_right_angled(figure: Figure, points: [Point], exits: [Exit]) -> Bool {
  require exits.size == points.size
  claim if result { are_untangled(figure.frame, exits) }
  claim if result {
    every i, exit in exits {
      exit.from == points[i].position() and sides.spans(exit.slot.side, figure.frame, exit.lane)
    }
  }

  frame = figure.frame
  for i, exit in exits {
    is_inside = frame.contains(sides.position_at(exit.slot.side, frame, exit.lane, 0))
    if exit.from != points[i].position() or not is_inside { return false }
    if not keeps_spacing(frame, exits, i, 1) { return false }
  }

  Side.all.all(side => is_in_order(exits, side))
}
