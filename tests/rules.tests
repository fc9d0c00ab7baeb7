// Tries every rule on random figures, with geometry that shares no code with the package's.
import callouts {
  Label, Layout, LeaderStyle, Marker, Options, Point, Position, Rect, Side, SlotStyle,
}
import random
import ./helpers/figures { SideSet, clump_at, control_at, screen, sides_in }
import ./helpers/geometry { distance_between, holds, path, paths_cross, share_area }
import ./helpers/layouts { extent, has_crowded, labels_of, length_of, length_on }

// How far a position is in front of the label's edge that faces the picture.
fn in_front(label: Label, x: Int, y: Int) -> Int {
  match label.side {
    :left => x - label.rect.x - label.rect.width
    :right => label.rect.x - x
    :top => y - label.rect.y - label.rect.height
    :bottom => label.rect.y - y
  }
}

fn expect_joined(frame: Rect, point: Point, options: Options, label: Label) {
  leader = label.leader
  end = leader[leader.size - 1]
  expect leader[0] == Position { x: point.x, y: point.y }
  expect holds(label.rect, end.x, end.y) and in_front(label, end.x, end.y) == 0
  expect label.rect.width == point.label_width and label.rect.height == point.label_height
  expect options.sides.has(label.side)
  expect in_front(label, frame.x, frame.y) >= options.gap
  expect in_front(label, frame.x + frame.width, frame.y + frame.height) >= options.gap

  if options.leaders is :straight {
    expect leader.size == 2
    return
  }

  expect leader.size <= 5
  for i in 1..leader.size {
    is_vertical = leader[i].x == leader[i - 1].x
    expect is_vertical != (leader[i].y == leader[i - 1].y)
    if i > 1 { expect is_vertical != (leader[i - 1].x == leader[i - 2].x) }
  }
}

fn expect_clear_and_near(point: Point, size: Int, marker: Marker, layout: Layout) {
  rect = marker.rect
  expect (rect.x + size / 2 - point.x).abs() <= size and (rect.y + size / 2 - point.y).abs() <= size
  expect holds(layout.bounds, rect.x, rect.y) and holds(layout.bounds, rect.x + size, rect.y + size)
  expect layout.key.all(entry => rect.y + size < min(entry.rect.y, entry.badge.y))
  for callout in layout.callouts {
    match callout {
      :label(label) => expect not share_area(rect, label.rect)
      :marker(other) => if other.number != marker.number and share_area(rect, other.rect) {
        expect marker.buried or other.buried
      }
    }
  }
}

// How many slots there are for these points' labels, as NOTES.md describes them.
fn slots_for(frame: Rect, points: [Point], options: Options) -> Int {
  var width = 1, height = 1
  for point in points {
    width = max(width, point.label_width)
    height = max(height, point.label_height)
  }

  spacing = options.label_spacing
  down = max((frame.height + spacing) / (height + spacing), 1)
  across = max((frame.width + spacing) / (width + spacing), 1)
  columns = [Side.left, :right].count(side => options.sides.has(side))
  rows = [Side.top, :bottom].count(side => options.sides.has(side))
  if columns > 0 and width > frame.width and height > frame.height { return columns * down }
  columns * down + rows * across
}

// The top and bottom may have given way to the other sides.
fn slots_on_side(frame: Rect, points: [Point], options: Options, side: Side) -> Int {
  others = options.sides.filter(other => other != side and not side.is_vertical)
  slots_for(frame, points, Options { ..options, sides: others + [side] })
    - slots_for(frame, points, Options { ..options, sides: others })
}

fn gap_with_markers(options: Options) -> Int { max(options.gap, options.marker_size.ceil_div(2)) }

// The last of these points was crowded out by the others, which were ranked above it.
fn expect_crowded(frame: Rect, points: [Point], given: Options) {
  options = Options { ..given, gap: gap_with_markers(given) }
  expect options.leaders is :right_angled and points.size > 2
  columns = Set.of(points.map(point => point.x))
  rows = Set.of(points.map(point => point.y))
  expect min(columns.size, rows.size) < points.size

  // It wasn't for lack of trying, or because of a less important point.
  in_turn = List.filled_by(points.size, i => Point { ..points[i], importance: -i })
  expect not callouts.arrange(frame, in_turn, options).key.is_empty()

  // Nor could a leader simply have been added to theirs. Very rarely the others only all got out as
  // part of a larger batch, and then arranging them alone doesn't show what their leaders were.
  labels = labels_of(callouts.arrange(frame, in_turn[..points.size - 1], options))
  if labels.size < points.size - 1 { return }
  if options.slots is :fitted {
    expect_no_way_to_room(frame, points[points.size - 1], options, labels)
    return
  }

  slots_on = Side.all.map(side => slots_on_side(frame, points, options, side))
  used_on = Side.all.map(side => labels.count(label => label.side == side))

  // The last label may have made the slots larger, and so too few for the others' sides.
  if Side.all.any(side => used_on[Int(side)] > slots_on[Int(side)]) { return }
  for side in options.sides {
    way = way_out(frame, points[points.size - 1], side)
    expect used_on[Int(side)] == slots_on[Int(side)]
      or labels.any(label => distance_between(label.leader, way) < options.leader_spacing)
  }
}

// A label that overhangs may have had to give way at a corner, so those are left out.
fn expect_no_way_to_room(frame: Rect, point: Point, options: Options, labels: [Label]) {
  if labels.any(label => length_of(label) > extent(label.side, frame).1) { return }
  for side in options.sides {
    way = way_out(frame, point, side)
    lengths = labels.filter(label => label.side == side).map(length_of) + [length_on(side, point)]
    expect needed(lengths, options) > extent(side, frame).1
      or labels.any(label => distance_between(label.leader, way) < options.leader_spacing)
  }
}

// The straight line from a point to one side of the frame.
fn way_out(frame: Rect, point: Point, side: Side) -> List<Position> {
  end = match side {
    :left => (frame.x, point.y)
    :right => (frame.x + frame.width, point.y)
    :top => (point.x, frame.y)
    :bottom => (point.x, frame.y + frame.height)
  }

  path([(point.x, point.y), end])
}

// The order in which the points get their turns, as NOTES.md describes it.
fn ranking(frame: Rect, points: [Point], options: Options) -> List<Int> {
  by_room = List
    .filled_by(points.size, i => Int(i))
    .sorted_by(i => (-points[i].importance, -slots_for(frame, [points[i]], options)))

  slot = slot_sizes(points).min_by(size => {
    (-labels_in(frame, points, options, size), size.label_height, size.label_width)
  }) else return by_room

  most = labels_in(frame, points, options, slot)
  if slots_for(frame, by_room[..most].map(i => points[i]), options) >= most { return by_room }
  by_room.sorted_by(i => (-points[i].importance, not fits(points[i], slot)))
}

// Goes through the points in turn, and expects a good reason for each marker.
fn expect_markers_are_needed(frame: Rect, points: [Point], options: Options, layout: Layout) {
  var labeled = List<Point>(), is_full = false
  for index in ranking(frame, points, options) {
    trial = labeled + [points[index]]
    if slots_for(frame, trial, options) < trial.size { is_full = true }
    expect is_full == (layout.callouts[index] is :marker(Marker { reason: :no_slot, .. }))
    if layout.callouts[index] is :label(_) {
      labeled = trial
    } else if not is_full {
      expect_crowded(frame, trial, options)
    }
  }
}

// The most points that could have labels, with none taken ahead of a more important one.
fn most_labels(frame: Rect, points: [Point], options: Options) -> Int {
  slot_sizes(points).map(slot => labels_in(frame, points, options, slot)).max() else 0
}

// Every label's width with every label's height.
fn slot_sizes(points: [Point]) -> List<Point> {
  points.flat_map(wide => points.map(tall => Point { ..wide, label_height: tall.label_height }))
}

fn labels_in(frame: Rect, points: [Point], options: Options, slot: Point) -> Int {
  cutoff = points.filter(point => not fits(point, slot)).map(point => point.importance).max()
  eligible = points.count(point => {
    fits(point, slot) and point.importance >= (cutoff else Int.min_value())
  })

  min(eligible, slots_for(frame, [slot], options))
}

fn fits(point: Point, slot: Point) -> Bool {
  point.label_width <= max(slot.label_width, 1) and point.label_height <= max(slot.label_height, 1)
}

fn needed(lengths: [Int], options: Options) -> Int {
  lengths.sum() + options.label_spacing * (lengths.size - 1)
}

// The first of the allowed sides, if there's just one or they're opposite.
fn lone_direction(options: Options) -> Side? {
  if Set.of(options.sides.map(side => side.is_vertical)).size == 1 {
    options.sides[0]
  } else {
    none
  }
}

// Whether NOTES.md promises room for all of these points in fitted slots.
fn must_have_room(frame: Rect, points: [Point], options: Options) -> Bool {
  if slots_for(frame, points, options) >= points.size { return true }
  side = lone_direction(options) else return false
  lengths = points.map(point => length_on(side, point))
  if options.sides.size == 1 { return needed(lengths, options) <= extent(side, frame).1 }
  needed(lengths + [lengths.max() else 0], options) <= 2 * extent(side, frame).1
}

// Like `expect_markers_are_needed`, for fitted slots.
fn expect_room_is_used(frame: Rect, points: [Point], options: Options, layout: Layout) {
  turns = if lone_direction(options) is some(side) {
    List
      .filled_by(points.size, i => Int(i))
      .sorted_by(i => (-points[i].importance, length_on(side, points[i]), i))
  } else {
    ranking(frame, points, options)
  }

  var labeled = List<Point>(), is_full = false
  for index in turns {
    trial = labeled + [points[index]]
    if layout.callouts[index] is :marker(Marker { reason: :no_slot, .. }) {
      expect is_full or not must_have_room(frame, trial, options)
      if not is_full {
        expect_no_way_to_empty_side(frame, points[index], options, labels_of(layout))
      }

      is_full = true
      continue
    }

    expect not is_full
    if options.sides.size == 1 { expect must_have_room(frame, trial, options) }
    if layout.callouts[index] is :label(_) {
      labeled = trial
    } else {
      expect_crowded(frame, trial, options)
    }
  }
}

// Tries every place on each empty side, or 600 of them on a very long one.
fn expect_no_way_to_empty_side(frame: Rect, point: Point, options: Options, labels: [Label]) {
  for side in options.sides.filter(side => labels.all(label => label.side != side)) {
    (start, length) = extent(side, frame)
    slack = length - length_on(side, point)
    steps = slack.clamp(1, 600)
    for step in 0..=steps {
      offset = if slack < 0 { slack / 2 } else { slack * step / steps }
      added = label_from(frame, point, options, side, start + offset)
      expect overhang_both_ways(frame, labels + [added]) or labels.any(label => {
        paths_cross(added.leader, label.leader) or added.rect.overlaps(label.rect)
      })
    }
  }
}

// A label that starts here along a side of a figure with markers. Its leader has at most one bend.
fn label_from(frame: Rect, point: Point, options: Options, side: Side, start: Int) -> Label {
  (width, height) = (point.label_width, point.label_height)
  gap = gap_with_markers(options)
  edge = [frame.x - gap, frame.right() + gap, frame.y - gap, frame.bottom() + gap][Int(side)]
  (x, y) = [(edge - width, start), (edge, start), (start, edge - height), (start, edge)][Int(side)]
  label = Label {
    side,
    rect: Rect { x, y, width, height },
    leader: path([(point.x, point.y), (edge, edge)]),
  }

  leader = leader_at(label, start + length_on(side, point) / 2, options.leaders)
  Label { ..label, leader }
}

// That's only allowed if all of the labels are in line.
fn overhang_both_ways(frame: Rect, labels: [Label]) -> Bool {
  long = labels.filter(label => length_of(label) > extent(label.side, frame).1)
  Set.of(long.map(label => label.side.is_vertical)).size == 2 and labels.any(label => {
    [from, to] = label.leader else return true
    if label.side.is_vertical { from.y != to.y } else { from.x != to.x }
  })
}

// Each fitted label is between its side's ends and spaced from its neighbors, or else is alone.
fn expect_within_sides(frame: Rect, options: Options, labels: [Label]) {
  for side in Side.all {
    (start, length) = extent(side, frame)
    row = labels.filter(label => label.side == side).sorted_by(label => extent(side, label.rect))
    var free = start
    for label in row {
      from = extent(side, label.rect).0
      if length_of(label) > length {
        expect row.size == 1 and from == start + (length - length_of(label)) / 2
      } else {
        expect free <= from <= start + length - length_of(label)
      }

      free = from + length_of(label) + options.label_spacing
    }
  }
}

// The leader that a label would have, with at most one bend, if it were moved along its side.
fn leader_at(label: Label, center: Int, style: LeaderStyle) -> List<Position> {
  (from, to) = (label.leader[0], label.leader[label.leader.size - 1])
  (bend, end) = if label.side.is_vertical {
    (Position { ..from, y: center }, Position { ..to, y: center })
  } else {
    (Position { ..from, x: center }, Position { ..to, x: center })
  }

  if style is :straight or bend == from { [from, end] } else { [from, bend, end] }
}

// Whether the side's end, a neighbor or another leader keeps a label from having this center.
fn is_blocked(frame: Rect, options: Options, label: Label, others: [Label], center: Int) -> Bool {
  (start, length) = extent(label.side, frame)
  from = center - length_of(label) / 2
  if from < start or from + length_of(label) > start + length { return true }

  leader = leader_at(label, center, options.leaders)
  others.any(other => {
    other_from = extent(other.side, other.rect).0
    between = max(from - other_from - length_of(other), other_from - from - length_of(label))
    if other.side == label.side and between < options.label_spacing { return true }
    match options.leaders {
      :straight => paths_cross(leader, other.leader)
      :right_angled => distance_between(leader, other.leader) <= options.leader_spacing
    }
  })
}

// A label that's out of line can neither be put in line nor moved one unit nearer.
fn expect_no_needless_offset(frame: Rect, options: Options, labels: [Label]) {
  for i, label in labels {
    own = if label.side.is_vertical { label.leader[0].y } else { label.leader[0].x }
    center = extent(label.side, label.rect).0 + length_of(label) / 2
    if center == own { continue }
    others = labels[..i] + labels[i + 1..]
    for nearer in [own, center + (own - center).sign()] {
      expect is_blocked(frame, options, label, others, nearer)
    }
  }
}

pub fn expect_rules(frame: Rect, points: [Point], options: Options) -> Layout {
  layout = callouts.arrange(frame, points, options)
  expect layout.callouts.size == points.size
  match options.slots {
    :even => {
      expect_markers_are_needed(frame, points, options, layout)
      expect has_crowded(layout) or labels_of(layout).size == most_labels(frame, points, options)
    }
    :fitted => {
      expect_room_is_used(frame, points, options, layout)
      expect_within_sides(frame, options, labels_of(layout))
      expect_no_needless_offset(frame, options, labels_of(layout))

      // No layout with even slots has more labels than `most_labels`.
      expect has_crowded(layout) or labels_of(layout).size >= most_labels(frame, points, options)
    }
  }

  var labels = List<Label>(), boxes: List<Rect> = [frame]
  for index, callout in layout.callouts {
    match callout {
      :label(label) => {
        expect_joined(frame, points[index], options, label)
        labels.push(label)
        boxes.push(label.rect)
      }
      :marker(marker) => {
        entry = layout.key[marker.number - 1]
        expect entry.number == marker.number and entry.point == index
        expect entry.rect.width == points[index].label_width
        expect entry.rect.height == points[index].label_height
        expect_clear_and_near(points[index], options.marker_size, marker, layout)
        boxes.extend([entry.badge, entry.rect])
        if marker.reason is :crowded {
          expect options.leaders is :right_angled
          continue
        }

        for other, point in points {
          if point.importance < points[index].importance {
            expect layout.callouts[other] is :marker(_)
          }
        }
      }
    }
  }

  expect labels.size + layout.key.size == points.size
  for i, box in boxes {
    expect not boxes[..i].any(other => share_area(box, other))
    expect holds(layout.bounds, box.x, box.y)
    expect holds(layout.bounds, box.x + box.width, box.y + box.height)
  }

  for i, label in labels {
    for other in labels[..i] { expect not paths_cross(label.leader, other.leader) }
    for corner in label.leader {
      expect labels.all(other => in_front(other, corner.x, corner.y) >= 0)
      expect layout.key.all(entry => corner.y < min(entry.rect.y, entry.badge.y))
      expect holds(layout.bounds, corner.x, corner.y)
    }
  }

  layout
}

// In the smallest frames most points coincide or line up, and the largest are at the limit.
test "the rules hold for random figures" (seed: u32) {
  var rng = random.new(seed)
  for scale in [3, 10, 40, 600, 1_000_000_000] {
    frame = Rect {
      x: rng.between(-scale, scale),
      y: rng.between(-scale, scale),
      width: 1 + rng.below(scale),
      height: 1 + rng.below(scale),
    }

    label_limit = 1 + scale / (1 + rng.below(12))
    points = List.filled_by(rng.below(30), _ => Point {
      x: frame.x + rng.below(frame.width + 1),
      y: frame.y + rng.below(frame.height + 1),
      label_width: rng.below(label_limit),
      label_height: rng.below(label_limit),
      importance: rng.below(4),
    })

    options = Options {
      sides: Side.all.filter(_ => rng.chance(0.7)),
      gap: 1 + rng.below(scale),
      label_spacing: rng.below(1 + scale / 20),
      leader_spacing: 1 + rng.below(2 + scale / 20),
      marker_size: 1 + rng.below(scale),
    }

    for leaders in LeaderStyle.all {
      for slots in SlotStyle.all {
        _ = expect_rules(frame, points, Options { ..options, leaders, slots })
      }
    }
  }
}

// These often leave a side empty, since one label can take most of another.
test "the rules hold for a few long fitted labels" (seed: u32) {
  var rng = random.new(seed)
  frame = Rect { x: 0, y: 0, width: 20, height: 10 }
  for set in 1..=15 {
    points = List.filled_by(3 + rng.below(5), _ => Point {
      x: rng.below(21),
      y: rng.below(11),
      label_width: rng.below(25),
      label_height: rng.below(13),
      importance: rng.below(3),
    })

    for leaders in LeaderStyle.all {
      _ = expect_rules(frame, points, Options {
        sides: sides_in(set),
        leaders,
        gap: 1 + rng.below(4),
        label_spacing: rng.below(2),
        leader_spacing: 1 + rng.below(3),
        marker_size: 2,
        slots: :fitted,
      })
    }
  }
}

test "the rules hold with every number at its limit" {
  limit = 1_000_000_000
  origin = each(-limit, limit)
  size = each(0, limit)
  points = List.filled_by(12, i => Point {
    x: origin + i % 2 * limit,
    y: origin + i / 2 % 2 * limit,
    label_width: size,
    label_height: size,
  })

  _ = expect_rules(Rect { x: origin, y: origin, width: limit, height: limit }, points, Options {
    leaders: each(LeaderStyle.all),
    gap: limit,
    label_spacing: each(0, limit),
    leader_spacing: limit,
    marker_size: limit,
    slots: each(SlotStyle.all),
  })
}

fn expect_all_labeled(points: [Point], set: SideSet) {
  sides = sides_in(set)
  for leaders in LeaderStyle.all {
    for slots in SlotStyle.all {
      expect expect_rules(screen, points, Options { sides, leaders, slots }).key.is_empty()
    }
  }
}

test "every control of a menu, a keypad or a toolbar gets a label" {
  columns = each(1, 5, 20)
  points = List.filled_by(20, i => control_at(60 + i % columns * 24, 40 + i / columns * 24))
  expect_all_labeled(points, each(1..=15))
}

test "every control gets a label when they were marked by an unsteady hand" (
  seed: u32,
  set: SideSet,
) {
  var rng = random.new(seed)
  for columns in [1, 5, 20] {
    points = List.filled_by(20, i => {
      control_at(60 + i % columns * 24 + rng.below(3), 40 + i / columns * 24 + rng.below(3))
    })

    expect_all_labeled(points, set)
  }
}

test "four buttons that are nearly level all get wide labels" {
  buttons = [(62, 20, 1), (102, 19, 1), (142, 21, 1), (182, 20, 1), (20, 80, 0)].map(
    ((x, y, importance)) => Point { x, y, label_width: 130, label_height: 20, importance }
  )

  frame = Rect { x: 0, y: 0, width: 200, height: 100 }
  options = Options { sides: [:left, :top, :bottom], leaders: :right_angled }
  expect expect_rules(frame, buttons[..each(4, 5)], options).key.is_empty()
}

// Spots that are 40 apart along a line and within 2 of it, in any order. Each is a distance along
// the line and one across it. A line at the frame's edge leaves the least room to step aside.
fn rough_line(edit rng: random.Rng, length: Int, breadth: Int) -> List<(Int, Int)> {
  count = 4 + rng.below(length / 40 - 3)
  start = rng.below(length - 40 * (count - 1) + 1)
  line = [2, breadth - 2, 2 + rng.below(breadth - 3)][rng.below(3)]
  var spots = List.filled_by(count, i => (start + 40 * i, line - 2 + rng.below(5)))
  if rng.chance(0.5) { rng.shuffle(edit spots) }
  spots
}

test "no point of a rough row or column is crowded, whatever its label's size" (seed: u32) {
  var rng = random.new(seed)
  frame = Rect { x: 0, y: 0, width: 600, height: 400 }
  row = rough_line(edit rng, 600, 400)
  column = rough_line(edit rng, 400, 600).map(((y, x)) => (x, y))
  for spots in [row, column] {
    for (width, variety) in [(160, 1), (200, 1), (20, 250)] {
      points = spots.map(((x, y)) => Point {
        x,
        y,
        label_width: width + rng.below(variety),
        label_height: 20 + rng.below(variety) / 4,
      })

      for set in 1..=15 {
        for slots in SlotStyle.all {
          options = Options { sides: sides_in(set), leaders: :right_angled, slots }
          expect not has_crowded(callouts.arrange(frame, points, options))
        }
      }
    }
  }
}

test "with even slots, no point is crowded if each has its own x, or each its own y" (
  seed: u32,
  set: SideSet,
) {
  var rng = random.new(seed)
  frame = Rect { x: 0, y: 0, width: 20, height: 20 }
  (line, label_width, label_height) = (rng.below(19), rng.below(12), rng.below(12))
  var row = List.filled_by(21, x => Point { x, y: line + rng.below(3), label_width, label_height })
  rng.shuffle(edit row)
  column = row.map(point => Point { ..point, x: point.y, y: point.x })
  options = Options { sides: sides_in(set), leaders: :right_angled, label_spacing: 0 }
  for points in [row, column] { expect not has_crowded(expect_rules(frame, points, options)) }
}

test "points that share no x or y all get labels, however close" (seed: u32, set: SideSet) {
  var rng = random.new(seed), rows = List.filled_by(20, i => 300 + i)
  rng.shuffle(edit rows)
  expect_all_labeled(List.filled_by(20, i => control_at(400 + i, rows[i])), set)
}

test "controls on any cells of a grid all get labels" (seed: u32, set: SideSet) {
  var rng = random.new(seed)
  cells = List.filled_by(36, i => control_at(60 + i % 6 * 24, 40 + i / 6 * 24))
  expect_all_labeled(rng.sample(cells, 20), set)
}

test "the rules hold for a clump among scattered points" (seed: u32, set: SideSet) {
  var rng = random.new(seed)
  for (count, spread) in [(4, 1), (12, 6)] {
    (x, y) = (rng.below(790), rng.below(590))
    clump = clump_at(edit rng, x, y, count, spread)
    others = List.filled_by(20, _ => control_at(rng.below(801), rng.below(601)))
    for slots in SlotStyle.all {
      options = Options { sides: sides_in(set), leaders: :right_angled, slots }
      _ = expect_rules(screen, clump + others, options)
    }
  }
}

// Choosing all the lanes afresh boxes one of these in, but the last can join the others as they
// are.
test "a point with a clear way out gets a label in a frame that's nearly full" {
  xs = [4, 6, 4, 6, 4, 1, 5, 5, 1, 2, 5, 5, 4, 2, 1, 6]
  ys = [6, 0, 8, 0, 2, 0, 5, 7, 8, 5, 7, 3, 8, 9, 2, 6]
  points = List.filled_by(16, i => Point { x: xs[i], y: ys[i], label_width: 1, label_height: 1 })
  layout = expect_rules(Rect { x: 1, y: 0, width: 5, height: 9 }, points, Options {
    sides: [:left, :top, :bottom],
    leaders: :right_angled,
    gap: 6,
    label_spacing: 0,
    leader_spacing: 1,
  })

  expect layout.key.is_empty()
}

// Nothing says how many leaders can get out of a clump, so this only keeps a change from finding
// fewer than are found today. Raise a number if the routing gets better.
test "no fewer points of a tight clump get labels than before" {
  (spread, least) = each((4, 169), (10, 298), (25, 360))
  var rng = random.new(1), labeled = 0
  for set in 1..=15 {
    points = clump_at(edit rng, 300, 300, 24, spread)
    options = Options { sides: sides_in(set), leaders: :right_angled }
    labeled += points.size - expect_rules(screen, points, options).key.size
  }

  expect labeled >= least
}

// Expects the leaders of the first `count` points to keep the default `leader_spacing`.
fn expect_spaced(points: [Point], count: Size, set: SideSet) {
  for slots in SlotStyle.all {
    options = Options { sides: sides_in(set), leaders: :right_angled, slots }
    layout = expect_rules(screen, points, options)
    labels = labels_of(layout).first_items(count)
    expect layout.key.all(entry => entry.point >= count)
    for i, label in labels {
      for other in labels[..i] { expect distance_between(label.leader, other.leader) >= 6 }
    }
  }
}

test "a toolbar's leaders keep their distance, though there's a clump far below" {
  toolbar = List.filled_by(6, i => control_at(100 + 40 * i, 40))
  clump = [(303, 453), (307, 450), (301, 454), (307, 457), (307, 454)]
  expect_spaced(toolbar + clump.map(((x, y)) => control_at(x, y)), toolbar.size, 1)
}

// The clump is off to one side. Straight below, its leaders may need the room between theirs.
test "the leaders of a menu, a keypad or a toolbar keep their distance, whatever is far away" (
  seed: u32,
  set: SideSet,
) {
  var rng = random.new(seed)
  for columns in [1, 3, 6] {
    controls = List.filled_by(6, i => control_at(100 + i % columns * 30, 40 + i / columns * 30))
    (x, count, spread) = (300 + rng.below(480), rng.below(12), 1 + rng.below(16))
    expect_spaced(controls + clump_at(edit rng, x, 500, count, spread), controls.size, set)
  }
}

test "leaders keep their distance if the points do, in both x and y" (seed: u32, set: SideSet) {
  var rng = random.new(seed)
  columns = rng.sample(List.filled_by(30, i => 300 + 6 * i), 20)
  rows = rng.sample(List.filled_by(30, i => 200 + 6 * i), 20)
  expect_spaced(List.filled_by(20, i => control_at(columns[i], rows[i])), 20, set)
}
