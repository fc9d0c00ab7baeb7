// A slow model of who gets a label: the order of the turns, the room that each point finds, and
// when one may be crowded.
import callouts { Label, Layout, Marker, Options, Point, Position, Rect, Side }
import ../helpers/geometry { distance_between, path }
import ../helpers/layouts { extent, gap_with_markers, labels_of, length_of, length_on }
import ./fitted { expect_no_way_to_empty_side }

// Goes through the points in turn, and expects a good reason for each marker.
pub fn expect_markers_are_needed(frame: Rect, points: [Point], options: Options, layout: Layout) {
  var labeled = List<Point>(), is_full = false
  for index in ranking(frame, points, options) {
    trial = labeled + [points[index]]
    if slots_for(frame, trial, options) < trial.size { is_full = true }
    expect is_full == (layout.callouts[index] is :marker(Marker { reason: :no_slot, .. }))
    if layout.callouts[index] is :label(_) {
      labeled = trial
    } else if not is_full {
      expect_crowded(frame, trial, options)
    }
  }
}

// The order in which the points get their turns, as NOTES.md describes it.
fn ranking(frame: Rect, points: [Point], options: Options) -> List<Int> {
  by_room = List
    .filled_by(points.size, i => Int(i))
    .sorted_by(i => (-points[i].importance, -slots_for(frame, [points[i]], options)))

  slot = slot_sizes(points).min_by(size => {
    (-labels_in(frame, points, options, size), size.label_height, size.label_width)
  }) else return by_room

  most = labels_in(frame, points, options, slot)
  if slots_for(frame, by_room[..most].map(i => points[i]), options) >= most { return by_room }
  by_room.sorted_by(i => (-points[i].importance, not fits(points[i], slot)))
}

// How many slots there are for these points' labels, as README.md and NOTES.md describe them.
fn slots_for(frame: Rect, points: [Point], options: Options) -> Int {
  var width = 1, height = 1
  for point in points {
    width = max(width, point.label_width)
    height = max(height, point.label_height)
  }

  spacing = options.label_spacing
  down = max((frame.height + spacing) / (height + spacing), 1)
  across = max((frame.width + spacing) / (width + spacing), 1)
  columns = [Side.left, :right].count(side => options.sides.has(side))
  rows = [Side.top, :bottom].count(side => options.sides.has(side))
  if columns > 0 and width > frame.width and height > frame.height { return columns * down }
  columns * down + rows * across
}

// The most points that could have labels, with none taken ahead of a more important one.
pub fn most_labels(frame: Rect, points: [Point], options: Options) -> Int {
  slot_sizes(points).map(slot => labels_in(frame, points, options, slot)).max() else 0
}

// Every label's width with every label's height.
fn slot_sizes(points: [Point]) -> List<Point> {
  points.flat_map(wide => points.map(tall => Point { ..wide, label_height: tall.label_height }))
}

fn labels_in(frame: Rect, points: [Point], options: Options, slot: Point) -> Int {
  cutoff = points.filter(point => not fits(point, slot)).map(point => point.importance).max()
  eligible = points.count(point => {
    fits(point, slot) and point.importance >= (cutoff else Int.min_value())
  })

  min(eligible, slots_for(frame, [slot], options))
}

fn fits(point: Point, slot: Point) -> Bool {
  point.label_width <= max(slot.label_width, 1) and point.label_height <= max(slot.label_height, 1)
}

// Like `expect_markers_are_needed`, for fitted slots.
pub fn expect_room_is_used(frame: Rect, points: [Point], options: Options, layout: Layout) {
  turns = if lone_direction(options) is some(side) {
    List
      .filled_by(points.size, i => Int(i))
      .sorted_by(i => (-points[i].importance, length_on(side, points[i]), i))
  } else {
    ranking(frame, points, options)
  }

  var labeled = List<Point>(), is_full = false
  for index in turns {
    trial = labeled + [points[index]]
    if layout.callouts[index] is :marker(Marker { reason: :no_slot, .. }) {
      expect is_full or not must_have_room(frame, trial, options)
      if not is_full {
        expect_no_way_to_empty_side(frame, points[index], options, labels_of(layout))
      }

      is_full = true
      continue
    }

    expect not is_full
    if options.sides.size == 1 { expect must_have_room(frame, trial, options) }
    if layout.callouts[index] is :label(_) {
      labeled = trial
    } else {
      expect_crowded(frame, trial, options)
    }
  }
}

// Whether NOTES.md promises room for all of these points in fitted slots.
fn must_have_room(frame: Rect, points: [Point], options: Options) -> Bool {
  if slots_for(frame, points, options) >= points.size { return true }
  side = lone_direction(options) else return false
  lengths = points.map(point => length_on(side, point))
  if options.sides.size == 1 { return needed(lengths, options) <= extent(side, frame).1 }
  needed(lengths + [lengths.max() else 0], options) <= 2 * extent(side, frame).1
}

// The first of the allowed sides, if there's just one or they're opposite.
fn lone_direction(options: Options) -> Side? {
  if Set.of(options.sides.map(side => side.is_vertical)).size == 1 {
    options.sides[0]
  } else {
    none
  }
}

fn needed(lengths: [Int], options: Options) -> Int {
  lengths.sum() + options.label_spacing * (lengths.size - 1)
}

// The last of these points was crowded out by the others, which were ranked above it.
fn expect_crowded(frame: Rect, points: [Point], given: Options) {
  options = Options { ..given, gap: gap_with_markers(given) }
  expect options.leaders is :right_angled and points.size > 2
  columns = Set.of(points.map(point => point.x))
  rows = Set.of(points.map(point => point.y))
  expect min(columns.size, rows.size) < points.size

  // It wasn't for lack of trying, or because of a less important point.
  in_turn = List.filled_by(points.size, i => Point { ..points[i], importance: -i })
  expect not callouts.arrange(frame, in_turn, options).key.is_empty()

  // Nor could a leader simply have been added to theirs. Very rarely the others only all got out as
  // part of a larger batch, and then arranging them alone doesn't show what their leaders were.
  labels = labels_of(callouts.arrange(frame, in_turn[..points.size - 1], options))
  if labels.size < points.size - 1 { return }
  if options.slots is :fitted {
    expect_no_way_to_room(frame, points[points.size - 1], options, labels)
    return
  }

  slots_on = Side.all.map(side => slots_on_side(frame, points, options, side))
  used_on = Side.all.map(side => labels.count(label => label.side == side))

  // The last label may have made the slots larger, and so too few for the others' sides.
  if Side.all.any(side => used_on[Int(side)] > slots_on[Int(side)]) { return }
  for side in options.sides {
    way = way_out(frame, points[points.size - 1], side)
    expect used_on[Int(side)] == slots_on[Int(side)]
      or labels.any(label => distance_between(label.leader, way) < options.leader_spacing)
  }
}

// The top and bottom may have given way to the other sides.
fn slots_on_side(frame: Rect, points: [Point], options: Options, side: Side) -> Int {
  others = options.sides.filter(other => other != side and not side.is_vertical)
  slots_for(frame, points, Options { ..options, sides: others + [side] })
    - slots_for(frame, points, Options { ..options, sides: others })
}

// A label that overhangs may have had to give way at a corner, so those are left out.
fn expect_no_way_to_room(frame: Rect, point: Point, options: Options, labels: [Label]) {
  if labels.any(label => length_of(label) > extent(label.side, frame).1) { return }
  for side in options.sides {
    way = way_out(frame, point, side)
    lengths = labels.filter(label => label.side == side).map(length_of) + [length_on(side, point)]
    expect needed(lengths, options) > extent(side, frame).1
      or labels.any(label => distance_between(label.leader, way) < options.leader_spacing)
  }
}

// The straight line from a point to one side of the frame.
fn way_out(frame: Rect, point: Point, side: Side) -> List<Position> {
  end = match side {
    :left => (frame.x, point.y)
    :right => (frame.x + frame.width, point.y)
    :top => (point.x, frame.y)
    :bottom => (point.x, frame.y + frame.height)
  }

  path([(point.x, point.y), end])
}
