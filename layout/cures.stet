// Looks for a way for two labels to exchange places, if their right-angled leaders run together or
// go the long way around. Nothing else moves, and both new leaders keep `leader_spacing`.
import ./division
import ./exits { Exit, in_lane_order }
import ./figure { Figure, Options, Point, Side, SlotStyle }
import ./geometry { Segment }
import ./packing { Span, Wish }
import ./sides
import ./slots { Slot }

// What a label's neighbors leave to it: `room` for a label, and `lanes` for a leader. `rank` counts
// the labels before it on its side.
pub data Place { rank: Int, room: Span, lanes: Span }

// Returns each exit's place. The room has no end where there's no neighbor, since a label that's
// alone may overhang.
pub fn places_of(figure: Figure, points: [Point], exits: [Exit]) -> List<Place> {
  Options { label_spacing, leader_spacing, .. } = figure.options
  var places = exits.map(exit => Place {
    rank: 0,
    room: Span { start: Int.min_value(), end: Int.max_value() },
    lanes: packing.span_for(figure, exit.slot.side, 0),
  })

  for side in Side.all {
    members = in_lane_order(exits, side)
    for rank in 1..members.size {
      (i, j) = (members[rank - 1], members[rank])
      places[j].rank = rank
      places[j].room.start = packing.taken_by(points[i], exits[i].slot).end + label_spacing
      places[i].room.end = packing.taken_by(points[j], exits[j].slot).start - label_spacing
      places[j].lanes.start = exits[i].lane + leader_spacing
      places[i].lanes.end = exits[j].lane - leader_spacing
    }
  }

  places
}

// Exits that keep their spacing keep it in the gutter too, unless their slots are closer than that.
pub fn are_close(figure: Figure, a: Exit, b: Exit) -> Bool {
  a.comes_within(figure.frame, b, figure.options.leader_spacing)
}

// A leader's length with the narrowest gutter, where a tenth is least. Counting `gap` would let a
// wider one change who's crowded.
pub fn length(figure: Figure, exit: Exit) -> Int { exit.depth(figure.frame) + 1 + exit.sideways() }

// Returns the shortest new exits for points i and j, if they need a cure and there is one.
pub fn find(
  figure: Figure,
  points: [Point],
  style: SlotStyle,
  exits: [Exit],
  places: [Place],
  i: Int,
  j: Int,
) -> (Exit, Exit)? {
  (a, b) = (exits[i], exits[j])
  if a.from.distance_to(b.from) < figure.options.leader_spacing { return none }

  // Leaders that run together are parted at any length. Others have to get shorter by a tenth.
  total = length(figure, a) + length(figure, b)
  limit = if are_close(figure, a, b) { Int.max_value() } else { total * 9 / 10 }

  are_neighbors = a.slot.side == b.slot.side and (places[i].rank - places[j].rank).abs() == 1
  (a_place, b_place) = if are_neighbors {
    (joined(places[j], places[i]), joined(places[i], places[j]))
  } else {
    (places[j], places[i])
  }

  a_move = try move_to(figure, style, points[i], b.slot, a_place)
  b_move = try move_to(figure, style, points[j], a.slot, b_place)
  if length(figure, a_move.ideal) + length(figure, b_move.ideal) > limit { return none }

  a_ways = ways_out(figure, exits, i, j, a_move)
  if a_ways.is_empty() { return none }

  var cures = List<(Exit, Exit)>()
  for b_way in ways_out(figure, exits, j, i, b_move) {
    for a_way in a_ways {
      if are_close(figure, a_way, b_way) { continue }
      if are_neighbors and (a_way.lane < b_way.lane) == (a.lane < b.lane) { continue }
      if are_neighbors and style is :fitted {
        cures.push(share(figure, a_place.room, points[i], a_way, points[j], b_way))
      } else {
        cures.push((a_way, b_way))
      }
    }
  }

  (new_a, new_b) = try cures.min_by(((x, y)) => {
    (length(figure, x) + length(figure, y), bend_count(x) + bend_count(y))
  })

  if length(figure, new_a) + length(figure, new_b) > limit { return none }

  // Each label fits its place, but they may now overhang in both directions.
  var chosen = exits.map(exit => exit.slot.side)
  chosen.swap(i, j)
  if division.has_room(figure, points, chosen) { (new_a, new_b) } else { none }
}

fn joined(place: Place, neighbor: Place) -> Place {
  Place { ..place, room: place.room.union(neighbor.room), lanes: place.lanes.union(neighbor.lanes) }
}

// The centers and the lanes that a point could have in another's place. `ideal` is the exit that it
// would take if no leader were in its way.
data Move { centers: Span, lanes: Span, ideal: Exit }

fn move_to(figure: Figure, style: SlotStyle, point: Point, slot: Slot, place: Place) -> Move? {
  centers = match style {
    :even => Span { start: slot.center, end: slot.center }
    :fitted => {
      needed = sides.label_length(slot.side, point)
      try place.room.intersection(packing.span_for(figure, slot.side, needed)).centers_for(needed)
    }
  }

  direct = Exit.direct(point.position(), slot)
  Move { centers, lanes: place.lanes, ideal: direct.aimed_at(centers.nearest(direct.lane)) }
}

// Returns exits that make a move, and keep their spacing from the partner's point and from the
// other leaders.
fn ways_out(figure: Figure, exits: [Exit], index: Int, partner: Int, move: Move) -> List<Exit> {
  (frame, spacing, side) = (figure.frame, figure.options.leader_spacing, move.ideal.slot.side)
  own = move.ideal.own_lane()
  reach = Segment {
    from: sides.position_at(side, frame, min(own, move.lanes.start), move.ideal.depth(frame)),
    to: sides.position_at(side, frame, max(own, move.lanes.end), -1),
  }

  var obstacles: List<Segment> = [geometry.dot(exits[partner].from)]
  for k, other in exits {
    if k != index and k != partner and other.diagonal(frame).box_distance(reach) < spacing {
      other.add_segments(frame, edit obstacles)
    }
  }

  // A lane may skirt an obstacle, or leave room there for the partner's.
  var tried: List<Int> = [own, move.ideal.lane]
  for margin in [0, spacing] {
    tried.extend([move.lanes.start + margin, move.lanes.end - margin])
    for obstacle in obstacles {
      (from, to) = (sides.along(side, obstacle.from), sides.along(side, obstacle.to))
      tried.extend([min(from, to) - spacing - margin, max(from, to) + spacing + margin])
    }
  }

  tried
    .filter(lane => move.lanes.start <= lane <= move.lanes.end)
    .map(lane => Exit { ..move.ideal.aimed_at(move.centers.nearest(lane)), lane })
    .filter(exit => obstacles.all(obstacle => exit.is_clear_of(frame, obstacle, spacing)))
}

// Puts two neighbors' labels as near to their lanes as their room and each other allow.
fn share(figure: Figure, room: Span, p: Point, a: Exit, q: Point, b: Exit) -> (Exit, Exit) {
  side = a.slot.side
  wishes = [(p, a), (q, b)]
    .map(((point, exit)) => Wish { center: exit.lane, length: sides.label_length(side, point) })
    .sorted_by(wish => wish.center)

  span = room.intersection(packing.span_for(figure, side, 0))
  var centers = packing.spread(span, figure.options.label_spacing, wishes)
  if a.lane > b.lane { centers.reverse() }
  (
    Exit { ..a, slot: Slot { side, center: centers[0] } },
    Exit { ..b, slot: Slot { side, center: centers[1] } },
  )
}

fn bend_count(exit: Exit) -> Int {
  inside = if exit.lane == exit.own_lane() { 0 } else { 1 }
  if exit.lane == exit.slot.center { inside } else { inside + 2 }
}
