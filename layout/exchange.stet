// Has two labels exchange places, if their right-angled leaders run together or go the long way
// around. That can happen because lanes are chosen one by one, after the sides, and the slots then
// follow. In an exchange nothing else moves, and both new leaders keep `leader_spacing`.
import ./division
import ./elbows
import ./exits {
  Exit, are_rerouted, are_untangled, have_own_slots, in_lane_order, is_clear_of_others, is_in_order,
  is_inside, keeps_spacing, slots_follow_lanes,
}
import ./figure { Figure, Options, Point, Side, SlotStyle }
import ./geometry { Rect, Segment }
import ./packing { Span, Wish }
import ./sides
import ./sliding
import ./slots { Slot }

// Makes exchanges until no more would help. Takes exits that have been tidied, and leaves them so.
//
// `style` is the kind of slot that the exits are in. That isn't always the figure's, since one that
// asks for fitted slots is also laid out in even ones, as a start.
pub fn improve(figure: Figure, points: [Point], style: SlotStyle, edit exits: List<Exit>) {
  proved require style is :fitted or are_sound(figure.frame, exits)
  claim if style is :even { stay_sound(figure.frame, exits, old exits) }

  var before = worst_flaws
  loop {
    decreases (before.0, before.1)
    invariant if style is :even { stay_sound(figure.frame, exits, old exits) }

    if not exchange_pairs(figure, points, style, edit exits) { return }
    match style {
      :even => elbows.simplify(figure.frame, edit exits, figure.options.leader_spacing)
      // Weaving saves bends at any length, so it could undo an exchange.
      :fitted => sliding.settle_without_weaving(figure, points, edit exits)
    }

    after = flaws(figure, exits)
    if after >= before { return }
    before = after
  }
}

// Goes through the pairs once, and returns whether any exchanged places.
fn exchange_pairs(
  figure: Figure,
  points: [Point],
  style: SlotStyle,
  edit exits: List<Exit>,
) -> Bool {
  proved require style is :fitted or are_sound(figure.frame, exits)
  claim if style is :even { stay_sound(figure.frame, exits, old exits) }

  var places = places_of(figure, points, exits), has_exchanged = false
  for i in 0..exits.size {
    invariant if style is :even { stay_sound(figure.frame, exits, old exits) }

    for j in 0..i {
      (a, b) = best_exchange(figure, points, style, exits, places, i, j) else continue

      // That search isn't proved. `fitted.draw` checks a whole layout at the end, but one in even
      // slots is drawn as it is, so its proof needs a check of each exchange.
      if style is :even and not is_safe(figure.frame, copy exits, i, a, j, b) { continue }
      exits[i] = a
      exits[j] = b
      places = places_of(figure, points, exits)
      has_exchanged = true
    }
  }

  has_exchanged
}

// Whether a and b take exits i and j to each other's slots, and leave all of them untangled.
fn is_safe(frame: Rect, take exits: List<Exit>, i: Int, a: Exit, j: Int, b: Exit) -> Bool {
  proved require 0 <= j < i < exits.size and are_sound(frame, exits)
  claim if result {
    stay_sound(frame, (old exits).with_item_at(i, a).with_item_at(j, b), old exits)
  }

  if a.from != exits[i].from or a.slot != exits[j].slot { return false }
  if b.from != exits[j].from or b.slot != exits[i].slot { return false }
  exits[i] = a
  exits[j] = b
  fits_among_others(frame, exits, i) and fits_among_others(frame, exits, j)
}

// Whether one exit's lane is in the frame, clear of the others, and in order on its side.
fn fits_among_others(frame: Rect, exits: [Exit], index: Int) -> Bool {
  proved require 0 <= index < exits.size
  claim if result {
    sides.spans(exits[index].slot.side, frame, exits[index].lane)
      and is_clear_of_others(frame, exits, index)
      and slots_follow_lanes(exits, exits[index].slot.side)
  }

  Exit { slot, lane, .. } = exits[index]
  frame.contains(sides.position_at(slot.side, frame, lane, 0))
    and keeps_spacing(frame, exits, index, 1)
    and is_in_order(exits, slot.side)
}

spec fn are_sound(frame: Rect, exits: [Exit]) -> Bool {
  have_own_slots(exits)
    and are_untangled(frame, exits)
    and every exit in exits { is_inside(frame, exit) }
}

spec fn stay_sound(frame: Rect, exits: [Exit], earlier: [Exit]) -> Bool {
  are_rerouted(frame, exits, earlier) and are_untangled(frame, exits)
}

// How many pairs of leaders are too close, and how long all of them are. Every exchange lowers the
// first, or else the second.
fn flaws(figure: Figure, exits: [Exit]) -> (u64, u64) {
  var close_pairs = 0
  for i, exit in exits {
    close_pairs += exits[..i].count(other => are_close(figure, exit, other))
  }

  (u64(close_pairs), u64(exits.sum(exit => length(figure, exit))))
}

const worst_flaws = (u64.max_value(), u64.max_value())

// Exits that keep their spacing keep it in the gutter too, unless their slots are closer than that.
fn are_close(figure: Figure, a: Exit, b: Exit) -> Bool {
  a.comes_within(figure.frame, b, figure.options.leader_spacing)
}

// A leader's length with the narrowest gutter, where a tenth is least. Counting `gap` would let a
// wider one change who's crowded.
fn length(figure: Figure, exit: Exit) -> Int { exit.depth(figure.frame) + 1 + exit.sideways() }

// What a label's neighbors leave to it: `room` for a label, and `lanes` for a leader. `rank` counts
// the labels before it on its side.
data Place { rank: Int, room: Span, lanes: Span }

// Returns each exit's place. The room has no end where there's no neighbor, since a label that's
// alone may overhang.
fn places_of(figure: Figure, points: [Point], exits: [Exit]) -> List<Place> {
  Options { label_spacing, leader_spacing, .. } = figure.options
  var places = exits.map(exit => Place {
    rank: 0,
    room: Span { start: Int.min_value(), end: Int.max_value() },
    lanes: packing.whole_side(figure, exit.slot.side),
  })

  for side in Side.all {
    members = in_lane_order(exits, side)
    for rank in 1..members.size {
      (i, j) = (members[rank - 1], members[rank])
      places[j].rank = rank
      places[j].room.start = packing.taken_by(points[i], exits[i].slot).end + label_spacing
      places[i].room.end = packing.taken_by(points[j], exits[j].slot).start - label_spacing
      places[j].lanes.start = exits[i].lane + leader_spacing
      places[i].lanes.end = exits[j].lane - leader_spacing
    }
  }

  places
}

// Returns the shortest new exits for points i and j, if exchanging their places would help.
fn best_exchange(
  figure: Figure,
  points: [Point],
  style: SlotStyle,
  exits: [Exit],
  places: [Place],
  i: Int,
  j: Int,
) -> (Exit, Exit)? {
  (a, b) = (exits[i], exits[j])
  if a.from.distance_to(b.from) < figure.options.leader_spacing { return none }

  // Leaders that run together are parted at any length. Others have to get shorter by a tenth.
  total = length(figure, a) + length(figure, b)
  limit = if are_close(figure, a, b) { Int.max_value() } else { total * 9 / 10 }

  are_neighbors = a.slot.side == b.slot.side and (places[i].rank - places[j].rank).abs() == 1
  (a_place, b_place) = if are_neighbors {
    (joined(places[j], places[i]), joined(places[i], places[j]))
  } else {
    (places[j], places[i])
  }

  a_move = try move_to(figure, style, points[i], b.slot, a_place)
  b_move = try move_to(figure, style, points[j], a.slot, b_place)
  if length(figure, a_move.ideal) + length(figure, b_move.ideal) > limit { return none }

  a_exits = exits_for(figure, exits, i, j, a_move)
  if a_exits.is_empty() { return none }

  var pairs = List<(Exit, Exit)>()
  for b_exit in exits_for(figure, exits, j, i, b_move) {
    for a_exit in a_exits {
      if are_close(figure, a_exit, b_exit) { continue }
      if are_neighbors and (a_exit.lane < b_exit.lane) == (a.lane < b.lane) { continue }
      if are_neighbors and style is :fitted {
        pairs.push(share(figure, a_place.room, points[i], a_exit, points[j], b_exit))
      } else {
        pairs.push((a_exit, b_exit))
      }
    }
  }

  (new_a, new_b) = try pairs.min_by(((x, y)) => {
    (length(figure, x) + length(figure, y), bend_count(x) + bend_count(y))
  })

  if length(figure, new_a) + length(figure, new_b) > limit { return none }

  // Each label fits its place, but they may now overhang in both directions.
  var chosen = exits.map(exit => exit.slot.side)
  chosen.swap(i, j)
  if division.has_room(figure, points, chosen) { (new_a, new_b) } else { none }
}

fn joined(place: Place, neighbor: Place) -> Place {
  Place { ..place, room: place.room.union(neighbor.room), lanes: place.lanes.union(neighbor.lanes) }
}

// The centers and the lanes that a point could have in another's place. `ideal` is the exit that it
// would take if no leader were in its way.
data Move { centers: Span, lanes: Span, ideal: Exit }

fn move_to(figure: Figure, style: SlotStyle, point: Point, slot: Slot, place: Place) -> Move? {
  centers = match style {
    :even => Span { start: slot.center, end: slot.center }
    :fitted => {
      needed = sides.label_length(slot.side, point)
      try place.room.intersection(packing.span_for(figure, slot.side, needed)).centers_for(needed)
    }
  }

  direct = Exit.direct(point.position(), slot)
  Move { centers, lanes: place.lanes, ideal: direct.aimed_at(centers.nearest(direct.lane)) }
}

// Returns exits that make a move, and keep their spacing from the partner's point and from the
// other leaders.
fn exits_for(figure: Figure, exits: [Exit], index: Int, partner: Int, move: Move) -> List<Exit> {
  (frame, spacing, side) = (figure.frame, figure.options.leader_spacing, move.ideal.slot.side)
  own = move.ideal.own_lane()
  reach = Segment {
    from: sides.position_at(side, frame, min(own, move.lanes.start), move.ideal.depth(frame)),
    to: sides.position_at(side, frame, max(own, move.lanes.end), -1),
  }

  var obstacles: List<Segment> = [geometry.dot(exits[partner].from)]
  for k, other in exits {
    if k != index and k != partner and other.diagonal(frame).box_distance(reach) < spacing {
      other.add_segments(frame, edit obstacles)
    }
  }

  // A lane may skirt an obstacle, or leave room there for the partner's.
  var tried: List<Int> = [own, move.ideal.lane]
  for margin in [0, spacing] {
    tried.extend([move.lanes.start + margin, move.lanes.end - margin])
    for obstacle in obstacles {
      (from, to) = (sides.along(side, obstacle.from), sides.along(side, obstacle.to))
      tried.extend([min(from, to) - spacing - margin, max(from, to) + spacing + margin])
    }
  }

  tried
    .filter(lane => move.lanes.start <= lane <= move.lanes.end)
    .map(lane => Exit { ..move.ideal.aimed_at(move.centers.nearest(lane)), lane })
    .filter(exit => obstacles.all(obstacle => exit.is_clear_of(frame, obstacle, spacing)))
}

// Puts two neighbors' labels as near to their lanes as their room and each other allow.
fn share(figure: Figure, room: Span, p: Point, a: Exit, q: Point, b: Exit) -> (Exit, Exit) {
  side = a.slot.side
  wishes = [(p, a), (q, b)]
    .map(((point, exit)) => Wish { center: exit.lane, length: sides.label_length(side, point) })
    .sorted_by(wish => wish.center)

  span = room.intersection(packing.whole_side(figure, side))
  var centers = packing.spread(span, figure.options.label_spacing, wishes)
  if a.lane > b.lane { centers.reverse() }
  (
    Exit { ..a, slot: Slot { side, center: centers[0] } },
    Exit { ..b, slot: Slot { side, center: centers[1] } },
  )
}

fn bend_count(exit: Exit) -> Int {
  inside = if exit.lane == exit.own_lane() { 0 } else { 1 }
  if exit.lane == exit.slot.center { inside } else { inside + 2 }
}
