// Finds right-angled ways out of the picture that don't cross.
//
// A leader leaves by a lane, which is a line at right angles to its side. That's usually the line
// through its point. But points in a row can't all use the same lane, so the deeper ones first step
// sideways to a free one.
part proofs/lanes

import ./figure { Side }
import ./geometry { Position, Rect, Segment, Spot, are_scattered, is_between, is_within, spot_of }
import ./sides
import ./slots { Slot }

// `lane` is a coordinate along the slot's side.
pub data Exit { from: Position, slot: Slot, lane: Int }

// How a leader left the picture in an earlier layout.
pub data Way { side: Side, lane: Int }

pub fn Exit.direct(from: Position, slot: Slot) -> Exit {
  Exit { from, slot, lane: sides.along(slot.side, from) }
}

// The same exit, with its slot and its lane both at this center.
pub fn Exit.aimed_at(self, center: Int) -> Exit {
  Exit { from: @from, slot: Slot { ..@slot, center }, lane: center }
}

pub fn Exit.own_lane(self) -> Int { sides.along(@slot.side, @from) }
pub fn Exit.depth(self, frame: Rect) -> Int { sides.depth(@slot.side, frame, @from) }

// How far the leader goes along the side, inside the frame and in the gutter.
pub fn Exit.sideways(self) -> Int { (@lane - @own_lane()).abs() + (@slot.center - @lane).abs() }

// Each exit leaves from its own position, by a lane inside the frame, for one of the slots.
pub spec fn lead_out(frame: Rect, positions: [Position], assigned: [Slot], exits: [Exit]) -> Bool {
  exits.size == positions.size and have_own_slots(exits) and every i, exit in exits {
    exit.from == positions[i] and is_inside(frame, exit) and assigned.has(exit.slot)
  }
}

pub spec fn is_inside(frame: Rect, exit: Exit) -> Bool {
  is_within(frame, exit.from)
    and sides.spans(exit.slot.side, frame, exit.lane)
    and sides.spans(exit.slot.side, frame, exit.slot.center)
}

// The spot is on the exit's sidestep, or on its lane as far as just outside the frame.
pub spec fn Exit.covers(self, frame: Rect, spot: Spot) -> Bool {
  (along, depth) = sides.seen_from(@slot.side, frame, spot)
  own_depth = sides.depth_of(@slot.side, frame, @from)
  (depth == own_depth and is_between(along, @own_lane(), @lane))
    or (along == @lane and -1 <= depth <= own_depth)
}

// The exits have no spot in common, unless both start there.
pub spec fn are_clear(frame: Rect, a: Exit, b: Exit) -> Bool {
  opaque
  every spot: Spot {
    if a.covers(frame, spot) and b.covers(frame, spot) { spot.is_at(a.from) and spot.is_at(b.from) }
  }
}

pub spec fn are_all_clear(frame: Rect, exits: [Exit]) -> Bool {
  every i, exit in exits {
    every j, other in exits { i == j or are_clear(frame, exit, other) }
  }
}

pub spec fn is_clear_of_others(frame: Rect, exits: [Exit], index: Int) -> Bool {
  0 <= index < exits.size and every i, other in exits {
    i == index or (are_clear(frame, exits[index], other) and are_clear(frame, other, exits[index]))
  }
}

// Exits like these can all be joined to their slots without crossing.
pub spec fn are_untangled(frame: Rect, exits: [Exit]) -> Bool {
  are_all_clear(frame, exits) and every side: Side { slots_follow_lanes(exits, side) }
}

// The same, for an exit and one segment.
pub spec fn Exit.avoids(self, frame: Rect, obstacle: Segment) -> Bool {
  opaque
  every spot: Spot {
    if @covers(frame, spot) and spot.is_in_box(obstacle) {
      spot.is_at(@from) and obstacle.from == @from
    }
  }
}

pub spec fn are_upright(segments: [Segment]) -> Bool {
  every segment in segments {
    segment.from.x == segment.to.x or segment.from.y == segment.to.y
  }
}

// Whatever avoids all of the segments is clear of this exit.
pub spec fn Exit.is_among(self, frame: Rect, segments: [Segment]) -> Bool {
  segments.has(@run(frame)) and (@lane == @own_lane() or segments.has(@sidestep(frame)))
}

// From the point to its lane. It has no length if the point uses its own.
fn Exit.sidestep(self, frame: Rect) -> Segment {
  Segment { from: @from, to: sides.position_at(@slot.side, frame, @lane, @depth(frame)) }
}

// Along the lane to just outside the frame, so that it has a direction even for a point on the
// edge.
fn Exit.run(self, frame: Rect) -> Segment {
  Segment { from: @sidestep(frame).to, to: sides.position_at(@slot.side, frame, @lane, -1) }
}

// This has the same bounding box as the sidestep and the run together.
pub fn Exit.diagonal(self, frame: Rect) -> Segment { Segment { ..@run(frame), from: @from } }

// Whether two exits are anywhere less than this far apart, in both x and y.
pub fn Exit.comes_within(self, frame: Rect, other: Exit, distance: Int) -> Bool {
  if @diagonal(frame).box_distance(other.diagonal(frame)) >= distance { return false }
  [@sidestep(frame), @run(frame)].any(piece => {
    min(piece.box_distance(other.sidestep(frame)), piece.box_distance(other.run(frame))) < distance
  })
}

pub fn Exit.add_segments(self, frame: Rect, edit segments: List<Segment>) {
  claim @is_among(frame, segments) and every segment in old segments { segments.has(segment) }
  claim if are_upright(old segments) { are_upright(segments) }
  claim if @lane == @own_lane() {
    every segment in segments { (old segments).has(segment) or segment == @run(frame) }
  }

  if @lane != @own_lane() { segments.push(@sidestep(frame)) }
  segments.push(@run(frame))
}

// Whether this keeps its distance from a horizontal or vertical piece of another leader.
pub fn Exit.is_clear_of(self, frame: Rect, obstacle: Segment, clearance: Int) -> Bool {
  claim if result and clearance >= 1 and are_upright([obstacle]) { @avoids(frame, obstacle) }
  claim if clearance == 1 and @goes_past(frame, spot_of(obstacle.from), spot_of(obstacle.to)) {
    result
  }

  run = @run(frame)
  shares_start = obstacle.from == @from
  if shares_start and @lane == @own_lane() { return not run.crosses(obstacle) }
  if run.box_distance(obstacle) < clearance { return false }

  sidestep = @sidestep(frame)
  if shares_start { return not sidestep.crosses(obstacle) }

  // The point itself may be too close already. Then it's enough not to get closer.
  start_distance = dot(@from).box_distance(obstacle)
  start_distance > 0 and sidestep.box_distance(obstacle) >= min(clearance, start_distance)
}

// The exit uses its own lane, and that doesn't touch the box with these two corners.
pub spec fn Exit.goes_past(self, frame: Rect, a: Spot, b: Spot) -> Bool {
  (x, y) = (@from.x, @from.y)
  mouth = @mouth(frame)
  @lane == @own_lane()
    and (max(x, mouth.x) < min(a.x, b.x)
      or min(x, mouth.x) > max(a.x, b.x)
      or max(y, mouth.y) < min(a.y, b.y)
      or min(y, mouth.y) > max(a.y, b.y))
}

// Where the lane has just left the frame.
spec fn Exit.mouth(self, frame: Rect) -> Spot { sides.spot_at(@slot.side, frame, @lane, -1) }

pub fn dot(position: Position) -> Segment { Segment { from: position, to: position } }

// Whether one exit keeps `spacing` from all the others.
pub fn is_clear(frame: Rect, exits: [Exit], index: Int, spacing: Int) -> Bool {
  proved require 0 <= index < exits.size and spacing >= 1
  claim if result { is_clear_of_others(frame, exits, index) }

  // Most exits are nowhere near, which is quick to see.
  reach = exits[index].diagonal(frame)
  var obstacles = List<Segment>()
  for other, exit in exits {
    invariant are_upright(obstacles)
    invariant every i in 0..other {
      i == index or exits[i].is_among(frame, obstacles) or are_remote(frame, exits[index], exits[i])
    }

    if other != index and reach.box_distance(exit.diagonal(frame)) < spacing {
      exit.add_segments(frame, edit obstacles)
    }
  }

  avoids_all = obstacles.all(obstacle => exits[index].is_clear_of(frame, obstacle, spacing))
  prove every i, other in exits {
    if avoids_all and i != index {
      are_clear(frame, exits[index], other) and are_clear(frame, other, exits[index])
    }
  } by {
    if are_remote(frame, exits[index], other) {
      remote_exits_are_clear(frame, exits[index], other)
    } else {
      avoiding_segments_is_enough(frame, exits[index], other, obstacles)
    }
  }

  avoids_all
}

// Returns an exit for each position, or none if one of them is boxed in. Between them they use the
// assigned slots, and on each side the lanes are in the same order as the slots. `ways` may
// give the first positions' earlier ways out, to fall back on.
pub fn find(
  frame: Rect,
  positions: [Position],
  assigned: [Slot],
  spacing: Int,
  ways: [Way] = [],
) -> List<Exit>? {
  require assigned.size == positions.size, spacing >= 1
  proved require every position in positions { is_within(frame, position) }
  proved require every slot in assigned { sides.spans(slot.side, frame, slot.center) }
  proved require assigned.all_distinct(slot => slot)
  claim if result is some(exits) { lead_out(frame, positions, assigned, exits) }
  claim if result is some(exits) { are_untangled(frame, exits) }
  claim if are_scattered(positions) { result is not none }

  var direct = List.filled_by(positions.size, i => Exit.direct(positions[i], assigned[i]))
  separate_sides(frame, edit direct)

  // Then only points that are in line can be in each other's way.
  prove if are_scattered(positions) { all_go_straight(frame, direct) }

  var exits =
    try (space_lanes(frame, direct, spacing) else keep_lanes(frame, positions, assigned, ways))
  for done, side in Side.all {
    invariant lead_out(frame, positions, assigned, exits) and are_all_clear(frame, exits)
    invariant every sorted: Side {
      if Int(sorted) < done { slots_follow_lanes(exits, sorted) }
    }

    spec earlier = exits
    sort_slots(edit exits, side)
    proof same_lanes_stay_clear(frame, earlier, exits)
  }

  exits
}

// Returns exits that keep to the earlier ways, with any others going straight out, if all are
// clear.
pub fn keep_lanes(
  frame: Rect,
  positions: [Position],
  assigned: [Slot],
  ways: [Way],
) -> List<Exit>? {
  proved require assigned.size == positions.size and assigned.all_distinct(slot => slot)
  proved require every position in positions { is_within(frame, position) }
  proved require every slot in assigned { sides.spans(slot.side, frame, slot.center) }
  claim if result is some(exits) { lead_out(frame, positions, assigned, exits) }
  claim if result is some(exits) { are_all_clear(frame, exits) }

  exits = List.filled_by(positions.size, i => {
    direct = Exit.direct(positions[i], assigned[i])
    if ways.get(i) is some(way) and way.side == direct.slot.side {
      Exit { ..direct, lane: way.lane }
    } else {
      direct
    }
  })

  for i in reverse 0..exits.size {
    if not (frame.contains(exits[i].sidestep(frame).to) and is_clear(frame, exits, i, 1)) {
      return none
    }
  }

  exits
}

// Puts one side's slots in the order of its lanes.
fn sort_slots(edit exits: [Exit], side: Side) {
  proved require have_own_slots(exits)
  claim every i, exit in exits { has_same_lane(exit, (old exits)[i]) }
  claim take_slots_from(exits, old exits) and have_own_slots(exits)
  claim slots_follow_lanes(exits, side)
  claim every i, exit in exits {
    if exit.slot.side != side { exit == (old exits)[i] }
  }

  members = in_lane_order(exits, side)
  centers = members.map(i => exits[i].slot.center).sorted()

  prove centers.all_distinct(center => center)
  for at, i in members {
    invariant every j, exit in exits {
      if exit.slot.side != side { exit == (old exits)[j] }
    }

    invariant every k in 0..at { exits[members[k]].slot.center == centers[k] }
    invariant take_slots_from(exits, old exits)

    exits[i].slot.center = centers[at]
  }
}

pub spec fn slots_follow_lanes(exits: [Exit], side: Side) -> Bool {
  every a in exits {
    every b in exits {
      if a.slot.side == side and b.slot.side == side and a.lane < b.lane {
        a.slot.center <= b.slot.center
      }
    }
  }
}

pub spec fn have_own_slots(exits: [Exit]) -> Bool {
  every i, exit in exits {
    every j in 0..i { exit.slot != exits[j].slot }
  }
}

pub spec fn take_slots_from(exits: [Exit], earlier: [Exit]) -> Bool {
  every exit in exits {
    any other in earlier { other.slot == exit.slot }
  }
}

// The exits leave from the same positions as the earlier ones, for slots that those had.
pub spec fn are_rerouted(frame: Rect, exits: [Exit], earlier: [Exit]) -> Bool {
  exits.size == earlier.size
    and take_slots_from(exits, earlier)
    and have_own_slots(exits)
    and every i, exit in exits { exit.from == earlier[i].from and is_inside(frame, exit) }
}

// Returns the indexes of one side's exits.
pub fn in_lane_order(exits: [Exit], side: Side) -> List<Int> {
  claim every i in result { 0 <= i < exits.size and exits[i].slot.side == side }
  claim every i, exit in exits {
    if exit.slot.side == side { result.has(i) }
  }

  claim result.all_distinct(i => i)
  claim every b in 0..result.size {
    every a in 0..b { exits[result[a]].lane <= exits[result[b]].lane }
  }

  indexes(exits).filter(i => exits[i].slot.side == side).sorted_by(i => exits[i].lane)
}

fn indexes(exits: [Exit]) -> List<Int> { List.filled_by(exits.size, i => Int(i)) }

// Exchanges slots until no two direct exits to different sides cross. Each exchange lowers the
// points' total depth from their sides, so this always ends.
fn separate_sides(frame: Rect, edit exits: [Exit]) {
  proved require every exit in exits { is_inside(frame, exit) }
  proved require have_own_slots(exits) and are_direct(exits)
  claim are_rerouted(frame, exits, old exits) and are_direct(exits)
  claim every i in 0..exits.size { is_parted_from_first(frame, exits, i, i) }

  var is_settled = false
  while not is_settled {
    decreases total_depth(frame, exits) + (if is_settled { 0 } else { 1 })
    invariant are_rerouted(frame, exits, old exits) and are_direct(exits)

    is_settled = true
    spec before = total_depth(frame, exits)
    for i in 0..exits.size {
      invariant if is_settled {
        every k in 0..i { is_parted_from_first(frame, exits, k, k) }
      }

      for j in 0..i {
        invariant are_rerouted(frame, exits, old exits) and are_direct(exits)
        invariant total_depth(frame, exits) + (if is_settled { 0 } else { 1 }) <= before
        invariant if is_settled {
          every k in 0..i { is_parted_from_first(frame, exits, k, k) }
        }

        invariant if is_settled { is_parted_from_first(frame, exits, i, j) }

        (a, b) = (exits[i], exits[j])
        if a.slot.side != b.slot.side and a.run(frame).crosses(b.run(frame)) {
          proof exchange_lowers_depth(frame, a, b)
          exits[i] = Exit.direct(a.from, b.slot)
          exits[j] = Exit.direct(b.from, a.slot)
          is_settled = false
        }
      }
    }
  }
}

// Generous sidesteps can box in a later point, which tight ones would have let out. So the points
// around it give up their spacing, and the rest of the figure keeps it.
fn space_lanes(frame: Rect, direct: [Exit], spacing: Int) -> List<Exit>? {
  proved require every exit in direct { is_inside(frame, exit) }
  claim if result is some(chosen) { differ_in_lanes(frame, chosen, direct) }
  claim if result is some(chosen) { are_all_clear(frame, chosen) }
  claim if all_go_straight(frame, direct) { result is not none }

  var spacings = List.filled(direct.size, spacing)
  var attempt = choose_lanes(frame, direct, spacings)
  if attempt is :boxed_in(_)
      and choose_lanes(frame, direct, List.filled(direct.size, 1)) is :boxed_in(_) {
    return none
  }

  loop {
    decreases spacings.count(each => each > 1)

    match attempt {
      :chosen(exits) => return exits
      :boxed_in(spot) => tighten_around(spot, direct, edit spacings)
    }

    attempt = choose_lanes(frame, direct, spacings)
  }
}

// Takes the spacing from the points near a spot. It reaches farther once those have none left.
fn tighten_around(spot: Position, exits: [Exit], edit spacings: List<Int>) {
  proved require spacings.size == exits.size
  claim spacings.size == exits.size
  claim spacings.count(each => each > 1) < (old spacings).count(each => each > 1)

  distances = exits.map(exit => exit.from.distance_to(spot))
  nearest = indexes(exits).filter(i => spacings[i] > 1).min_by(i => distances[i])
    else panic("no point is boxed in when they're all tight")

  reach = 2 * distances[nearest] + spacings[nearest]
  for i, distance in distances {
    if distance <= reach { spacings[i] = 1 }
  }
}

type Attempt = chosen(List<Exit>) | boxed_in(Position)

// The shallowest points choose first, since their leaders can't be in the way of a deeper point's
// sidestep toward the same side.
fn choose_lanes(frame: Rect, take exits: List<Exit>, spacings: [Int]) -> Attempt {
  proved require spacings.size == exits.size and every exit in exits { is_inside(frame, exit) }
  claim if result is :chosen(chosen) { differ_in_lanes(frame, chosen, old exits) }
  claim if result is :chosen(chosen) { are_all_clear(frame, chosen) }
  claim if spacings.all(spacing => spacing == 1) and all_go_straight(frame, old exits) {
    result is :chosen(_)
  }

  spec is_easy = spacings.all(spacing => spacing == 1) and all_go_straight(frame, exits)
  order = indexes(exits).sorted_by(i => exits[i].depth(frame))
  prove order.all_distinct(i => i) and every i in 0..exits.size { order.has(i) }
  for turn, i in order {
    invariant if is_easy {
      every k, exit in exits { exit == (old exits)[k] }
    }

    invariant every a in 0..turn {
      every b in 0..turn { a == b or are_clear(frame, exits[order[a]], exits[order[b]]) }
    }

    var obstacles = List<Segment>()
    for at, j in order[..turn] {
      invariant if is_easy { exits[i].passes_all(frame, obstacles) }
      invariant every k in 0..at { exits[order[k]].is_among(frame, obstacles) }

      exits[j].add_segments(frame, edit obstacles)
    }

    for j in order[turn + 1..] {
      invariant if is_easy { exits[i].passes_all(frame, obstacles) }
      invariant are_upright(obstacles)
      invariant every k in 0..turn { exits[order[k]].is_among(frame, obstacles) }

      // Taking a lane across another side's exit could shut it in, but one of this side's can step
      // around.
      is_same_side = exits[j].slot.side == exits[i].slot.side
      obstacles.push(if is_same_side { dot(exits[j].from) } else { exits[j].run(frame) })
    }

    exits[i].lane =
      roomiest_lane(frame, exits[i], obstacles, spacings[i]) else return :boxed_in(exits[i].from)

    prove every k in 0..turn {
      are_clear(frame, exits[i], exits[order[k]]) and are_clear(frame, exits[order[k]], exits[i])
    } by {
      avoiding_segments_is_enough(frame, exits[i], exits[order[k]], obstacles)
    }
  }

  :chosen(exits)
}

// Halves the clearance until there's a lane that has it.
fn roomiest_lane(frame: Rect, direct: Exit, obstacles: [Segment], spacing: Int) -> Int? {
  claim if result is some(lane) and is_inside(frame, direct) {
    sides.spans(direct.slot.side, frame, lane)
  }

  claim if result is some(lane) and are_upright(obstacles) {
    every obstacle in obstacles { Exit { ..direct, lane }.avoids(frame, obstacle) }
  }

  claim if spacing == 1 and direct.passes_all(frame, obstacles) { result == direct.lane }

  var clearance = spacing
  while clearance >= 1 {
    invariant if spacing == 1 and direct.passes_all(frame, obstacles) { clearance == 1 }

    if nearest_lane(frame, direct, obstacles, clearance) is some(lane) { return lane }
    clearance /= 2
  }

  none
}

// Returns the nearest lane for one more exit that keeps `clearance` from the others.
pub fn lane_past(frame: Rect, others: [Exit], direct: Exit, clearance: Int) -> Int? {
  var obstacles = List<Segment>()
  for other in others { other.add_segments(frame, edit obstacles) }
  nearest_lane(frame, direct, obstacles, clearance)
}

fn nearest_lane(frame: Rect, direct: Exit, obstacles: [Segment], clearance: Int) -> Int? {
  claim if result is some(lane) and is_inside(frame, direct) {
    sides.spans(direct.slot.side, frame, lane)
  }

  claim if result is some(lane) and clearance >= 1 and are_upright(obstacles) {
    every obstacle in obstacles { Exit { ..direct, lane }.avoids(frame, obstacle) }
  }

  claim if clearance == 1 and direct.passes_all(frame, obstacles) { result == direct.lane }

  own = direct.lane
  if obstacles.all(obstacle => direct.is_clear_of(frame, obstacle, clearance)) { return own }

  // The stretches of the side that are hidden from this depth.
  side = direct.slot.side
  var hidden = List<(Int, Int)>()
  for obstacle in obstacles {
    depth = min(sides.depth(side, frame, obstacle.from), sides.depth(side, frame, obstacle.to))
    if depth >= direct.depth(frame) + clearance { continue }
    (a, b) = (sides.along(side, obstacle.from), sides.along(side, obstacle.to))
    hidden.push((min(a, b) - clearance, max(a, b) + clearance))
  }

  before = -first_free(-own, hidden.map(((low, high)) => (-high, -low)))
  after = first_free(own, hidden)
  for lane in if own - before < after - own { [before, after] } else { [after, before] } {
    exit = Exit { ..direct, lane }
    if frame.contains(exit.sidestep(frame).to)
        and obstacles.all(obstacle => exit.is_clear_of(frame, obstacle, clearance)) {
      return lane
    }
  }

  none
}

// Returns the least number from `start` on that isn't strictly between the ends of any stretch.
fn first_free(start: Int, take stretches: List<(Int, Int)>) -> Int {
  stretches.sort_by_int(((low, _)) => low)
  var free = start
  for (low, high) in stretches {
    if low < free { free = max(free, high) }
  }

  free
}
