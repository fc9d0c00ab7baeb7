// Searches for lanes by which right-angled leaders can leave the picture without crossing.
//
// A leader usually leaves by its own lane. But points in a row can't all use the same lane, so the
// deeper ones first step sideways to a free one.
part proofs/lanes

import ./exits {
  Exit, Way, are_all_clear, are_clear, are_exits_for, are_rerouted, are_untangled, are_upright,
  avoiding_segments_is_enough, have_own_slots, in_lane_order, is_inside, keeps_spacing,
  slots_follow_lanes, take_slots_from,
}
import ./figure { Side }
import ./geometry { Position, Rect, Segment, are_scattered, dot, is_within }
import ./sides
import ./slots { Slot }

// Returns an exit for each position, or none if one of them is boxed in. Between them they use the
// assigned slots, and on each side the lanes are in the same order as the slots. `ways` may
// give the first positions' earlier ways out, to fall back on.
pub fn find(
  frame: Rect,
  positions: [Position],
  assigned: [Slot],
  spacing: Int,
  ways: [Way] = [],
) -> List<Exit>? {
  require assigned.size == positions.size, spacing >= 1
  proved require every position in positions { is_within(frame, position) }
  proved require every slot in assigned { sides.spans(slot.side, frame, slot.center) }
  proved require assigned.all_distinct(slot => slot)
  claim if result is some(exits) { are_exits_for(frame, positions, assigned, exits) }
  claim if result is some(exits) { are_untangled(frame, exits) }
  claim if are_scattered(positions) { result is not none }

  var direct = List.filled_by(positions.size, i => Exit.direct(positions[i], assigned[i]))
  separate_sides(frame, edit direct)

  // Then only points that are in line can be in each other's way.
  prove if are_scattered(positions) { all_go_straight(frame, direct) }

  var exits =
    try (space_lanes(frame, direct, spacing) else keep_lanes(frame, positions, assigned, ways))
  for done, side in Side.all {
    invariant are_exits_for(frame, positions, assigned, exits) and are_all_clear(frame, exits)
    invariant every sorted: Side {
      if Int(sorted) < done { slots_follow_lanes(exits, sorted) }
    }

    spec earlier = exits
    sort_slots(edit exits, side)
    proof same_lanes_stay_clear(frame, earlier, exits)
  }

  exits
}

// Returns exits that keep to the earlier ways, with any others going straight out, if all are
// clear.
pub fn keep_lanes(
  frame: Rect,
  positions: [Position],
  assigned: [Slot],
  ways: [Way],
) -> List<Exit>? {
  proved require assigned.size == positions.size and assigned.all_distinct(slot => slot)
  proved require every position in positions { is_within(frame, position) }
  proved require every slot in assigned { sides.spans(slot.side, frame, slot.center) }
  claim if result is some(exits) { are_exits_for(frame, positions, assigned, exits) }
  claim if result is some(exits) { are_all_clear(frame, exits) }

  exits = List.filled_by(positions.size, i => {
    direct = Exit.direct(positions[i], assigned[i])
    if ways.get(i) is some(way) and way.side == direct.slot.side {
      Exit { ..direct, lane: way.lane }
    } else {
      direct
    }
  })

  for i in reverse 0..exits.size {
    if not (frame.contains(exits[i].sidestep(frame).to) and keeps_spacing(frame, exits, i, 1)) {
      return none
    }
  }

  exits
}

// Puts one side's slots in the order of its lanes.
fn sort_slots(edit exits: [Exit], side: Side) {
  proved require have_own_slots(exits)
  claim every i, exit in exits { has_same_lane(exit, (old exits)[i]) }
  claim take_slots_from(exits, old exits) and have_own_slots(exits)
  claim slots_follow_lanes(exits, side)
  claim every i, exit in exits {
    if exit.slot.side != side { exit == (old exits)[i] }
  }

  members = in_lane_order(exits, side)
  centers = members.map(i => exits[i].slot.center).sorted()

  prove centers.all_distinct(center => center)
  for at, i in members {
    invariant every j, exit in exits {
      if exit.slot.side != side { exit == (old exits)[j] }
    }

    invariant every k in 0..at { exits[members[k]].slot.center == centers[k] }
    invariant take_slots_from(exits, old exits)

    exits[i].slot.center = centers[at]
  }
}

fn indexes(exits: [Exit]) -> List<Int> { List.filled_by(exits.size, i => Int(i)) }

// Exchanges slots until no two direct exits to different sides cross. Each exchange lowers the
// points' total depth from their sides, so this always ends.
fn separate_sides(frame: Rect, edit exits: [Exit]) {
  proved require every exit in exits { is_inside(frame, exit) }
  proved require have_own_slots(exits) and are_direct(exits)
  claim are_rerouted(frame, exits, old exits) and are_direct(exits)
  claim every i in 0..exits.size { is_parted_from_first(frame, exits, i, i) }

  var is_settled = false
  while not is_settled {
    decreases total_depth(frame, exits) + (if is_settled { 0 } else { 1 })
    invariant are_rerouted(frame, exits, old exits) and are_direct(exits)

    is_settled = true
    spec before = total_depth(frame, exits)
    for i in 0..exits.size {
      invariant if is_settled {
        every k in 0..i { is_parted_from_first(frame, exits, k, k) }
      }

      for j in 0..i {
        invariant are_rerouted(frame, exits, old exits) and are_direct(exits)
        invariant total_depth(frame, exits) + (if is_settled { 0 } else { 1 }) <= before
        invariant if is_settled {
          every k in 0..i { is_parted_from_first(frame, exits, k, k) }
        }

        invariant if is_settled { is_parted_from_first(frame, exits, i, j) }

        (a, b) = (exits[i], exits[j])
        if a.slot.side != b.slot.side and a.run(frame).crosses(b.run(frame)) {
          proof exchange_lowers_depth(frame, a, b)
          exits[i] = Exit.direct(a.from, b.slot)
          exits[j] = Exit.direct(b.from, a.slot)
          is_settled = false
        }
      }
    }
  }
}

// Generous sidesteps can box in a later point, which tight ones would have let out. So the points
// around it give up their spacing, and the rest of the figure keeps it.
fn space_lanes(frame: Rect, direct: [Exit], spacing: Int) -> List<Exit>? {
  proved require every exit in direct { is_inside(frame, exit) }
  claim if result is some(chosen) { differ_in_lanes(frame, chosen, direct) }
  claim if result is some(chosen) { are_all_clear(frame, chosen) }
  claim if all_go_straight(frame, direct) { result is not none }

  var spacings = List.filled(direct.size, spacing)
  var attempt = choose_lanes(frame, direct, spacings)
  if attempt is :boxed_in(_)
      and choose_lanes(frame, direct, List.filled(direct.size, 1)) is :boxed_in(_) {
    return none
  }

  loop {
    decreases spacings.count(each => each > 1)

    match attempt {
      :chosen(exits) => return exits
      :boxed_in(spot) => tighten_around(spot, direct, edit spacings)
    }

    attempt = choose_lanes(frame, direct, spacings)
  }
}

// Takes the spacing from the points near a spot. It reaches farther once those have none left.
fn tighten_around(spot: Position, exits: [Exit], edit spacings: List<Int>) {
  proved require spacings.size == exits.size
  claim spacings.size == exits.size
  claim spacings.count(each => each > 1) < (old spacings).count(each => each > 1)

  distances = exits.map(exit => exit.from.distance_to(spot))
  nearest = indexes(exits).filter(i => spacings[i] > 1).min_by(i => distances[i])
    else panic("no point is boxed in when they're all tight")

  reach = 2 * distances[nearest] + spacings[nearest]
  for i, distance in distances {
    if distance <= reach { spacings[i] = 1 }
  }
}

type Attempt = chosen(List<Exit>) | boxed_in(Position)

// The shallowest points choose first, since their leaders can't be in the way of a deeper point's
// sidestep toward the same side.
fn choose_lanes(frame: Rect, take exits: List<Exit>, spacings: [Int]) -> Attempt {
  proved require spacings.size == exits.size and every exit in exits { is_inside(frame, exit) }
  claim if result is :chosen(chosen) { differ_in_lanes(frame, chosen, old exits) }
  claim if result is :chosen(chosen) { are_all_clear(frame, chosen) }
  claim if spacings.all(spacing => spacing == 1) and all_go_straight(frame, old exits) {
    result is :chosen(_)
  }

  spec is_easy = spacings.all(spacing => spacing == 1) and all_go_straight(frame, exits)
  order = indexes(exits).sorted_by(i => exits[i].depth(frame))
  prove order.all_distinct(i => i) and every i in 0..exits.size { order.has(i) }
  for turn, i in order {
    invariant if is_easy {
      every k, exit in exits { exit == (old exits)[k] }
    }

    invariant every a in 0..turn {
      every b in 0..turn { a == b or are_clear(frame, exits[order[a]], exits[order[b]]) }
    }

    var obstacles = List<Segment>()
    for at, j in order[..turn] {
      invariant if is_easy { exits[i].passes_all(frame, obstacles) }
      invariant every k in 0..at { exits[order[k]].is_among(frame, obstacles) }

      exits[j].add_segments(frame, edit obstacles)
    }

    for j in order[turn + 1..] {
      invariant if is_easy { exits[i].passes_all(frame, obstacles) }
      invariant are_upright(obstacles)
      invariant every k in 0..turn { exits[order[k]].is_among(frame, obstacles) }

      // Taking a lane across another side's exit could shut it in, but one of this side's can step
      // around.
      is_same_side = exits[j].slot.side == exits[i].slot.side
      obstacles.push(if is_same_side { dot(exits[j].from) } else { exits[j].run(frame) })
    }

    exits[i].lane =
      roomiest_lane(frame, exits[i], obstacles, spacings[i]) else return :boxed_in(exits[i].from)

    prove every k in 0..turn {
      are_clear(frame, exits[i], exits[order[k]]) and are_clear(frame, exits[order[k]], exits[i])
    } by {
      avoiding_segments_is_enough(frame, exits[i], exits[order[k]], obstacles)
    }
  }

  :chosen(exits)
}

// Halves the clearance until there's a lane that has it.
fn roomiest_lane(frame: Rect, direct: Exit, obstacles: [Segment], spacing: Int) -> Int? {
  claim if result is some(lane) and is_inside(frame, direct) {
    sides.spans(direct.slot.side, frame, lane)
  }

  claim if result is some(lane) and are_upright(obstacles) {
    every obstacle in obstacles { Exit { ..direct, lane }.avoids(frame, obstacle) }
  }

  claim if spacing == 1 and direct.passes_all(frame, obstacles) { result == direct.lane }

  var clearance = spacing
  while clearance >= 1 {
    invariant if spacing == 1 and direct.passes_all(frame, obstacles) { clearance == 1 }

    if nearest_lane(frame, direct, obstacles, clearance) is some(lane) { return lane }
    clearance /= 2
  }

  none
}

// Returns the nearest lane for one more exit that keeps `clearance` from the others.
pub fn lane_past(frame: Rect, others: [Exit], direct: Exit, clearance: Int) -> Int? {
  var obstacles = List<Segment>()
  for other in others { other.add_segments(frame, edit obstacles) }
  nearest_lane(frame, direct, obstacles, clearance)
}

fn nearest_lane(frame: Rect, direct: Exit, obstacles: [Segment], clearance: Int) -> Int? {
  claim if result is some(lane) and is_inside(frame, direct) {
    sides.spans(direct.slot.side, frame, lane)
  }

  claim if result is some(lane) and clearance >= 1 and are_upright(obstacles) {
    every obstacle in obstacles { Exit { ..direct, lane }.avoids(frame, obstacle) }
  }

  claim if clearance == 1 and direct.passes_all(frame, obstacles) { result == direct.lane }

  own = direct.lane
  if obstacles.all(obstacle => direct.is_clear_of(frame, obstacle, clearance)) { return own }

  // The stretches of the side that are hidden from this depth.
  side = direct.slot.side
  var hidden = List<(Int, Int)>()
  for obstacle in obstacles {
    depth = min(sides.depth(side, frame, obstacle.from), sides.depth(side, frame, obstacle.to))
    if depth >= direct.depth(frame) + clearance { continue }
    (a, b) = (sides.along(side, obstacle.from), sides.along(side, obstacle.to))
    hidden.push((min(a, b) - clearance, max(a, b) + clearance))
  }

  before = -first_free(-own, hidden.map(((low, high)) => (-high, -low)))
  after = first_free(own, hidden)
  for lane in if own - before < after - own { [before, after] } else { [after, before] } {
    exit = Exit { ..direct, lane }
    if frame.contains(exit.sidestep(frame).to)
        and obstacles.all(obstacle => exit.is_clear_of(frame, obstacle, clearance)) {
      return lane
    }
  }

  none
}

// Returns the least number from `start` on that isn't strictly between the ends of any stretch.
fn first_free(start: Int, take stretches: List<(Int, Int)>) -> Int {
  stretches.sort_by_int(((low, _)) => low)
  var free = start
  for (low, high) in stretches {
    if low < free { free = max(free, high) }
  }

  free
}
