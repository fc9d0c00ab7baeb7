// Finds right-angled ways out of the picture that don't cross.
//
// A leader leaves by a lane, which is a line at right angles to its side. That's usually the line
// through its point. But points in a row can't all use the same lane, so the deeper ones first step
// sideways to a free one.
import ./figure { Side }
import ./geometry { Position, Rect, Segment }
import ./sides
import ./slots { Slot }

// `lane` is a coordinate along the slot's side.
pub data Exit { from: Position, slot: Slot, lane: Int }

pub fn Exit.direct(from: Position, slot: Slot) -> Exit {
  Exit { from, slot, lane: sides.along(slot.side, from) }
}

pub fn Exit.own_lane(self) -> Int { sides.along(@slot.side, @from) }
pub fn Exit.depth(self, frame: Rect) -> Int { sides.depth(@slot.side, frame, @from) }

// From the point to its lane. It has no length if the point uses its own.
fn Exit.sidestep(self, frame: Rect) -> Segment {
  Segment { from: @from, to: sides.position_at(@slot.side, frame, @lane, @depth(frame)) }
}

// Along the lane to just outside the frame, so that it has a direction even for a point on the
// edge.
fn Exit.run(self, frame: Rect) -> Segment {
  Segment { from: @sidestep(frame).to, to: sides.position_at(@slot.side, frame, @lane, -1) }
}

pub fn Exit.add_segments(self, frame: Rect, edit segments: List<Segment>) {
  if @lane != @own_lane() { segments.push(@sidestep(frame)) }
  segments.push(@run(frame))
}

// Whether this keeps its distance from a horizontal or vertical piece of another leader.
pub fn Exit.is_clear_of(self, frame: Rect, obstacle: Segment, clearance: Int) -> Bool {
  run = @run(frame)
  shares_start = obstacle.from == @from
  if shares_start and @lane == @own_lane() { return not run.crosses(obstacle) }
  if run.box_distance(obstacle) < clearance { return false }

  sidestep = @sidestep(frame)
  if shares_start { return not sidestep.crosses(obstacle) }

  // The point itself may be too close already. Then it's enough not to get closer.
  start_distance = dot(@from).box_distance(obstacle)
  start_distance > 0 and sidestep.box_distance(obstacle) >= min(clearance, start_distance)
}

fn dot(position: Position) -> Segment { Segment { from: position, to: position } }

// Returns an exit for each position, or none if one of them is boxed in. Between them they use the
// assigned slots, and on each side the lanes are in the same order as the slots.
pub fn find(frame: Rect, positions: [Position], assigned: [Slot], spacing: Int) -> List<Exit>? {
  require assigned.size == positions.size, spacing >= 1

  var direct = List.filled_by(positions.size, i => Exit.direct(positions[i], assigned[i]))
  separate_sides(frame, edit direct)

  // Generous sidesteps can box in a later point, which tight ones would have let out.
  var exits = try (choose_lanes(frame, direct, spacing) else choose_lanes(frame, direct, 1))
  for side in Side.all {
    members = in_lane_order(exits, side)
    centers = members.map(i => exits[i].slot.center).sorted()
    for at, i in members { exits[i].slot.center = centers[at] }
  }

  exits
}

// Returns the indexes of one side's exits.
pub fn in_lane_order(exits: [Exit], side: Side) -> List<Int> {
  indexes(exits).filter(i => exits[i].slot.side == side).sorted_by(i => exits[i].lane)
}

fn indexes(exits: [Exit]) -> List<Int> { List.filled_by(exits.size, i => Int(i)) }

// Exchanges slots until no two direct exits to different sides cross. Each exchange lowers the
// points' total depth from their sides, so this always ends.
fn separate_sides(frame: Rect, edit exits: [Exit]) {
  var is_settled = false
  while not is_settled {
    is_settled = true
    for i in 0..exits.size {
      for j in 0..i {
        (a, b) = (exits[i], exits[j])
        if a.slot.side != b.slot.side and a.run(frame).crosses(b.run(frame)) {
          exits[i] = Exit.direct(a.from, b.slot)
          exits[j] = Exit.direct(b.from, a.slot)
          is_settled = false
        }
      }
    }
  }
}

// The shallowest points choose first, since their leaders can't be in the way of a deeper point's
// sidestep toward the same side.
fn choose_lanes(frame: Rect, take exits: List<Exit>, spacing: Int) -> List<Exit>? {
  order = indexes(exits).sorted_by(i => exits[i].depth(frame))
  for turn, i in order {
    var obstacles = List<Segment>()
    for j in order[..turn] { exits[j].add_segments(frame, edit obstacles) }
    for j in order[turn + 1..] {
      // Taking a lane across another side's exit could shut it in, but one of this side's can step
      // around.
      is_same_side = exits[j].slot.side == exits[i].slot.side
      obstacles.push(if is_same_side { dot(exits[j].from) } else { exits[j].run(frame) })
    }

    exits[i].lane = try roomiest_lane(frame, exits[i], obstacles, spacing)
  }

  exits
}

// Halves the clearance until there's a lane that has it.
fn roomiest_lane(frame: Rect, direct: Exit, obstacles: [Segment], spacing: Int) -> Int? {
  var clearance = spacing
  while clearance >= 1 {
    if nearest_lane(frame, direct, obstacles, clearance) is some(lane) { return lane }
    clearance /= 2
  }

  none
}

fn nearest_lane(frame: Rect, direct: Exit, obstacles: [Segment], clearance: Int) -> Int? {
  own = direct.lane
  if obstacles.all(obstacle => direct.is_clear_of(frame, obstacle, clearance)) { return own }

  // The stretches of the side that are hidden from this depth.
  side = direct.slot.side
  var hidden = List<(Int, Int)>()
  for obstacle in obstacles {
    depth = min(sides.depth(side, frame, obstacle.from), sides.depth(side, frame, obstacle.to))
    if depth >= direct.depth(frame) + clearance { continue }
    (a, b) = (sides.along(side, obstacle.from), sides.along(side, obstacle.to))
    hidden.push((min(a, b) - clearance, max(a, b) + clearance))
  }

  before = -first_free(-own, hidden.map(((low, high)) => (-high, -low)))
  after = first_free(own, hidden)
  for lane in if own - before < after - own { [before, after] } else { [after, before] } {
    exit = Exit { ..direct, lane }
    if frame.contains(exit.sidestep(frame).to)
        and obstacles.all(obstacle => exit.is_clear_of(frame, obstacle, clearance)) {
      return lane
    }
  }

  none
}

// Returns the least number from `start` on that isn't strictly between the ends of any stretch.
fn first_free(start: Int, take stretches: List<(Int, Int)>) -> Int {
  stretches.sort_by_int(((low, _)) => low)
  var free = start
  for (low, high) in stretches {
    if low < free { free = max(free, high) }
  }

  free
}
