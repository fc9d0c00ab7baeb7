// How a leader gets from its point to the frame's edge, and when two are clear of each other.
//
// A leader leaves by a lane, which is a line at right angles to its side. If that isn't its own
// lane, the one through its point, it starts with a sidestep.
//
// Import these names one by one, since a list that's called `exits` hides the module's name.
part proofs/exits

import ./figure { Point, Side }
import ./geometry { Position, Rect, Segment, Spot, dot, is_between, is_within, spot_of }
import ./results { Label }
import ./sides
import ./slots { Slot }

// `lane` is a coordinate along the slot's side.
pub data Exit { from: Position, slot: Slot, lane: Int }

// The exit to a slot by the point's own lane.
pub fn Exit.direct(from: Position, slot: Slot) -> Exit {
  Exit { from, slot, lane: sides.along(slot.side, from) }
}

// The exit straight out, to a slot that's in line with the point.
pub fn Exit.in_line(point: Point, side: Side) -> Exit {
  Exit.direct(point.position(), Slot { side, center: sides.along(side, point.position()) })
}

pub fn Exit.from_label(label: Label) -> Exit {
  Label { side, leader, .. } = label
  slot = Slot { side, center: sides.along(side, leader[leader.size - 1]) }
  Exit { from: leader[0], slot, lane: Way.from_label(label).lane }
}

// How a leader left the picture in an earlier layout. Unlike an exit it has no slot, since the
// next layout's slots may differ.
pub data Way { side: Side, lane: Int }

// A leader's second corner is in line with its lane, whether or not it starts with a sidestep.
pub fn Way.from_label(label: Label) -> Way {
  Way { side: label.side, lane: sides.along(label.side, label.leader[1]) }
}

// The same exit, with its slot and its lane both at this center.
pub fn Exit.aimed_at(self, center: Int) -> Exit {
  Exit { from: @from, slot: Slot { ..@slot, center }, lane: center }
}

pub fn Exit.own_lane(self) -> Int { sides.along(@slot.side, @from) }

pub fn Exit.depth(self, frame: Rect) -> Int { sides.depth(@slot.side, frame, @from) }

// How far the leader goes along the side, inside the frame and in the gutter.
pub fn Exit.sideways(self) -> Int { (@lane - @own_lane()).abs() + (@slot.center - @lane).abs() }

// From the point to its lane. It has no length if the point uses its own.
pub fn Exit.sidestep(self, frame: Rect) -> Segment {
  Segment { from: @from, to: sides.position_at(@slot.side, frame, @lane, @depth(frame)) }
}

// Along the lane to just outside the frame, so that it has a direction even for a point on the
// edge.
pub fn Exit.run(self, frame: Rect) -> Segment {
  Segment { from: @sidestep(frame).to, to: sides.position_at(@slot.side, frame, @lane, -1) }
}

// This has the same bounding box as the sidestep and the run together.
pub fn Exit.diagonal(self, frame: Rect) -> Segment { Segment { ..@run(frame), from: @from } }

// Whether two exits are anywhere less than this far apart, in both x and y.
pub fn Exit.comes_within(self, frame: Rect, other: Exit, distance: Int) -> Bool {
  if @diagonal(frame).box_distance(other.diagonal(frame)) >= distance { return false }
  [@sidestep(frame), @run(frame)].any(piece => {
    min(piece.box_distance(other.sidestep(frame)), piece.box_distance(other.run(frame))) < distance
  })
}

pub fn Exit.add_segments(self, frame: Rect, edit segments: List<Segment>) {
  claim @is_among(frame, segments) and every segment in old segments { segments.has(segment) }
  claim if are_upright(old segments) { are_upright(segments) }
  claim if @lane == @own_lane() {
    every segment in segments { (old segments).has(segment) or segment == @run(frame) }
  }

  if @lane != @own_lane() { segments.push(@sidestep(frame)) }
  segments.push(@run(frame))
}

// Whether this keeps its distance from a horizontal or vertical piece of another leader.
pub fn Exit.is_clear_of(self, frame: Rect, obstacle: Segment, clearance: Int) -> Bool {
  claim if result and clearance >= 1 and are_upright([obstacle]) { @avoids(frame, obstacle) }
  claim if clearance == 1 and @goes_past(frame, spot_of(obstacle.from), spot_of(obstacle.to)) {
    result
  }

  run = @run(frame)
  shares_start = obstacle.from == @from
  if shares_start and @lane == @own_lane() { return not run.crosses(obstacle) }
  if run.box_distance(obstacle) < clearance { return false }

  sidestep = @sidestep(frame)
  if shares_start { return not sidestep.crosses(obstacle) }

  // The point itself may be too close already. Then it's enough not to get closer.
  start_distance = dot(@from).box_distance(obstacle)
  start_distance > 0 and sidestep.box_distance(obstacle) >= min(clearance, start_distance)
}

// Whether one exit keeps `spacing` from all the others. A spacing of 1 only rules out touching.
pub fn keeps_spacing(frame: Rect, exits: [Exit], index: Int, spacing: Int) -> Bool {
  proved require 0 <= index < exits.size and spacing >= 1
  claim if result { is_clear_of_others(frame, exits, index) }

  // Most exits are nowhere near, which is quick to see.
  reach = exits[index].diagonal(frame)
  var obstacles = List<Segment>()
  for other, exit in exits {
    invariant are_upright(obstacles)
    invariant every i in 0..other {
      i == index or exits[i].is_among(frame, obstacles) or are_remote(frame, exits[index], exits[i])
    }

    if other != index and reach.box_distance(exit.diagonal(frame)) < spacing {
      exit.add_segments(frame, edit obstacles)
    }
  }

  avoids_all = obstacles.all(obstacle => exits[index].is_clear_of(frame, obstacle, spacing))
  prove every i, other in exits {
    if avoids_all and i != index {
      are_clear(frame, exits[index], other) and are_clear(frame, other, exits[index])
    }
  } by {
    if are_remote(frame, exits[index], other) {
      remote_exits_are_clear(frame, exits[index], other)
    } else {
      avoiding_segments_is_enough(frame, exits[index], other, obstacles)
    }
  }

  avoids_all
}

// Returns the indexes of one side's exits.
pub fn in_lane_order(exits: [Exit], side: Side) -> List<Int> {
  claim every i in result { 0 <= i < exits.size and exits[i].slot.side == side }
  claim every i, exit in exits {
    if exit.slot.side == side { result.has(i) }
  }

  claim result.all_distinct(i => i)
  claim every b in 0..result.size {
    every a in 0..b { exits[result[a]].lane <= exits[result[b]].lane }
  }

  indexes = List.filled_by(exits.size, i => Int(i))
  indexes.filter(i => exits[i].slot.side == side).sorted_by(i => exits[i].lane)
}

// Leaders would cross in the gutter if their lanes and their slots were in different orders.
pub fn is_in_order(exits: [Exit], side: Side) -> Bool {
  claim if result { slots_follow_lanes(exits, side) }

  in_lane_order(exits, side).map(i => exits[i].slot.center).is_sorted()
}

pub spec fn is_inside(frame: Rect, exit: Exit) -> Bool {
  is_within(frame, exit.from)
    and sides.spans(exit.slot.side, frame, exit.lane)
    and sides.spans(exit.slot.side, frame, exit.slot.center)
}

// The spot is on the exit's sidestep, or on its lane as far as just outside the frame.
pub spec fn Exit.covers(self, frame: Rect, spot: Spot) -> Bool {
  (along, depth) = sides.seen_from(@slot.side, frame, spot)
  own_depth = sides.depth_of(@slot.side, frame, @from)
  (depth == own_depth and is_between(along, @own_lane(), @lane))
    or (along == @lane and -1 <= depth <= own_depth)
}

// Where the lane has just left the frame.
spec fn Exit.mouth(self, frame: Rect) -> Spot { sides.spot_at(@slot.side, frame, @lane, -1) }

// The exits have no spot in common, unless both start there.
pub spec fn are_clear(frame: Rect, a: Exit, b: Exit) -> Bool {
  opaque
  every spot: Spot {
    if a.covers(frame, spot) and b.covers(frame, spot) { spot.is_at(a.from) and spot.is_at(b.from) }
  }
}

// The exit has no spot in common with a horizontal or vertical segment, unless both start there.
pub spec fn Exit.avoids(self, frame: Rect, obstacle: Segment) -> Bool {
  opaque
  every spot: Spot {
    if @covers(frame, spot) and spot.is_in_box(obstacle) {
      spot.is_at(@from) and obstacle.from == @from
    }
  }
}

// The exit uses its own lane, and that doesn't touch the box with these two corners.
pub spec fn Exit.goes_past(self, frame: Rect, a: Spot, b: Spot) -> Bool {
  (x, y) = (@from.x, @from.y)
  mouth = @mouth(frame)
  @lane == @own_lane()
    and (max(x, mouth.x) < min(a.x, b.x)
      or min(x, mouth.x) > max(a.x, b.x)
      or max(y, mouth.y) < min(a.y, b.y)
      or min(y, mouth.y) > max(a.y, b.y))
}

// The exit goes past the whole of another.
pub spec fn Exit.passes(self, frame: Rect, other: Exit) -> Bool {
  @goes_past(frame, spot_of(other.from), other.mouth(frame))
}

pub spec fn Exit.passes_all(self, frame: Rect, obstacles: [Segment]) -> Bool {
  every obstacle in obstacles {
    @goes_past(frame, spot_of(obstacle.from), spot_of(obstacle.to))
  }
}

pub spec fn are_upright(segments: [Segment]) -> Bool {
  every segment in segments {
    segment.from.x == segment.to.x or segment.from.y == segment.to.y
  }
}

// Whatever avoids all of the segments is clear of this exit.
pub spec fn Exit.is_among(self, frame: Rect, segments: [Segment]) -> Bool {
  segments.has(@run(frame)) and (@lane == @own_lane() or segments.has(@sidestep(frame)))
}

pub spec fn is_clear_of_others(frame: Rect, exits: [Exit], index: Int) -> Bool {
  0 <= index < exits.size and every i, other in exits {
    i == index or (are_clear(frame, exits[index], other) and are_clear(frame, other, exits[index]))
  }
}

pub spec fn are_all_clear(frame: Rect, exits: [Exit]) -> Bool {
  every i, exit in exits {
    every j, other in exits { i == j or are_clear(frame, exit, other) }
  }
}

pub spec fn slots_follow_lanes(exits: [Exit], side: Side) -> Bool {
  every a in exits {
    every b in exits {
      if a.slot.side == side and b.slot.side == side and a.lane < b.lane {
        a.slot.center <= b.slot.center
      }
    }
  }
}

// Exits like these can all be joined to their slots without crossing.
pub spec fn are_untangled(frame: Rect, exits: [Exit]) -> Bool {
  are_all_clear(frame, exits) and every side: Side { slots_follow_lanes(exits, side) }
}

pub spec fn have_own_slots(exits: [Exit]) -> Bool {
  every i, exit in exits {
    every j in 0..i { exit.slot != exits[j].slot }
  }
}

pub spec fn take_slots_from(exits: [Exit], earlier: [Exit]) -> Bool {
  every exit in exits {
    any other in earlier { other.slot == exit.slot }
  }
}

// The exits leave from the same positions as the earlier ones, for slots that those had.
pub spec fn are_rerouted(frame: Rect, exits: [Exit], earlier: [Exit]) -> Bool {
  exits.size == earlier.size
    and take_slots_from(exits, earlier)
    and have_own_slots(exits)
    and every i, exit in exits { exit.from == earlier[i].from and is_inside(frame, exit) }
}

// Each exit leaves from its own position, by a lane inside the frame, for one of the slots.
pub spec fn are_exits_for(
  frame: Rect,
  positions: [Position],
  assigned: [Slot],
  exits: [Exit],
) -> Bool {
  exits.size == positions.size and have_own_slots(exits) and every i, exit in exits {
    exit.from == positions[i] and is_inside(frame, exit) and assigned.has(exit.slot)
  }
}
