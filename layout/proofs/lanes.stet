// What the proofs about lanes need: that the search keeps exits clear, that exchanging sides ends,
// and that points which aren't in line can all use their own lanes.
part of lanes

spec fn has_same_lane(a: Exit, b: Exit) -> Bool {
  a.from == b.from and a.slot.side == b.slot.side and a.lane == b.lane
}

proof fn same_lanes_stay_clear(frame: Rect, earlier: [Exit], exits: [Exit]) {
  require are_all_clear(frame, earlier), exits.size == earlier.size
  require every i, exit in exits { has_same_lane(exit, earlier[i]) }
  claim are_all_clear(frame, exits)
}

// Exit i touches none of the first `count`, unless the two are in line.
spec fn is_parted_from_first(frame: Rect, exits: [Exit], i: Int, count: Int) -> Bool {
  require 0 <= count <= i < exits.size

  every j in 0..count { are_parted(frame, exits[i], exits[j]) }
}

spec fn are_parted(frame: Rect, a: Exit, b: Exit) -> Bool {
  geometry.are_aligned(a.from, b.from) or (a.passes(frame, b) and b.passes(frame, a))
}

spec fn all_go_straight(frame: Rect, exits: [Exit]) -> Bool {
  are_direct(exits) and every i, a in exits {
    every j, b in exits { i == j or a.passes(frame, b) }
  }
}

spec fn are_direct(exits: [Exit]) -> Bool {
  every exit in exits { exit.lane == exit.own_lane() }
}

proof fn exchange_lowers_depth(frame: Rect, a: Exit, b: Exit) {
  require is_inside(frame, a), is_inside(frame, b), a.slot.side != b.slot.side
  require a.lane == a.own_lane(), b.lane == b.own_lane()
  require geometry.touch_past_start(a.run(frame), b.run(frame))
  claim sides.depth_of(b.slot.side, frame, a.from) + sides.depth_of(a.slot.side, frame, b.from)
    < sides.depth_of(a.slot.side, frame, a.from) + sides.depth_of(b.slot.side, frame, b.from)

  geometry.square_segments_meet_at_a_spot(a.run(frame), b.run(frame))
}

spec fn total_depth(frame: Rect, exits: [Exit]) -> Int {
  exits.sum(exit => sides.depth_of(exit.slot.side, frame, exit.from))
}

spec fn differ_in_lanes(frame: Rect, exits: [Exit], earlier: [Exit]) -> Bool {
  exits.size == earlier.size and every i, exit in exits {
    exit.from == earlier[i].from and exit.slot == earlier[i].slot and is_inside(frame, exit)
  }
}
