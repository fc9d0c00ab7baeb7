// Tidies right-angled leaders. One whose lane is in line with its slot has at most one bend, which
// is easier to follow than a zigzag through the gutter.
part proofs/elbows

import ./exits {
  Exit, are_rerouted, are_untangled, have_own_slots, in_lane_order, is_clear_of_others, is_in_order,
  is_inside, keeps_spacing, slots_follow_lanes,
}
import ./figure { Side }
import ./geometry { Rect }

// Moves lanes into line with their slots, wherever that keeps `spacing` from the other leaders.
pub fn simplify(frame: Rect, edit exits: List<Exit>, spacing: Int) {
  proved require every exit in exits { is_inside(frame, exit) }
  proved require have_own_slots(exits)
  proved require are_untangled(frame, exits) and spacing >= 1
  claim are_rerouted(frame, exits, old exits) and are_untangled(frame, exits)

  // Each change leaves fewer zigzags, and may make room for another.
  var is_settled = false
  while not is_settled {
    decreases zigzag_count(exits) + (if is_settled { 0 } else { 1 })
    invariant are_rerouted(frame, exits, old exits) and are_untangled(frame, exits)

    is_settled = true
    spec before = zigzag_count(exits)
    for side in Side.all {
      invariant are_rerouted(frame, exits, old exits) and are_untangled(frame, exits)
      invariant zigzag_count(exits) + (if is_settled { 0 } else { 1 }) <= before

      members = in_lane_order(exits, side)
      singles = members.map(i => List.filled(1, i))
      for group in bundles(exits, members) + singles {
        invariant are_rerouted(frame, exits, old exits) and are_untangled(frame, exits)
        invariant every i in members { exits[i].slot.side == side }
        invariant zigzag_count(exits) + (if is_settled { 0 } else { 1 }) <= before

        if group.all(i => exits[i].lane == exits[i].slot.center) { continue }
        proposal = with_elbows(frame, exits, group)
        if is_in_order(proposal, side)
            and group.all(i => keeps_spacing(frame, proposal, i, spacing)) {
          prove every i in group { is_clear_of_others(frame, proposal, i) }
          proof proposal_is_untangled(frame, exits, proposal, group, side)
          prove zigzag_count(proposal) < zigzag_count(exits)
          exits = proposal
          is_settled = false
        }
      }
    }
  }
}

// Splits one side's exits, in lane order, into runs that pass each other's lanes and so have to
// move together.
pub fn bundles(exits: [Exit], members: [Int]) -> List<List<Int>> {
  claim every group in result {
    every i in group { members.has(i) }
  }

  claim if members.all_distinct(i => i) {
    every group in result { group.all_distinct(i => i) }
  }

  var found = List<List<Int>>()
  for at, i in members {
    if at > 0 and are_interlocked(exits[members[at - 1]], exits[i]) {
      found[found.size - 1].push(i)
    } else {
      found.push([i])
    }
  }

  found
}

fn are_interlocked(first: Exit, second: Exit) -> Bool {
  max(first.lane, first.slot.center) >= min(second.lane, second.slot.center)
}

// Sends each of the group along the side to its slot, and then straight out. Where that would cross
// a deeper point's leader, the two exchange slots.
fn with_elbows(frame: Rect, take exits: List<Exit>, group: [Int]) -> List<Exit> {
  proved require every exit in exits { is_inside(frame, exit) }
  proved require have_own_slots(exits)
  proved require every i in group {
    0 <= i < exits.size and exits[i].slot.side == exits[group[0]].slot.side
  }

  proved require group.all_distinct(i => i)
  claim every i in group { result[i].lane == result[i].slot.center }
  claim are_rerouted(frame, result, old exits)
  claim every i, exit in result { exit.slot.side == (old exits)[i].slot.side }
  claim every i, exit in result { group.has(i) or exit == (old exits)[i] }

  by_depth = group.sorted_by(i => exits[i].depth(frame))
  for at, i in by_depth {
    own = exits[i].own_lane()
    for j in by_depth[at + 1..] {
      invariant every k in by_depth[..at] { exits[k].lane == exits[k].slot.center }
      invariant are_rerouted(frame, exits, old exits)
      invariant every k, exit in exits { group.has(k) or exit == (old exits)[k] }

      (mine, theirs) = (exits[i].slot, exits[j].slot)
      if min(own, mine.center) <= theirs.center <= max(own, mine.center) {
        exits[i].slot = theirs
        exits[j].slot = mine
      }
    }

    exits[i].lane = exits[i].slot.center
  }

  exits
}
