// Why tidying elbows ends, and leaves the exits untangled.
part of elbows

spec fn zigzag_count(exits: [Exit]) -> Int { exits.count(exit => exit.lane != exit.slot.center) }

proof fn proposal_is_untangled(
  frame: Rect,
  exits: [Exit],
  proposal: [Exit],
  group: [Int],
  side: Side,
) {
  require are_untangled(frame, exits), slots_follow_lanes(proposal, side)
  require proposal.size == exits.size
  require every i, exit in proposal { group.has(i) or exit == exits[i] }
  require every i in group {
    is_clear_of_others(frame, proposal, i) and proposal[i].slot.side == side
  }

  claim are_untangled(frame, proposal)
}
