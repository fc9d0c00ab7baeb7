// Has labels exchange places, two at a time, until that would cure no more right-angled leaders.
// They can need it because lanes are chosen one by one, after the sides, and the slots then follow.
import ./cures
import ./elbows
import ./exits {
  Exit, are_rerouted, are_untangled, have_own_slots, is_clear_of_others, is_in_order, is_inside,
  keeps_spacing, slots_follow_lanes,
}
import ./figure { Figure, Point, SlotStyle }
import ./geometry { Rect }
import ./sides
import ./sliding

pub fn in_even_slots(figure: Figure, points: [Point], edit exits: List<Exit>) {
  proved require are_sound(figure.frame, exits)
  claim are_rerouted(figure.frame, exits, old exits) and are_untangled(figure.frame, exits)

  var before = worst_flaws
  loop {
    decreases (before.0, before.1)

    if not cure_pairs(figure, points, :even, edit exits) { return }
    elbows.simplify(figure.frame, edit exits, figure.options.leader_spacing)
    after = flaws(figure, exits)
    if after >= before { return }
    before = after
  }
}

// Takes exits that have settled, and leaves them so.
pub fn in_fitted_slots(figure: Figure, points: [Point], edit exits: List<Exit>) {
  var before = worst_flaws
  loop {
    decreases (before.0, before.1)

    if not cure_pairs(figure, points, :fitted, edit exits) { return }

    // Weaving saves bends at any length, so it could undo a cure.
    sliding.settle_without_weaving(figure, points, edit exits)
    after = flaws(figure, exits)
    if after >= before { return }
    before = after
  }
}

// How many pairs of leaders are too close, and how long all of them are. Every cure lowers the
// first, or else the second.
fn flaws(figure: Figure, exits: [Exit]) -> (u64, u64) {
  var close_pairs = 0
  for i, exit in exits {
    close_pairs += exits[..i].count(other => cures.are_close(figure, exit, other))
  }

  (u64(close_pairs), u64(exits.sum(exit => cures.length(figure, exit))))
}

const worst_flaws = (u64.max_value(), u64.max_value())

spec fn are_sound(frame: Rect, exits: [Exit]) -> Bool {
  have_own_slots(exits)
    and are_untangled(frame, exits)
    and every exit in exits { is_inside(frame, exit) }
}

// Goes through the pairs once, and returns whether it cured any.
fn cure_pairs(figure: Figure, points: [Point], style: SlotStyle, edit exits: List<Exit>) -> Bool {
  proved require style is :fitted or are_sound(figure.frame, exits)
  claim if style is :even {
    are_rerouted(figure.frame, exits, old exits) and are_untangled(figure.frame, exits)
  }

  var places = cures.places_of(figure, points, exits), has_cured = false
  for i in 0..exits.size {
    invariant if style is :even {
      are_rerouted(figure.frame, exits, old exits) and are_untangled(figure.frame, exits)
    }

    for j in 0..i {
      (a, b) = cures.find(figure, points, style, exits, places, i, j) else continue
      match style {
        :even => exits = exchanged(figure.frame, copy exits, i, a.lane, j, b.lane) else continue
        :fitted => {
          exits[i] = a
          exits[j] = b
        }
      }

      places = cures.places_of(figure, points, exits)
      has_cured = true
    }
  }

  has_cured
}

// Sends two exits to each other's slots by these lanes, unless that would tangle them.
fn exchanged(
  frame: Rect,
  take exits: List<Exit>,
  i: Int,
  i_lane: Int,
  j: Int,
  j_lane: Int,
) -> List<Exit>? {
  proved require 0 <= j < i < exits.size and are_sound(frame, exits)
  claim if result is some(new) {
    are_rerouted(frame, new, old exits) and are_untangled(frame, new)
  }

  (a, b) = (exits[i], exits[j])
  exits[i] = Exit { from: a.from, slot: b.slot, lane: i_lane }
  exits[j] = Exit { from: b.from, slot: a.slot, lane: j_lane }
  if leads_out(frame, exits, i) and leads_out(frame, exits, j) { exits } else { none }
}

fn leads_out(frame: Rect, exits: [Exit], index: Int) -> Bool {
  proved require 0 <= index < exits.size
  claim if result {
    sides.spans(exits[index].slot.side, frame, exits[index].lane)
      and is_clear_of_others(frame, exits, index)
      and slots_follow_lanes(exits, exits[index].slot.side)
  }

  Exit { slot, lane, .. } = exits[index]
  frame.contains(sides.position_at(slot.side, frame, lane, 0))
    and keeps_spacing(frame, exits, index, 1)
    and is_in_order(exits, slot.side)
}
