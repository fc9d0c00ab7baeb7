// Decides which points get labels.
part rush, proofs/selection

import ./division
import ./figure { Figure, Options }
import ./fitted
import ./geometry { Segment, passes_by, stay_apart }
import ./lanes { Way }
import ./placement
import ./ranking
import ./results { Callout, Label, MarkerReason }
import ./right_angled
import ./room
import ./rules
import ./slots { SlotSize, capacity, holds }
import ./spare

pub type Outcome = label(Label) | marker(MarkerReason)

// Returns each point's outcome. Points are admitted in order of importance until the slots run out,
// and one that can't be routed along with those before it is passed over. After `effort_limit`, the
// rest are rushed.
pub fn choose(figure: Figure, effort_limit: Int?) -> List<Outcome> {
  claim result.size == figure.points.size
  claim every i, outcome in result {
    if outcome is :label(label) {
      rules.matches_point(figure.frame, figure.points[i], figure.options, label)
        and rules.stays_near(figure.frame, label)
        and every other in result {
          if other is :label(passed) { passes_by(label.leader, passed.rect) }
        }
    }
  }

  claim every i in 0..result.size {
    every j in 0..i {
      if result[i] is :label(label) and result[j] is :label(other) {
        rules.are_spaced(figure.options.label_spacing, label, other)
          and stay_apart(label.leader, other.leader)
      }
    }
  }

  claim every i in 0..result.size {
    every j in 0..result.size {
      if result[i] is :marker(:no_slot) and result[j] is :label(_) {
        figure.points[i].importance <= figure.points[j].importance
      }
    }
  }

  claim every outcome in result {
    if figure.options.slots is :fitted and outcome is :label(label) {
      rules.keeps_to_side(figure.frame, label)
    }
  }

  claim slots_ran_out(figure, result)
  claim if figure.options.leaders is :straight {
    every outcome in result { outcome is not :marker(:crowded) }
  }

  claim every i, outcome in result {
    if outcome is :marker(:crowded) {
      any a in 0..result.size {
        any b in 0..result.size {
          rules.are_aligned_rivals(figure.points, i, a, b)
            and (a == i or result[a] is :label(_))
            and result[b] is :label(_)
        }
      }
    }
  }

  ranked = ranking.rank(figure)
  var outcomes = List<Outcome>.filled(ranked.size, :marker(:no_slot))
  var admitted = List<Int>(), labels = List<Label>()

  // The first batch is usually the only one. If it can't be routed, halving it finds the point at
  // fault.
  var next = 0, batch_limit = ranked.size, effort = 0
  while next < ranked.size {
    decreases (ranked.size - next, batch_limit)
    invariant every index in admitted { ranked[..next].has(index) }
    invariant rules.are_routed(
      figure.frame,
      admitted.map(index => figure.points[index]),
      figure.options,
      labels,
    )

    invariant rules.are_all_spaced(figure.options.label_spacing, labels)
      and rules.are_uncrossed(labels)
    invariant if figure.options.slots is :fitted { rules.all_keep_to_sides(figure.frame, labels) }
    invariant admitted.all_distinct(index => index)
    invariant batch_limit >= min(ranked.size, 1)
    invariant every rank in next..ranked.size { outcomes[ranked[rank]] is :marker(:no_slot) }
    invariant every outcome in outcomes { outcome is :marker(_) }
    invariant every rank in 0..next {
      admitted.has(ranked[rank]) or outcomes[ranked[rank]] is :marker(:crowded)
    }

    invariant every i, outcome in outcomes {
      if outcome is :marker(:crowded) { has_aligned_rivals(figure, admitted, i) }
    }

    batch_size = room.count_admissible(figure, admitted, ranked[next..].first_items(batch_limit))

    // Stopping early means that the next point has no slot.
    prove if batch_size == 0 { room.is_full_for(figure, admitted, ranked[next]) }
    if batch_size == 0 {
      if figure.options.slots is :even or not has_empty_side(figure, labels) { break }
      everyone = (copy admitted + ranked[next..]).map(index => figure.points[index])
      labels = spare.extend(figure, everyone, labels) else break
      added = labels.size - admitted.size
      admitted.extend(ranked[next..next + added])
      next += added
      continue
    }

    if effort_limit is some(limit)
        and effort > limit
        and figure.options.leaders is :right_angled
        and have_aligned_pair(figure, admitted)
        and rush(figure, admitted, labels, ranked[next..]) is some(rushed) {
      // Those that were admitted get their labels below.
      mark_crowded(edit outcomes, ranked[next..next + rushed.turns])
      proof rushed_points_have_rivals(figure, admitted, rushed.admitted, ranked[next..])
      admitted = rushed.admitted
      labels = rushed.labels
      next += rushed.turns
      prove every index in admitted { ranked[..next].has(index) }
      prove every rank in next..ranked.size { outcomes[ranked[rank]] is :marker(:no_slot) }
      prove every rank in 0..next {
        admitted.has(ranked[rank]) or outcomes[ranked[rank]] is :marker(:crowded)
      }

      prove every i, outcome in outcomes {
        if outcome is :marker(:crowded) { has_aligned_rivals(figure, admitted, i) }
      }

      break
    }

    trial = admitted + ranked[next..next + batch_size]
    effort += trial.size * trial.size
    if placement.admit(figure, trial.map(index => figure.points[index]), labels) is some(placed) {
      admitted = trial
      labels = placed
      next += batch_size
      batch_limit = 2 * batch_size
    } else if batch_size > 1 {
      batch_limit = batch_size / 2
    } else {
      proof unscattered_points_align(figure, admitted, ranked[next], trial)
      outcomes[ranked[next]] = :marker(:crowded)
      next += 1
    }
  }

  prove if next < ranked.size { room.is_full_for(figure, admitted, ranked[next]) }
  spec unlabeled = outcomes
  for at, index in admitted {
    invariant every k in 0..at {
      outcomes[admitted[k]] is :label(label) and label == labels[k]
    }

    invariant outcomes.count(outcome => outcome is :label(_)) == at
    invariant every i in 0..ranked.size {
      if admitted[..at].has(i) { outcomes[i] is :label(_) } else { outcomes[i] == unlabeled[i] }
    }

    outcomes[index] = :label(labels[at])
  }

  prove if next < ranked.size {
    outcomes[ranked[next]] is :marker(:no_slot) and finds_no_slot(figure, outcomes, ranked[next])
  }

  outcomes
}

fn has_empty_side(figure: Figure, labels: [Label]) -> Bool {
  figure.options.sides.any(side => labels.all(label => label.side != side))
}

// A point only goes without a slot if one that's at least as important found none left.
spec fn slots_ran_out(figure: Figure, outcomes: [Outcome]) -> Bool {
  outcomes.size == figure.points.size and every i in 0..outcomes.size {
    if outcomes[i] is :marker(:no_slot) {
      any first in 0..outcomes.size {
        outcomes[first] is :marker(:no_slot)
          and figure.points[first].importance >= figure.points[i].importance
          and finds_no_slot(figure, outcomes, first)
      }
    }
  }
}

// However slots are sized to hold this point's label and those that are shown, none is spare.
spec fn finds_no_slot(figure: Figure, outcomes: [Outcome], index: Int) -> Bool {
  outcomes.size == figure.points.size and 0 <= index < outcomes.size and every size: SlotSize {
    holds_labels = every i, point in figure.points {
      if outcomes[i] is :label(_) { holds(size, point) }
    }

    if holds(size, figure.points[index]) and holds_labels {
      capacity(figure.frame, figure.options, size)
        <= outcomes.count(outcome => outcome is :label(_))
    }
  }
}
