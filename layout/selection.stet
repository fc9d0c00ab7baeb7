// Decides which points get labels.
part proofs/selection

import ./figure { Figure, Options }
import ./geometry { passes_by, stay_apart }
import ./placement
import ./progress { Progress, may_be_crowded }
import ./ranking { is_ranking }
import ./results { Callout, Label, MarkerReason }
import ./room
import ./rules
import ./rush
import ./slots { SlotSize, capacity, holds }
import ./spare

pub type Outcome = label(Label) | marker(MarkerReason)

// Returns each point's outcome. Points are admitted in order of importance until the slots run out,
// and one that can't be routed along with those before it is passed over.
pub fn choose(figure: Figure) -> List<Outcome> {
  claim result.size == figure.points.size
  claim every i, outcome in result {
    if outcome is :label(label) {
      rules.matches_point(figure.frame, figure.points[i], figure.options, label)
        and rules.stays_near(figure.frame, label)
        and every other in result {
          if other is :label(passed) { passes_by(label.leader, passed.rect) }
        }
    }
  }

  claim every i in 0..result.size {
    every j in 0..i {
      if result[i] is :label(label) and result[j] is :label(other) {
        rules.are_spaced(figure.options.label_spacing, label, other)
          and stay_apart(label.leader, other.leader)
      }
    }
  }

  claim every i in 0..result.size {
    every j in 0..result.size {
      if result[i] is :marker(:no_slot) and result[j] is :label(_) {
        figure.points[i].importance <= figure.points[j].importance
      }
    }
  }

  claim every outcome in result {
    if figure.options.slots is :fitted and outcome is :label(label) {
      rules.keeps_to_side(figure.frame, label)
    }
  }

  claim slots_ran_out(figure, result)
  claim if figure.options.leaders is :straight {
    every outcome in result { outcome is not :marker(:crowded) }
  }

  claim every i, outcome in result {
    if outcome is :marker(:crowded) {
      any a in 0..result.size {
        any b in 0..result.size {
          rules.are_aligned_rivals(figure.points, i, a, b)
            and (a == i or result[a] is :label(_))
            and result[b] is :label(_)
        }
      }
    }
  }

  ranked = ranking.rank(figure)
  progress = take_turns(figure, ranked)
  outcomes = outcomes_of(ranked, progress)
  prove if ranked.get(progress.turns) is some(next) {
    outcomes[next] is :marker(:no_slot) and finds_no_slot(figure, outcomes, next)
  }

  outcomes
}

// Takes as many points at a time as have room. The first batch is usually the only one.
fn take_turns(figure: Figure, ranked: [Int]) -> Progress {
  proved require is_ranking(figure, ranked)
  claim result.is_sound(figure, ranked) and result.is_final(figure, ranked)

  var progress = Progress {}, batch_limit = ranked.size, effort = 0
  while progress.turns < ranked.size {
    decreases (ranked.size - progress.turns, batch_limit)
    invariant progress.is_sound(figure, ranked) and batch_limit >= min(ranked.size, 1)

    waiting = ranked[progress.turns..].first_items(batch_limit)
    batch_size = room.count_admissible(figure, progress.admitted, waiting)
    if batch_size == 0 {
      progress = spare.offer_empty_side(figure, ranked, progress) else break
    } else if rush.is_due(figure, progress, effort)
        and rush.finish(figure, ranked, progress) is some(rushed) {
      return rushed
    } else {
      effort += rush.effort_for(progress.admitted.size + batch_size)
      try_batch(figure, ranked, batch_size, edit progress, edit batch_limit)
    }
  }

  progress
}

// Tries to admit the next `size` points together, and sets the `limit` for the next batch. One that
// can't be routed is halved until the point at fault is alone, and that point is passed over.
fn try_batch(figure: Figure, ranked: [Int], size: Size, edit progress: Progress, edit limit: Int) {
  proved require is_ranking(figure, ranked) and progress.is_sound(figure, ranked)
  proved require 1 <= size <= min(limit, ranked.size - progress.turns)
  proved require figure.options.slots is :fitted
    or room.have_room(figure, progress.admitted, ranked[progress.turns..progress.turns + size])
  claim progress.is_sound(figure, ranked) and limit >= 1
  claim progress.turns > old progress.turns
    or (progress.turns == old progress.turns and limit < old limit)

  turns = progress.turns + size
  trial = progress.admitted + ranked[progress.turns..turns]
  points = trial.map(index => figure.points[index])
  if placement.admit(figure, points, progress.labels) is some(labels) {
    progress = Progress { turns, admitted: trial, labels }
    limit = 2 * size
  } else if size > 1 {
    limit = size / 2
  } else {
    proof unscattered_points_align(figure, progress.admitted, ranked[progress.turns], trial)
    progress.turns = turns
  }
}

// A point that wasn't admitted is crowded if it had its turn, and otherwise has no slot.
fn outcomes_of(ranked: [Int], progress: Progress) -> List<Outcome> {
  proved require progress.admitted.all_distinct(index => index)
  claim result.size == ranked.size
  claim result.count(outcome => outcome is :label(_)) == progress.admitted.size
  claim every at, index in progress.admitted {
    result[index] is :label(label) and label == progress.labels[at]
  }

  claim every index, outcome in result {
    progress.admitted.has(index)
      or (outcome is :marker(reason)
        and (reason is :crowded) == ranked[..progress.turns].has(index))
  }

  var outcomes = List<Outcome>.filled(ranked.size, :marker(:no_slot))
  for index in ranked[..progress.turns] { outcomes[index] = :marker(:crowded) }

  spec unlabeled = outcomes
  for at, index in progress.admitted {
    invariant every k in 0..at {
      outcomes[progress.admitted[k]] is :label(label) and label == progress.labels[k]
    }

    invariant outcomes.count(outcome => outcome is :label(_)) == at
    invariant every i in 0..ranked.size {
      if progress.admitted[..at].has(i) {
        outcomes[i] is :label(_)
      } else {
        outcomes[i] == unlabeled[i]
      }
    }

    outcomes[index] = :label(progress.labels[at])
  }

  outcomes
}

// A point only goes without a slot if one that's at least as important found none left.
spec fn slots_ran_out(figure: Figure, outcomes: [Outcome]) -> Bool {
  outcomes.size == figure.points.size and every i in 0..outcomes.size {
    if outcomes[i] is :marker(:no_slot) {
      any first in 0..outcomes.size {
        outcomes[first] is :marker(:no_slot)
          and figure.points[first].importance >= figure.points[i].importance
          and finds_no_slot(figure, outcomes, first)
      }
    }
  }
}

// However slots are sized to hold this point's label and those that are shown, none is spare.
spec fn finds_no_slot(figure: Figure, outcomes: [Outcome], index: Int) -> Bool {
  outcomes.size == figure.points.size and 0 <= index < outcomes.size and every size: SlotSize {
    holds_labels = every i, point in figure.points {
      if outcomes[i] is :label(_) { holds(size, point) }
    }

    if holds(size, figure.points[index]) and holds_labels {
      capacity(figure.frame, figure.options, size)
        <= outcomes.count(outcome => outcome is :label(_))
    }
  }
}
