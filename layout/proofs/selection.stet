// What the proofs about choosing need: that each batch has room, and that each marker has a reason.
part of selection

spec fn has_aligned_rivals(figure: Figure, admitted: [Int], index: Int) -> Bool {
  opaque
  any b in admitted {
    rules.are_aligned_rivals(figure.points, index, index, b)
      or any a in admitted { rules.are_aligned_rivals(figure.points, index, a, b) }
  }
}

proof fn unscattered_points_align(figure: Figure, admitted: [Int], index: Int, trial: [Int]) {
  require trial == admitted + [index], trial.all_distinct(i => i), 0 <= index < figure.points.size
  require every i in admitted {
    0 <= i < figure.points.size and figure.points[i].importance >= figure.points[index].importance
  }

  require not geometry.are_scattered(
    trial.map(i => figure.points[i]).map(point => point.position())
  )
  claim has_aligned_rivals(figure, admitted, index)
}

// The admitted are all of the earlier points and some of the later ones, once each.
spec fn are_drawn_from(admitted: [Int], earlier: [Int], later: [Int]) -> Bool {
  admitted.all_distinct(index => index)
    and (every index in earlier { admitted.has(index) })
    and every index in admitted { earlier.has(index) or later.has(index) }
}

spec fn some_two_align(figure: Figure, indexes: [Int]) -> Bool {
  any a in indexes {
    any b in indexes {
      0 <= min(a, b)
        and max(a, b) < figure.points.size
        and a != b
        and geometry.are_aligned(figure.points[a].position(), figure.points[b].position())
    }
  }
}

// Two earlier points that are aligned are rivals of every point that was waiting.
proof fn rushed_points_have_rivals(
  figure: Figure,
  earlier: [Int],
  admitted: [Int],
  waiting: [Int],
) {
  require some_two_align(figure, earlier), every index in earlier { admitted.has(index) }
  require every index in waiting {
    0 <= index < figure.points.size and every other in earlier {
      0 <= other < figure.points.size
        and figure.points[other].importance >= figure.points[index].importance
    }
  }

  claim every index: Int {
    if waiting.has(index) or has_aligned_rivals(figure, earlier, index) {
      has_aligned_rivals(figure, admitted, index)
    }
  }
}

// The figure may have a wider gap than the one that was given, but it has the same slots.
pub proof fn slots_run_out_at_any_gap(
  figure: Figure,
  outcomes: [Outcome],
  given: Options,
  callouts: [Callout],
) {
  require slots_ran_out(figure, outcomes), callouts.size == outcomes.size
  require figure.options.sides == given.sides, figure.options.label_spacing == given.label_spacing
  require callouts.count(callout => callout is :label(_))
    == outcomes.count(outcome => outcome is :label(_))
  require every i in 0..callouts.size {
    match callouts[i] {
      :label(_) => outcomes[i] is :label(_)
      :marker(marker) => outcomes[i] is :marker(reason) and reason == marker.reason
    }
  }

  claim rules.slots_have_run_out(figure.frame, figure.points, given, callouts)
}
