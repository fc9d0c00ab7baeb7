// What the proofs about choosing need: that each marker has a reason.
part of selection

proof fn unscattered_points_align(figure: Figure, admitted: [Int], index: Int, trial: [Int]) {
  require figure.options.leaders is :right_angled
  require trial == admitted + [index], trial.all_distinct(i => i), 0 <= index < figure.points.size
  require every i in admitted {
    0 <= i < figure.points.size and figure.points[i].importance >= figure.points[index].importance
  }

  require not geometry.are_scattered(
    trial.map(i => figure.points[i]).map(point => point.position())
  )
  claim may_be_crowded(figure, admitted, index)
}

// The figure may have a wider gap than the one that was given, but it has the same slots.
pub proof fn slots_run_out_at_any_gap(
  figure: Figure,
  outcomes: [Outcome],
  given: Options,
  callouts: [Callout],
) {
  require slots_ran_out(figure, outcomes), callouts.size == outcomes.size
  require figure.options.sides == given.sides, figure.options.label_spacing == given.label_spacing
  require callouts.count(callout => callout is :label(_))
    == outcomes.count(outcome => outcome is :label(_))
  require every i in 0..callouts.size {
    match callouts[i] {
      :label(_) => outcomes[i] is :label(_)
      :marker(marker) => outcomes[i] is :marker(reason) and reason == marker.reason
    }
  }

  claim rules.slots_have_run_out(figure.frame, figure.points, given, callouts)
}
