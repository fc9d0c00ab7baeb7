// Why a draft that passes the checks gives labels that keep the rules.
part of fitted

pub spec fn keep_rules(figure: Figure, points: [Point], labels: [Label]) -> Bool {
  rules.are_routed(figure.frame, points, figure.options, labels)
    and rules.are_uncrossed(labels)
    and every i, label in labels {
      rules.keeps_to_side(figure.frame, label) and every j, other in labels {
        i == j or rules.are_spaced(figure.options.label_spacing, label, other)
      }
    }
}

spec fn all_sit_apart(figure: Figure, points: [Point], assigned: [Slot]) -> Bool {
  assigned.size == points.size and every i, slot in assigned {
    slots.is_allowed(figure, slot)
      and is_in_span(figure, points[i], slot)
      and every j in 0..i { keep_apart(figure, points[i], slot, points[j], assigned[j]) }
  }
}

proof fn placed_labels_keep_rules(
  figure: Figure,
  points: [Point],
  assigned: [Slot],
  labels: [Label],
) {
  require every point in points { is_valid_point(figure.frame, point) }
  require all_sit_apart(figure, points, assigned), rules.are_in_slots(labels, assigned)
  require rules.are_routed(figure.frame, points, figure.options, labels)
  require rules.are_uncrossed(labels)
  claim keep_rules(figure, points, labels)
}
