// Why a point that the rush passes over may be crowded.
part of rush

// The admitted are all of the earlier points and some of the later ones, once each.
spec fn are_drawn_from(admitted: [Int], earlier: [Int], later: [Int]) -> Bool {
  admitted.all_distinct(index => index)
    and (every index in earlier { admitted.has(index) })
    and every index in admitted { earlier.has(index) or later.has(index) }
}

spec fn some_two_align(figure: Figure, indexes: [Int]) -> Bool {
  any a in indexes {
    any b in indexes {
      0 <= min(a, b)
        and max(a, b) < figure.points.size
        and a != b
        and geometry.are_aligned(figure.points[a].position(), figure.points[b].position())
    }
  }
}

spec fn may_crowd_the_rest(figure: Figure, admitted: [Int]) -> Bool {
  figure.options.leaders is :right_angled and some_two_align(figure, admitted)
}

// Two earlier points that are aligned are rivals of every point that was waiting.
proof fn rushed_points_have_rivals(
  figure: Figure,
  earlier: [Int],
  admitted: [Int],
  waiting: [Int],
) {
  require every index in earlier { admitted.has(index) }
  require every index in waiting {
    0 <= index < figure.points.size and every other in earlier {
      0 <= other < figure.points.size
        and figure.points[other].importance >= figure.points[index].importance
    }
  }

  claim every index: Int {
    if may_crowd_the_rest(figure, earlier)
        and (waiting.has(index) or may_be_crowded(figure, earlier, index)) {
      may_be_crowded(figure, admitted, index)
    }
  }
}
