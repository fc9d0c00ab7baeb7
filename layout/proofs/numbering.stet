// What the proofs about markers' numbers need.
part of numbering

spec fn keep_given(points: [Point], numbers: [Int]) -> Bool {
  numbers.size == points.size and every i, point in points {
    if point.number is some(own) { numbers[i] == own }
  }
}

// Each automatic number is one that wasn't given, and there's no lower one to spare.
spec fn are_lowest_free(points: [Point], marked: [Int], numbers: [Int]) -> Bool {
  numbers.size == points.size and every index in marked {
    0 <= index < points.size
      and if points[index].number is none {
        numbers[index] >= 1
          and not is_given(points, numbers[index])
          and are_taken_below(points, marked, numbers, numbers[index])
      }
  }
}

// Each number from 1 up to `limit` was given to a point, or is a marked point's.
spec fn are_taken_below(points: [Point], marked: [Int], numbers: [Int], limit: Int) -> Bool {
  every lower in 1..limit {
    is_given(points, lower)
      or any index in marked { 0 <= index < numbers.size and numbers[index] == lower }
  }
}

// The marked points are the ones with markers, and those show their numbers.
spec fn are_shown(marked: [Int], numbers: [Int], callouts: [Callout]) -> Bool {
  numbers.size == callouts.size
    and (every index in marked {
      0 <= index < callouts.size
        and callouts[index] is :marker(marker)
        and marker.number == numbers[index]
    })
    and every index, callout in callouts {
      if callout is :marker(_) { marked.has(index) }
    }
}

pub proof fn shown_numbers_are_lowest_free(
  points: [Point],
  marked: [Int],
  numbers: [Int],
  callouts: [Callout],
) {
  require are_lowest_free(points, marked, numbers), are_shown(marked, numbers, callouts)
  claim rules.automatic_numbers_are_lowest_free(points, callouts)
}

pub proof fn key_lists_each_marker(
  marked: [Int],
  numbers: [Int],
  callouts: [Callout],
  key: [KeyEntry],
) {
  require are_shown(marked, numbers, callouts), key.size == marked.size
  require marked.all_distinct(index => numbers[index])
  require marked.sorted((a, b) => numbers[a] < numbers[b])
  require every at, entry in key {
    entry.number == numbers[marked[at]] and entry.point == marked[at]
  }

  claim rules.key_matches_markers(callouts, key)
}
