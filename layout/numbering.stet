// Decides which number each marker shows.
part proofs/numbering

import ./figure { Figure, Point, is_given, max_units }
import ./results { Callout, KeyEntry }
import ./rules

// Returns each point's number, or 0 if it has none and isn't marked. Marked points that were given
// none take the lowest free numbers, in the order of `marked`.
pub fn assign(figure: Figure, marked: [Int]) -> List<Int> {
  proved require every index in marked { 0 <= index < figure.points.size }
  proved require marked.all_distinct(index => index)
  claim keep_given(figure.points, result)
  claim marked.all_distinct(index => result[index])
  claim are_lowest_free(figure.points, marked, result)
  claim if figure.points.all(point => point.number is none) {
    every at, index in marked { result[index] == at + 1 }
  }

  // A labeled point's number isn't free, as a reader would take that marker for the labeled part.
  given = Set.of(figure.points.filter_map(point => point.number))
  prove every number: Int { given.has(number) == is_given(figure.points, number) }

  var numbers = figure.points.map(point => point.number else 0), next = 1
  for at, index in marked {
    invariant next >= 1 and keep_given(figure.points, numbers)
    invariant are_taken_below(figure.points, marked[..at], numbers, next)
    invariant marked[..at].all_distinct(done => numbers[done])
    invariant every waiting in marked[at..] {
      if figure.points[waiting].number is none { numbers[waiting] == 0 }
    }

    invariant every done in marked[..at] {
      if figure.points[done].number is none {
        1 <= numbers[done] < next and not given.has(numbers[done])
      }
    }

    invariant if figure.points.all(point => point.number is none) {
      next == at + 1 and every k in 0..at { numbers[marked[k]] == k + 1 }
    }

    if numbers[index] != 0 { continue }
    while given.has(next) {
      decreases max_units + 1 - next

      next += 1
    }

    numbers[index] = next
    next += 1
  }

  numbers
}
