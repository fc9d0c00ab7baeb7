// Decides which number each marker shows.
import ./figure { Figure }

// Returns a number for each marked point, by its position in the figure's list, and 0 for the rest.
// Those that were given none take the lowest free numbers, in the order of `marked`.
pub fn assign(figure: Figure, marked: [Int]) -> List<Int> {
  points = figure.points

  // A labeled point's number isn't free, as a reader would take that marker for the labeled part.
  given = Set.of(points.filter_map(point => point.number))
  var numbers = List.filled(points.size, 0), next = 1
  for index in marked {
    if points[index].number is some(own) {
      numbers[index] = own
    } else {
      while given.has(next) { next += 1 }
      numbers[index] = next
      next += 1
    }
  }

  numbers
}
