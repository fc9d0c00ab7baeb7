// Decides which number each marker shows.
import ./figure { Figure }

// Returns each point's number, or 0 if it has none and isn't marked. Marked points that were given
// none take the lowest free numbers, in the order of `marked`.
pub fn assign(figure: Figure, marked: [Int]) -> List<Int> {
  // A labeled point's number isn't free, as a reader would take that marker for the labeled part.
  given = Set.of(figure.points.filter_map(point => point.number))
  var numbers = figure.points.map(point => point.number else 0), next = 1
  for index in marked {
    if numbers[index] != 0 { continue }
    while given.has(next) { next += 1 }
    numbers[index] = next
    next += 1
  }

  numbers
}
