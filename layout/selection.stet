// Decides which points get labels.
import ./figure { Figure, Point }
import ./matching
import ./results { Label }
import ./slots { SlotSize }
import ./straight

// Returns each point's label, or none if the slots ran out before its turn.
pub fn choose(figure: Figure) -> List<Label?> {
  ranked = ranking(figure)
  chosen = ranked[..count_that_fit(figure, ranked)]
  var outcomes = List<Label?>.filled(figure.points.size, none)
  for at, label in place(figure, chosen.map(index => figure.points[index])) {
    outcomes[chosen[at]] = label
  }

  outcomes
}

// Returns the points' indexes, most important first. Of equals, those whose labels leave room for
// more slots go first, so that one large label doesn't push out many small ones.
fn ranking(figure: Figure) -> List<Int> {
  points = figure.points
  room = points.map(point => slots.count(figure, SlotSize {}.grown_for(point)))
  var ranked = List.filled_by(points.size, index => Int(index))
  ranked.sort_by_int(index => -room[index])
  ranked.sort_by_int(index => -1 - points[index].importance)  // Plain negation could overflow.
  ranked
}

// Returns how many of the waiting points, from the front, there are slots for.
fn count_that_fit(figure: Figure, waiting: [Int]) -> Size {
  var size = SlotSize {}
  for count, index in waiting {
    size = size.grown_for(figure.points[index])
    if slots.count(figure, size) <= count { return count }
  }

  waiting.size
}

// Returns a label for each of the points, for which there have to be enough slots.
fn place(figure: Figure, points: [Point]) -> List<Label> {
  rows = slots.rows(figure, slot_size_for(points))
  assigned = matching.assign(figure, points.map(point => point.position()), rows)
  straight.route(figure, points, assigned)
}

fn slot_size_for(points: [Point]) -> SlotSize {
  var size = SlotSize {}
  for point in points { size = size.grown_for(point) }
  size
}
