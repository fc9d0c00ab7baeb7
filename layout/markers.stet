// Numbered markers, for the points that have no label.
import ./figure { Figure, Point }
import ./geometry { Rect }
import ./results { Callout, Marker }
import ./rules
import ./selection { Outcome }

// Returns the indexes of the points that have no label. They're in reading order, which helps a
// reader of the key to find one.
pub fn unlabeled(points: [Point], outcomes: [Outcome]) -> List<Int> {
  claim lists_each_marker_once(result, outcomes)

  var marked = List<Int>()
  for index, outcome in outcomes {
    invariant lists_each_marker_once(marked, outcomes[..index])

    if outcome is :marker(_) { marked.push(index) }
  }

  marked.sort_by(index => (points[index].y, points[index].x))
  marked
}

// Returns each point's callout. The marked points are numbered from 1.
pub fn complete(figure: Figure, outcomes: [Outcome], marked: [Int]) -> List<Callout> {
  proved require outcomes.size == figure.points.size
  proved require lists_each_marker_once(marked, outcomes)
  claim result.size == outcomes.size
  claim result.count(callout => callout is :label(_))
    == outcomes.count(outcome => outcome is :label(_))
  claim rules.markers_match_points(figure.points, figure.options.marker_size, result)
  claim every at, index in marked { result[index] is :marker(marker) and marker.number == at + 1 }
  claim every i in 0..result.size {
    match result[i] {
      :label(label) => outcomes[i] is :label(chosen) and chosen == label
      :marker(marker) => outcomes[i] is :marker(reason) and reason == marker.reason
    }
  }

  points = figure.points
  var numbers = List.filled(points.size, 0)
  for at, index in marked { numbers[index] = at + 1 }

  List<Callout>.filled_by(points.size, index => match outcomes[index] {
    :label(label) => :label(label)
    :marker(reason) => :marker(Marker {
      number: numbers[index],
      rect: square_on(points[index], figure.options.marker_size),
      reason,
    })
  })
}

fn square_on(point: Point, size: Int) -> Rect {
  Rect { x: point.x - size / 2, y: point.y - size / 2, width: size, height: size }
}

spec fn lists_each_marker_once(marked: [Int], outcomes: [Outcome]) -> Bool {
  marked.all_distinct(index => index)
    and (every index in marked { 0 <= index < outcomes.size and outcomes[index] is :marker(_) })
    and every index, outcome in outcomes {
      if outcome is :marker(_) { marked.has(index) }
    }
}
