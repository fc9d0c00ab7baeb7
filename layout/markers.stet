// Numbered markers, for the points that have no label.
part proofs/markers

import ./figure { Figure, Point }
import ./geometry { Position, Rect, are_apart }
import ./ranking
import ./region { is_in_reach }
import ./results { Callout, Marker }
import ./rules
import ./selection { Outcome }
import ./space { Space }

// Returns the indexes of the points that have no label. They're in reading order, which helps a
// reader of the key to find one.
pub fn unlabeled(points: [Point], outcomes: [Outcome]) -> List<Int> {
  claim lists_each_marker_once(result, outcomes)

  var marked = List<Int>()
  for index, outcome in outcomes {
    invariant lists_each_marker_once(marked, outcomes[..index])

    if outcome is :marker(_) { marked.push(index) }
  }

  marked.sort_by(index => (points[index].y, points[index].x))
  marked
}

// Returns each point's callout. `numbers` has an item for each point too.
pub fn complete(figure: Figure, outcomes: [Outcome], numbers: [Int]) -> List<Callout> {
  proved require outcomes.size == figure.points.size and numbers.size == outcomes.size
  proved require centered_markers_cover_no_label(figure, outcomes)
  claim result.size == outcomes.size
  claim result.count(callout => callout is :label(_))
    == outcomes.count(outcome => outcome is :label(_))
  claim rules.markers_match_points(figure.points, figure.options.marker_size, result)
  claim rules.markers_cover_no_label(result) and rules.markers_are_apart(result)
  claim rules.buried_markers_have_no_place(figure.points, result)
  claim every i in 0..result.size {
    match result[i] {
      :label(label) => outcomes[i] is :label(chosen) and chosen == label
      :marker(marker) =>
        outcomes[i] is :marker(reason) and reason == marker.reason and marker.number == numbers[i]
    }
  }

  places = settle(figure, outcomes)

  List<Callout>.filled_by(outcomes.size, index => match outcomes[index] {
    :label(label) => :label(label)
    :marker(reason) => :marker(Marker {
      number: numbers[index],
      rect: (places[index] else home_of(figure, index)).square(figure.options.marker_size),
      reason,
      buried: places[index] is none,
    })
  })
}

// Returns the top left corner of each point's marker, or none if it's buried or the point has a
// label.
fn settle(figure: Figure, outcomes: [Outcome]) -> List<Position?> {
  proved require centered_markers_cover_no_label(figure, outcomes)
  claim are_settled(figure, outcomes, result)
  claim every i, outcome in outcomes {
    if outcome is :marker(_) and result[i] is none {
      has_nowhere_to_go(figure, outcomes, result, i)
    }
  }

  var places = List<Position?>.filled(outcomes.size, none)
  turns = by_importance(figure.points, outcomes)
  if turns.is_empty() { return places }

  // All the markers that can stay centered do so first, so that none is pushed aside by one that
  // moved.
  var space = space_around_labels(figure, outcomes)
  for at, index in turns {
    invariant are_settled(figure, outcomes, places) and has_markers_at(space, places)
    invariant every waiting in turns[at..] { places[waiting] is none }

    home = home_of(figure, index)
    if space.has_marker_over(home) { continue }
    space.add_marker(home)
    places[index] = home
  }

  for at, index in turns {
    invariant are_settled(figure, outcomes, places) and has_markers_at(space, places)
    invariant every done in turns[..at] {
      places[done] is not none or is_full_around(space, home_of(figure, done))
    }

    if places[index] is not none { continue }
    place = space.nearest_clear(home_of(figure, index)) else continue
    space.add_marker(place)
    places[index] = place
  }

  prove every place: Position {
    space.is_clear(place)
      or is_blocked(figure, outcomes, places, place.square(figure.options.marker_size))
  } by {
    obstacles_are_real(figure, outcomes, places, space, place)
  }

  places
}

// Returns the indexes of the points that have no label, with equals in the order given.
fn by_importance(points: [Point], outcomes: [Outcome]) -> List<Int> {
  proved require outcomes.size == points.size
  claim lists_each_marker_once(result, outcomes)

  var turns = List.filled_by(outcomes.size, index => Int(index))
  turns.retain(index => outcomes[index] is :marker(_))
  ranking.sort_by_importance(points, edit turns)
  turns
}

fn space_around_labels(figure: Figure, outcomes: [Outcome]) -> Space {
  require outcomes.size == figure.points.size
  claim has_labels_of(result, figure, outcomes) and result.markers.rects.size == 0

  var labels = List<Rect>(), labeled_points = List<Rect>()
  for index, outcome in outcomes {
    :label(label) = outcome else continue
    labels.push(label.rect)
    labeled_points.push(figure.points[index].position().square(0))
  }

  Space(figure.options.marker_size, labels, labeled_points)
}

// The top left corner of a marker that's centered on this point.
fn home_of(figure: Figure, index: Int) -> Position {
  half = figure.options.marker_size / 2
  Position { x: figure.points[index].x - half, y: figure.points[index].y - half }
}

spec fn lists_each_marker_once(marked: [Int], outcomes: [Outcome]) -> Bool {
  marked.all_distinct(index => index)
    and (every index in marked { 0 <= index < outcomes.size and outcomes[index] is :marker(_) })
    and every index, outcome in outcomes {
      if outcome is :marker(_) { marked.has(index) }
    }
}
