// What the proofs about settling markers need.
part of markers

spec fn centered_markers_cover_no_label(figure: Figure, outcomes: [Outcome]) -> Bool {
  outcomes.size == figure.points.size and every index, outcome in outcomes {
    if outcome is :marker(_) {
      covers_no_label(home_of(figure, index).square(figure.options.marker_size), outcomes)
    }
  }
}

spec fn covers_no_label(rect: Rect, outcomes: [Outcome]) -> Bool {
  every outcome in outcomes {
    if outcome is :label(label) { are_apart(rect, label.rect) }
  }
}

// Each place is a marker's, is within reach of its home, and is clear of labels and other places.
spec fn are_settled(figure: Figure, outcomes: [Outcome], places: [Position?]) -> Bool {
  size = figure.options.marker_size
  places.size == outcomes.size
    and outcomes.size == figure.points.size
    and every i in 0..places.size {
      if places[i] is some(place) {
        outcomes[i] is :marker(_)
          and is_in_reach(home_of(figure, i), size, place)
          and covers_no_label(place.square(size), outcomes)
          and every j in 0..places.size {
            if i != j and places[j] is some(other) {
              are_apart(place.square(size), other.square(size))
            }
          }
      }
    }
}

// The space has every label, and no labels or labeled points but the figure's.
spec fn has_labels_of(space: Space, figure: Figure, outcomes: [Outcome]) -> Bool {
  outcomes.size == figure.points.size
    and space.marker_size == figure.options.marker_size
    and (every rect: Rect {
      space.labels.rects.has(rect)
        == any outcome in outcomes { outcome is :label(label) and rect == label.rect }
    })
    and every rect in space.labeled_points.rects {
      any i, outcome in outcomes {
        outcome is :label(_) and rect == figure.points[i].position().square(0)
      }
    }
}

// The space has a marker at each of the places, and nowhere else.
spec fn has_markers_at(space: Space, places: [Position?]) -> Bool {
  size = space.marker_size
  (every i in 0..places.size {
    if places[i] is some(place) { space.markers.rects.has(place.square(size)) }
  })
    and every rect in space.markers.rects {
      any i in 0..places.size { places[i] is some(place) and rect == place.square(size) }
    }
}

spec fn is_full_around(space: Space, home: Position) -> Bool {
  every place: Position {
    if is_in_reach(home, space.marker_size, place) { not space.is_clear(place) }
  }
}

spec fn has_nowhere_to_go(
  figure: Figure,
  outcomes: [Outcome],
  places: [Position?],
  index: Int,
) -> Bool {
  size = figure.options.marker_size
  0 <= index < figure.points.size and every place: Position {
    if is_in_reach(home_of(figure, index), size, place) {
      is_blocked(figure, outcomes, places, place.square(size))
    }
  }
}

spec fn is_blocked(figure: Figure, outcomes: [Outcome], places: [Position?], rect: Rect) -> Bool {
  places.size == outcomes.size and outcomes.size == figure.points.size and any i in 0..places.size {
    match outcomes[i] {
      :label(label) => rules.hides_label_or_point(rect, label, figure.points[i])
      :marker(_) =>
        places[i] is some(place) and not are_apart(rect, place.square(figure.options.marker_size))
    }
  }
}

proof fn obstacles_are_real(
  figure: Figure,
  outcomes: [Outcome],
  places: [Position?],
  space: Space,
  place: Position,
) {
  require has_labels_of(space, figure, outcomes), has_markers_at(space, places)
  require are_settled(figure, outcomes, places)
  claim space.is_clear(place)
    or is_blocked(figure, outcomes, places, place.square(figure.options.marker_size))
}
