// Lays out labels in even slots, which are all as large as the largest label.
import ./exits { Way }
import ./figure { Figure, Point, is_valid_point }
import ./geometry
import ./matching
import ./results { Label }
import ./right_angled
import ./rules
import ./slots { Slot, SlotSize, capacity, holds }
import ./straight

// Returns a label for each of the points, which have room, or none if their right-angled leaders
// can't all be routed. `ways` may say how the first of them should leave the picture.
pub fn route(figure: Figure, points: [Point], ways: [Way]) -> List<Label>? {
  proved require every point in points { is_valid_point(figure.frame, point) }
  proved require any size: SlotSize {
    points.size <= capacity(figure.frame, figure.options, size)
      and every point in points { holds(size, point) }
  }

  claim if figure.options.leaders is :straight { result is not none }
  claim if geometry.are_scattered(points.map(point => point.position())) { result is not none }
  claim if result is some(labels) {
    rules.are_routed(figure.frame, points, figure.options, labels)
  }

  claim if result is some(labels) {
    rules.are_all_spaced(figure.options.label_spacing, labels) and rules.are_uncrossed(labels)
  }

  size = slots.size_for(points)
  prove every other: SlotSize {
    if points.size > 0 and every point in points { holds(other, point) } {
      capacity(figure.frame, figure.options, other) <= capacity(figure.frame, figure.options, size)
    }
  } by {
    slots.larger_slots_are_no_more(figure, size, other)
  }

  rows = slots.rows(figure, size)
  wanted = ways.map(way => way.side)
  assigned = matching.assign(figure, points.map(point => point.position()), rows, wanted)
  spec matched = assigned
  labels = match figure.options.leaders {
    :straight => straight.route(figure, points, assigned)
    :right_angled => try right_angled.route(figure, points, assigned, ways)
  }

  proof labels_in_slots_are_spaced(figure, points, size, matched, labels)
  labels
}

proof fn labels_in_slots_are_spaced(
  figure: Figure,
  points: [Point],
  size: SlotSize,
  assigned: [Slot],
  labels: [Label],
) {
  require rules.are_routed(figure.frame, points, figure.options, labels)
  require rules.fill_slots(labels, assigned)
  require every point in points { is_valid_point(figure.frame, point) and holds(size, point) }
  require every a in assigned {
    every b in assigned { a == b or slots.keep_apart(figure, size, a, b) }
  }

  claim rules.are_all_spaced(figure.options.label_spacing, labels)
}
