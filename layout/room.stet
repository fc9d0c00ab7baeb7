// Counts how many labels there's room for. That says nothing of whether their leaders can be
// routed.
import ./division
import ./figure { Figure, Point, Side, is_valid_point }
import ./fitted
import ./slots { SlotSize, capacity, holds }

// Returns how many of the waiting points, from the front, have room beside the admitted. Fitted
// slots always have room where even ones would.
pub fn count_admissible(figure: Figure, admitted: [Int], waiting: [Int]) -> Size {
  claim result <= waiting.size
  claim if result > 0 and figure.options.slots is :even {
    have_room(figure, admitted, waiting[..result])
  }

  claim if result == 0 and waiting.size > 0 { is_full_for(figure, admitted, waiting[0]) }

  even_count = count_in_even_slots(figure, admitted, waiting)
  if figure.options.slots is :even or even_count == waiting.size { return even_count }

  points = (admitted + waiting).map(index => figure.points[index])
  max(count_in_fitted_slots(figure, points) - admitted.size, even_count)
}

// Returns how many would have room in even slots, whichever kind the figure asks for.
pub fn count_in_even_slots(figure: Figure, admitted: [Int], waiting: [Int]) -> Size {
  claim result <= waiting.size
  claim if result > 0 { have_room(figure, admitted, waiting[..result]) }
  claim if result == 0 and waiting.size > 0 { is_full_for(figure, admitted, waiting[0]) }

  var size = slots.size_for(admitted.map(index => figure.points[index]))
  for count, index in waiting {
    invariant holds_all(figure, size, admitted) and holds_all(figure, size, waiting[..count])

    size = size.grown_for(figure.points[index])
    if slots.count(figure, size) <= admitted.size + count {
      prove every other: SlotSize {
        if count == 0
            and holds_all(figure, other, admitted)
            and holds(other, figure.points[index]) {
          capacity(figure.frame, figure.options, other) <= admitted.size
        }
      } by {
        slots.larger_slots_are_no_more(figure, size, other)
      }

      return count
    }
  }

  waiting.size
}

// Returns how many of the points, from the front, find room in fitted slots.
fn count_in_fitted_slots(figure: Figure, points: [Point]) -> Size {
  proved require every point in points { is_valid_point(figure.frame, point) }
  claim result <= points.size

  if fitted.in_line(figure, points) is not none { return points.size }
  division.divide(figure, points).size
}

pub fn lacks_even_slots(figure: Figure, points: [Point]) -> Bool {
  slots.count(figure, slots.size_for(points)) < points.size
}

// Whether every side has the slots or the room for the points that were chosen for it.
pub fn sides_hold(figure: Figure, points: [Point], chosen: [Side]) -> Bool {
  if figure.options.slots is :fitted { return division.has_room(figure, points, chosen) }
  rows = slots.rows(figure, slots.size_for(points))
  rows.sum(row => min(row.count, chosen.count(side => side == row.side))) == points.size
}

// However even slots are sized to hold this point's label and the admitted ones', none is spare.
pub spec fn is_full_for(figure: Figure, admitted: [Int], index: Int) -> Bool {
  every size: SlotSize {
    if holds_all(figure, size, admitted) and holds_all(figure, size, [index]) {
      capacity(figure.frame, figure.options, size) <= admitted.size
    }
  }
}

pub spec fn have_room(figure: Figure, admitted: [Int], batch: [Int]) -> Bool {
  any size: SlotSize { has_room_in(figure, size, admitted, batch) }
}

spec fn has_room_in(figure: Figure, size: SlotSize, admitted: [Int], batch: [Int]) -> Bool {
  holds_all(figure, size, admitted)
    and holds_all(figure, size, batch)
    and admitted.size + batch.size <= capacity(figure.frame, figure.options, size)
}

spec fn holds_all(figure: Figure, size: SlotSize, indexes: [Int]) -> Bool {
  every index in indexes {
    0 <= index < figure.points.size and holds(size, figure.points[index])
  }
}
