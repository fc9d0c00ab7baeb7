// Straight leaders.
part proofs/straight

import ./figure { Figure, Point, is_valid_point }
import ./geometry { Meeting, Position, Segment, meet_at, touch_past_start }
import ./results { Label }
import ./rules
import ./sides
import ./slots { Slot }

// Returns a label for each point. Points may exchange slots.
pub fn route(figure: Figure, points: [Point], take assigned: List<Slot>) -> List<Label> {
  require assigned.size == points.size
  proved require figure.options.leaders is :straight
  proved require every point in points { is_valid_point(figure.frame, point) }
  proved require every slot in assigned { slots.is_allowed(figure, slot) }
  proved require assigned.all_distinct(slot => slot)
  claim rules.are_routed(figure.frame, points, figure.options, result)
  claim rules.fill_slots(result, old assigned)
  claim rules.are_uncrossed(result)

  untangle(figure, points, edit assigned)
  draw(figure, points, assigned)
}

// Returns a label for each point, in its own slot.
pub fn draw(figure: Figure, points: [Point], assigned: [Slot]) -> List<Label> {
  require assigned.size == points.size
  proved require figure.options.leaders is :straight
  proved require every point in points { is_valid_point(figure.frame, point) }
  proved require every slot in assigned { slots.is_allowed(figure, slot) }
  proved require every i in 0..points.size { avoids_first(figure, points, assigned, i, i) }
  claim rules.are_routed(figure.frame, points, figure.options, result)
  claim rules.are_in_slots(result, assigned)
  claim rules.are_uncrossed(result)

  prove every i in 0..points.size {
    every j in 0..i {
      not touch_past_start(
        leader(figure, points[j], assigned[j]),
        leader(figure, points[i], assigned[i]),
      )
    }
  } by {
    geometry.touch_past_start_is_mutual(
      leader(figure, points[j], assigned[j]),
      leader(figure, points[i], assigned[i]),
    )
  }

  List.filled_by(points.size, i => {
    line = leader(figure, points[i], assigned[i])
    results.label_at_end(points[i], assigned[i].side, [line.from, line.to])
  })
}

// Exchanges the slots of leaders that cross until none do.
//
// A shortest matching has no crossings, but one that was found with rounded lengths may. By the
// triangle inequality each exchange shortens the true total, so this always ends. The proof counts
// down a whole number in its place.
fn untangle(figure: Figure, points: [Point], edit assigned: [Slot]) {
  require assigned.size == points.size
  proved require every point in points { is_valid_point(figure.frame, point) }
  proved require every slot in assigned { slots.is_allowed(figure, slot) }
  proved require assigned.all_distinct(slot => slot)
  claim is_permutation(assigned, old assigned)
  claim every i in 0..points.size { avoids_first(figure, points, assigned, i, i) }

  var is_settled = false
  while not is_settled {
    decreases total_measure(figure, points, assigned) + (if is_settled { 0 } else { 1 })

    is_settled = true
    for i in 0..points.size {
      invariant if is_settled {
        every k in 0..i { avoids_first(figure, points, assigned, k, k) }
      }

      for j in 0..i {
        invariant is_permutation(assigned, old assigned)
        invariant if is_settled {
          every k in 0..i { avoids_first(figure, points, assigned, k, k) }
        }

        invariant if is_settled { avoids_first(figure, points, assigned, i, j) }

        if leader(figure, points[i], assigned[i]).crosses(leader(figure, points[j], assigned[j])) {
          proof exchange_lowers_total(figure, points, assigned, i, j)
          assigned.swap(i, j)
          is_settled = false
        }
      }
    }
  }
}

pub fn has_crossing(figure: Figure, points: [Point], assigned: [Slot]) -> Bool {
  require assigned.size == points.size
  proved require every point in points { is_valid_point(figure.frame, point) }
  claim result or every i in 0..points.size { avoids_first(figure, points, assigned, i, i) }

  for i in 0..points.size {
    line = leader(figure, points[i], assigned[i])
    for j in 0..i {
      if line.crosses(leader(figure, points[j], assigned[j])) { return true }
    }
  }

  false
}

// Leader i crosses none of the first `count`.
spec fn avoids_first(
  figure: Figure,
  points: [Point],
  assigned: [Slot],
  i: Int,
  count: Int,
) -> Bool {
  require assigned.size == points.size, 0 <= count <= i < points.size

  every j in 0..count {
    not touch_past_start(
      leader(figure, points[i], assigned[i]),
      leader(figure, points[j], assigned[j]),
    )
  }
}

pub fn leader(figure: Figure, point: Point, slot: Slot) -> Segment {
  port = sides.position_at(slot.side, figure.frame, slot.center, -figure.options.gap)
  Segment { from: point.position(), to: port }
}
