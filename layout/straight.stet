// Straight leaders.
import ./figure { Figure, Point, is_valid_point }
import ./geometry { Segment }
import ./results { Label }
import ./rules
import ./sides
import ./slots { Slot }

// Exchanges the slots of leaders that cross until none do, and returns a label for each point.
//
// A shortest matching has no crossings, but one that was found with rounded lengths may. By the
// triangle inequality each exchange shortens the true total, so this always ends.
pub fn route(figure: Figure, points: [Point], take assigned: List<Slot>) -> List<Label> {
  require assigned.size == points.size
  proved require figure.options.leaders is :straight
  proved require every point in points { is_valid_point(figure.frame, point) }
  proved require every slot in assigned { slots.is_allowed(figure, slot) }
  proved require assigned.all_distinct(slot => slot)
  claim rules.are_routed(figure.frame, points, figure.options, result)
  claim rules.fill_slots(result, old assigned)

  var is_settled = false
  while not is_settled {
    invariant is_permutation(assigned, old assigned)

    is_settled = true
    for i in 0..points.size {
      invariant is_permutation(assigned, old assigned)

      for j in 0..i {
        invariant is_permutation(assigned, old assigned)

        if leader(figure, points[i], assigned[i]).crosses(leader(figure, points[j], assigned[j])) {
          assigned.swap(i, j)
          is_settled = false
        }
      }
    }
  }

  List.filled_by(points.size, i => {
    line = leader(figure, points[i], assigned[i])
    results.label_at_end(points[i], assigned[i].side, [line.from, line.to])
  })
}

fn leader(figure: Figure, point: Point, slot: Slot) -> Segment {
  port = sides.position_at(slot.side, figure.frame, slot.center, -figure.options.gap)
  Segment { from: point.position(), to: port }
}
