// Decides the order in which points take their turns for a label.
import ./figure { Figure, Point }
import ./room
import ./sides
import ./slots { SlotSize }
import ./ties

// The list has each point's index once, and the more important come first.
pub spec fn is_ranking(figure: Figure, ranked: [Int]) -> Bool {
  ranked.size == figure.points.size
    and (every index in ranked { 0 <= index < ranked.size })
    and (every index in 0..ranked.size { ranked.has(index) })
    and ranked.all_distinct(index => index)
    and ranked.sorted((a, b) => figure.points[a].importance > figure.points[b].importance)
}

// Returns the points' indexes, most important first. Of equals, those whose labels leave room for
// more slots go first, so that one large label doesn't push out many small ones. But if some other
// slot size would label more of them, those that fit it go first.
//
// Fitted slots keep that order, so that they label no fewer, unless each label has the same length
// on every allowed side. Then the shortest go first.
pub fn rank(figure: Figure) -> List<Int> {
  claim is_ranking(figure, result)

  // Each sort keeps the order of equals, so an earlier one breaks a later one's ties.
  points = figure.points
  var ranked = List.filled_by(points.size, index => Int(index))
  if figure.options.slots is :fitted
      and figure.options.sides.first() is some(side)
      and figure.options.sides.all(other => other.is_vertical == side.is_vertical) {
    ranked.sort_by_int(index => sides.label_length(side, points[index]))
    sort_by_importance(points, edit ranked)
    return ranked
  }

  slot_counts = points.map(point => slots.count(figure, SlotSize {}.grown_for(point)))
  ranked.sort_by_int(index => -slot_counts[index])
  sort_by_importance(points, edit ranked)
  prove is_ranking(figure, ranked)
  if better_slot_size(figure, ranked) is some(size) {
    ranked.sort_by_int(index => if size.grown_for(points[index]) == size { 0 } else { 1 })
    sort_by_importance(points, edit ranked)
  }

  ranked
}

// Puts the most important first, and keeps equals in their order.
pub fn sort_by_importance(points: [Point], edit indexes: List<Int>) {
  proved require every index in indexes { 0 <= index < points.size }
  claim is_permutation(indexes, old indexes)
  claim indexes.sorted((a, b) => points[a].importance > points[b].importance)

  indexes.sort_by_int(index => -1 - points[index].importance)  // Plain negation could overflow.
}

// Returns a slot size that would label more points than this order does, by choosing differently
// among the equals where the slots run out.
fn better_slot_size(figure: Figure, ranked: [Int]) -> SlotSize? {
  label_count = room.count_in_even_slots(figure, [], ranked)
  cutoff = figure.points[try ranked.get(label_count)].importance
  above = figure.points.filter(point => point.importance > cutoff)
  tied = figure.points.filter(point => point.importance == cutoff)
  best = ties.best_choice(figure, above.size, slots.size_for(above), tied)
  if best.label_count > label_count { best.size } else { none }
}
