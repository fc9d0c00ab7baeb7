// Decides which points get labels.
import ./figure { Figure, Point }
import ./matching
import ./results { Label, MarkerReason }
import ./right_angled
import ./slots { SlotSize }
import ./straight

pub type Outcome = label(Label) | marker(MarkerReason)

// Returns each point's outcome. Points are admitted in order of importance until the slots run out,
// and one that can't be routed along with those before it is passed over.
pub fn choose(figure: Figure) -> List<Outcome> {
  claim result.size == figure.points.size
  claim every i in 0..result.size {
    every j in 0..result.size {
      if result[i] is :marker(:no_slot) and result[j] is :label(_) {
        figure.points[i].importance <= figure.points[j].importance
      }
    }
  }

  claim if figure.options.leaders is :straight {
    every outcome in result { outcome is not :marker(:crowded) }
  }

  ranked = ranking(figure)
  var outcomes = List<Outcome>.filled(ranked.size, :marker(:no_slot))
  var admitted = List<Int>(), labels = List<Label>()

  // The first batch is usually the only one. If it can't be routed, halving it finds the point at
  // fault.
  var next = 0, batch_limit = ranked.size
  while next < ranked.size {
    invariant every index in admitted { ranked[..next].has(index) }
    invariant every rank in 0..next {
      admitted.has(ranked[rank]) or outcomes[ranked[rank]] is :marker(:crowded)
    }

    batch_size = min(count_that_fit(figure, admitted, ranked[next..]), batch_limit)
    if batch_size == 0 { break }

    trial = admitted + ranked[next..next + batch_size]
    if place(figure, trial.map(index => figure.points[index])) is some(placed) {
      admitted = trial
      labels = placed
      next += batch_size
      batch_limit = 2 * batch_size
    } else if batch_size > 1 {
      batch_limit = batch_size / 2
    } else {
      outcomes[ranked[next]] = :marker(:crowded)
      next += 1
    }
  }

  spec unlabeled = outcomes
  for at, index in admitted {
    invariant every i in 0..ranked.size {
      if admitted[..at].has(i) { outcomes[i] is :label(_) } else { outcomes[i] == unlabeled[i] }
    }

    outcomes[index] = :label(labels[at])
  }

  outcomes
}

// Returns the points' indexes, most important first. Of equals, those whose labels leave room for
// more slots go first, so that one large label doesn't push out many small ones.
fn ranking(figure: Figure) -> List<Int> {
  claim result.size == figure.points.size
  claim every index in result { 0 <= index < result.size }
  claim every index in 0..result.size { result.has(index) }
  claim result.sorted((a, b) => figure.points[a].importance > figure.points[b].importance)

  points = figure.points
  room = points.map(point => slots.count(figure, SlotSize {}.grown_for(point)))
  var ranked = List.filled_by(points.size, index => Int(index))
  ranked.sort_by_int(index => -room[index])
  ranked.sort_by_int(index => -1 - points[index].importance)  // Plain negation could overflow.
  ranked
}

// Returns how many of the waiting points, from the front, there are slots for beside the admitted.
fn count_that_fit(figure: Figure, admitted: [Int], waiting: [Int]) -> Size {
  var size = slot_size_for(admitted.map(index => figure.points[index]))
  for count, index in waiting {
    size = size.grown_for(figure.points[index])
    if slots.count(figure, size) <= admitted.size + count { return count }
  }

  waiting.size
}

// Returns a label for each of the points, or none if their leaders can't all be routed. There have
// to be enough slots.
fn place(figure: Figure, points: [Point]) -> List<Label>? {
  claim if figure.options.leaders is :straight { result is not none }

  rows = slots.rows(figure, slot_size_for(points))
  assigned = matching.assign(figure, points.map(point => point.position()), rows)
  match figure.options.leaders {
    :straight => straight.route(figure, points, assigned)
    :right_angled => right_angled.route(figure, points, assigned)
  }
}

fn slot_size_for(points: [Point]) -> SlotSize {
  var size = SlotSize {}
  for point in points { size = size.grown_for(point) }
  size
}
