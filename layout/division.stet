// Divides points among the sides for fitted slots, where each label takes only its own length.
//
// Labels of different lengths can't exchange places to undo a crossing. So the points of any two
// sides are kept apart by a straight line, which passes just outside the corner where those sides
// meet, or runs between them if they're opposite. Wherever the labels then go, a leader that heads
// straight for one side can't cross one that heads for another.
part proofs/division

import ./figure { Figure, Point, Side, is_valid_point }
import ./sides

// Returns a side for each of the points, from the front, until one finds no room. A point has its
// nearest side for as long as those hold all their labels.
pub fn divide(figure: Figure, points: [Point]) -> List<Side> {
  proved require every point in points { is_valid_point(figure.frame, point) }
  claim result.size <= points.size

  var chosen = List<Side>()
  for at, point in points {
    choices = nearest_first(figure, point)
    nearest = choices.first() else break
    var trial = copy chosen
    trial.push(nearest)
    separate(figure, points[..at + 1], edit trial)
    for side in choices { relieve(figure, points[..at + 1], edit trial, side) }
    if not has_room(figure, points[..at + 1], trial) { break }
    chosen = trial
  }

  chosen
}

// Returns the allowed sides. Those that are equally near are in the order left, right, top, bottom.
pub fn nearest_first(figure: Figure, point: Point) -> List<Side> {
  Side.all
    .filter(side => figure.options.sides.has(side))
    .sorted_by(side => sides.depth(side, figure.frame, point.position()))
}

// Whether every side holds the labels that were chosen for it.
pub fn has_room(figure: Figure, points: [Point], chosen: [Side]) -> Bool {
  Side.all.all(side => holds(figure, points, chosen, side))
}

fn holds(figure: Figure, points: [Point], chosen: [Side], side: Side) -> Bool {
  spacing = figure.options.label_spacing
  var count = 0, needed = -spacing
  for i, point in points {
    if chosen[i] != side { continue }
    count += 1
    needed += sides.label_length(side, point) + spacing
  }

  if needed <= sides.length(side, figure.frame) { return true }

  // A label may overhang a side that it has to itself. But labels that overhang in both directions
  // could collide at a corner, so the top and bottom give way.
  count == 1 and (side.is_vertical or not overhangs_left_or_right(figure, points, chosen))
}

fn overhangs_left_or_right(figure: Figure, points: [Point], chosen: [Side]) -> Bool {
  for i, point in points {
    if chosen[i].is_vertical and point.label_height > figure.frame.height { return true }
  }

  false
}

// Moves points to `target` from other sides that are too full, for as long as it holds them.
//
// A side that's too full has more labels than it would have even slots, and one that refuses a
// point has at least as many. So if each side has been the target and one is still too full, even
// slots would have run out too.
fn relieve(figure: Figure, points: [Point], edit chosen: List<Side>, target: Side) {
  proved require every point in points { is_valid_point(figure.frame, point) }
  proved require chosen.size == points.size
  claim chosen.size == points.size

  for _ in points {
    full = Side.all.first_where(side => side != target and not holds(figure, points, chosen, side))
      else return

    var trial = copy chosen
    leaving = readiest(figure, points, chosen, full, target) else panic("a full side has a point")
    trial[leaving] = target
    separate(figure, points, edit trial)
    if not holds(figure, points, trial, target) { return }
    chosen = trial
  }
}

// Exchanges points between sides until a line parts each two sides' points. Each exchange lowers
// the product of the points' distances from their sides, so this always ends.
fn separate(figure: Figure, points: [Point], edit chosen: [Side]) {
  proved require every point in points { is_valid_point(figure.frame, point) }
  proved require chosen.size == points.size

  var is_settled = false
  while not is_settled {
    decreases product(figure, points, chosen, points.size) + (if is_settled { 0 } else { 1 })

    is_settled = true
    for at, a in Side.all {
      for b in Side.all[..at] {
        i = readiest(figure, points, chosen, a, b) else continue
        j = readiest(figure, points, chosen, b, a) else continue
        if is_readier(figure, points[i], points[j], a, b) {
          proof exchange_lowers_product(figure, points, chosen, i, j)
          chosen.swap(i, j)
          is_settled = false
        }
      }
    }
  }
}

// Returns which of one side's points should be the first to leave it for another.
fn readiest(figure: Figure, points: [Point], chosen: [Side], from: Side, to: Side) -> Int? {
  require chosen.size == points.size
  claim if result is some(i) { 0 <= i < points.size and chosen[i] == from }

  var best: Int? = none
  for i, point in points {
    if chosen[i] != from { continue }
    if best is some(rival) and not is_readier(figure, point, points[rival], from, to) { continue }
    best = i
  }

  best
}

// Whether p has a greater ratio than q of its distance from one side to its distance from another.
fn is_readier(figure: Figure, p: Point, q: Point, from: Side, to: Side) -> Bool {
  distance(figure, p, from) * distance(figure, q, to)
    > distance(figure, q, from) * distance(figure, p, to)
}

// This is from just outside the frame, so it's never 0, and it doesn't depend on the gap.
fn distance(figure: Figure, point: Point, side: Side) -> Int {
  claim if is_valid_point(figure.frame, point) { result == factor(figure, point, side) }

  sides.depth(side, figure.frame, point.position()) + 1
}
