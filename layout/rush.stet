// Cuts the search short in a very large figure. Each crowded point costs several layouts of all the
// labels so far, and points that are sorted by position have many, since the first lie in one
// strip.
part proofs/rush

import ./division
import ./exits { Exit, Way }
import ./figure { Figure }
import ./geometry { Segment }
import ./placement
import ./progress { Progress, may_be_crowded }
import ./ranking { is_ranking }
import ./room

const least_point_count = 10_000
const effort_limit = 3_000_000  // This much takes a few seconds.

// What it costs to try a layout of this many labels.
pub fn effort_for(label_count: Int) -> Int { label_count * label_count }

// Whether it's time to rush, after this much effort.
pub fn is_due(figure: Figure, progress: Progress, effort: Int) -> Bool {
  claim if result { may_crowd_the_rest(figure, progress.admitted) }

  figure.points.size >= least_point_count
    and effort > effort_limit
    and figure.options.leaders is :right_angled
    and have_aligned_pair(figure, progress.admitted)
}

// Whether some two of the points share an x or a y. No later point may be crowded otherwise.
fn have_aligned_pair(figure: Figure, indexes: [Int]) -> Bool {
  claim if result { some_two_align(figure, indexes) }

  for at, a in indexes {
    for b in indexes[..at] {
      (p, q) = (figure.points[a], figure.points[b])
      if a != b and (p.x == q.x or p.y == q.y) { return true }
    }
  }

  false
}

// Gives the waiting points their turns until the slots run out. The leaders so far stay as they
// are, and a point is admitted just if it has a straight way past them to a side with room. Returns
// none if no layout was found for them, and so the full search has to go on.
pub fn finish(figure: Figure, ranked: [Int], progress: Progress) -> Progress? {
  proved require is_ranking(figure, ranked) and progress.is_sound(figure, ranked)
  claim if result is some(rushed) { rushed.is_final(figure, ranked) }
  claim if result is some(rushed) and may_crowd_the_rest(figure, progress.admitted) {
    rushed.is_sound(figure, ranked)
  }

  var ways = progress.labels.map(Way.from_label), obstacles = List<Segment>()
  for exit in progress.labels.map(Exit.from_label) {
    exit.add_segments(figure.frame, edit obstacles)
  }

  var admitted = copy progress.admitted, turns = ranked.size
  for turn in progress.turns..ranked.size {
    invariant are_drawn_from(admitted, progress.admitted, ranked[..turn]) and turns == ranked.size

    index = ranked[turn]
    trial = (copy admitted + [index]).map(each => figure.points[each])
    open = division.nearest_first(figure, figure.points[index])
      .filter(side => room.sides_hold(figure, trial, ways.map(way => way.side) + [side]))

    // While an even slot is spare, a point with no open side is only crowded.
    if open.is_empty() and room.count_in_even_slots(figure, admitted, [index]) == 0 {
      turns = turn
      break
    }

    exits = open.map(side => Exit.in_line(figure.points[index], side))
    exit = exits.first_where(
      each => obstacles.all(obstacle => each.is_clear_of(figure.frame, obstacle, 1))
    ) else continue
    exit.add_segments(figure.frame, edit obstacles)
    ways.push(Way { side: exit.slot.side, lane: exit.lane })
    admitted.push(index)
  }

  points = admitted.map(index => figure.points[index])
  if figure.options.slots is :even and room.lacks_even_slots(figure, points) { return none }

  proof rushed_points_have_rivals(figure, progress.admitted, admitted, ranked[progress.turns..])
  Progress { turns, admitted, labels: try placement.place(figure, points, ways) }
}
