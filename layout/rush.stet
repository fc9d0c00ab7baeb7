// Cuts the search short in a very large figure. Each crowded point costs several layouts of all the
// labels so far, and points that are sorted by position have many, since the first lie in one
// strip.
part of selection

// Returns the effort to spend on a figure before rushing, if there's a limit. Trying to admit some
// points costs the square of their number, and this much takes a few seconds.
pub fn effort_limit_for(figure: Figure) -> Int? {
  if figure.points.size >= 10_000 { 3_000_000 } else { none }
}

// `turns` is how many waiting points had one, and those that weren't admitted are crowded.
data Rushed { admitted: List<Int>, labels: List<Label>, turns: Size }

// Gives the waiting points their turns until the slots run out. The leaders so far stay as they
// are, and a point is admitted just if it has a straight way past them to a side with room.
fn rush(figure: Figure, earlier: [Int], labels: [Label], waiting: [Int]) -> Rushed? {
  proved require earlier.all_distinct(index => index) and waiting.all_distinct(index => index)
  proved require every index in earlier { not waiting.has(index) }
  claim if result is some(rushed) {
    rushed.turns <= waiting.size
      and are_drawn_from(rushed.admitted, earlier, waiting[..rushed.turns])
      and (rushed.turns == waiting.size
        or room.is_full_for(figure, rushed.admitted, waiting[rushed.turns]))
  }

  claim if result is some(rushed) {
    points = rushed.admitted.map(index => figure.points[index])
    rules.are_routed(figure.frame, points, figure.options, rushed.labels)
      and rules.are_all_spaced(figure.options.label_spacing, rushed.labels)
      and rules.are_uncrossed(rushed.labels)
      and (figure.options.slots is :even or rules.all_keep_to_sides(figure.frame, rushed.labels))
  }

  var admitted = copy earlier, turns = waiting.size
  var ways = labels.map(right_angled.way_of), obstacles = List<Segment>()
  for exit in fitted.exits_of(labels) { exit.add_segments(figure.frame, edit obstacles) }

  for turn, index in waiting {
    invariant are_drawn_from(admitted, earlier, waiting[..turn]) and turns == waiting.size

    trial = (copy admitted + [index]).map(each => figure.points[each])
    open = division.nearest_first(figure, figure.points[index])
      .filter(side => room.sides_hold(figure, trial, ways.map(way => way.side) + [side]))

    if open.is_empty() and room.count_in_even_slots(figure, admitted, [index]) == 0 {
      turns = turn
      break
    }

    exits = open.map(side => fitted.exit_in_line(figure.points[index], side))
    exit = exits.first_where(
      each => obstacles.all(obstacle => each.is_clear_of(figure.frame, obstacle, 1))
    ) else continue
    exit.add_segments(figure.frame, edit obstacles)
    ways.push(Way { side: exit.slot.side, lane: exit.lane })
    admitted.push(index)
  }

  points = admitted.map(index => figure.points[index])
  if figure.options.slots is :even and room.lacks_even_slots(figure, points) { return none }

  Rushed { admitted, labels: try placement.place(figure, points, ways), turns }
}

// Whether some two of the points share an x or a y. No later point may be crowded otherwise.
fn have_aligned_pair(figure: Figure, indexes: [Int]) -> Bool {
  claim if result { some_two_align(figure, indexes) }

  for at, a in indexes {
    for b in indexes[..at] {
      (p, q) = (figure.points[a], figure.points[b])
      if a != b and (p.x == q.x or p.y == q.y) { return true }
    }
  }

  false
}

fn mark_crowded(edit outcomes: [Outcome], indexes: [Int]) {
  claim every i, outcome in outcomes {
    if indexes.has(i) { outcome is :marker(:crowded) } else { outcome == (old outcomes)[i] }
  }

  for index in indexes { outcomes[index] = :marker(:crowded) }
}
