// Why right-angled leaders don't cross. Inside the frame their exits are clear of each other, and
// outside it each side has a gutter to itself, where the tracks nest.
part of right_angled

// The spot is on the part of a leader that's outside the frame.
spec fn is_in_gutter(frame: Rect, exit: Exit, passage: Passage, spot: Spot) -> Bool {
  (along, depth) = sides.seen_from(exit.slot.side, frame, spot)
  (lane, center) = (exit.lane, exit.slot.center)
  if lane == center { return along == lane and -passage.gutter <= depth < 0 }

  (along == lane and -passage.track <= depth < 0)
    or (depth == -passage.track and is_between(along, lane, center))
    or (along == center and -passage.gutter <= depth <= -passage.track)
}

spec fn is_on_leader(frame: Rect, exit: Exit, passage: Passage, spot: Spot) -> Bool {
  exit.covers(frame, spot) or is_in_gutter(frame, exit, passage, spot)
}

// The path keeps to its exit and its passage, and doesn't come back to its start.
spec fn follows(frame: Rect, exit: Exit, passage: Passage, path: [Position]) -> Bool {
  opaque
  every i in 1..path.size {
    every spot: Spot {
      if spot.is_in_box(geometry.piece(path, i)) {
        is_on_leader(frame, exit, passage, spot) and (i == 1 or not spot.is_at(exit.from))
      }
    }
  }
}

// Of two leaders on a side, one that moves past the other's lane has the outer track.
spec fn nest(a: Exit, a_track: Int, b: Exit, b_track: Int) -> Bool {
  if a.slot.side == b.slot.side and a.lane < b.lane {
    (a.slot.center < b.lane or a_track > b_track) and (b.slot.center > a.lane or b_track > a_track)
  } else {
    true
  }
}

spec fn all_nest(exits: [Exit], passages: [Passage]) -> Bool {
  passages.size == exits.size and every i, a in exits {
    every j, b in exits { nest(a, passages[i].track, b, passages[j].track) }
  }
}

// On each side, the lanes are all different and the slots are in the same order.
spec fn are_in_order(exits: [Exit]) -> Bool {
  every i, a in exits {
    every j, b in exits {
      i == j or a.slot.side != b.slot.side or is_before(a, b) or is_before(b, a)
    }
  }
}

spec fn is_before(a: Exit, b: Exit) -> Bool { a.lane < b.lane and a.slot.center < b.slot.center }

spec fn are_sorted(exits: [Exit]) -> Bool {
  every j, b in exits {
    every i in 0..j { is_before(exits[i], b) }
  }
}

proof fn untangled_exits_are_in_order(frame: Rect, exits: [Exit]) {
  require frame.width >= 1, frame.height >= 1, every exit in exits { is_inside(frame, exit) }
  require are_untangled(frame, exits), have_own_slots(exits)
  claim are_in_order(exits)

  prove every i, a in exits {
    every j, b in exits {
      if i != j and a.slot.side == b.slot.side { a.lane != b.lane }
    }
  } by {
    clear_exits_have_own_lanes(frame, a, b)
  }
}

proof fn clear_exits_have_own_lanes(frame: Rect, a: Exit, b: Exit) {
  require is_inside(frame, a), is_inside(frame, b), are_clear(frame, a, b)
  claim a.slot.side != b.slot.side or a.lane != b.lane

  mouth = sides.spot_at(a.slot.side, frame, a.lane, -1)
  prove a.covers(frame, mouth) and not mouth.is_at(a.from)
}

proof fn leaders_are_uncrossed(frame: Rect, exits: [Exit], passages: [Passage], labels: [Label]) {
  require all_nest(exits, passages), labels.size == exits.size
  require are_all_clear(frame, exits), are_in_order(exits)
  require every i, exit in exits {
    is_inside(frame, exit)
      and suits(passages[i], exit)
      and is_drawn(frame, exit, passages[i], labels[i].leader)
  }

  claim rules.are_uncrossed(labels)

  prove every i, a in labels {
    every j, b in labels {
      if i != j { geometry.stay_apart(a.leader, b.leader) }
    }
  } by {
    paths_stay_apart(frame, exits[i], passages[i], a.leader, exits[j], passages[j], b.leader)
  }
}

spec fn is_drawn(frame: Rect, exit: Exit, passage: Passage, path: [Position]) -> Bool {
  rules.has_style(path, :right_angled)
    and path[0] == exit.from
    and follows(frame, exit, passage, path)
}

proof fn paths_stay_apart(
  frame: Rect,
  a: Exit,
  a_passage: Passage,
  a_path: [Position],
  b: Exit,
  b_passage: Passage,
  b_path: [Position],
) {
  require is_inside(frame, a), is_inside(frame, b), are_clear(frame, a, b)
  require suits(a_passage, a), suits(b_passage, b)
  require a.slot.side != b.slot.side or is_before(a, b) or is_before(b, a)
  require nest(a, a_passage.track, b, b_passage.track), nest(b, b_passage.track, a, a_passage.track)
  require is_drawn(frame, a, a_passage, a_path), is_drawn(frame, b, b_passage, b_path)
  claim geometry.stay_apart(a_path, b_path)

  prove every spot: Spot {
    if is_on_leader(frame, a, a_passage, spot) and is_on_leader(frame, b, b_passage, spot) {
      spot.is_at(a.from) and spot.is_at(b.from)
    }
  }

  geometry.square_paths_meet_at_spots(a_path, b_path)
}

// The path ends at its slot on the far side of the gutter, and goes no farther out.
spec fn crosses_gutter(frame: Rect, exit: Exit, passage: Passage, path: [Position]) -> Bool {
  side = exit.slot.side
  path.size >= 2
    and sides.along(side, path[path.size - 1]) == exit.slot.center
    and sides.depth_of(side, frame, path[path.size - 1]) == -passage.gutter
    and every corner in path {
      is_within(frame, corner)
        or (sides.spans(side, frame, sides.along(side, corner))
          and -passage.gutter <= sides.depth_of(side, frame, corner) < 0)
    }
}

spec fn is_labeled(
  figure: Figure,
  point: Point,
  exit: Exit,
  passage: Passage,
  label: Label,
) -> Bool {
  label.side == exit.slot.side
    and is_valid_point(figure.frame, point)
    and rules.matches_point(figure.frame, point, figure.options, label)
    and crosses_gutter(figure.frame, exit, passage, label.leader)
    and passage.gutter >= 1
}

// The labels of one side are all beyond its gutter, so no leader reaches into them.
proof fn labels_are_routed(
  figure: Figure,
  points: [Point],
  exits: [Exit],
  passages: [Passage],
  labels: [Label],
) {
  require exits.size == points.size, passages.size == points.size, labels.size == points.size
  require every i, label in labels { is_labeled(figure, points[i], exits[i], passages[i], label) }
  require every i, passage in passages {
    every j in 0..i {
      if exits[i].slot.side == exits[j].slot.side { passage.gutter == passages[j].gutter }
    }
  }

  claim rules.are_routed(figure.frame, points, figure.options, labels)
}
