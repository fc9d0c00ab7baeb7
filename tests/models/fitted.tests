// Where a fitted label may be, and the other places that it could have had.
import callouts { Label, LeaderStyle, Options, Point, Position, Rect, Side }
import ../helpers/geometry { distance_between, path, paths_cross }
import ../helpers/layouts { center_of, extent, gap_with_markers, length_of, length_on }

// Each fitted label is between its side's ends and spaced from its neighbors, or else is alone.
pub fn expect_within_sides(frame: Rect, options: Options, labels: [Label]) {
  for side in Side.all {
    (start, length) = extent(side, frame)
    row = labels.filter(label => label.side == side).sorted_by(label => extent(side, label.rect))
    var free = start
    for label in row {
      from = extent(side, label.rect).0
      if length_of(label) > length {
        expect row.size == 1 and from == start + (length - length_of(label)) / 2
      } else {
        expect free <= from <= start + length - length_of(label)
      }

      free = from + length_of(label) + options.label_spacing
    }
  }
}

// A label that's out of line can neither be put in line nor moved one unit nearer.
pub fn expect_no_needless_offset(frame: Rect, options: Options, labels: [Label]) {
  for i, label in labels {
    own = if label.side.is_vertical { label.leader[0].y } else { label.leader[0].x }
    center = center_of(label)
    if center == own { continue }
    others = labels[..i] + labels[i + 1..]
    for nearer in [own, center + (own - center).sign()] {
      expect is_blocked(frame, options, label, others, nearer)
    }
  }
}

// Whether the side's end, a neighbor or another leader keeps a label from having this center.
fn is_blocked(frame: Rect, options: Options, label: Label, others: [Label], center: Int) -> Bool {
  (start, length) = extent(label.side, frame)
  from = center - length_of(label) / 2
  if from < start or from + length_of(label) > start + length { return true }

  leader = leader_at(label, center, options.leaders)
  others.any(other => {
    other_from = extent(other.side, other.rect).0
    between = max(from - other_from - length_of(other), other_from - from - length_of(label))
    if other.side == label.side and between < options.label_spacing { return true }
    match options.leaders {
      :straight => paths_cross(leader, other.leader)
      :right_angled => distance_between(leader, other.leader) <= options.leader_spacing
    }
  })
}

// The leader that a label would have, with at most one bend, if it were moved along its side.
fn leader_at(label: Label, center: Int, style: LeaderStyle) -> List<Position> {
  (from, to) = (label.leader[0], label.leader[label.leader.size - 1])
  (bend, end) = if label.side.is_vertical {
    (Position { ..from, y: center }, Position { ..to, y: center })
  } else {
    (Position { ..from, x: center }, Position { ..to, x: center })
  }

  if style is :straight or bend == from { [from, end] } else { [from, bend, end] }
}

// Tries every place on each empty side, or 600 of them on a very long one.
pub fn expect_no_way_to_empty_side(frame: Rect, point: Point, options: Options, labels: [Label]) {
  for side in options.sides.filter(side => labels.all(label => label.side != side)) {
    (start, length) = extent(side, frame)
    slack = length - length_on(side, point)
    steps = slack.clamp(1, 600)
    for step in 0..=steps {
      offset = if slack < 0 { slack / 2 } else { slack * step / steps }
      added = label_from(frame, point, options, side, start + offset)
      expect overhang_both_ways(frame, labels + [added]) or labels.any(label => {
        paths_cross(added.leader, label.leader) or added.rect.overlaps(label.rect)
      })
    }
  }
}

// A label that starts here along a side of a figure with markers. Its leader has at most one bend.
fn label_from(frame: Rect, point: Point, options: Options, side: Side, start: Int) -> Label {
  (width, height) = (point.label_width, point.label_height)
  gap = gap_with_markers(options)
  edge = [frame.x - gap, frame.right() + gap, frame.y - gap, frame.bottom() + gap][Int(side)]
  (x, y) = [(edge - width, start), (edge, start), (start, edge - height), (start, edge)][Int(side)]
  label = Label {
    side,
    rect: Rect { x, y, width, height },
    leader: path([(point.x, point.y), (edge, edge)]),
  }

  leader = leader_at(label, start + length_on(side, point) / 2, options.leaders)
  Label { ..label, leader }
}

// Whether labels overhang in both directions though one is out of line, which isn't allowed.
fn overhang_both_ways(frame: Rect, labels: [Label]) -> Bool {
  long = labels.filter(label => length_of(label) > extent(label.side, frame).1)
  Set.of(long.map(label => label.side.is_vertical)).size == 2 and labels.any(label => {
    [from, to] = label.leader else return true
    if label.side.is_vertical { from.y != to.y } else { from.x != to.x }
  })
}
