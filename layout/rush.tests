// Tries rushing on small figures, which `arrange` would search in full.
import random
import ./figure { Options, Point, Side, SlotStyle }
import ./geometry { Rect }
import ./results { Label }
import ./sides

const frame = Rect { x: 0, y: 0, width: 30, height: 20 }

// The points are in a strip, where many share an x or a y.
fn dense_figure(edit rng: random.Rng, style: SlotStyle) -> Figure {
  (height, variety) = (1 + rng.below(20), 1 + rng.below(5))
  points = List.filled_by(60, _ => Point {
    x: rng.below(31),
    y: rng.below(height + 1),
    label_width: 1 + rng.below(variety),
    label_height: 1 + rng.below(variety),
  })

  Figure(frame, points, Options {
    sides: rng.sample(Side.all, 1 + rng.below(4)),
    leaders: :right_angled,
    label_spacing: 0,
    leader_spacing: 1 + rng.below(3),
    slots: style,
  })
}

// Whether a side holds these points' labels, when all of those that are shown set an even slot's
// size.
fn fit_on(figure: Figure, side: Side, points: [Point], shown: [Point]) -> Bool {
  needed = match figure.options.slots {
    :even => points.size * (shown.map(point => sides.label_length(side, point)).max() else 0)
    :fitted => points.sum(point => sides.label_length(side, point))
  }

  needed <= sides.length(side, frame)
}

// Whether the last point's straight way to a side touches no leader, and all labels would then fit.
fn has_clear_way(figure: Figure, points: [Point], labels: [Label], side: Side) -> Bool {
  from = points[labels.size].position()
  way = Segment { from, to: sides.position_at(side, frame, sides.along(side, from), 0) }
  for label in labels {
    for i, to in label.leader[1..] {
      if way.box_distance(Segment { from: label.leader[i], to }) <= 0 { return false }
    }
  }

  chosen = labels.map(label => label.side) + [side]
  indexes = List.filled_by(points.size, i => Int(i))
  Side.all.all(each => {
    fit_on(figure, each, indexes.filter(i => chosen[i] == each).map(i => points[i]), points)
  })
}

test "a rush finds a layout, and labels a point that has a clear way to a side with room" (
  seed: u32,
  style: SlotStyle,
) {
  var rng = random.new(seed)
  figure = dense_figure(edit rng, style)
  indexes = List.filled_by(60, i => Int(i))
  for count in 1..20 {
    if room.count_admissible(figure, [], indexes[..count]) < count { return }
    labels = placement.admit(figure, figure.points[..count], []) else return

    rushed = finish(figure, indexes, Progress { turns: count, admitted: indexes[..count], labels })
      else panic("the ways that were found can be kept")
    points = figure.points[..count + 1]
    if figure.options.sides.any(side => has_clear_way(figure, points, labels, side)) {
      expect rushed.admitted.has(count)
    }
  }
}

test "a rush passes over a point that's in the way, and goes on until the slots run out" {
  points = [(5, 2), (9, 2), (5, 6), (9, 6), (5, 9), (5, 15), (5, 18)].map(((x, y)) => Point {
    x,
    y,
    label_width: 5,
    label_height: 5,
  })

  figure = Figure(frame, points, Options {
    sides: [:left],
    leaders: :right_angled,
    label_spacing: 0,
    leader_spacing: 1,
    slots: each(SlotStyle.all),
  })

  labels = placement.admit(figure, points[..1], []) else panic("one point has a way out")
  progress = Progress { turns: 1, admitted: [0], labels }
  expect finish(figure, [0, 1, 2, 3, 4, 5, 6], progress) is some(rushed)
    and (rushed.admitted, rushed.turns) == ([0, 2, 4, 5], 6)
}
