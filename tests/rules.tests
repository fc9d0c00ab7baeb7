// Tries every rule on random and extreme figures.
import callouts { LeaderStyle, Options, Point, Rect, Side, SlotStyle }
import random
import ./helpers/figures { SideSet, clump_at, control_at, screen, sides_in }
import ./helpers/geometry { distance_between }
import ./helpers/layouts { has_crowded, labels_of }
import ./models/rules { expect_rules }

// In the smallest frames most points coincide or line up, and the largest are at the limit.
test "the rules hold for random figures" (seed: u32) {
  var rng = random.new(seed)
  for scale in [3, 10, 40, 600, 1_000_000_000] {
    frame = Rect {
      x: rng.between(-scale, scale),
      y: rng.between(-scale, scale),
      width: 1 + rng.below(scale),
      height: 1 + rng.below(scale),
    }

    label_limit = 1 + scale / (1 + rng.below(12))
    points = List.filled_by(rng.below(30), _ => Point {
      x: frame.x + rng.below(frame.width + 1),
      y: frame.y + rng.below(frame.height + 1),
      label_width: rng.below(label_limit),
      label_height: rng.below(label_limit),
      importance: rng.below(4),
    })

    options = Options {
      sides: Side.all.filter(_ => rng.chance(0.7)),
      gap: 1 + rng.below(scale),
      label_spacing: rng.below(1 + scale / 20),
      leader_spacing: 1 + rng.below(2 + scale / 20),
      marker_size: 1 + rng.below(scale),
    }

    for leaders in LeaderStyle.all {
      for slots in SlotStyle.all {
        _ = expect_rules(frame, points, Options { ..options, leaders, slots })
      }
    }
  }
}

// These often leave a side empty, since one label can take most of another.
test "the rules hold for a few long fitted labels" (seed: u32) {
  var rng = random.new(seed)
  frame = Rect { x: 0, y: 0, width: 20, height: 10 }
  for set in 1..=15 {
    points = List.filled_by(3 + rng.below(5), _ => Point {
      x: rng.below(21),
      y: rng.below(11),
      label_width: rng.below(25),
      label_height: rng.below(13),
      importance: rng.below(3),
    })

    for leaders in LeaderStyle.all {
      _ = expect_rules(frame, points, Options {
        sides: sides_in(set),
        leaders,
        gap: 1 + rng.below(4),
        label_spacing: rng.below(2),
        leader_spacing: 1 + rng.below(3),
        marker_size: 2,
        slots: :fitted,
      })
    }
  }
}

test "the rules hold with every number at its limit" {
  limit = 1_000_000_000
  origin = each(-limit, limit)
  size = each(0, limit)
  points = List.filled_by(12, i => Point {
    x: origin + i % 2 * limit,
    y: origin + i / 2 % 2 * limit,
    label_width: size,
    label_height: size,
  })

  _ = expect_rules(Rect { x: origin, y: origin, width: limit, height: limit }, points, Options {
    leaders: each(LeaderStyle.all),
    gap: limit,
    label_spacing: each(0, limit),
    leader_spacing: limit,
    marker_size: limit,
    slots: each(SlotStyle.all),
  })
}

fn expect_all_labeled(points: [Point], set: SideSet) {
  sides = sides_in(set)
  for leaders in LeaderStyle.all {
    for slots in SlotStyle.all {
      expect expect_rules(screen, points, Options { sides, leaders, slots }).key.is_empty()
    }
  }
}

test "every control of a menu, a keypad or a toolbar gets a label" {
  columns = each(1, 5, 20)
  points = List.filled_by(20, i => control_at(60 + i % columns * 24, 40 + i / columns * 24))
  expect_all_labeled(points, each(1..=15))
}

test "every control gets a label when they were marked by an unsteady hand" (
  seed: u32,
  set: SideSet,
) {
  var rng = random.new(seed)
  for columns in [1, 5, 20] {
    points = List.filled_by(20, i => {
      control_at(60 + i % columns * 24 + rng.below(3), 40 + i / columns * 24 + rng.below(3))
    })

    expect_all_labeled(points, set)
  }
}

test "four buttons that are nearly level all get wide labels" {
  buttons = [(62, 20, 1), (102, 19, 1), (142, 21, 1), (182, 20, 1), (20, 80, 0)].map(
    ((x, y, importance)) => Point { x, y, label_width: 130, label_height: 20, importance }
  )

  frame = Rect { x: 0, y: 0, width: 200, height: 100 }
  options = Options { sides: [:left, :top, :bottom], leaders: :right_angled }
  expect expect_rules(frame, buttons[..each(4, 5)], options).key.is_empty()
}

// Spots that are 40 apart along a line and within 2 of it, in any order. Each is a distance along
// the line and one across it. A line at the frame's edge leaves the least room to step aside.
fn rough_line(edit rng: random.Rng, length: Int, breadth: Int) -> List<(Int, Int)> {
  count = 4 + rng.below(length / 40 - 3)
  start = rng.below(length - 40 * (count - 1) + 1)
  line = [2, breadth - 2, 2 + rng.below(breadth - 3)][rng.below(3)]
  var spots = List.filled_by(count, i => (start + 40 * i, line - 2 + rng.below(5)))
  if rng.chance(0.5) { rng.shuffle(edit spots) }
  spots
}

test "no point of a rough row or column is crowded, whatever its label's size" (seed: u32) {
  var rng = random.new(seed)
  frame = Rect { x: 0, y: 0, width: 600, height: 400 }
  row = rough_line(edit rng, 600, 400)
  column = rough_line(edit rng, 400, 600).map(((y, x)) => (x, y))
  for spots in [row, column] {
    for (width, variety) in [(160, 1), (200, 1), (20, 250)] {
      points = spots.map(((x, y)) => Point {
        x,
        y,
        label_width: width + rng.below(variety),
        label_height: 20 + rng.below(variety) / 4,
      })

      for set in 1..=15 {
        for slots in SlotStyle.all {
          options = Options { sides: sides_in(set), leaders: :right_angled, slots }
          expect not has_crowded(callouts.arrange(frame, points, options))
        }
      }
    }
  }
}

test "with even slots, no point is crowded if each has its own x, or each its own y" (
  seed: u32,
  set: SideSet,
) {
  var rng = random.new(seed)
  frame = Rect { x: 0, y: 0, width: 20, height: 20 }
  (line, label_width, label_height) = (rng.below(19), rng.below(12), rng.below(12))
  var row = List.filled_by(21, x => Point { x, y: line + rng.below(3), label_width, label_height })
  rng.shuffle(edit row)
  column = row.map(point => Point { ..point, x: point.y, y: point.x })
  options = Options { sides: sides_in(set), leaders: :right_angled, label_spacing: 0 }
  for points in [row, column] { expect not has_crowded(expect_rules(frame, points, options)) }
}

test "points that share no x or y all get labels, however close" (seed: u32, set: SideSet) {
  var rng = random.new(seed), rows = List.filled_by(20, i => 300 + i)
  rng.shuffle(edit rows)
  expect_all_labeled(List.filled_by(20, i => control_at(400 + i, rows[i])), set)
}

test "controls on any cells of a grid all get labels" (seed: u32, set: SideSet) {
  var rng = random.new(seed)
  cells = List.filled_by(36, i => control_at(60 + i % 6 * 24, 40 + i / 6 * 24))
  expect_all_labeled(rng.sample(cells, 20), set)
}

test "the rules hold for a clump among scattered points" (seed: u32, set: SideSet) {
  var rng = random.new(seed)
  for (count, spread) in [(4, 1), (12, 6)] {
    (x, y) = (rng.below(790), rng.below(590))
    clump = clump_at(edit rng, x, y, count, spread)
    others = List.filled_by(20, _ => control_at(rng.below(801), rng.below(601)))
    for slots in SlotStyle.all {
      options = Options { sides: sides_in(set), leaders: :right_angled, slots }
      _ = expect_rules(screen, clump + others, options)
    }
  }
}

// Choosing all the lanes afresh boxes one of these in, but the last can join the others as they
// are.
test "a point with a clear way out gets a label in a frame that's nearly full" {
  xs = [4, 6, 4, 6, 4, 1, 5, 5, 1, 2, 5, 5, 4, 2, 1, 6]
  ys = [6, 0, 8, 0, 2, 0, 5, 7, 8, 5, 7, 3, 8, 9, 2, 6]
  points = List.filled_by(16, i => Point { x: xs[i], y: ys[i], label_width: 1, label_height: 1 })
  layout = expect_rules(Rect { x: 1, y: 0, width: 5, height: 9 }, points, Options {
    sides: [:left, :top, :bottom],
    leaders: :right_angled,
    gap: 6,
    label_spacing: 0,
    leader_spacing: 1,
  })

  expect layout.key.is_empty()
}

// Nothing says how many leaders can get out of a clump, so this only keeps a change from finding
// fewer than are found today. Raise a number if the routing gets better.
test "no fewer points of a tight clump get labels than before" {
  (spread, least) = each((4, 169), (10, 298), (25, 360))
  var rng = random.new(1), labeled = 0
  for set in 1..=15 {
    points = clump_at(edit rng, 300, 300, 24, spread)
    options = Options { sides: sides_in(set), leaders: :right_angled }
    labeled += points.size - expect_rules(screen, points, options).key.size
  }

  expect labeled >= least
}

// Expects the leaders of the first `count` points to keep the default `leader_spacing`.
fn expect_spaced(points: [Point], count: Size, set: SideSet) {
  for slots in SlotStyle.all {
    options = Options { sides: sides_in(set), leaders: :right_angled, slots }
    layout = expect_rules(screen, points, options)
    labels = labels_of(layout).first_items(count)
    expect layout.key.all(entry => entry.point >= count)
    for i, label in labels {
      for other in labels[..i] { expect distance_between(label.leader, other.leader) >= 6 }
    }
  }
}

test "a toolbar's leaders keep their distance, though there's a clump far below" {
  toolbar = List.filled_by(6, i => control_at(100 + 40 * i, 40))
  clump = [(303, 453), (307, 450), (301, 454), (307, 457), (307, 454)]
  expect_spaced(toolbar + clump.map(((x, y)) => control_at(x, y)), toolbar.size, 1)
}

// The clump is off to one side. Straight below, its leaders may need the room between theirs.
test "the leaders of a menu, a keypad or a toolbar keep their distance, whatever is far away" (
  seed: u32,
  set: SideSet,
) {
  var rng = random.new(seed)
  for columns in [1, 3, 6] {
    controls = List.filled_by(6, i => control_at(100 + i % columns * 30, 40 + i / columns * 30))
    (x, count, spread) = (300 + rng.below(480), rng.below(12), 1 + rng.below(16))
    expect_spaced(controls + clump_at(edit rng, x, 500, count, spread), controls.size, set)
  }
}

test "leaders keep their distance if the points do, in both x and y" (seed: u32, set: SideSet) {
  var rng = random.new(seed)
  columns = rng.sample(List.filled_by(30, i => 300 + 6 * i), 20)
  rows = rng.sample(List.filled_by(30, i => 200 + 6 * i), 20)
  expect_spaced(List.filled_by(20, i => control_at(columns[i], rows[i])), 20, set)
}
