// Points that line up, or nearly do, and that still mustn't be crowded.
import callouts { LeaderStyle, Options, Point, Rect, SlotStyle }
import random
import ./helpers/figures { SideSet, clump_at, control_at, picture, screen, sides_in, thumbnail }
import ./helpers/layouts { has_crowded }
import ./models/rules { expect_rules }

fn expect_all_labeled(points: [Point], set: SideSet) {
  sides = sides_in(set)
  for leaders in LeaderStyle.all {
    for slots in SlotStyle.all {
      expect expect_rules(screen, points, Options { sides, leaders, slots }).key.is_empty()
    }
  }
}

test "every control of a menu, a keypad or a toolbar gets a label" {
  columns = each(1, 5, 20)
  points = List.filled_by(20, i => control_at(60 + i % columns * 24, 40 + i / columns * 24))
  expect_all_labeled(points, each(1..=15))
}

test "every control gets a label when they were marked by an unsteady hand" (
  seed: u32,
  set: SideSet,
) {
  var rng = random.new(seed)
  for columns in [1, 5, 20] {
    points = List.filled_by(20, i => {
      control_at(60 + i % columns * 24 + rng.below(3), 40 + i / columns * 24 + rng.below(3))
    })

    expect_all_labeled(points, set)
  }
}

test "four buttons that are nearly level all get wide labels" {
  buttons = [(62, 20, 1), (102, 19, 1), (142, 21, 1), (182, 20, 1), (20, 80, 0)].map(
    ((x, y, importance)) => Point { x, y, label_width: 130, label_height: 20, importance }
  )

  options = Options { sides: [:left, :top, :bottom], leaders: :right_angled }
  expect expect_rules(thumbnail, buttons[..each(4, 5)], options).key.is_empty()
}

// Spots that are 40 apart along a line and within 2 of it, in any order. Each is a distance along
// the line and one across it. A line at the frame's edge leaves the least room to step aside.
fn rough_line(edit rng: random.Rng, length: Int, breadth: Int) -> List<(Int, Int)> {
  count = 4 + rng.below(length / 40 - 3)
  start = rng.below(length - 40 * (count - 1) + 1)
  line = [2, breadth - 2, 2 + rng.below(breadth - 3)][rng.below(3)]
  var spots = List.filled_by(count, i => (start + 40 * i, line - 2 + rng.below(5)))
  if rng.chance(0.5) { rng.shuffle(edit spots) }
  spots
}

test "no point of a rough row or column is crowded, whatever its label's size" (seed: u32) {
  var rng = random.new(seed)
  row = rough_line(edit rng, 600, 400)
  column = rough_line(edit rng, 400, 600).map(((y, x)) => (x, y))
  for spots in [row, column] {
    for (width, variety) in [(160, 1), (200, 1), (20, 250)] {
      points = spots.map(((x, y)) => Point {
        x,
        y,
        label_width: width + rng.below(variety),
        label_height: 20 + rng.below(variety) / 4,
      })

      for set in 1..=15 {
        for slots in SlotStyle.all {
          options = Options { sides: sides_in(set), leaders: :right_angled, slots }
          expect not has_crowded(callouts.arrange(picture, points, options))
        }
      }
    }
  }
}

test "with even slots, no point is crowded if each has its own x, or each its own y" (
  seed: u32,
  set: SideSet,
) {
  var rng = random.new(seed)
  frame = Rect { x: 0, y: 0, width: 20, height: 20 }
  (line, label_width, label_height) = (rng.below(19), rng.below(12), rng.below(12))
  var row = List.filled_by(21, x => Point { x, y: line + rng.below(3), label_width, label_height })
  rng.shuffle(edit row)
  column = row.map(point => Point { ..point, x: point.y, y: point.x })
  options = Options { sides: sides_in(set), leaders: :right_angled, label_spacing: 0 }
  for points in [row, column] { expect not has_crowded(expect_rules(frame, points, options)) }
}

test "points that share no x or y all get labels, however close" (seed: u32, set: SideSet) {
  var rng = random.new(seed), rows = List.filled_by(20, i => 300 + i)
  rng.shuffle(edit rows)
  expect_all_labeled(List.filled_by(20, i => control_at(400 + i, rows[i])), set)
}

test "controls on any cells of a grid all get labels" (seed: u32, set: SideSet) {
  var rng = random.new(seed)
  cells = List.filled_by(36, i => control_at(60 + i % 6 * 24, 40 + i / 6 * 24))
  expect_all_labeled(rng.sample(cells, 20), set)
}

// Choosing all the lanes afresh boxes one of these in, but the last can join the others as they
// are.
test "a point with a clear way out gets a label in a frame that's nearly full" {
  xs = [4, 6, 4, 6, 4, 1, 5, 5, 1, 2, 5, 5, 4, 2, 1, 6]
  ys = [6, 0, 8, 0, 2, 0, 5, 7, 8, 5, 7, 3, 8, 9, 2, 6]
  points = List.filled_by(16, i => Point { x: xs[i], y: ys[i], label_width: 1, label_height: 1 })
  layout = expect_rules(Rect { x: 1, y: 0, width: 5, height: 9 }, points, Options {
    sides: [:left, :top, :bottom],
    leaders: :right_angled,
    gap: 6,
    label_spacing: 0,
    leader_spacing: 1,
  })

  expect layout.key.is_empty()
}

// Nothing says how many leaders can get out of a clump, so this only keeps a change from finding
// fewer than these. Raise a number if the routing gets better.
test "no fewer points of a tight clump get labels than before" {
  (spread, least) = each((4, 169), (10, 298), (25, 360))
  var rng = random.new(1), labeled = 0
  for set in 1..=15 {
    points = clump_at(edit rng, 300, 300, 24, spread)
    options = Options { sides: sides_in(set), leaders: :right_angled }
    labeled += points.size - expect_rules(screen, points, options).key.size
  }

  expect labeled >= least
}
