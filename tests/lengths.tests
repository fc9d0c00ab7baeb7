// Compares the leaders that `arrange` returns with the shortest that there could be, on figures of
// ordinary size. The slots, the lengths and the matching are all worked out again here.
import callouts { Label, LeaderStyle, Options, Point, Position, Rect, Side }
import random
import ./helpers/figures { SideSet, sides_in }
import ./helpers/layouts { labels_of }

// With the default options, labels of 60 by 16 fill these sides exactly: 12 across and 27 down.
const frame = Rect { x: -100, y: 50, width: 786, height: 588 }
const gap = 24
const leader_spacing = 6

// Where a leader would end, for each slot of a side.
fn ports(side: Side) -> List<Position> {
  match side {
    :left => List.filled_by(27, i => Position { x: -124, y: 58 + 22 * i })
    :right => List.filled_by(27, i => Position { x: 710, y: 58 + 22 * i })
    :top => List.filled_by(12, i => Position { x: -70 + 66 * i, y: 26 })
    :bottom => List.filled_by(12, i => Position { x: -70 + 66 * i, y: 662 })
  }
}

fn distance(style: LeaderStyle, a: Position, b: Position) -> F64 {
  (across, down) = (F64(a.x - b.x).abs(), F64(a.y - b.y).abs())
  if style is :straight { across.hypot(down) } else { across + down }
}

// `lengths` has a row for each point and a column for each slot. The points come one at a time, and
// each starts the cheapest chain of moves that ends in a free slot, as found by Bellman and Ford.
fn least_total(lengths: [List<F64>]) -> F64 {
  slots = List.filled_by(lengths[0].size, slot => Int(slot))
  var holders = List<Int?>.filled(slots.size, none), total = 0.0
  for newcomer, row in lengths {
    var added = copy row, vacated = List<Int?>.filled(slots.size, none), is_settled = false
    while not is_settled {
      is_settled = true
      for from, holder in holders {
        point = holder else continue
        for to in slots {
          moved = added[from] - lengths[point][from] + lengths[point][to]
          if moved < added[to] - 1e-9 {
            added[to] = moved
            vacated[to] = from
            is_settled = false
          }
        }
      }
    }

    free = slots.filter(slot => holders[slot] is none)
    var last = free.min_by(slot => added[slot]) else panic("there's a slot for every point")
    total += added[last]
    while vacated[last] is some(from) {
      holders[last] = holders[from]
      last = from
    }

    holders[last] = newcomer
  }

  total
}

test "the model moves earlier points aside" {
  expect least_total([[1.0, 2.0, 9.0], [9.0, 1.0, 3.0], [1.0, 9.0, 9.0]]) == 6.0
}

fn distance_outside(position: Position) -> Int {
  max(
    max(frame.x - position.x, position.x - frame.right()),
    max(frame.y - position.y, position.y - frame.bottom()),
  )
}

// How much farther out than `gap` a label is. That's only allowed to make room for its side's
// bends.
fn widening(label: Label, labels: [Label]) -> Int {
  neighbors = labels.filter(other => other.side == label.side)
  bends = neighbors.flat_map(other => copy other.leader[..other.leader.size - 1])
  outermost = bends.map(distance_outside).max() else panic("a label is its own neighbor")
  extra = distance_outside(label.leader[label.leader.size - 1]) - gap
  expect extra == 0 or (extra > 0 and gap + extra == outermost + leader_spacing)
  expect outermost <= max(gap, (neighbors.size + 1) * leader_spacing)
  extra
}

// Labels as many of the spots as there are slots for. Returns the leaders' total length, leaving
// out any widening, as a multiple of the least possible.
fn stretch(spots: [(Int, Int)], set: SideSet, style: LeaderStyle) -> F64 {
  sides = sides_in(set)
  all_ports = sides.flat_map(ports)
  points = spots.first_items(all_ports.size)
    .map(((x, y)) => Point { x: frame.x + x, y: frame.y + y, label_width: 60, label_height: 16 })

  labels = labels_of(callouts.arrange(frame, points, Options { sides, leaders: style }))
  expect labels.size == points.size

  var total = 0.0
  for label in labels {
    for i in 1..label.leader.size {
      total += distance(style, label.leader[i - 1], label.leader[i])
    }

    total -= F64(widening(label, labels))
  }

  lengths = points.map(point => all_ports.map(port => distance(style, point.position(), port)))
  total / least_total(lengths)
}

fn is_shortest(stretch: F64) -> Bool { (stretch - 1.0).abs() < 1e-8 }

// Forty spots in a square that's somewhere in the frame.
fn scattered(seed: u32, spread: Int) -> List<(Int, Int)> {
  var rng = random.new(seed)
  (left, top) = (rng.below(frame.width - spread), rng.below(frame.height - spread))
  List.filled_by(40, _ => (left + rng.below(spread), top + rng.below(spread)))
}

test "straight leaders are the shortest possible" (seed: u32, set: SideSet) {
  for spread in [3, 100, 580] {
    expect is_shortest(stretch(scattered(seed, spread), set, :straight))
  }
}

test "right-angled leaders are the shortest possible if no points line up" (
  seed: u32,
  set: SideSet,
) {
  var rng = random.new(seed)
  for step in [leader_spacing, 14] {
    columns = rng.sample(List.filled_by(42, i => i * step), 40)
    rows = rng.sample(List.filled_by(42, i => i * step), 40)
    expect is_shortest(stretch(List.filled_by(40, i => (columns[i], rows[i])), set, :right_angled))
  }
}

// Stepping around each other costs something, but only a few units for each leader.
test "right-angled leaders of scattered points are within a tenth of the shortest" (
  seed: u32,
  set: SideSet,
) {
  expect 0.999 < stretch(scattered(seed, 580), set, :right_angled) < 1.1
}

test "so are those of a menu, a keypad or a toolbar" {
  columns = each(1, 5, 20)
  spots = List.filled_by(20, i => (60 + i % columns * 24, 40 + i / columns * 24))
  set = each(1..=15)
  expect is_shortest(stretch(spots, set, :straight))
  expect 0.999 < stretch(spots, set, :right_angled) < 1.1
}
